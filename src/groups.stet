// Fits a separate model for each group of parcels, such as a neighbourhood.
import ./exclusion { Fault }
import ./ridge { Model, Penalty }
import ./screening { Excluded }
import ./valuation { Appraisal, Parcel, Refusal }

// A group's model, with the number of parcels that it's fitted to and the first one's line.
pub data GroupModel { group: Text?, fitted: Size, first_line: Size, model: Model }

// `excluded` has the parcels of the groups whose fits were refused.
pub data Grouped { models: List<GroupModel>, appraisals: List<Appraisal>, excluded: List<Excluded> }

fn fault_of(refusal: Refusal) -> Fault {
  if refusal is :too_few_parcels(_) { :too_few_sales } else { :undetermined }
}

// The models and the appraisals come in the file's order. `column` is what holds the groups.
pub fn appraise(parcels: [Parcel], column: Str, penalty: Penalty) -> Grouped {
  var models = List<GroupModel>(), appraisals = List<Appraisal>(), excluded = List<Excluded>()
  for group, members in parcels.group_by(parcel => parcel.group) {
    valued = valuation.appraise(members, penalty) catch refusal {
      for parcel in members {
        excluded.push(Excluded {
          label: parcel.label,
          reasons: [:field(column, fault_of(refusal))],
        })
      }

      continue
    }

    lines = members.filter_map(parcel => if parcel.is_sold() { parcel.label.line } else { none })
    models.push(GroupModel { group, fitted: lines.size, first_line: lines[0], model: valued.model })
    appraisals.append(valued.appraisals)
  }

  models.sort_by_int(it => it.first_line)
  appraisals.sort_by_int(it => it.parcel.label.line)
  Grouped { models, appraisals, excluded }
}
