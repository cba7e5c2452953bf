// Fits a separate model for each group of parcels, such as a neighbourhood.
import ./exclusion { Fault }
import ./method { Method }
import ./ridge { Model }
import ./sales_file { are_in_file_order }
import ./screening { Excluded }
import ./valuation { Appraisal, Parcel, Refusal, is_among }

// A group's model, with the number of parcels that it's fitted to and the first one's line.
pub data GroupModel { group: Text?, fitted: Size, first_line: Size, model: Model }

// `excluded` has the parcels of the groups whose fits were refused.
pub data Grouped { models: List<GroupModel>, appraisals: List<Appraisal>, excluded: List<Excluded> }

pub spec fn members_of(parcels: [Parcel], group: Text?) -> [Parcel] {
  claim result.size <= parcels.size

  parcels.filter(parcel => parcel.group == group)
}

// Whether these parcels can be appraised, and one of them then gets this appraisal.
pub spec fn is_from(appraisal: Appraisal, parcels: [Parcel], method: Method) -> Bool {
  valuation.appraise(parcels, method) returns _
    and valuation.appraise(parcels, method) returns alone
    and is_among(appraisal, alone.appraisals)
}

pub spec fn is_from_own_group(appraisal: Appraisal, parcels: [Parcel], method: Method) -> Bool {
  is_from(appraisal, members_of(parcels, appraisal.parcel.group), method)
}

pub spec fn is_own_model(fit: GroupModel, parcels: [Parcel], method: Method) -> Bool {
  members = members_of(parcels, fit.group)
  valuation.appraise(members, method) returns alone
    and identical(fit.model, alone.model)
    and fit.fitted == members.count(parcel => parcel.is_sold())
}

pub spec fn is_refused(group: Text?, parcels: [Parcel], method: Method) -> Bool {
  valuation.appraise(members_of(parcels, group), method) fails _
}

fn exclusions(members: [Parcel], column: Str, refusal: Refusal) -> List<Excluded> {
  claim every line: Int {
    result.count(it => it.label.line == line) == members.count(it => it.label.line == line)
  }

  claim every left_out in result {
    any parcel in members { parcel.label == left_out.label }
  }

  is_too_few = refusal is :too_few_parcels(_, _) | :too_few_without(_)
  fault: Fault = if is_too_few { :too_few_sales } else { :undetermined }
  members.map(parcel => Excluded { label: parcel.label, reasons: [:field(column, fault)] })
}

fn group_model(group: Text?, members: [Parcel], model: Model) -> GroupModel {
  first = members.first_where(parcel => parcel.is_sold()) else panic("a model needs sales")
  fitted = members.count(parcel => parcel.is_sold())
  GroupModel { group, fitted, first_line: first.label.line, model }
}

// The models and the appraisals come in the file's order. `column` is what holds the groups.
pub fn appraise(parcels: [Parcel], column: Str, method: Method) -> Grouped {
  // Each parcel is either appraised or excluded, exactly once.
  claim every line: Int {
    result.appraisals.count(it => it.parcel.label.line == line)
        + result.excluded.count(it => it.label.line == line)
      == parcels.count(it => it.label.line == line)
  }

  claim every appraisal in result.appraisals {
    any parcel in parcels { identical(appraisal.parcel, parcel) }
  }

  // No other group has a part in an appraisal or a model.
  claim every appraisal in result.appraisals { is_from_own_group(appraisal, parcels, method) }
  claim every fit in result.models { is_own_model(fit, parcels, method) }

  // A group goes without a model, or has a parcel excluded, only if its fit is refused.
  claim every parcel in parcels {
    is_refused(parcel.group, parcels, method) or result.models.any(it => it.group == parcel.group)
  }

  claim every left_out in result.excluded {
    any parcel in parcels {
      parcel.label == left_out.label and is_refused(parcel.group, parcels, method)
    }
  }

  // A penalty of zero is never fitted to fewer sales than features.
  claim if method.penalty == 0 {
    every fit in result.models {
      4 <= fit.fitted <= result.appraisals.count(it => it.parcel.is_sold())
    }
  }

  claim are_in_file_order(result.appraisals, it => it.parcel.label.line)

  var models = List<GroupModel>(), appraisals = List<Appraisal>(), excluded = List<Excluded>()
  grouped = parcels.group_by(parcel => parcel.group)
  for group, members in grouped {
    invariant every line: Int {
      appraisals.count(it => it.parcel.label.line == line)
          + excluded.count(it => it.label.line == line)
        == parcels.count(it => it.label.line == line and not _rest.has(it.group))
    }

    invariant every appraisal in appraisals { is_from_own_group(appraisal, parcels, method) }
    invariant every appraisal in appraisals {
      any parcel in parcels { identical(appraisal.parcel, parcel) }
    }

    invariant if method.penalty == 0 {
      every fit in models {
        4 <= fit.fitted <= appraisals.count(it => it.parcel.is_sold())
      }
    }

    invariant every fit in models { is_own_model(fit, parcels, method) }
    invariant every parcel in parcels {
      _rest.has(parcel.group)
        or is_refused(parcel.group, parcels, method)
        or models.any(it => it.group == parcel.group)
    }

    invariant every left_out in excluded {
      any parcel in parcels {
        parcel.label == left_out.label and is_refused(parcel.group, parcels, method)
      }
    }

    prove every line: Int {
      parcels.count(it => it.label.line == line and (not _rest.has(it.group) or it.group == group))
        == parcels.count(it => it.label.line == line and not _rest.has(it.group))
          + members.count(it => it.label.line == line)
    }

    prove identical(members, members_of(parcels, group))
    spec (appraised_before, excluded_before) = (appraisals, excluded)
    valued = valuation.appraise(members, method) catch refusal {
      prove is_refused(group, parcels, method)
      excluded.append(exclusions(members, column, refusal))
      prove every line: Int {
        excluded.count(it => it.label.line == line)
          == excluded_before.count(it => it.label.line == line)
            + members.count(it => it.label.line == line)
      }

      continue
    }

    models.push(group_model(group, members, valued.model))
    appraisals.append(valued.appraisals)
    prove every line: Int {
      appraisals.count(it => it.parcel.label.line == line)
        == appraised_before.count(it => it.parcel.label.line == line)
          + members.count(it => it.label.line == line)
    }
  }

  models.sort_by_int(it => it.first_line)
  appraisals.sort_by_int(it => it.parcel.label.line)
  Grouped { models, appraisals, excluded }
}
