import ./samples { at_rates, market, sold_parcel }

// A parcel in each of these groups, on lines from 2.
fn roll(names: [Text]) -> List<Parcel> {
  sales = market(1, names.size)
  List.filled_by(names.size, index => {
    Parcel { ..sold_parcel(index + 2, sales[index]), group: names[index] }
  })
}

type Town = elm | oak | ash

test "each group is appraised or refused as it would be alone" (towns: List<Town>) {
  method = Method { penalty: each(0.0, 1.0), trim: each(none, 1.2) }
  parcels = roll(towns.map(town => "{town.name}"))
  grouped = appraise(parcels, "town", method)
  expect grouped.appraisals.map(it => it.parcel.label.line).is_sorted()
  expect grouped.appraisals.size + grouped.excluded.size == parcels.size
  for town in Town.all {
    members = parcels.filter(it => it.group == town.name)
    alone = valuation.appraise(members, method) catch _ {
      expect members.all(parcel => grouped.excluded.any(it => it.label == parcel.label))
      continue
    }

    expect grouped.appraisals.filter(it => it.parcel.group == town.name) == alone.appraisals
    expect grouped.models.filter(it => it.group == town.name).map(it => it.model.coefficients)
      == [alone.model.coefficients]
  }
}

test "a refused group's parcels say why" {
  var parcels = roll(List.filled(7, "Condos") + ["Hilltop"])
  for edit parcel in parcels { parcel.features.lot_size = 0 }
  parcels[0].features.lot_size = each(0.0, 5000.0)
  expect appraise(parcels, "town", Method { penalty: 0 }).excluded
      .flat_map(it => it.reasons.map(why => why.describe()))
    == List<Text>.filled(7, "town has sales that don't determine a model")
      + ["town has too few sales"]
}

test "a group has too few sales if leaving one out makes the others wild" {
  parcels = at_rates([100, 100, 1]).map(it => sold_parcel(2, it))
  expect appraise(parcels, "town", Method { penalty: 1, trim: 1.5 }).excluded
      .map(it => it.reasons[0])
    == List.filled(3, exclusion.Reason.field("town", :too_few_sales))
}

test "a group's place and size go by its fitted parcels alone" {
  var parcels = roll(["Elm", "Oak", "Elm", "Oak", "Elm"])
  parcels[0].standing = :unsold(none)
  expect appraise(parcels, "town", Method { penalty: 1 }).models
      .map(it => "{it.group else "-"} {it.fitted}")
    == ["Oak 2", "Elm 2"]
}
