// The whole job, from a sales file's rows to what the report shows.
import ./criteria { Criteria }
import ./groups { GroupModel, is_from_own_group, is_own_model, is_refused, members_of }
import ./method { Method }
import ./outliers { Threshold, are_ties_in_file_order, reaches }
import ./ridge { Model }
import ./sales_file { SalesFile, Span, are_in_file_order }
import ./screening { Excluded, Screened, offers }
import ./valuation { Appraisal, Parcel, Refusal, is_among, is_marked_by }

pub data Settings { method: Method, threshold: Threshold, criteria: Criteria }

pub type Models = whole(Model) | by_group(List<GroupModel>)

pub data Review {
  settings: Settings,
  models: Models,
  flagged: List<Appraisal>,
  wild: List<Appraisal>,
  fitted: List<Appraisal>,
  unsold: List<Appraisal>,
  excluded: List<Excluded>,
  spans: List<Span>,
}

// What was refused: the one fit of all the usable sales, or each group's.
pub type Cause = whole_fit(Refusal, usable: Size) | every_group

// The exclusions come along, since they're often why too little was left to fit.
pub data Refused { cause: Cause, excluded: List<Excluded> }

data Outcome { models: Models, appraisals: List<Appraisal>, excluded: List<Excluded> }

// Whether nothing is lost, repeated or made up between screening and the outcome.
spec fn accounts_for(outcome: Outcome, screened: Screened) -> Bool {
  (every line: Int {
    outcome.appraisals.count(it => it.parcel.label.line == line)
        + outcome.excluded.count(it => it.label.line == line)
      == screened.accepted.count(it => it.label.line == line)
        + screened.excluded.count(it => it.label.line == line)
  })
    and (every left_out in screened.excluded { outcome.excluded.has(left_out) })
    and every appraisal in outcome.appraisals {
      any parcel in screened.accepted { identical(appraisal.parcel, parcel) }
    }
}

// Whether the parcels can't be appraised at this penalty, or with groups, whether no group's can.
spec fn is_unfittable(parcels: [Parcel], settings: Settings) -> Bool {
  if settings.criteria.by is none { return valuation.appraise(parcels, settings.method) fails _ }
  every parcel in parcels { is_refused(parcel.group, parcels, settings.method) }
}

// Whether screening excluded the row, or else its group's fit is refused.
spec fn has_cause(left_out: Excluded, screened: Screened, method: Method) -> Bool {
  screened.excluded.has(left_out) or any parcel in screened.accepted {
    parcel.label == left_out.label and is_refused(parcel.group, screened.accepted, method)
  }
}

// Whether the parcel's model is among these, and it's marked as wild just if that model leaves it
// out.
spec fn is_marked_by_model(
  appraisal: Appraisal,
  models: Models,
  accepted: [Parcel],
  method: Method,
) -> Bool {
  group = appraisal.parcel.group
  match models {
    :whole(_) => is_marked_by(appraisal, accepted, method)
    :by_group(each_group) => each_group.any(it => it.group == group)
      and is_marked_by(appraisal, members_of(accepted, group), method)
  }
}

fn fit_whole(take screened: Screened, method: Method) -> Outcome {
  claim if succeeds { accounts_for(result, old screened) }
  claim if succeeds and are_in_file_order(old screened.accepted, it => it.label.line) {
    are_in_file_order(result.appraisals, it => it.parcel.label.line)
  }

  valued = valuation.appraise(screened.accepted, method) catch refusal {
    fail Refused { cause: :whole_fit(refusal, screened.sale_count()), excluded: screened.excluded }
  }

  Outcome {
    models: :whole(valued.model),
    appraisals: valued.appraisals,
    excluded: screened.excluded,
  }
}

fn fit_by_group(take screened: Screened, column: Str, method: Method) -> Outcome {
  claim if succeeds { accounts_for(result, old screened) }
  claim if succeeds {
    every left_out in result.excluded { has_cause(left_out, old screened, method) }
  }

  claim if succeeds {
    every appraisal in result.appraisals {
      is_marked_by_model(appraisal, result.models, old screened.accepted, method)
    }
  }

  grouped = groups.appraise(screened.accepted, column, method)
  var excluded = screened.excluded + grouped.excluded
  excluded.sort_by_int(it => it.label.line)
  if grouped.models.is_empty() { fail Refused { cause: :every_group, excluded } }

  Outcome { models: :by_group(grouped.models), appraisals: grouped.appraisals, excluded }
}

fn fit(take screened: Screened, settings: Settings) -> Outcome {
  claim if succeeds { accounts_for(result, old screened) }
  claim if succeeds and settings.method.penalty == 0 {
    result.appraisals.count(it => it.parcel.is_sold()) >= 4
  }

  claim if succeeds and are_in_file_order(old screened.accepted, it => it.label.line) {
    are_in_file_order(result.appraisals, it => it.parcel.label.line)
  }

  claim if succeeds and settings.criteria.by is none {
    valuation.appraise(old screened.accepted, settings.method) returns _
      and valuation.appraise(old screened.accepted, settings.method) returns expected
      and identical(result.models, Models.whole(expected.model))
      and identical(result.appraisals, expected.appraisals)
      and result.excluded == old screened.excluded
  }

  claim if succeeds and settings.criteria.by is not none {
    result.models is :by_group(models)
      and every model in models { is_own_model(model, old screened.accepted, settings.method) }
  }

  claim if succeeds and settings.criteria.by is not none {
    every appraisal in result.appraisals {
      is_from_own_group(appraisal, old screened.accepted, settings.method)
    }
  }

  claim if succeeds {
    every appraisal in result.appraisals {
      is_marked_by_model(appraisal, result.models, old screened.accepted, settings.method)
    }
  }

  claim if succeeds and settings.method.trim is none {
    not result.appraisals.any(it => it.is_wild())
  }

  claim if succeeds {
    every left_out in result.excluded { has_cause(left_out, old screened, settings.method) }
  }

  claim if fails { is_unfittable(old screened.accepted, settings) }

  match settings.criteria.by {
    none => fit_whole(screened, settings.method)
    some(column) => fit_by_group(screened, column, settings.method)
  }
}

// Its claims are in the order of its work: the rows, the fit, the wild sales and the flags.
pub fn review(file: SalesFile, settings: Settings) -> Review {
  spec screened = screening.screen(file, settings.criteria)

  // The settings that are shown are the ones that were asked for.
  claim if succeeds { identical(result.settings, settings) }

  // Each row is fitted, unsold or excluded, exactly once.
  claim if succeeds {
    every line: Int {
      result.fitted.count(it => it.parcel.label.line == line)
          + result.unsold.count(it => it.parcel.label.line == line)
          + result.excluded.count(it => it.label.line == line)
        == file.rows.count(row => row.line == line)
    }
  }

  // A valued parcel has its own row's line, id and numbers, and that row meets the condition.
  claim if succeeds {
    every appraisal in result.fitted + result.unsold {
      any row in file.rows {
        offers(file.header, row, settings.criteria, appraisal.parcel)
      }
    }
  }

  // It's one that screening accepted.
  claim if succeeds {
    every appraisal in result.fitted + result.unsold {
      any parcel in screened.accepted { identical(appraisal.parcel, parcel) }
    }
  }

  // The fitted parcels are the sold ones, and all are sold unless assessed values are checked.
  claim if succeeds {
    result.fitted.all(it => it.parcel.is_sold())
      and not result.unsold.any(it => it.parcel.is_sold())
  }

  claim if succeeds and settings.criteria.assessed is none { result.unsold.is_empty() }

  // The rows that screening excluded keep their reasons.
  claim if succeeds {
    every left_out in screened.excluded { result.excluded.has(left_out) }
  }

  // The only other exclusions are those of groups that can't be fitted.
  claim if succeeds and settings.criteria.by is none { result.excluded == screened.excluded }
  claim if succeeds {
    every left_out in result.excluded { has_cause(left_out, screened, settings.method) }
  }

  // It fails only by a refusal, and only if the accepted parcels can't be appraised.
  claim if fails {
    fails Refused(_) and is_unfittable(screened.accepted, settings)
  }

  // A penalty of zero is never fitted to fewer parcels than features.
  claim if succeeds and settings.method.penalty == 0 { result.fitted.size >= 4 }

  // The model and the appraisals are of the accepted parcels, at the penalty that's shown.
  claim if succeeds and settings.criteria.by is none {
    valuation.appraise(screened.accepted, result.settings.method) returns _
      and valuation.appraise(screened.accepted, result.settings.method) returns expected
      and identical(result.models, Models.whole(expected.model))
      and identical(result.fitted, expected.appraisals.filter(it => it.parcel.is_sold()))
      and identical(result.unsold, expected.appraisals.filter(it => not it.parcel.is_sold()))
  }

  // With groups, each model and appraisal is what its group's accepted parcels would give alone.
  claim if succeeds and settings.criteria.by is not none {
    result.models is :by_group(models)
      and every model in models { is_own_model(model, screened.accepted, settings.method) }
  }

  claim if succeeds and settings.criteria.by is not none {
    every appraisal in result.fitted + result.unsold {
      is_from_own_group(appraisal, screened.accepted, settings.method)
    }
  }

  // Wild has the fitted parcels that are marked as wild, each once and in order.
  claim if succeeds {
    identical(result.wild, result.fitted.filter(it => it.is_wild()))
  }

  claim if succeeds and settings.method.trim is none { result.wild.is_empty() }

  // Those are the ones that are trimmed from their own model, and that model is shown.
  claim if succeeds {
    every appraisal in result.fitted {
      is_marked_by_model(appraisal, result.models, screened.accepted, settings.method)
    }
  }

  // The flags are of the valued parcels, at the threshold that was asked for.
  claim if succeeds {
    fit(screened, settings) returns expected
      and identical(result.flagged, outliers.flagged(expected.appraisals, settings.threshold))
      and identical(result.fitted, expected.appraisals.filter(it => it.parcel.is_sold()))
      and identical(result.unsold, expected.appraisals.filter(it => not it.parcel.is_sold()))
  }

  // Each valued parcel that reaches the threshold is flagged once, and no other is.
  claim if succeeds {
    every line: Int {
      result.flagged.count(it => it.parcel.label.line == line)
        == result.fitted.count(
          it => it.parcel.label.line == line and reaches(it, settings.threshold)
        )
          + result.unsold.count(
            it => it.parcel.label.line == line and reaches(it, settings.threshold)
          )
    }
  }

  // Exact ties keep the file's order, whatever their groups and whether or not they sold.
  claim if succeeds and are_in_file_order(file.rows, it => it.line) {
    are_ties_in_file_order(result.flagged)
  }

  outcome = fit(screening.screen(file, settings.criteria), settings)
  proof screening.chosen_rows(file, settings.criteria, file.rows.size)
  prove if are_in_file_order(file.rows, it => it.line) {
    are_in_file_order(outcome.appraisals, it => it.parcel.label.line)
  }

  spec valued = outcome.appraisals
  prove if settings.criteria.assessed is none { valued.all(it => it.parcel.is_sold()) }
  flagged = outliers.flagged(outcome.appraisals, settings.threshold)
  unsold = outcome.appraisals.filter(it => not it.parcel.is_sold())
  fitted = outcome.appraisals.into_filtered(it => it.parcel.is_sold())
  prove identical(fitted, valued.filter(it => it.parcel.is_sold()))
  proof split_keeps_outliers(valued, fitted, unsold, settings.threshold)
  prove fitted.size == valued.count(it => it.parcel.is_sold())
  prove every appraisal in fitted + unsold { is_among(appraisal, valued) }

  excluded = outcome.excluded
  wild = fitted.filter(it => it.is_wild())
  Review {
    settings,
    models: outcome.models,
    flagged,
    wild,
    fitted,
    unsold,
    excluded,
    spans: file.spans,
  }
}

proof fn split_keeps_outliers(
  valued: [Appraisal],
  fitted: [Appraisal],
  unsold: [Appraisal],
  threshold: F64,
) {
  require identical(fitted, valued.filter(it => it.parcel.is_sold()))
  require identical(unsold, valued.filter(it => not it.parcel.is_sold()))

  claim every line: Int {
    valued.count(it => it.parcel.label.line == line and reaches(it, threshold))
      == fitted.count(it => it.parcel.label.line == line and reaches(it, threshold))
        + unsold.count(it => it.parcel.label.line == line and reaches(it, threshold))
  }
}
