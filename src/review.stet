// The whole job, from a sales file's rows to what the report shows.
import ./criteria { Criteria }
import ./groups { GroupModel }
import ./outliers { Threshold }
import ./ridge { Model, Penalty }
import ./sales_file { SalesFile, Span }
import ./screening { Excluded, Screened, offers }
import ./valuation { Appraisal, Refusal }

pub data Settings { penalty: Penalty, threshold: Threshold, criteria: Criteria }

pub type Models = whole(Model) | by_group(List<GroupModel>)

pub data Review {
  settings: Settings,
  models: Models,
  flagged: List<Appraisal>,
  fitted: List<Appraisal>,
  unsold: List<Appraisal>,
  excluded: List<Excluded>,
  spans: List<Span>,
}

// The exclusions come along, since they're often why too little was left to fit.
pub data Refused { refusal: Refusal, usable: Size, excluded: List<Excluded> }

data Outcome { models: Models, appraisals: List<Appraisal>, excluded: List<Excluded> }

fn fit_whole(take screened: Screened, penalty: Penalty) -> Outcome {
  valued = valuation.appraise(screened.accepted, penalty) catch refusal {
    fail Refused { refusal, usable: screened.sale_count(), excluded: screened.excluded }
  }

  Outcome {
    models: :whole(valued.model),
    appraisals: valued.appraisals,
    excluded: screened.excluded,
  }
}

fn fit_by_group(take screened: Screened, column: Str, penalty: Penalty) -> Outcome {
  grouped = groups.appraise(screened.accepted, column, penalty)
  var excluded = screened.excluded + grouped.excluded
  excluded.sort_by_int(it => it.label.line)
  if grouped.models.is_empty() {
    fail Refused { refusal: :every_group_refused, usable: screened.sale_count(), excluded }
  }

  Outcome { models: :by_group(grouped.models), appraisals: grouped.appraisals, excluded }
}

fn fit(take screened: Screened, settings: Settings) -> Outcome {
  match settings.criteria.by {
    none => fit_whole(screened, settings.penalty)
    some(column) => fit_by_group(screened, column, settings.penalty)
  }
}

pub fn review(file: SalesFile, settings: Settings) -> Review {
  // Each row is fitted, unsold or excluded, exactly once.
  claim if succeeds {
    every line: Int {
      result.fitted.count(it => it.parcel.label.line == line)
          + result.unsold.count(it => it.parcel.label.line == line)
          + result.excluded.count(it => it.label.line == line)
        == file.rows.count(row => row.line == line)
    }
  }

  // A valued parcel has its own row's line, id and numbers, and that row meets the condition.
  claim if succeeds {
    every appraisal in result.fitted + result.unsold {
      any row in file.rows {
        offers(file.header, row, settings.criteria, appraisal.parcel)
      }
    }
  }

  // The exclusions keep their reasons.
  claim if succeeds {
    every left_out in screening.screen(file, settings.criteria).excluded {
      result.excluded.has(left_out)
    }
  }

  claim if succeeds and settings.criteria.by is none {
    result.excluded == screening.screen(file, settings.criteria).excluded
  }

  // A penalty of zero is never fitted to fewer parcels than features.
  claim if succeeds and settings.penalty == 0 { result.fitted.size >= 4 }

  // A fit is refused only if the accepted parcels can't be appraised at this penalty.
  claim if fails Refused(_) and settings.criteria.by is none {
    valuation.appraise(screening.screen(file, settings.criteria).accepted, settings.penalty) fails _
  }

  // Without an option to get wrong, there's no other way to fail.
  claim if fails
      and settings.criteria is Criteria { condition: none, by: none, assessed: none, .. } {
    fails Refused(_)
  }

  // The settings that are shown are the ones that were asked for.
  claim if succeeds { identical(result.settings, settings) }

  // The model and the appraisals are of the accepted parcels, at the penalty that's shown.
  claim if succeeds and settings.criteria.by is none {
    valuation.appraise(
      screening.screen(file, settings.criteria).accepted,
      result.settings.penalty,
    ) returns expected
      and identical(result.models, Models.whole(expected.model))
      and identical(result.fitted, expected.appraisals.filter(it => it.parcel.is_sold()))
      and identical(result.unsold, expected.appraisals.filter(it => not it.parcel.is_sold()))
  }

  // The flags are of the valued parcels, at the threshold that was asked for.
  claim if succeeds {
    fit(screening.screen(file, settings.criteria), settings) returns expected
      and identical(result.flagged, outliers.flagged(expected.appraisals, settings.threshold))
      and identical(result.fitted, expected.appraisals.filter(it => it.parcel.is_sold()))
      and identical(result.unsold, expected.appraisals.filter(it => not it.parcel.is_sold()))
  }

  settings.criteria.check_columns(file.header)
  outcome = fit(screening.screen(file, settings.criteria), settings)
  Review {
    settings,
    models: outcome.models,
    flagged: outliers.flagged(outcome.appraisals, settings.threshold),
    unsold: outcome.appraisals.filter(it => not it.parcel.is_sold()),
    fitted: outcome.appraisals.into_filtered(it => it.parcel.is_sold()),
    excluded: outcome.excluded,
    spans: file.spans,
  }
}
