// The whole job, from a sales file's rows to what the report shows.
import ./criteria { Criteria }
import ./outliers { Threshold }
import ./ridge { Model, Penalty }
import ./sales_file { SalesFile, Span }
import ./screening { Excluded, offers }
import ./valuation { Appraisal, Refusal }

pub data Settings { penalty: Penalty, threshold: Threshold, criteria: Criteria }

pub data Review {
  settings: Settings,
  model: Model,
  flagged: List<Appraisal>,
  fitted: List<Appraisal>,
  excluded: List<Excluded>,
  spans: List<Span>,
}

// The exclusions come along, since they're often why too little was left to fit.
pub data Refused { refusal: Refusal, usable: Size, excluded: List<Excluded> }

pub fn review(file: SalesFile, settings: Settings) -> Review {
  // Each row is either fitted or excluded, exactly once.
  claim if succeeds {
    every line: Int {
      result.fitted.count(it => it.parcel.label.line == line)
          + result.excluded.count(it => it.label.line == line)
        == file.rows.count(row => row.line == line)
    }
  }

  // A fitted parcel has its own row's line, id and numbers, and that row meets the condition.
  claim if succeeds {
    every appraisal in result.fitted {
      any row in file.rows {
        offers(file.header, row, settings.criteria, appraisal.parcel)
      }
    }
  }

  // The exclusions keep their reasons.
  claim if succeeds {
    result.excluded == screening.screen(file, settings.criteria).excluded
  }

  // A penalty of zero is never fitted to fewer parcels than features.
  claim if succeeds and settings.penalty == 0 { result.fitted.size >= 4 }

  // A fit is refused only if the accepted parcels can't be appraised at this penalty.
  claim if fails Refused(_) {
    valuation.appraise(screening.screen(file, settings.criteria).accepted, settings.penalty) fails _
  }

  // Without a condition to get wrong, there's no other way to fail.
  claim if fails and settings.criteria.condition is none { fails Refused(_) }

  // The settings that are shown are the ones that were asked for.
  claim if succeeds { identical(result.settings, settings) }

  // The model and the appraisals are of the accepted parcels, at the penalty that's shown.
  claim if succeeds {
    valuation.appraise(
      screening.screen(file, settings.criteria).accepted,
      result.settings.penalty,
    ) returns expected
      and identical(result.model, expected.model)
      and identical(result.fitted, expected.appraisals)
  }

  // The flags are of the fitted parcels, at the threshold that was asked for.
  claim if succeeds {
    identical(result.flagged, outliers.flagged(result.fitted, settings.threshold))
  }

  if settings.criteria.condition is some(wanted) { wanted.check_columns(file.header) }
  screened = screening.screen(file, settings.criteria)
  valued = valuation.appraise(screened.accepted, settings.penalty) catch refusal {
    fail Refused { refusal, usable: screened.accepted.size, excluded: screened.excluded }
  }

  Review {
    settings,
    model: valued.model,
    flagged: outliers.flagged(valued.appraisals, settings.threshold),
    fitted: valued.appraisals,
    excluded: screened.excluded,
    spans: file.spans,
  }
}
