// Picks out the parcels whose prices are far from what the other sales imply.
import ./sales_file { are_in_file_order }
import ./valuation { Appraisal }

pub type Threshold = F64 where it >= 0 and it.is_finite(), "has to be zero or more"

// The size of a standardized residual. A parcel that has none is below every threshold.
fn severity(appraisal: Appraisal) -> F64 {
  score = appraisal.standardized() else return -1
  score.abs()
}

pub spec fn reaches(appraisal: Appraisal, threshold: F64) -> Bool {
  appraisal.standardized() is some(score) and (score >= threshold or score <= -threshold)
}

pub spec fn are_ties_in_file_order(flags: [Appraisal]) -> Bool {
  every i in 1..flags.size {
    if flags[i - 1].standardized() is some(above) and flags[i].standardized() is some(below) {
      above.abs() != below.abs() or flags[i - 1].parcel.label.line <= flags[i].parcel.label.line
    }
  }
}

// Returns the worst first. Ties keep their order.
pub fn flagged(appraisals: [Appraisal], threshold: Threshold) -> List<Appraisal> {
  // No parcel below the threshold is flagged.
  claim every appraisal in result { reaches(appraisal, threshold) }

  // A flagged parcel keeps its appraisal.
  claim every flag in result {
    any appraisal in appraisals { identical(flag, appraisal) }
  }

  // Each parcel that reaches the threshold is flagged once.
  claim every line: Int {
    result.count(it => it.parcel.label.line == line)
      == appraisals.count(it => it.parcel.label.line == line and reaches(it, threshold))
  }

  // The sizes of the standardized residuals never rise down the list.
  claim every i in 1..result.size {
    result[i - 1].standardized() is some(above)
      and result[i].standardized() is some(below)
      and above.abs() >= below.abs()
  }

  // Ties keep the file's order.
  claim if are_in_file_order(appraisals, it => it.parcel.label.line) {
    are_ties_in_file_order(result)
  }

  var outliers = appraisals.filter(appraisal => severity(appraisal) >= threshold)
  outliers.sort_with((a, b) => severity(a) > severity(b))
  outliers
}
