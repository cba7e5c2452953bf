import ./leave_one_out { Estimate }
import ./samples { sale, sold_parcel }

// Returns the positions of the flagged parcels, given each parcel's standardized residual.
fn flagged_positions(scores: [F64?], threshold: Threshold) -> List<Int> {
  appraisals = List.filled_by(scores.size, index => {
    // The standard errors differ, so that the raw residuals are in another order.
    standard_error = F64(1 << (2 * index))
    residual = (scores[index] else 1e9) * standard_error
    Appraisal {
      parcel: sold_parcel(index, sale(1, 1, 1, 1, residual)),
      estimate: Estimate { prediction: 0, standard_error: scores[index].map(_ => standard_error) },
    }
  })

  flagged(appraisals, threshold).map(it => Int(it.parcel.label.line))
}

test "the largest comes first, whatever its sign" {
  expect flagged_positions([3.5, -6.0, 0.5, 4.0, -1.0], 3) == [1, 3, 0]
}

test "a parcel that's exactly at the threshold is flagged" {
  expect flagged_positions([2.999, 3.0, -3.0, -2.999], 3) == [1, 2]
}

test "ties keep the file's order" {
  expect flagged_positions([4.0, -4.0, 5.0, 4.0], 3) == [2, 0, 1, 3]
}

test "a threshold of zero flags every parcel that has a standardized residual" {
  expect flagged_positions([0.0, none, 1.0], 0) == [2, 0]
  expect flagged_positions([], 0).is_empty()
}
