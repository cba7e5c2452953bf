# Notes

## Rules that must always hold
Fitted and unsold parcels are together called valued. Without `--by`, the file is one group.

1. A parcel's prediction comes only from other parcels' fitted sales in its own group: never from
   its own price, on any row with its id, nor from an assessed value. With `--trim`, its own price
   has no say in which of those sales are left out. A row with no id counts as its own parcel.
2. Every row in the file appears exactly once: as fitted, as unsold, or as excluded with the missing
   or invalid field named.
3. The flagged list has exactly the valued parcels that reach the threshold, sorted by the size of
   the standardized residual, largest first. Exact ties keep the file's order.
4. A penalty of zero with fewer sales than features is refused, not fitted, in any group.
5. A group's coefficients are the ridge solution for its fitted parcels that aren't wild, at the
   penalty that's shown.
6. No parcel is valued unless it meets `--where`, and no sale is fitted unless it meets `--sales`.
7. No report comes from a file with a later header that differs from its first. A later row counts
   as a header if it has at least three of the five required names.
8. A report warns of missing ids exactly when a valued parcel has none, and the count is right.
9. Wild has exactly the sales that trimming left out of the models shown, each once.
10. In a condition that's accepted, each comparison of two columns has the same answer for a row as
    it has alone, so `and` never lets in a row that one of its sides leaves out.
11. Putting a byte order mark at the start of any rows changes nothing in the report.

## Other rules

### The file
- A line ends in LF, CR LF or a lone CR, and a file may mix them. They count between quotes too. A
  line with only spaces or byte order marks is blank, and blank lines are skipped.
- Column names ignore ASCII case, and a space in one counts as `_`. That goes for the names that
  `--by` and `--assessed` give too, where an empty one names no column.
- Spaces around a cell are ignored. That includes no-break and other Unicode spaces, except outside
  a quoted cell's quotes.
- Byte order marks at the start of a row, before or just inside its first quote, are no part of its
  first cell. A mark anywhere else in a cell is kept.
- The file is unusable if a quote isn't closed, or if two ditto marks on different lines, or other
  quotes, join two parcels' lines into one row. A line counts as a parcel's if it has a cell for each
  column, and at least three of the five numbers. Any other row of several lines is one parcel.
- A later header with just the first one's names, in the same order, is an excluded row. One that
  differs makes the file unusable whatever the condition, and the first such row's line is given.

### Rows
- Living area, rooms, price and an assessed value have to be above zero. Lot size and age may be
  zero. A number other than zero is out of range below 1e-15 or above 1e15, which keeps a fit from
  overflowing. One too small for a 64-bit float, such as 1e-999, is read as zero.
- A row with too few or too many cells is excluded, since its cells may be under the wrong names.
- An excluded row names its numbers' faults, then a blank `--by` cell, then the condition's. With
  `--assessed`, a blank or zero price is named only beside another of those. `--sales` is asked only
  of a sale with none of them, even if it's a repeat.
- A parcel's row is chosen before any group is trimmed or fitted, and stands even if its group is
  then refused. Its other rows are excluded, so its id appears more than once.

### Conditions
- A cell is read as the kind of value that it's compared with, and one column can't be compared with
  values of two kinds. A cell that can't be read as its column's kind can't be tested, even against
  `null` or `""`. If the answer to `--where` or `--sales` hangs on such a cell, the row is excluded.
- With an operator other than `=`, `!=`, `in` and `not in`, `""` is a text like any other. It never
  names a column, even if a heading is blank.
- Compared with another column, a cell is read as a number, a date or a time if it is one, and
  otherwise as a text. Cells of different kinds can't be tested, except a date and a time.
  `contains`, `starts_with` and `like` read both cells as the texts that are written in them.
- Dates are written 2026-12-31, and times 2026-12-31T10:00:00Z or with an offset. They're two kinds.
  Compared with a date, a cell's time counts as the day that's written in it. Compared with a time,
  in the condition or in another column, a cell's date counts as midnight in UTC.
- Each comparison has to name a column, bare or in backticks. A quoted text beside `<`, `<=`, `>` or
  `>=` is read as a column name to see if it's one. If it is, that's reported ahead of the
  condition's other mistakes, so long as the condition can be parsed.

### Fits
- A penalty of zero needs six sales, so that the four coefficients and the intercept are still
  determined with one left out. Any other penalty needs two. Unsold parcels and wild sales don't
  count. A fit also has too few if, with one parcel left out, trimming keeps fewer than five of the
  rest, or with a penalty, none.
- With a penalty of zero, or one too small to matter, the fit is also refused if a feature is
  constant or follows from the others, in the whole set or with any one parcel left out.
- A group is refused just when a file of only its parcels would be. Its unsold parcels are excluded
  with it, and it has no sales under Wild.
- Each leave-one-out model is a full refit, which scales the features by the other parcels alone.
- An unsold parcel is predicted by its group's whole model. That's what it would have had if it had
  sold, but for rounding, and unsold parcels that are alike tie exactly.
- A rate that's on a bound isn't wild, even if rounding puts it just outside. A wild sale's parcel
  counts in its group's `fitted` cell. It's predicted as any fitted one is, so it ties with a parcel
  that's alike only up to rounding.
- A parcel has no standardized residual if the others leave less than one degree of freedom, which
  only happens with five other sales or fewer, not counting wild ones. It can't be flagged, and the
  report warns so.
- The spread of the errors counts as at least a millionth of the mean price, so that rounding
  doesn't make outliers of prices that fit exactly.

### The report
- Flags are chosen and sorted before their numbers are rounded for display.
- The warning of missing ids comes straight after the `Parcels:` line. A parcel with no usable
  assessed value and too few sales to standardize by is counted in both of those warnings.
- A refused fit prints no report. It says why, and how many parcels were excluded for each reason.
  Rows whose `parcel_id` is taken are counted together there, whichever lines took them.
