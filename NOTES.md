# Notes

## Rules that must always hold
1. A parcel's prediction comes only from other parcels' fitted sales in its own group: never from
   its own price, on any row with its id, nor from an assessed value. With `--trim`, its own price
   has no say in which of those sales are left out.
2. Every row in the file appears exactly once: as fitted, as unsold, or as excluded with the missing
   or invalid field named.
3. The flagged list has exactly the valued parcels that reach the threshold, sorted by the size of
   the standardized residual, largest first. Exact ties keep the file's order.
4. A penalty of zero with fewer sales than features is refused, not fitted, in any group.
5. A group's coefficients are the ridge solution for its fitted parcels that aren't wild, at the
   penalty that's shown.
6. No parcel is valued unless it meets `--where`, and no sale is fitted unless it meets `--sales`.
7. No report comes from a file with a later header that differs from its first. A later row counts
   as a header if it has at least three of the five required names.
8. A report warns of missing ids exactly when a valued parcel has none, and the count is right.
9. Wild has exactly the sales that the screen left out of the models shown, each once.
10. In a condition that's accepted, each comparison of two columns has the same answer for a row as
    it has alone, so `and` never lets in a row that one of its sides leaves out.
11. Putting a byte order mark at the start of any rows changes nothing in the report.

## Other rules
- A parcel's "assessment" is its `--assessed` cell, or without that option its sale price. Its
  "neighbours" are the other fitted parcels in its group. Without `--by`, the file is one group.
- Fitted and unsold parcels are together called valued. Only `--assessed` makes any unsold.
- A parcel on two rows is valued from its first sale that could be fitted, or else from its first
  unsold row, and the others are listed as excluded. Each row appears once, so that parcel's id
  appears more than once. The row is chosen before any group is fitted, and stands even if its group
  is then refused. With `--by` or `--assessed`, the other usable rows give the chosen row's line.
- An excluded row names its numbers' faults, then a blank `--by` cell, then the condition's. A blank
  or zero price is named only beside another of those. `--sales` is asked only of a sale with none
  of them, even if it's a repeat, and excludes the row if it can't be tested.
- A group is refused just when a file of only its parcels would be. Unsold parcels don't count
  towards the sales that it needs, and are excluded with it.
- An unsold parcel is predicted by its group's whole model. That's what it would have had if it had
  sold, but for rounding, and unsold parcels that are alike tie exactly.
- An assessed value has to be a valid price, so zero isn't usable. A parcel with no usable one and
  too few sales to standardize by is counted in both warnings.
- `--by` and `--assessed` are read as column names, and an empty one names no column. `--assessed`
  can't name a feature.
- With `--trim`, a sale is wild for a model if its price per unit of living area is more than the
  factor times the median of that model's sales, or less than the median over the factor. A rate
  that's on a bound is kept, even if rounding puts it just outside.
- Each leave-one-out model screens its own sales, by their own median, as rule 1 needs. So a sale
  can be listed under Wild and still help to predict another, or the reverse.
- A wild sale's parcel counts as fitted everywhere, including a group's `fitted` cell. Its row is
  chosen before the screen, so a parcel's wild sale isn't replaced by its next one.
- A wild sale's parcel is predicted as any fitted one is, so it ties with a parcel that's alike only
  up to rounding, and the two may be flagged in either order.
- Wild sales don't count towards the six or two that a fit needs. A fit is also refused for too few
  sales if, with one parcel left out, the screen keeps fewer than five of the rest, or with a
  penalty, none. A refused group has no sales under Wild.
- A parcel outside the condition is listed as excluded, with the condition's columns named.
- Living area, rooms and price have to be above zero. Lot size and age may be zero. A number other
  than zero is out of range below 1e-15 or above 1e15, which keeps a fit from overflowing.
  One too small for a 64-bit float, such as 1e-999, is read as zero.
- A row with too few or too many cells is excluded, since its cells may be under the wrong names.
- A file that's cut off inside its last number is read as whole, with the shorter number.
- Blank lines are skipped, even if they hold spaces.
- A quote that isn't closed makes the whole file unusable.
- So do two ditto marks on different lines, and other quotes that join two parcels' lines into one
  row. A line counts as a parcel's if it has a cell for each column, and at least three of the five
  numbers. Any other row of several lines is read as one parcel, as real files have long notes. The
  report warns of it, and ends with a list of such rows' lines.
- A later row is a header if its cells, read as column names, include at least three of the five
  required names. With just the first header's names, in the same order, it's an excluded row.
  Otherwise the file is unusable, whatever the condition, and the first such row's line is given.
- Byte order marks at the start of a row, before or just inside its first quote, are no part of its
  first cell, and a line with only marks is blank. A mark anywhere else in a cell is kept.
- A line ends in LF, CR LF or a lone CR, and a file may mix them. They count between quotes too.
- Column names ignore ASCII case, and a space in one counts as `_`. Spaces around a cell are ignored.
  That includes no-break and other Unicode spaces, except outside a quoted cell's quotes.
- A parcel with no id is valued, and is known by its line. Such rows can't be matched, so each counts
  as its own parcel, in rule 1 too. Their warning comes straight after the `Parcels:` line, and
  doesn't count excluded rows.
- A penalty of zero needs six sales, so that the four coefficients and the intercept are still
  determined with one left out. Any other penalty needs two.
- With a penalty of zero, or one too small to matter, the fit is also refused if a feature is
  constant or follows from the others, in the whole set or with any one parcel left out.
- A refused fit prints no report. It says why, and how many parcels were excluded for each reason.
  Rows whose `parcel_id` is taken are counted together there, whichever lines took them.
- Each leave-one-out model is a full refit, which scales the features by the other parcels alone.
- A parcel has no standardized residual if the others leave less than one degree of freedom, which
  only happens with five other sales or fewer, not counting wild ones. It can't be flagged, and the
  report warns so.
- The spread of the errors counts as at least a millionth of the mean price, so that rounding
  doesn't make outliers of prices that fit exactly.
- Flags are chosen and sorted before rounding for display, and ties keep the file's order.
- A condition reads a cell as the kind of value that it's compared with, so `age < "9"` compares
  texts. It can't compare one column with values of two kinds. `=` on texts minds case.
- Compared with another column, a cell is read as a number, a date or a time if it is one, and
  otherwise as a text. Cells of different kinds can't be tested, except a date and a time.
  `contains`, `starts_with` and `like` read both cells as the texts that are written in them.
- Dates are written 2026-12-31, and times 2026-12-31T10:00:00Z or with an offset. They're two kinds.
  Compared with a date, a cell's time counts as the day that's written in it. Compared with a time,
  in the condition or in another column, a cell's date counts as midnight in UTC.
- Each comparison has to name a column. A name goes bare or in backticks, as quotes make it a text.
- A condition is refused if `<`, `<=`, `>` or `>=` has on either side a quoted text that, read as a
  column name, names one of the file's columns. That's reported ahead of its other mistakes, so long
  as it can be parsed. `""` names no column, even if a heading is blank.
- A blank cell is `null` in a condition. It fails `=`, `<` and the like, and so passes `!=`, and
  `not` turns its failure into a pass. Offices leave the sale type blank for an ordinary sale, so
  `sale_type != "family"` has to keep those.
- With an operator other than `=`, `!=`, `in` and `not in`, `""` is a text like any other.
- A cell that can't be read as its column's kind can't be tested, even against `null` or `""`. If a
  condition's answer hangs on such a cell, the parcel is excluded.
