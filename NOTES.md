# Notes

## Open questions
- **What is a parcel's "assessment"?** The spec's sales file has a sale price and no assessed value.
  So the sale price is what's judged, and a column of assessed values wouldn't be.
- **Who are its "neighbours"?** All the other parcels in the fit. The file has no locations, so an
  analyst narrows the fit to a neighbourhood with a condition.
- **What if a parcel has two rows?** Fitting both would let its own price into its prediction. So
  the first usable row is fitted, and the others are listed as excluded. Each row appears once, so
  that parcel's id appears more than once. Should the latest sale be the one that's kept?
- **Where does a parcel go that the condition leaves out?** Among the excluded, since every parcel
  has to appear. It has no faulty field to name, so the condition's columns are named.

## Rules that must always hold
1. A parcel's leave-one-out prediction never depends on its own sale price.
2. Every parcel in the file appears exactly once: as fitted, or as excluded with the missing or
   invalid field named.
3. The flagged list is sorted by the size of the standardized residual, largest first. It has no
   parcel below the threshold, and misses none that reaches it.
4. A penalty of zero with fewer parcels than features is refused, not fitted.
5. The coefficients are the ridge solution for the fitted parcels, at the penalty that's shown.
6. No parcel enters the fit unless it meets the analyst's condition.
