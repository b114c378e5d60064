# Notes

## Open questions about the spec
- **What is a margin?** Taken as a share of the selling price, (price - cost) / price, and not as a
  markup on the cost. The target margin is given for each item, and the minimum for the whole run.
- **Is the movement limit an amount or a share?** Taken as a percentage of the current price, the
  same up and down.
- **Which of two equally near prices wins?** The lower.
- **What does a cost of 0 mean?** It's taken at its word, so the price falls as far as it may. If
  catalogs use 0 for "unknown", such items should go to review instead.
- **May a margin be negative, as in a clearance?** Not today: it's refused as a likely slip.

## Rules that must always hold
1. Every changed price has an ending that I approved.
2. No changed price earns less than my minimum margin, even by a fraction of a cent, so nothing is
   repriced to a loss or given away.
3. No price moves further than my limit, up or down.
4. Each item gets the acceptable price nearest its target. If it has none, and only then, it stays
   unchanged and is listed for review.
5. The reason beside a price names the limit that really decided it.
6. The prices are exactly those of the plain version.
7. I never get reports from a catalog that was only partly understood, or half a report.
