# Notes

## Open questions about the spec
- **What is a margin?** Taken as a share of the selling price, (price - cost) / price, and not as a
  markup on the cost. The target margin is given for each item, and the minimum for the whole run.
- **Is the movement limit an amount or a share?** Taken as a percentage of the current price, the
  same up and down.
- **Which of two equally near prices wins?** The lower.
- **What does a cost of 0 mean?** It's taken at its word, so the price falls as far as it may. If
  catalogs use 0 for "unknown", such items should go to review instead.
- **May a margin be negative, as in a clearance?** Not today: it's refused as a likely slip.
- **Should an item that a limit holds at its current price be listed?** Today it's only counted as
  already at the best price, however far off its target is, since the spec asks for the changes.
- **May a full disk cost the earlier `changes.csv`?** Today it's removed to make room, so it's lost if
  that isn't enough. The alternative is to fail whenever the old and new reports don't both fit.
- **Are the reports for an importer or a spreadsheet?** Taken to be an importer, so a SKU such as
  `=1+1` is copied as it is. Marking it as text would protect a spreadsheet, but change the SKU.

## Rules that must always hold
1. Every changed price has an ending that I approved.
2. No changed price earns less than my minimum margin, even by a fraction of a cent, so nothing is
   repriced to a loss or given away.
3. No price moves further than my limit, up or down.
4. Each item gets the acceptable price nearest its target. If it has none, and only then, it stays
   unchanged and is listed for review.
5. The reason beside a price names the limit that really decided it.
6. The prices are exactly those of the plain version.
7. I never get reports from a catalog that was only partly understood, or half a report.
8. A run never replaces one of its inputs, and a mistake in an input never costs me my earlier reports.

## Other rules
- An item that's already at its best price is only counted, and is in neither report.
- An item with no acceptable price goes to review even if its current price earns enough.
- A target margin below the minimum is allowed, and the minimum wins.
- If both the minimum margin and the movement limit hold a price up, the reason names the one that
  allows less. If they allow the same, it's `min_margin`.
- `target_price` is shown to the nearest cent, with halves rounded down.
- A price of 0.00 can't move by a percentage, so its item goes to review.
- `--max-move` is from 0 to 10,000 percent, with at most two decimal places.
- If an option is given twice, the last one counts, even for `--endings`.
- One mistake in either input stops the whole run, and leaves any earlier reports as they were. A
  currency with no rate is a mistake, and so is a number with too many places, which is never rounded.
- A number may have spaces around it or an exponent, but no % sign or thousands separator. SKUs,
  currencies and column names are compared exactly, including their case and spaces.
- Blank rows, and rows of nothing but empty cells, are skipped, even before the header.
- The reports keep the catalog's order. SKUs are copied exactly, for an importer to match, so a
  spreadsheet may treat one that starts with = as a formula.
- A run replaces the reports in `--out`, but is refused if one of them is its input. If saving is cut
  short, `changes.csv` may be missing.
- A report keeps the permissions of the one that it replaces. If that's missing, it gets the usual
  ones. If its group can't be kept, saving fails.
- A report takes the place of a link with its name, and the file that the link led to isn't touched.
  A link that leads out of `--out` stops the run.
- The reports are written to hidden drafts in `--out` while the catalog is read. A run that's killed
  may leave drafts there, which the next run removes. Those of overlapping runs may stay.
- If the drafts or the scratch file can't be written, the catalog is checked, and the run is tried
  once more without a scratch file. If the disk was full, the old `changes.csv` is removed first.
- A catalog that changes while it's being read is read once more. If it changes then too, the run is
  refused with exit code 2.
- If the counts can't be printed, that's said on standard error, and the exit code is still 0.
