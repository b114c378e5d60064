# Notes

## Open questions about the spec
None.

## Rules that must always hold
1. Every changed price has an ending that I approved for its item's category, in the band where it
   lands.
2. No changed price earns less than its item's own minimum margin, even by a fraction of a cent, so
   nothing is repriced to a loss or given away.
3. No price moves further than its item's own limit, up or down.
4. Each item gets the acceptable price nearest its target, in whichever band that lies. If it has
   none, it stays unchanged and is listed for review. The only other items for review are those with
   a cost of 0. A rival's price that's under the exact target takes that target's place.
5. The reason beside a price names the limit that really decided it.
6. The prices are exactly those of the plain version.
7. I never get reports from a catalog that was only partly understood, or half a report.
8. A run never replaces one of its inputs, and a mistake in an input never costs me my earlier reports.
9. Every item is in just one of the three reports, or else is already at the approved price nearest
   its target.
10. An item with a cost of 0 never gets a new price.
11. A run that can't write and sync its new reports in full leaves my earlier ones as they were. That
    doesn't cover renaming them, and there are no hidden backups.
12. The order of the policy rows never changes a price.
13. The reason `rival` is only ever beside a new price that's exactly its item's rival's price.
14. An item with no rival's price under its target gets exactly the answer that it would in a catalog
    without that column.
15. An item is never priced under a category that's only nearly the one in my policies.
16. Replacing a report never makes it readable by more people.

## Other rules
- A margin is a share of the price, (price - cost) / price, and is never negative.
- The movement limit is a percentage of the current price, the same up and down.
- The lower of two equally near prices wins.
- An item whose nearest acceptable price is its current one goes to `held.csv` if its reason is
  `min_margin`, `max_drop` or `max_rise`. If it's `target` or `rival`, the item is only counted, as
  already at the best price.
- Every run saves all three reports and prints all four counts, even those with no items.
- A cost of 0, however it's spelled, means that nobody has entered it. The item goes to review as
  `no_cost`, whatever its price and limits, with empty cells for its target and range. Its row is
  still checked like any other. An empty cost is a mistake.
- An item with no acceptable price goes to review even if its current price earns enough.
- A target margin below the minimum is allowed, and the minimum wins.
- If both the minimum margin and the movement limit hold a price up, the reason names the one that
  allows less. If they allow the same, it's `min_margin`.
- `target_price` is shown to the nearest cent, with halves rounded down.
- A rival's price never lifts rules 1 to 4, even for an item that's at that price already, or was
  matched by hand.
- A rival's price that takes the target's place is the `target_price` in all three reports, even if
  the item doesn't get it.
- A `rival_price` of only spaces isn't empty, so it's a mistake. So is a second column with that name.
- A price of 0.00 can't move by a percentage, so its item goes to review.
- `--max-move` and a policy's `max_move` are from 0 to 10,000 percent, with at most two decimal places.
- A policy row covers all prices if its `from_price` is empty or 0, and its `below_price` is empty.
- A policy row that sets nothing is allowed, and still names its category. A cell of only spaces isn't
  empty: it's a category's name, or else a bad value.
- If several policy rows overlap earlier ones, the first of them is named.
- The catalog's `category` column is ignored unless a policy row names a category.
- A nearly right category is a mistake even if its item's cost is 0, and the message gives each such
  spelling that the policies have. A row for all names no category, so it isn't nearly a space.
- A column that's nearly `rival_price` is a mistake even beside one that's spelled right.
- Categories that no item has are named a line each, in the policies' order, once the reports are
  saved. An item has its category even if its cost is 0.
- The warning of margins under 1% comes after those lines. Its count has commas, like the others.
- An option that's given twice is refused by name, with exit code 2, even with the same value.
- One mistake in any input stops the whole run, and leaves any earlier reports as they were. A
  currency with no rate is a mistake, and so is a number with too many places, which is never rounded.
  Of several mistakes, the one that's named needn't be the first.
- A number in a file may have spaces around it or an exponent, but no % sign or thousands separator.
  Currencies, categories and column names are compared exactly, including their case and spaces.
- Where spaces at the ends of a SKU or a name are ignored, a tab or a no-break space isn't one. A
  repeated SKU is named without those spaces.
- In a row that spans lines, a line ends at LF or CR LF, and its currency has to be spelled exactly as
  in the rates to look like an item's. With quotes around it, it isn't.
- Blank rows, and rows of nothing but empty cells, are skipped, even before the header.
- The reports keep the catalog's order. SKUs are copied exactly, for an importer to match, so a
  spreadsheet may treat one that starts with = as a formula.
- A run replaces the reports in `--out`, but is refused if one of them is its input. If saving is cut
  short, `changes.csv` may be missing. Whenever it's there, the other two are from the same run.
- No report is removed to make room. If the new reports don't fit beside the old ones, the run fails
  with exit code 3.
- A report that's removed during a run counts as missing, and gets the usual permissions. If a
  report's group can't be kept, saving fails.
- A report takes the place of a link with its name, and gets the permissions of the file that the link
  led to, but not of that file's folder. The file isn't touched. A link that leads out of `--out` stops
  the run.
- Runs take turns to rename their reports, by a lock on `--out`. If renaming fails, the run keeps its
  turn until its second try is over.
- The reports are written to hidden drafts in `--out` while the catalog is read. A run that's killed
  may leave drafts there, which the next run removes. Those of overlapping runs may stay.
- Until renaming begins, a draft has the permissions that its report had when the run began. If that
  was missing or a link, the draft is private.
- If the drafts or the scratch file can't be written, the catalog is checked, and the run is tried
  once more without a scratch file.
- A catalog that changes while it's being read is read once more. If it changes then too, the run is
  refused with exit code 2.
- If the counts can't be printed, that's said on standard error, and the exit code is still 0.
