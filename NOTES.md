# Notes

## Open questions about the spec
None.

## Rules that must always hold
1. Every changed price has an ending that I approved for its item's category, in the band where it
   lands.
2. No changed price earns less than its item's own minimum margin, even by a fraction of a cent, so
   nothing is repriced to a loss or given away.
3. No price moves further than its item's own limit, up or down.
4. Each item gets the acceptable price nearest its target, in whichever band that lies. If it has
   none, it stays unchanged and is listed for review. The only other items for review are those with
   a cost of 0. A rival's price that's under the exact target takes that target's place.
5. The reason beside a price names the limit that really decided it.
6. The prices are exactly those of the plain version.
7. I never get reports from a catalog that was only partly understood, or half a report.
8. A run never replaces one of its inputs, and a mistake in an input never costs me my earlier reports.
9. Every item is in just one of the three reports, or else is already at the approved price nearest
   its target.
10. An item with a cost of 0 never gets a new price.
11. A run that can't write and sync its new reports in full leaves my earlier ones as they were. That
    doesn't cover renaming them, and there are no hidden backups.
12. The order of the policy rows never changes a price.
13. The reason `rival` is only ever beside a new price that's exactly its item's rival's price.
14. An item with no rival's price under its target gets exactly the answer that it would in a catalog
    without that column.
15. An item is never priced under a category that's only nearly the one in my policies.
16. Replacing a report never makes it readable by more people.

## Other rules
These are the ones that neither SPEC.md nor README.md gives.

### Prices and reports
- The lower of two equally near prices wins, and `target_price` rounds a half cent down in the same way.
- A target margin below the minimum is allowed, and the minimum wins.
- A price of 0.00 can't move by a percentage, so its item goes to review.
- If both the minimum margin and the movement limit hold a price up, the reason names the one that
  allows less. If they allow the same, it's `min_margin`.
- The reports keep the catalog's order. A spreadsheet may take a SKU that starts with = for a formula,
  since SKUs aren't escaped.

### Inputs
- A number in a file may have spaces around it or an exponent, but no % sign or thousands separator.
  One with too many places is a mistake, and is never rounded. So is an empty cost.
- `--min-margin` is from 0 to 99.99 percent, and `--max-move` from 0 to 10,000, with at most two
  decimal places. An option that's given twice is refused by name, even with the same value.
- Currencies and column names are compared exactly, including their case and spaces. A currency can't
  have two rates, and a column that's read can't come twice.
- A cell of only spaces isn't empty: it's a name, or else a bad value. Where spaces at the ends of a
  SKU or a name are ignored, a tab or a no-break space isn't one.
- Blank rows, and rows of nothing but empty cells, are skipped, even before the header.
- A cost of 0 may be spelled in any way. Its row is checked like any other, and counts for both warnings.
- To see if a row's line looks like an item, it's ended at LF or CR LF, and split at every comma,
  quoted or not.
- A column that's nearly `rival_price` is a mistake even beside one that's spelled right.
- The catalog's `category` column is ignored unless a policy row names a category. An empty category,
  of an item or of a row, is never nearly another, even one of only spaces.
- A policy row covers all prices if its `from_price` is empty or 0, and its `below_price` is empty.

### Messages
- Of several mistakes, the one that's named needn't be the first, but of several policy rows that
  overlap earlier ones, it is. A row that spans lines is named by its first line, and a repeated SKU
  without the spaces at its ends. A nearly right name is told each spelling that it could have meant.
- Once the reports are saved, categories that no item has are named a line each, in the policies'
  order. Then come the warning of small margins, and all four counts, with commas in large numbers.
  If the counts can't be printed, that's said on standard error, and the exit code is still 0.

### Saving
- A catalog that changes while it's being read is read once more, and refused if it changes then too.
- If writing or renaming fails, the catalog is checked, and the run is tried once more without a
  scratch file. After a failed rename, other runs wait until that second try is over.
- The reports are written to hidden drafts in `--out`. Until renaming begins, a draft has the
  permissions that its report had when the run began, or is private if that was missing or a link. A
  killed run may leave drafts, which the next run removes, though those of overlapping runs may stay.
- A report that's removed during a run counts as missing. If a report's group can't be kept, saving
  fails. A link with a report's name stops the run if it leads out of `--out`.
