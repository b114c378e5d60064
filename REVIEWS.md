# Reviews

## 2027-01-07, after "Match a rival's price"
**No bug was found.**

Tried with the built program, on one machine:
- About 14,000 generated catalogs, against a new model in exact fractions. They had rivals at, just
  under and just over the target, narrow policy bands, the largest amounts, odd numbers and quoting,
  blank rows, and cells that look like rows. About 200 were large, and a third had to be refused.
  The reports, counts and refusals all agreed.
- 45 million items (4.8 GB), with and without a repeated SKU at the end. The same rows twice, a SKU
  of 50 MB, 16,000 columns and 500,000 categories.
- A catalog that's replaced, rewritten or added to during a run. Inputs through pipes and links, a
  report as an input, and files in `--out` that look like drafts.
- Four runs at once, killed runs, and limits on file size and on open files.

### For the owner to decide
README.md or NOTES.md allows each of these, but they could hurt. The options are a minimum margin of
20, a movement limit of 10 and endings 49,99. Items cost 12.00, with a target margin of 40, unless
it says otherwise.

1. **An item can be raised above its rival's price, with the reason `target`.** One at 18.49, with a
   rival at 18.75, goes to 18.99. So does one that was matched by hand at 18.95, though the ticket
   puts an item at its rival's price in no report. Nothing in the reports says that a rival was
   missed. These are the open questions in NOTES.md.
2. **A file that's cut short in a row's last number is taken as whole,** with exit code 0. Rates
   that end in `EUR,1.` for `EUR,1.2715` move an item in euros from 19.99 to 18.49, for a target
   margin of 20. It then really earns 17.5%. A last `rival_price` of 18.49 that's cut to `1` becomes
   the target. Should a last row with no line ending get a warning?
3. **A misspelled name is ignored with no warning.** With the header `Rival_Price`, no rival is
   matched. Under `example/policies.csv`, an item in `Tools` that costs 7.00 and aims for 30% drops
   from 10.49 to 9.99, below the 35% for `tools`. That's not mentioned if another item is in `tools`.
4. **Stopping a run can cost the earlier `changes.csv`.** The owner has accepted this for renaming,
   but it isn't rare. Of 282 runs of 500,000 items that were stopped at a random moment, by Ctrl-C's
   signal or `kill`, 47 left no `changes.csv`. Four left an empty `tmp-…` file in `--out`, which later
   runs didn't remove.
5. **An input that's reached through a link in `--out` is refused,** if the link leads out of that
   folder. After `ln -s ../catalog.csv latest.csv`, repricing `latest.csv` with `--out .` exits with
   2, says "access is denied", and tells the user to edit package.stet. With `--out reports` it
   works. NOTES.md gives that rule only where it speaks of links with a report's name.
6. **A piped catalog is held whole in memory.** One of 1.6 GB took about 1.6 GB, though a file of
   4.8 GB took 44 MB. README.md's memory figures don't say so.
