# Reviews

## 2027-01-07, a second look after "Match a rival's price"
**One bug was found, in the reports' permissions.** No wrong price was found.

### Bug: a private `changes.csv` can become readable by everyone
It happens when two runs overlap in one folder. With a umask of 022:

    stet build
    run() {
      tmp/main example/catalog.csv --rates example/rates.csv \
        --min-margin 20 --max-move 10 --endings 49,99 --out tmp/o
    }
    run; chmod 600 tmp/o/*.csv
    for j in 1 2; do (for i in $(seq 20); do run; done) & done; wait
    stat -c '%a %n' tmp/o/*.csv

- **The right answer** is 600 for all three. NOTES.md says that a report keeps the permissions of the
  one that it replaces, and README.md allows two runs at once. The exceptions are a missing report and
  a failed rename. But no run here failed or was stopped, and nobody else removed a report.
- **The program** left `changes.csv` at 644, and the other two at 600, in 20 tries of 20. Every run
  exited with 0, with no warning. Any user who can enter the folder can then read the coming prices,
  and later runs keep the 644. Two runs of 500,000 items, started up to 60 ms apart, did it in 43
  tries of 300. In 200 runs one after another, it never happened.
- **One run can also undo a `chmod`.** With all three reports at 644, start a run of 20 million items,
  and `chmod 600` them 0.2 s later. They're 600 when they're replaced, so the new ones should be too.
  All three were 644.

### Tried
With the built program, on one machine:
- About 70,000 small catalogs, most of them with a few bytes damaged, against a new strict CSV reader
  and an exact model. Also 678 with long cells, many damaged near where the pieces are cut, and 159
  with only AVX2, under valgrind. They used 1 to 32 threads. The reports, counts and refusals agreed,
  and so did the line of each bad number, row or repeated SKU.
- About 600 runs of 600,000 items, with one kind of system call made to fail from strace, once or from
  then on. That included a full disk at each write. No report was partial or mixed with another run's,
  and the earlier ones were only lost once renaming had begun.
- A pipe that stalls for five minutes, a read and a sync that take 70 s, closed standard streams, odd
  spellings of the options and of `--out`, and a pipe with a report's name.
- Time and memory with long HTML cells, millions of blank rows, 17,576 currencies and 10,000 bands.

Not tried: a user who isn't root, a network disk, or a disk that's really full.

### For the owner to decide
These are as well as the six below, with the same options.

1. **Two stray quotes can give an item another item's price,** with exit code 0. An export that
   doesn't escape its quotes may write

       sku,name,cost,currency,price,target_margin
       A,"Best mug,12.00,USD,19.99,40
       B,Pan,30.00,USD,44.99,40
       C,Nail 2",2.10,USD,3.79,40

   That's valid CSV for one item with a long name. So B and C vanish, and `changes.csv` has
   `A,3.79,3.49,3.50,3.42,4.16,target`, though A costs 12.00. Only the count, `1 item`, shows it.
   Should a cell that holds what looks like whole rows get a warning?
2. **A number in another convention is taken as it stands.** A target margin of `0.4`, as a
   spreadsheet may save 40%, is 0.4%, and takes an item from 19.99 to 18.49. A cost of `1.250` yen,
   meant as 1,250, is 1.25. Both drop as far as the movement limit allows, with the reason `max_drop`.
3. **A SKU with a space after it is another item.** `A` and `A ` aren't refused as a repeat, and a SKU
   of one space gets a new price. An importer that trims SKUs could give `A` the other row's price.
4. **One failed sync while renaming also takes `changes.csv` from 600 to 644,** with exit code 0 and
   often no message. NOTES.md accepts that for a failed rename.
5. **A run never ends if its caller has locked `--out`,** as in `flock reports reprice … --out reports`.
   It waits for that lock, and says so after 10 s. README.md doesn't say that it locks the folder.

## 2027-01-07, after "Match a rival's price"
**No bug was found.**

Tried with the built program, on one machine:
- About 14,000 generated catalogs, against a new model in exact fractions. They had rivals at, just
  under and just over the target, narrow policy bands, the largest amounts, odd numbers and quoting,
  blank rows, and cells that look like rows. About 200 were large, and a third had to be refused.
  The reports, counts and refusals all agreed.
- 45 million items (4.8 GB), with and without a repeated SKU at the end. The same rows twice, a SKU
  of 50 MB, 16,000 columns and 500,000 categories.
- A catalog that's replaced, rewritten or added to during a run. Inputs through pipes and links, a
  report as an input, and files in `--out` that look like drafts.
- Four runs at once, killed runs, and limits on file size and on open files.

### For the owner to decide
README.md or NOTES.md allows each of these, but they could hurt. The options are a minimum margin of
20, a movement limit of 10 and endings 49,99. Items cost 12.00, with a target margin of 40, unless
it says otherwise.

1. **An item can be raised above its rival's price, with the reason `target`.** One at 18.49, with a
   rival at 18.75, goes to 18.99. So does one that was matched by hand at 18.95, though the ticket
   puts an item at its rival's price in no report. Nothing in the reports says that a rival was
   missed. These are the open questions in NOTES.md.
2. **A file that's cut short in a row's last number is taken as whole,** with exit code 0. Rates
   that end in `EUR,1.` for `EUR,1.2715` move an item in euros from 19.99 to 18.49, for a target
   margin of 20. It then really earns 17.5%. A last `rival_price` of 18.49 that's cut to `1` becomes
   the target. Should a last row with no line ending get a warning?
3. **A misspelled name is ignored with no warning.** With the header `Rival_Price`, no rival is
   matched. Under `example/policies.csv`, an item in `Tools` that costs 7.00 and aims for 30% drops
   from 10.49 to 9.99, below the 35% for `tools`. That's not mentioned if another item is in `tools`.
4. **Stopping a run can cost the earlier `changes.csv`.** The owner has accepted this for renaming,
   but it isn't rare. Of 282 runs of 500,000 items that were stopped at a random moment, by Ctrl-C's
   signal or `kill`, 47 left no `changes.csv`. Four left an empty `tmp-…` file in `--out`, which later
   runs didn't remove.
5. **An input that's reached through a link in `--out` is refused,** if the link leads out of that
   folder. After `ln -s ../catalog.csv latest.csv`, repricing `latest.csv` with `--out .` exits with
   2, says "access is denied", and tells the user to edit package.stet. With `--out reports` it
   works. NOTES.md gives that rule only where it speaks of links with a report's name.
6. **A piped catalog is held whole in memory.** One of 1.6 GB took about 1.6 GB, though a file of
   4.8 GB took 44 MB. README.md's memory figures don't say so.
