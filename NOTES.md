# Notes

## Rules that must always hold
1. Every sale is priced once, unmatched or ambiguous, and those counts add up to the sales put in.
2. A general rate never beats an applicable rate of higher precedence.
3. Equally ranked rates that disagree are all reported, and none of them is used.
4. A rate edit revisits only the sales that the old or the new rate covers. Afterwards every sale has
   the price and the explanation that it would get if it were added afresh.
5. A change (a batch, an edit, a removal or a statement) is saved whole or not at all, and only in the
   store where it began, whatever fails and whoever else is working. It's never called saved unless it
   is, and one that gives up waiting has changed nothing.
6. A damaged store is reported and left alone, and is never read as other figures. A crash isn't damage.
7. Sales that were once reported as saved are deleted only by `remove-batch`, and only from the batch
   that it names. It leaves the rates, and every other sale with its price and explanation, as they were.
8. A closed statement never changes and is never lost, whatever is added, edited or removed later.
9. Nothing is paid twice or missed. Just after a close, each sale dated through its date has been
   given exactly its current royalty, over all statements together, and later sales nothing.
10. A statement's lines, and its totals by any field, add up exactly to its payable.
11. A report that's added back gives exactly the sales that were reported.

## Other rules

### Input files
- One bad row refuses its whole file. So does an id that the file repeats, or a sale id that's stored.
- A sale needs an id, a territory, a format, a date, an amount, and a track or an album. A file with no
  sales makes an empty batch.
- The spaces around a name or an id are dropped. A cell that's just `*` counts as blank in sales as
  well as in rates, so it can't be a name or an id.
- Columns may come in any order and case. Extra ones are ignored in sales, but refused in rates,
  where one might have been meant to narrow the rate. Only an extra column's name may be repeated.
- An amount has up to 6 decimal places and is within about 9.2 trillion of 0. A refund is negative.
  A percentage is from 0 to 100, with up to 4 places.

### Pricing
- A rate that names a track doesn't cover a sale with no track, and likewise for an album.
- Conflicting rates are accepted, and are reported once they leave a stored sale ambiguous. That sale
  doesn't fall back on a lower rate.
- A sale whose best rates agree names all of them in its explanation.
- A rate edit reprices past sales in every batch, and their earlier prices are kept only on
  statements. To change a rate from some day on, end the old rate and add a new one.

### Statements
- A sale's first line is there even if its royalty is 0. `held` counts every sale through the
  statement's date that's unmatched or ambiguous at closing, with a line or without.
- A close finds today's date when it gets its turn, and not when it starts to wait.
- A sale that's added with a removed sale's id is another sale, and is on no earlier statement.
- `verify` checks that each statement is intact, that its figures fit its lines, that each line's paid
  fits the earlier statements, and that a removed sale's lines come to 0. A held sale may have no line,
  so `held` only has to be large enough.

### Command line and output
- A rate, a batch or a statement that isn't there refuses the whole command, even if its number is 0
  or -1. Removing a batch with no sales succeeds.
- A number that isn't a 64-bit whole number, a date that isn't a real YYYY-MM-DD day, or an unknown
  `--by` field is a wrong command line.
- A report and a statement are in order of batch, album and track, and then as in the input. Totals by
  a field are in byte order of the stored values, before any `'` is added, so a blank comes first.
- In those, a cell that a spreadsheet would run as a formula gets a `'` before it. So does such a part
  of a cell, as in `Live;'@Home`, and one that already looks marked, as in `''=`.
- A statement may have no lines. Every CSV has its header, even with no rows.
- A report, a statement or a preview that meets a damaged file stops there, with exit code 3. The rows
  before it are printed, but totals by a field aren't.

### The store's folder
- `init` needs a missing or empty folder, and leaves an existing store as it is.
- The store's files are `manifest`, numbers from `00000001` that end in `.dat`, and numbered names that
  end in `.bestmatch-draft` or `.bestmatch-receipt`. Other files in its folder aren't damage, and are
  left alone. That includes a `.dat` of any number that doesn't begin as a store's data files do.
- After a crash or a disk error, a change may have been saved. Running it again doesn't apply it twice,
  with one exception: a file with no sales is added again, as a second empty batch.
