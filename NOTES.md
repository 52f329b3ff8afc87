# Notes

## Rules that must always hold
1. Every sale is priced once, unmatched or ambiguous, and those counts add up to the sales put in.
2. A general rate never beats an applicable rate of higher precedence.
3. Equally ranked rates that disagree are all reported, and none of them is used.
4. After a rate edit, every sale has the price and the explanation that it would get if it were added
   afresh.
5. A rate edit revisits only the sales that the old or the new rate covers.
6. A batch, an edit, a removal or a statement is saved whole or not at all, whatever fails and whoever
   else is working. One that gives up waiting has changed nothing.
7. A damaged store is reported and left alone, and is never read as other figures. A crash isn't damage.
8. A change alters only the store where it began, and is never called saved unless it is.
9. Sales that were once reported as saved are deleted only by `remove-batch`, and only from the batch
   that it names. It leaves the rates, and every other sale with its price and explanation, as they were.
10. A closed statement never changes and is never lost, whatever is added, edited or removed later.
11. Nothing is paid twice or missed. Just after a close, each sale dated through its date has been
    given exactly its current royalty, over all statements together, and later sales nothing.
12. A statement's lines, and its totals by any field, add up exactly to its payable.
13. A report that's added back gives exactly the sales that were reported.

## Other rules
- Precedence goes by track, album, territory, format and period. The first of those that only one of
  two rates names decides. So a rate for a track beats one for an album, a territory and a format.
- A short period doesn't beat a long one around it. A rate for March and a different one for the whole
  year conflict in March.
- Equally ranked rates that pay the same don't conflict. The sale is priced once, by the rate whose id
  sorts first, and its explanation names the others.
- Names and ids are compared exactly, once the spaces around them are dropped. `FR` isn't `fr`.
- A removed batch is left as if its file had held no sales. It keeps its number and source, and its ids
  are free again. Removing a batch with no sales succeeds.
- A removal is refused, with exit 1, if the statements have given any one of the batch's sales something
  other than 0 in all. Such a mistake is offset by a sale with a new id and the opposite amount.
- A removed sale's lines, which come to 0, stay on their statements. A sale that's added later with its
  id is another sale, and is on no earlier statement.
- An unknown batch is refused, even 0 or -1. One that isn't a 64-bit whole number is a wrong command line.
- A rate is a percentage of the sale's amount, and a store has one currency. A currency column is
  ignored like any other extra one.
- A file needn't end with a line break.
- A huge tie is accepted, and each sale stores all of its tied rates.
- One bad row refuses its whole file. So does an id that the file repeats, or a sale id that's stored.
- A sale needs an id, a territory, a format, a date, an amount, and a track or an album. A rate that
  names a track doesn't cover a sale with no track, and likewise for an album.
- A cell that's just `*` counts as blank in sales too, so it can't be a name or an id.
- Columns may come in any order and case. Extra ones are ignored in sales, but refused in rates,
  where one might have been meant to narrow the rate. Only an extra column's name may be repeated.
- An amount has up to 6 decimal places and is within about 9.2 trillion of 0. A refund is negative.
  A percentage is from 0 to 100, with up to 4 places.
- Each sale's royalty is rounded to 6 places, with a half going to the even digit. Totals are exact sums.
- An ambiguous sale earns nothing until its conflict is settled. It doesn't fall back on a lower rate.
- Conflicting rates are accepted, and are reported once they leave a stored sale ambiguous.
- A rate edit reprices past sales in every batch, and their earlier prices are kept only on
  statements. To change a rate from some day on, end the old rate and add a new one.
- Removing a rate that isn't there refuses the whole command.
- A file with no sales makes an empty batch.
- `init` needs a missing or empty folder, and leaves an existing store as it is.
- The store's files are `manifest`, numbers from `00000001` that end in `.dat`, and numbered names that
  end in `.bestmatch-draft` or `.bestmatch-receipt`. Other files in its folder aren't damage, and are
  left alone. That includes a `.dat` of any number that doesn't begin as a store's data files do.
- A manifest is damage if it's older than a change saved in its folder, or is from another store or
  from a copy that was changed separately. Every command, even `status` or `init`, then exits with 3,
  prints no figures, and alters nothing.
- The report is in order of batch, album and track, and then as in the input. A cell that a
  spreadsheet would run as a formula gets a `'` before it. So does such a part of a cell, as in
  `Live;'@Home`, and one that already looks marked, as in `''=`.
- A statement considers every stored sale dated on or before its date. A sale's royalty there is the
  current one, or 0 if it's unmatched or ambiguous. Its payable is that less what earlier statements
  gave it, and may be negative.
- A priced sale that's on no earlier statement gets a line, even at 0. It's `late` if it's dated on or
  before the previous statement's date, and otherwise `new`. A sale that's on an earlier statement gets
  an `adjusted` line if its payable isn't 0. No other sale gets a line.
- `held` counts every considered sale that's unmatched or ambiguous at closing, with a line or without.
- A statement's date has to be later than the previous one's, and no later than today in UTC when the
  close gets its turn. `preview` accepts a future date too. Sales dated in a closed period are accepted.
- A date that isn't a real YYYY-MM-DD day, or an unknown `--by` field, is a wrong command line. An
  unknown statement is refused.
- A statement may have no lines. Every CSV has its header, even with no rows.
- A statement's lines have the report's order and style. Its totals are in byte order of the stored
  values, before any `'` is added, so a blank comes first.
- A report, a statement or a preview that meets a damaged file stops there, with exit code 3. The rows
  before it are printed, but totals by a field aren't.
- `verify` checks that each statement is intact, that its figures fit its lines, and that each line's
  paid fits the earlier statements. A held sale may have no line, so `held` only has to be large enough.
  A removed sale's lines have to come to 0.
- Commands take turns on a store, though those that only read can share one. A command that has waited
  60 seconds for its turn exits with 3, and says that the store is busy. Its own work has no limit.
- After a crash or a disk error, a change may have been saved. Running it again never applies it twice.
