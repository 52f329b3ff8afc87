# bestmatch

bestmatch is a command that works out a record label's royalties. You give it your rates and your sales
as CSV files, and it keeps them in a folder, called a *store*. It prices each sale by the one rate that
takes precedence, says why, and reprices past sales when a rate changes. When it's time to pay, you
close a *statement*, which records what's owed. Later corrections are carried into the next statement.

## From rates and sales to a statement
Build the program and make an empty store. Every command begins with the store's folder.

    $ stet build -o tmp/bestmatch
    $ tmp/bestmatch tmp/books init

Each rate pays a percentage of a sale's amount. It may name a track, an album, a territory, a format and
a period, and a blank or `*` leaves that field open. A period includes both its `from` and its `to` day.

    $ cat examples/rates.csv
    id,track,album,territory,format,from,to,percent
    album,,Tides,,,,,15
    fr,,,FR,,,,10
    hit,Undertow,,,,,,20
    spring,,Tides,,vinyl,2026-03-01,2026-05-31,18
    summer,,Tides,,vinyl,2026-05-31,,17.5
    $ tmp/bestmatch tmp/books set-rates examples/rates.csv
    rates: 5
    segments read: 0 of 0
    revisited: 0 of 0 sales, 0 changed
    sales: 0 priced + 0 unmatched + 0 ambiguous
    royalties: 0.00 (were 0.00)

Each file of sales is priced and saved as one numbered *batch*.

    $ cat examples/sales.csv
    id,track,album,territory,format,date,amount
    s1,Undertow,Tides,FR,stream,2026-05-01,10.00
    s2,,Tides,US,vinyl,2026-05-30,30.00
    s3,,Tides,GB,vinyl,2026-05-02,25.00
    s4,,Tides,US,vinyl,2026-05-31,30.00
    s5,Stray,,US,stream,2026-05-03,0.0032
    $ tmp/bestmatch tmp/books add-sales examples/sales.csv
    batch 1: 5 sales = 3 priced + 1 unmatched + 1 ambiguous
    decisions: 4 probed, 1 reused
    royalties: 11.90

No rate applies to s5, so it's *unmatched*. Two rates disagree about s4, because their periods overlap on
31 May, so it's *ambiguous*. Removing one of them settles that.

    $ tmp/bestmatch tmp/books conflicts
    sales  amount  example  fields               rates
        1   30.00  s4       album+format+period  spring (18%) and summer (17.5%)
    $ tmp/bestmatch tmp/books remove-rates summer
    rates: 4
    segments read: 1 of 1
    revisited: 1 of 5 sales, 1 changed
    sales: 4 priced + 1 unmatched + 0 ambiguous
    royalties: 17.30 (were 11.90)

Preview the statement for the sales through June, close it, and print its lines.

    $ tmp/bestmatch tmp/books preview 2026-06-30 --by album
    album,lines,payable
    Tides,4,17.30
    $ tmp/bestmatch tmp/books close 2026-06-30
    statement 1: through 2026-06-30
    lines: 4 new + 0 late + 0 adjusted
    held: 1 unmatched + 0 ambiguous
    payable: 17.30
    $ tmp/bestmatch tmp/books statement 1
    id,track,album,territory,format,date,amount,batch,kind,rate,percent,royalty,paid,payable
    s2,,Tides,US,vinyl,2026-05-30,30.00,1,new,spring,18,5.40,0.00,5.40
    s3,,Tides,GB,vinyl,2026-05-02,25.00,1,new,spring,18,4.50,0.00,4.50
    s4,,Tides,US,vinyl,2026-05-31,30.00,1,new,spring,18,5.40,0.00,5.40
    s1,Undertow,Tides,FR,stream,2026-05-01,10.00,1,new,hit,20,2.00,0.00,2.00

Read the [limits](#limits) before you close a real statement, since it can't be reopened.

## Commands
| Command | What it does |
|-|-|
| `init` | Makes an empty store |
| `set-rates FILE` | Adds rates, or replaces those with the same ids, and reprices what they cover |
| `remove-rates ID...` | Removes rates, and reprices what they covered |
| `add-sales FILE` | Prices the sales and commits them as one batch |
| `remove-batch N` | Takes all of a batch's sales out of the store, unless one has been paid |
| `status` | Prints the counts and totals |
| `report [--only OUTCOME] [--batch N]` | Prints each sale with its price and explanation, as CSV |
| `explain SALE` | Shows how one sale was decided, and which rates it passed over |
| `conflicts` | Lists the tied rates that leave sales ambiguous |
| `rates`, `plan` | Print the rates as CSV, or their groups in the order they're probed |
| `close DATE` | Saves the next statement, for the sales dated through DATE |
| `statement N [--by FIELD]` | Prints its lines as CSV, or its totals by `track`, `album`, `territory` or `format` |
| `preview DATE [--by FIELD]` | Prints what `statement` would after `close DATE`, and saves nothing |
| `statements` | Prints each statement's figures, as CSV |
| `verify` | Checks every file and statement, and decides every sale again |

Input files are UTF-8 CSV with the columns shown above, and `-` is standard input.
[NOTES.md](NOTES.md) has the finer rules.

The exit code is 1 if the request was refused, 2 for a wrong command line, 3 if a file can't be read
or written or the store is damaged or busy, and 4 if a change was saved but its summary couldn't be
printed. Unmatched and ambiguous sales aren't errors.

## Which rate wins
Precedence goes by **track, album, territory, format and period**. Of two rates that apply to a sale,
look for the first of those fields that only one names, and that rate wins. So a rate for a track beats
one for an album, a territory and a format together.

Rates that name the same fields tie, even if one's period is inside the other's. If a sale's best rates
pay the same, it's *priced* once, by the one whose id sorts first. If they disagree it's ambiguous, and
if no rate applies it's unmatched. Such a sale earns nothing until you change the rates.

## Statements
A statement considers every stored sale through its date. That date has to be later than the previous
statement's. For `close` it also can't be after today in UTC, but `preview` accepts a future one.

A sale's *payable* is its current royalty less what earlier statements *paid* it, and may be negative.
To go on with the example, s1 is overpaid once its track's rate is removed:

    $ tmp/bestmatch tmp/books remove-rates hit > /dev/null
    $ tmp/bestmatch tmp/books preview 2026-09-30
    id,track,album,territory,format,date,amount,batch,kind,rate,percent,royalty,paid,payable
    s1,Undertow,Tides,FR,stream,2026-05-01,10.00,1,adjusted,album,15,1.50,2.00,"-0.50"

A sale gets its first line once it's priced. That line is `new`, or `late` if the sale's date was already
closed, as when its file arrives afterwards. From then on it gets an `adjusted` line whenever its payable
isn't 0, and otherwise no line. Unmatched and ambiguous sales are *held*, with a royalty of 0, so what was
paid for one is taken back until it's priced again.

## Correcting a batch
If the wrong file was added, `remove-batch N` leaves its batch as if the file had held no sales. The
batch keeps its number and source, and its ids are free, so the corrected file can be the next batch.

The removal is refused if the statements have given any of the batch's sales something other than 0 in
all, since the corrected sale would be paid again. Offset each of its rows with a new id and the opposite
amount instead. Sales that were only held, or whose lines come to 0, don't stand in the way. Closed
statements stay as they were.

To correct a batch from its report, save `report --batch N`, remove the batch, and add the edited report.
Its sales are priced afresh. A report puts a `'` in ids and names that a spreadsheet would run as
formulas, as in `'=`. Those marks are taken out again if the file's header has all thirteen of the
report's columns, in any order or case.

## Backups
Copy the whole folder between commands. You can copy it to the same place each time. **Restore it whole,
into an empty folder,** and after you've gone back to an older backup, start a new backup folder. If a
restored store is called damaged, see [the rare cases](#rare-cases-of-backups-and-earlier-stores).

## Limits

### Input
- **A store has one currency, so convert the amounts first.** A currency column is ignored.
- **A file that was cut short can be accepted,** even with `12` for `125.50` in its last cell, because a
  file needn't end with a line break. Check that it's whole before you close.
- **Two stray quotes can join several rows into one.** A track `"Heroes` and a later `Mix 12"` make valid
  CSV, so only the count of sales gives it away.
- **Names and ids that only look the same don't match.** They're compared exactly, so `FR` isn't `fr`, and
  an invisible character or an accent that's encoded another way makes a different name. A sale can then
  miss its rate, or be stored and paid twice.
- **A rate that's left out of a `set-rates` file stays in force.** Use `remove-rates` to take it away.
- **A report has to keep all thirteen columns to be added back.** In any other file, even a statement, a
  `'` is part of the name.

### Statements and removals
- **No statement can be reopened,** and a batch can't be removed while one of its sales stands paid.
- **A preview doesn't bind the close that follows it.** A change that's made in between is in the
  statement too.
- **The first statement treats every sale through its date as unpaid.** If some were paid before there
  were statements, first close through the last day that was paid, and don't pay that one again.
- **Removing a batch leaves any batch that offset it,** so remove both.

### Sharing a store
- **A command that has waited 60 seconds for its turn gives up as busy.** Commands that only read can
  share a store, but a change needs it alone. A command's own work has no time limit.
- **A report, statement or preview has the store until it's been read,** so a script should save it to a
  file before making changes.
- **Reports that keep overlapping can hold a change out until it gives up.**
- **To keep a store private, make its folder private.** New data files don't keep the permissions of the
  ones that they replace.
- **A restore that's partial, or is made during a change, isn't always noticed.**
  [The rare cases](#rare-cases-of-backups-and-earlier-stores) have the details.

### Size and speed
- **A batch is held in memory.** With 10,000 rates, adding a million sales took 3 to 4 s and 410 MB.
- **Each sale stores all of its tied rates.** A file of 2,000 rates that name no field by mistake makes
  100,000 sales take 2.2 GB.
- **Rates that differ only in their periods are searched one by one.** Changing 9,000 daily rates at once
  took 55 s.
- **An edit may read sales that it doesn't cover,** if thousands of its rates keep narrowly missing them.

Other work is quick. In a store of a million sales, editing one album's rate took 0.02 s, and adding a rate
that covers every sale took 1.2 s. Adding a million rates that cover none of 20 million sales took 3 s.

Closing a quarter of three million sales took 1 to 3 s and under 20 MB, and printing it about 3 s. Its
statement takes 260 MB of disk. After a backdated edit, closing 6.4 million adjusted lines took 5.5 s.
A close also reads the sales dated after it, at about 0.2 s a million.

Removing a batch of three million sales took 0.1 s. A removal reads any lines that the batch has on
statements, so with six million of those it took 2.6 s.

## How it works
- **The join** (src/plan.stet, decision.stet) groups rates by which fields they specify. It makes one
  hash probe for each group, in order of precedence, and stops at the first that has a match.
- **Decisions are reused** (src/matcher.stet) for sales that differ only in values that no rate names,
  and in days between which no period starts or ends.
- **The store** (src/layout.stet, store.stet) is a folder of checksummed data files that never change,
  and a *manifest* that lists them. A change makes a *draft*, writes new files, and commits by renaming
  the draft over the manifest. It then leaves an empty *receipt*.
- **A folder is judged** (src/naming.stet, trust.stet) by the random id of each change, which is in the
  names of its draft and receipt, in a *stamp* on each of its files, and in every later manifest. That
  tells the files of a crash from those of a saved change, and the folder's own manifest from any other.
  src/legacy.stet has the cases for earlier versions' stores.
- **An edit** (src/engine.stet, revision.stet) reads only part of the store. A batch is sorted by album
  and track, and cut into *segments* of 4,096 sales. An edit reads the segments whose summaries allow a
  covered sale, and rewrites only those in which a decision changed. A rate that misses a segment waits
  for one that has what it lacked (src/sieve.stet).
- **Statements** (src/statements.stet, closing.stet, positions.stet) keep their own copy of each line, in
  one file for each segment. A close skips the segments that the last one settled and no edit has
  rewritten since.
- **The commands** are in src/commands.stet, and the text that they print is in views.stet. main.stet has
  the exit codes and the claims of the whole program.
- **The tests** of a module are beside it. Those in src/end_to_end/ run whole commands on a simulated
  machine, and the scripts in test/ run the built program.

## What's proved and what's tested
In short, the prices and payments are proved right for every input, provided that the files hold what
was written to them. Reading input, printing, and surviving crashes and damage are only tested.
`stet prove --thorough` checks the proofs, and `stet test --thorough --scripts` runs the tests.

### Proved about prices
These hold for all rates and sales in memory:
- Pricing gives each sale exactly one decision, whether that's made afresh or reused.
- A priced sale gets the percentage of a rate that applies to it, and no applicable rate has higher
  precedence. A sale is unmatched only if no rate applies.
- A sale is ambiguous exactly when its best rates disagree, and then it earns nothing.
- A decision lists each of the best rates once, in order of id, and a priced one is paid by the
  first. So only one decision is right for a sale, however the rates arrived.
- Precedence goes by the first of the five fields that only one of two rates names. Rates tie only
  if they name the same fields.
- A royalty is the decided percentage of its sale's amount, rounded to 6 places with a half going to
  the even digit. It's never larger than that amount.
- The rates or sales that are read from one file never share an id.

### Proved about the store
A store is *sound* (src/proofs/sound.stet) if no sale id is in it twice, every decision is right for
its rates, and each segment's totals, ids and summary fit that segment's sales. These hold for a store
of any size:
- A new store is sound, and no command commits an unsound one in place of a sound one, or loses or
  alters a stored sale other than by a removal. These are claims of the whole program, so a new command
  has to meet them too.
- Only `remove-batch` makes a removal. That empties the batch that it names, keeps its number and source,
  and leaves the rates and every other batch as they were. It's refused as unknown exactly if no batch
  has that number.
- `add-sales`, `set-rates`, `remove-rates`, `remove-batch` and `close` succeed only after saving their
  result gave no error.
- A batch holds each sale that it was given exactly once. It's refused as a repeat only if one of its
  ids is already stored.
- Setting rates adds the given ones and drops just those with the same ids. Removing rates drops just
  the named ones, and is refused if one is unknown.
- An edit leaves every sale with the decision that it would get afresh, even in a skipped segment. It
  counts as revisited just the sales that an old or new version of an edited rate covers, and changes
  no others.
- A batch's and the store's counts, amounts and royalties are those of their sales, and the three
  outcomes add up to all of the sales.
- No command overwrites or removes a data file that the manifest needs.
- Every change raises the store's next file number, which is how an old manifest can be noticed.
- A command asks for the store's lock at most once, with a limit of 60 seconds.
- Each kind of file decodes to what was encoded.

### Proved about statements
A store is *reconciled* (src/proofs/reconciled.stet) if its statements fit its sales. Each line has to
be for a stored sale in a closed period, or for a removed sale whose lines come to 0. Nothing may be owed
for the segments that a close would skip, and the next file numbers have to be unused.
- No command drops or alters a closed statement, or overwrites or removes its files. A new store is
  reconciled, and every command keeps it so. These too are claims of the whole program.
- Just after a close, each sale through its date has been given exactly its current royalty, over all
  statements together, and later sales nothing. That holds even if a removed sale had the same id.
- A batch is removed only if each of its sales has been given 0 in all. That every such batch can be
  removed is only tested.
- A close saves just the lines that are due, in the order that the sales are stored, each with the
  right sale, kind, rate, percent, royalty and paid.
- Its payable is the exact sum of those lines, and its counts of lines and of held sales are right.
- Its date is refused exactly if it isn't after the previous statement's, or is after today. Finding
  today's date is only tested.
- Totals by a field add up to the count and the payable of the lines that are put in. That every line
  is put in, and under its own value, is only tested.

### What the proofs suppose
The proofs about a store say what's committed if a change succeeds, and not that it will succeed. They
can't see the disk, so they suppose that:
- The store was sound and reconciled when it was opened, and each file holds what was written to it.
- The manifest is the store's own, and nobody else changes the folder's files during a command. Noticing
  when that isn't so is only tested.

### Only tested
- The next command finds what was saved. That covers naming, writing and reading the store's files.
- Batches are numbered in order, and no number is used again.
- The definitions of when a rate applies, and of which fields it names, are the intended ones. They're
  compared with an independent model, as is the whole engine over random histories of batches and edits.
  test/large.py compares the built program with a plain join on 100,000 sales.
- CSV and the command line are read correctly, all that's printed is right, and a report reads back as
  its sales.
- `report`, `explain` and `conflicts` find the right sales, the report is in order, and `verify` finds
  what's wrong.
- A statement's lines read back with the right batch numbers, and a preview has the same lines. They're
  compared with a model over random histories. test/quarter.sh closes three million sales.
- After a removal, a store is as it would be if the batch's file had held no sales. That's tried over
  random histories, and test/removal.sh removes a million sales.
- A store from before there were statements or removals opens.
- An edit doesn't read the segments that their summaries rule out, nor a close the settled ones.
  test/catalogue.py times rates that cover no sale.
- A valid change is accepted, and is saved whole or not at all under kills, power cuts and disk failures.
  Commands that run at once act as if they took turns.
- A command that needs a damaged file reports it, and changes nothing.
- Every command refuses an old or another store's manifest and alters nothing. Neither a crash nor
  someone else's file is taken for one, even in a backup.
- A change stays in its own folder, and gives up if that folder's files are swapped. test/folders.sh
  kills the real program, and moves its folders.
- A command that has waited too long says so, changes nothing and disturbs nobody. slow/busy.sh tries
  that with a real pipe.
- A change removes the store's unused files, and nobody else's.

### Checked as it runs
Whenever a file is read, its checksum is checked, and so is the rule that the rates are in order of id
with none twice. `verify` checks that a store is sound.

## Rare cases of backups and earlier stores
You need this section only if a restore has gone wrong, or an earlier version wrote your store.

### A wrong manifest
A sync tool or a partial restore may put in an old `manifest`, or one from another store or from a copy
that was changed separately. Every command, even `status` or `init`, then says that the store is damaged,
prints no figures and alters nothing, until the store's own newest manifest is back. Files that a killed
command left in a store or its backup do no harm.
- An old manifest is noticed by the files that later changes left. If those are gone too, the folder
  is just an earlier store, and opens as one.
- A whole backup that's copied over a newer store is refused too, as is a changed copy over its original.
  That's why you start a new backup folder after going back to an older backup.

### A folder that's changed during a command
A change stays in the folder where it began, even if that's moved or a link to it is pointed elsewhere.
If the files in that folder are swapped meanwhile, it exits with 3. But it checks only just before it
commits, and by then may have overwritten one or left its own among them, so restore that folder again.

### Stores from earlier versions
Such a store opens, and the first change that's saved brings it up to date. Don't go back to an earlier
version, which can't read a store once this one has tried to change it or run `init`. Until that first
change, the store has no ids of changes, so its manifest is judged by its files alone:
- Every command compares it with the 32 newest files that it names, and a change with all of them, which
  took 0.6 s for 20 million sales. If one is missing or doesn't fit, the command is refused, even if it
  doesn't need that file. So if another store's manifest differs only in older files, `status` prints its
  figures, but nothing is changed.
- Another store's manifest is accepted if the files fit it just as well. That's so of a copy that was closed
  through another date with the same lines, or that wrote the same files as a command that was killed here.
- An unused data file that no crash or backup accounts for is refused, until it's moved away.
- A killed command's files are refused if they could be a saved change's. That's so if an earlier version
  went on to change the store after a `close` was killed at its very end, or if the killed version left no
  drafts. If you know that the manifest is the newest, move away the data files from the named one on.
