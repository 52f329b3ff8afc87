# Reviews

## 2027-01-08, of commit 4e3447b
Two bugs were found. Both lose saved data, and both need a slip with the store's folder to set them off.

### Bugs
Each starts from two new stores, A and B, that have had `init`, `set-rates examples/rates.csv` and
`add-sales examples/sales.csv`.

**1. If the store's path comes to mean another folder during a change, that other store is overwritten,
and the change is called saved.** Here a link is pointed at a second store while a batch is written:

    bestmatch B close 2026-06-30
    { head -1 examples/sales.csv; seq -f 'b%.0f,Undertow,,FR,cd,2026-08-01,1' 1000000; } > big.csv
    ln -s A current
    bestmatch current add-sales big.csv &
    until [ -e A/00000020.dat ]; do sleep 0.01; done
    ln -sfn B current; wait

- Right: the batch is saved whole in A, or the command fails, and B is as it was. By NOTES.md's rules
  6, 8 and 10, a batch is saved whole or not at all "whatever fails and whoever else is working", isn't
  called saved before it is, and a closed statement is never lost.
- Seen: it prints `batch 2: 1000000 sales = 1000000 priced ...` and exits with 0. A has no batch 2.
  `B statements` prints only its header, with exit 0, so B's closed statement is lost. `B verify` exits
  with 3: `00000005.dat doesn't match its checksum`. Neither folder has the whole batch.
- Restoring a backup at that moment (`mv A A.old; mv backup A`) does the like. The command exits with 0,
  A.old has no batch 2, and the restored store fails `verify`.

**2. With another store's manifest in the folder, even a refused command deletes saved sales.** The
wrong manifest is put back by mistake, and then the right one:

    bestmatch A close 2026-06-30
    bestmatch B remove-batch 1
    cp A/manifest good; cp B/manifest A/manifest
    bestmatch A remove-rates no-such-rate
    cp good A/manifest
    bestmatch A report

- Right: `remove-rates` reports damage and deletes nothing, since the manifest's checksums don't match
  the folder's files. With its own manifest back, A has its five sales, as it does after an old manifest.
  By rules 7 and 9, damage is reported, and only `remove-batch` deletes saved sales.
- Seen: `remove-rates` says only `there is no rate "no-such-rate"`, with exit 1, and deletes
  00000002.dat to 00000004.dat, which were A's batch 1. `report` and `verify` then exit with 3:
  `"A/00000002.dat": no such file or folder`. `set-rates` in its place says that the store is damaged,
  but deletes them too. While the wrong manifest is there, `status` shows 0 sales, with exit 0.
- B may just as well be a trial copy of A. It takes a like history: a manifest that named a file which
  A didn't have was refused by `set-rates`, and nothing was lost, though `status` printed its figures.

### Gaps for the owner to decide
Each was tried. None breaks a rule in README.md or NOTES.md, but each could hurt a user.
- **A batch with any paid sale can't be removed,** though the ticket says that any batch may be named.
  One paid row keeps the batch's unclosed rows in too. This is NOTES.md's open question.
- **A report that's added back as sales can be mispriced.** `report --batch 1`, `remove-batch 1` and
  `add-sales` is a natural way to correct a batch, and is accepted. But the albums `=`, `+` and `-` come
  back with the report's `'` before them, and miss their rates. Royalties fell from 65.00 to 20.00.
- **Stray quotes can swallow rows.** A track `"Heroes`, and two rows later a track `Mix 12"`, made three
  sales into one whose track has line breaks in it. That's valid CSV, so only the count gives it away.
- **A currency column is ignored.** 1500 JPY was paid as 300.00, and its batch then couldn't be removed.
- **A file that's cut in its last cell is accepted,** with `12` for `125.50`.
- **Copying a changed copy over the store can drop a statement unnoticed.** A was copied and then closed,
  the copy had `remove-rates summer`, and its files were copied over A's. `verify` passed, and the same
  quarter could be closed and paid again. An old manifest whose later files are gone passes too.
- **Huge ties and daily rates are costly.** With 2,000 tied rates, 10,000 sales took 230 MB. Changing 9,000
  daily rates over a million sales took 61 s, longer than other commands wait. Adding those sales takes 4 s.

### What else was tried, with nothing found
- 300 random histories of 45 steps, against a separate model in Python: rate edits, batches, removals,
  ids used again, previews, closes and totals by a field. They had ties, refunds, the largest amounts,
  dates from year 1 to 9999, names with quotes and line breaks, and batches at a segment's edges.
- 400 kills during `add-sales`, `remove-rates`, `remove-batch` and `close`, each with a retry, and 50
  races of those four, compared with every order of taking turns.
- Each file cut short, missing or swapped, under 11 commands. An old manifest after each kind of change.
  Stores from earlier versions, a store inside a store, and one reached through a link that stays put.
- Odd batch numbers, amounts and CSV, file names that aren't UTF-8, and `rates` fed to `set-rates`.
- A million sales with 200,000 rates, where no command took over 4 s.
