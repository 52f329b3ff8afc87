# Reviews
Bugs 1 to 4 have since been mended, as has the report that's added back. The owner has settled that a
paid batch can't be removed, and that the other findings need no change.

## 2027-01-08, of commit 4e3447b
Two bugs were found. Both lose saved data, and both need a slip with the store's folder to set them off.

### Bugs
Each starts from two new stores, A and B, that have had `init`, `set-rates examples/rates.csv` and
`add-sales examples/sales.csv`.

**1. If the store's path comes to mean another folder during a change, that other store is overwritten,
and the change is called saved.** Here a link is pointed at a second store while a batch is written:

    bestmatch B close 2026-06-30
    { head -1 examples/sales.csv; seq -f 'b%.0f,Undertow,,FR,cd,2026-08-01,1' 1000000; } > big.csv
    ln -s A current
    bestmatch current add-sales big.csv &
    until [ -e A/00000020.dat ]; do sleep 0.01; done
    ln -sfn B current; wait

- Right: the batch is saved whole in A, or the command fails, and B is as it was. By NOTES.md's rules
  6, 8 and 10, a batch is saved whole or not at all "whatever fails and whoever else is working", isn't
  called saved before it is, and a closed statement is never lost.
- Seen: it prints `batch 2: 1000000 sales = 1000000 priced ...` and exits with 0. A has no batch 2.
  `B statements` prints only its header, with exit 0, so B's closed statement is lost. `B verify` exits
  with 3: `00000005.dat doesn't match its checksum`. Neither folder has the whole batch.
- Restoring a backup at that moment (`mv A A.old; mv backup A`) does the like. The command exits with 0,
  A.old has no batch 2, and the restored store fails `verify`.

**2. With another store's manifest in the folder, even a refused command deletes saved sales.** The
wrong manifest is put back by mistake, and then the right one:

    bestmatch A close 2026-06-30
    bestmatch B remove-batch 1
    cp A/manifest good; cp B/manifest A/manifest
    bestmatch A remove-rates no-such-rate
    cp good A/manifest
    bestmatch A report

- Right: `remove-rates` reports damage and deletes nothing, since the manifest's checksums don't match
  the folder's files. With its own manifest back, A has its five sales, as it does after an old manifest.
  By rules 7 and 9, damage is reported, and only `remove-batch` deletes saved sales.
- Seen: `remove-rates` says only `there is no rate "no-such-rate"`, with exit 1, and deletes
  00000002.dat to 00000004.dat, which were A's batch 1. `report` and `verify` then exit with 3:
  `"A/00000002.dat": no such file or folder`. `set-rates` in its place says that the store is damaged,
  but deletes them too. While the wrong manifest is there, `status` shows 0 sales, with exit 0.
- B may just as well be a trial copy of A. It takes a like history: a manifest that named a file which
  A didn't have was refused by `set-rates`, and nothing was lost, though `status` printed its figures.

### Gaps for the owner to decide
Each was tried. None breaks a rule in README.md or NOTES.md, but each could hurt a user.
- **A batch with any paid sale can't be removed,** though the ticket says that any batch may be named.
  One paid row keeps the batch's unclosed rows in too. This is NOTES.md's open question.
- **A report that's added back as sales can be mispriced.** `report --batch 1`, `remove-batch 1` and
  `add-sales` is a natural way to correct a batch, and is accepted. But the albums `=`, `+` and `-` come
  back with the report's `'` before them, and miss their rates. Royalties fell from 65.00 to 20.00.
- **Stray quotes can swallow rows.** A track `"Heroes`, and two rows later a track `Mix 12"`, made three
  sales into one whose track has line breaks in it. That's valid CSV, so only the count gives it away.
- **A currency column is ignored.** 1500 JPY was paid as 300.00, and its batch then couldn't be removed.
- **A file that's cut in its last cell is accepted,** with `12` for `125.50`.
- **Copying a changed copy over the store can drop a statement unnoticed.** A was copied and then closed,
  the copy had `remove-rates summer`, and its files were copied over A's. `verify` passed, and the same
  quarter could be closed and paid again. An old manifest whose later files are gone passes too.
- **Huge ties and daily rates are costly.** With 2,000 tied rates, 10,000 sales took 230 MB. Changing 9,000
  daily rates over a million sales took 61 s, longer than other commands wait. Adding those sales takes 4 s.

### What else was tried, with nothing found
- 300 random histories of 45 steps, against a separate model in Python: rate edits, batches, removals,
  ids used again, previews, closes and totals by a field. They had ties, refunds, the largest amounts,
  dates from year 1 to 9999, names with quotes and line breaks, and batches at a segment's edges.
- 400 kills during `add-sales`, `remove-rates`, `remove-batch` and `close`, each with a retry, and 50
  races of those four, compared with every order of taking turns.
- Each file cut short, missing or swapped, under 11 commands. An old manifest after each kind of change.
  Stores from earlier versions, a store inside a store, and one reached through a link that stays put.
- Odd batch numbers, amounts and CSV, file names that aren't UTF-8, and `rates` fed to `set-rates`.
- A million sales with 200,000 rates, where no command took over 4 s.

## 2027-01-08, second review, of commit dc40ea0
The code is the same as above, so this review looked elsewhere. It found three more bugs. None of them
loses saved data or gives a wrong royalty.

### Bugs
Each starts from a new store A, made as above, and big.csv is the same million sales.

**3. The files of a stopped command can later get a whole store, or its backup, refused as damaged.**
Here the folder is copied to one place between commands, as a nightly backup would do:

    bestmatch A add-sales big.csv &
    until [ -e A/00000020.dat ]; do sleep 0.01; done; kill $!; wait
    cp -a A/. backup
    bestmatch A close 2026-06-30
    cp -a A/. backup
    cp -a backup restored; bestmatch restored verify

- Right: `verified 5 sales`. The folder was copied whole between commands and restored into an empty
  one, as README.md says. It has the newest manifest and all that it needs, and by NOTES.md "a crash
  isn't damage".
- Seen: `verify`, `status`, `statement 1`, `init` and `remove-batch` exit with 3: `the store is damaged:
  its manifest is older than 00000007.dat, so put the newest manifest back`. There's no newer one. Once
  that file is deleted the store opens, but after `set-rates examples/rates.csv` it's refused again.
- It happens with no backup too. Run `echo notes > A/00000006.dat`, kill `add-sales` in the same way, and
  move that file out. `verify` and `remove-rates summer` succeed, and then A itself is refused.

**4. Adding many rates to a large store takes minutes, even if they cover no sale.** Here a newly bought
catalogue of a million tracks gets its rates, in a store of 20 million sales:

    for b in $(seq 20); do sed "s/^b/b$b-/" big.csv | bestmatch A add-sales -; done
    { head -1 examples/rates.csv; seq 1000000 | sed 's/.*/n&,New &,,,,,,12/'; } > new.csv
    bestmatch A set-rates new.csv

- Right: seconds, since there's nothing to revisit. The file takes 2.5 s in a store of five sales. With
  one more row, `hit,Undertow,,,,,,21`, it reprices all 20 million, and takes only 22 s. These rates have
  no periods, so it isn't the slow case that README.md names.
- Seen: 114 s, to print `segments read: 0 of 4901` and `revisited: 0 of 20000005 sales`.
- Many small batches do the same. With 3,650 daily batches of 300 sales, 200,000 rates for a new format
  took 12 s. Two million took 176 s, and `statements` gave up as busy meanwhile. With one more row,
  which repriced every sale, they took 9 s.

**5. After a disk error, a retry adds a file with no sales twice.** The harm is only an extra empty batch.
Here a sync fails just after the commit:

    head -1 examples/sales.csv > none.csv
    strace -o /dev/null -e inject=fsync:error=EIO:when=13 bestmatch A add-sales none.csv
    bestmatch A add-sales none.csv

- Right: one new batch, since by NOTES.md "running it again never applies it twice".
- Seen: the first run exits with 3 and the second with 0, and `status` lists none.csv as batches 2 and 3.

### Gaps for the owner to decide
Each was tried, and is in addition to those above.
- **Short reports that overlap can keep a change out.** Two loops ran `report`, at about a second each.
  `remove-batch` never got a turn, and gave up after 60 s, while reports that began after it went ahead.
- **Removing a batch that was already offset leaves the offset.** That's the state of any store that used
  the ticket's old cure. With 3000 in batch 2 and -3000 in batch 3, `remove-batch 2` took royalties from
  11.90 to -588.10. README.md doesn't say to remove both.
- **A close needn't be what was previewed.** The preview came to 11.90, a batch in yen was added, and the
  close then saved 611.90 for good. There's no way to give `close` the figure that was approved.
- **Text that looks the same may not match.** `Déjà Vu` with its accents as separate characters got the
  default 10% and not its own 50%, and counted as priced. A zero-width space in a rate's blank track made
  it miss its album. One after a sale's id let the same sale be stored and paid twice.
- **A rate for a track that's really called `*` covers every track,** since that cell counts as blank.
- **A rate that's deleted from the output of `rates` stays in force** when that's given to `set-rates`.
- **Private files don't stay private.** After `chmod 600 A/*`, an edit rewrote the rates and sales as 644.
  Only the manifest and receipt kept their mode, so it's the folder that has to be made private.
- **A `'` can go inside a name, or before one that's no formula.** `Live;@Home` is reported as
  `Live;'@Home`, and `'=` as `''=`, so a lookup by name misses them. NOTES.md gives neither.

### What else was tried, with nothing found
- 5,064 runs of the built program with a fault at one of its file calls: a disk error, a disk that stays
  full, denied access, an interrupted call, SIGINT or SIGTERM. They covered `init`, `add-sales`,
  `remove-rates`, `remove-batch`, `close` and `report`. Each left the old store or the new, and a retry
  gave the new one.
- A full or closed standard output, a closed input, and low limits on file size and open files.
- Ten years of daily batches with monthly closes, and 200 `add-sales` at once, most in pairs with one id.
- One batch of 17 million sales, over 4 GB, from a pipe. It took 42 s and 9 GB to add, and 0.8 s to remove.
- 27 spellings of the store's path, input from a named pipe or a link, a copy made of hard links, and a
  store whose files are symbolic links, which is refused.
- Ids that look like options, control characters, exponents, a byte-order mark, UTF-16, semicolons, two
  files joined, a row of totals, the wrong kind of file, and a close in the furthest time zones.
