import system { FakeDisk }
import ./changes
import ./layout { RateFile }
import ./rates { Rate }
import ./removal { remove_batch }
import ./sales { Sale }
import ./scope { Facts, Names, Scope }
import ./store { Site, change, create, open_to_read }

with Fs, Disk, FileInfo, FileControl = FakeDisk.new()

const only_sale = Sale { id: "s", facts: Facts { names: Names {}, day: 0 }, amount: 1 }

// Commits a sound store, then a mistake that the engine might have made, and verifies the result.
fn verdict_after<E>(mistake: fn(edit Store) fails E) -> Text {
  create("books")
  changes.add_batch([only_sale])
  expect verify(open_to_read("books")) == 1

  change(Site("books"), mistake)
  _ = verify(open_to_read("books")) catch Inconsistent(e) { return e.problem }
  "passed"
}

test "verify finds a stale price" {
  rate_file = RateFile([Rate { id: "r", scope: Scope {}, percent: 10 }])
  expect verdict_after((edit store) => { store.manifest.rates = store.write(rate_file) })
    == `sale "s" isn't priced by the current rates`
}

test "verify finds a repeated sale" {
  expect verdict_after((edit store) => store.manifest.batches.push(store.manifest.batches[0]))
    == `sale "s" is stored twice`
}

test "verify finds a wrong total" {
  expect verdict_after((edit store) => {
    store.manifest.batches[0].segments[0].tally.royalties = 1
  }) == "its totals don't match its sales"
}

test "verify finds a wrong index" {
  expect verdict_after((edit store) => { store.manifest.batches[0].ids = store.write(IdFile {}) })
    == "its indexes don't match its sales"
}

// The same, for a store whose first statement pays a sale, and whose second takes that back.
fn statement_verdict_after<E>(mistake: fn(edit Store) fails E) -> Text {
  create("books")
  _ = changes.set_rates([Rate { id: "r", scope: Scope {}, percent: 10 }])
  changes.add_batch([only_sale])
  changes.close(0)
  _ = changes.remove_rates(["r"])
  changes.close(1)
  expect verify(open_to_read("books")) == 1

  change(Site("books"), mistake)
  _ = verify(open_to_read("books")) catch WrongStatement(e) { return "{e.number}: {e.problem}" }
  "passed"
}

test "verify finds figures that don't fit a statement's lines" {
  right = Figures { adjusted: 1, payable: -100_000 }
  wrong = each(
    Figures { ..right, new: 1 },
    Figures { ..right, late: 1 },
    Figures { ..right, adjusted: 0 },
    Figures { ..right, payable: -100_001 },
  )
  expect statement_verdict_after((edit store) => { store.manifest.statements[1].figures = wrong })
    == "2: its figures don't fit its lines"
}

test "verify finds a line that's unpriced, but wasn't counted as held" {
  expect statement_verdict_after((edit store) => {
    store.manifest.statements[1].held.unmatched = 0
  }) == "2: its figures don't fit its lines"
}

fn verdict_after_line_edit(mistake: fn(edit Line)) -> Text {
  statement_verdict_after((edit store) => {
    var file = store.read(store.manifest.statements[1].parts[0].file)
    mistake(edit file.lines[0])
    store.manifest.statements[1].parts[0].file = store.write(file)
  })
}

test "verify finds a line whose paid or kind doesn't fit the earlier statements" {
  is_kind_wrong = each(false, true)
  expect verdict_after_line_edit((edit line) => {
    if is_kind_wrong { line.kind = :late } else { line.paid += 1 }
  }) == `2: sale "s" doesn't fit the earlier statements`
}

test "verify finds a line for a sale that isn't stored" {
  expect verdict_after_line_edit((edit line) => { line.sale.id = "t" })
    == `2: sale "t" isn't stored where it says`
}

test "verify finds a removed sale that's still paid" {
  expect statement_verdict_after((edit store) => {
    _ = remove_batch(edit store, 1)
    _ = store.manifest.statements.pop()
  }) == `1: sale "s" was removed, but is still paid`
}
