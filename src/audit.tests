import system { FakeDisk }
import ./engine { add_batch }
import ./layout { RateFile }
import ./rates { Rate }
import ./sales { Sale }
import ./scope { Facts, Names, Scope }
import ./store { change, create, open_to_read }

with Fs, Disk, FileInfo, FileControl = FakeDisk.new()

// Commits a sound store, then a mistake that the engine might have made, and verifies the result.
fn verdict_after<E>(mistake: fn(edit Store) fails E) -> Text {
  create("books")
  sale = Sale { id: "s", facts: Facts { names: Names {}, day: 0 }, amount: 1 }
  _ = change("books", (edit store) => add_batch(edit store, "test", [sale]))
  expect verify(open_to_read("books")) == 1

  change("books", mistake)
  _ = verify(open_to_read("books")) catch Inconsistent(e) { return e.problem }
  "passed"
}

test "verify finds a stale price" {
  rate_file = RateFile([Rate { id: "r", scope: Scope {}, percent: 10 }])
  expect verdict_after((edit store) => { store.manifest.rates = store.write(rate_file) })
    == `sale "s" isn't priced by the current rates`
}

test "verify finds a repeated sale" {
  expect verdict_after((edit store) => store.manifest.batches.push(store.manifest.batches[0]))
    == `sale "s" is stored twice`
}

test "verify finds a wrong total" {
  expect verdict_after((edit store) => {
    store.manifest.batches[0].segments[0].tally.royalties = 1
  }) == "its totals don't match its sales"
}

test "verify finds a wrong index" {
  expect verdict_after((edit store) => { store.manifest.batches[0].ids = store.write(IdFile {}) })
    == "its indexes don't match its sales"
}
