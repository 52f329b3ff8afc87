import system { FakeDisk }
import ./audit { verify }
import ./engine { AlreadyStored, add_batch, set_rates }
import ./model { ModelRate, ModelSale }
import ./queries { Filter, UnknownBatch, each_entry }
import ./sales { Entry, Sale }
import ./store { Site, change, create, open_to_read }
import ./rates

with Fs, Disk, FileInfo, FileControl = FakeDisk.new()

fn add(folder: Path, source: Str, added: [Sale]) {
  _ = change(Site(folder), (edit store) => add_batch(edit store, source, added, segment_size: 2))
}

fn remove(number: Int) -> BatchRemoved {
  change(Site("books"), (edit store) => remove_batch(edit store, number))
}

// All that a user can see of a store's rates and sales.
data Seen {
  rates: List<rates.Rate>,
  batches: List<(Int, Text, Tally)>,
  entries: List<(Int, Entry)>,
}

fn seen(folder: Path) -> Seen {
  store = open_to_read(folder)
  var entries = List<(Int, Entry)>()
  each_entry(store, Filter {}, (number, entry) => entries.push((number, entry)))
  expect verify(store) == entries.size
  batches = store.manifest.batches.map(batch => (batch.number, batch.source, batch.tally()))
  Seen { rates: engine.stored_rates(store), batches, entries }
}

type Id = Int where 0 <= it <= 9
type File = Map<Id, ModelSale> where it.size <= 5
type FewRates = List<ModelRate> where it.size <= 3
type Number = Int where 0 <= it <= 3
type Step = sell(File) | set(FewRates) | remove(Number)
type Steps = List<Step> where it.size <= 10

fn sales_of(file: File) -> List<Sale> { file.map((id, sale) => model.to_sale(id, sale)) }

test "a store is as it would be if the removed batches' files had held no sales" (steps: Steps) {
  create("books")
  var files = List<File>()
  for step in steps {
    match step {
      :sell(file) => if files.any(had => had.any((id, _) => file.has(id))) {
        expect add("books", "repeat", sales_of(file)) fails AlreadyStored(_)
      } else {
        add("books", "file {files.size}", sales_of(file))
        files.push(file)
      }
      :set(given) =>
        _ = change(Site("books"), (edit store) => set_rates(edit store, model.to_rates(given)))
      :remove(number) => if 1 <= number <= files.size {
        removed = remove(number)
        expect removed.before.sales().count == files.sum(file => file.size)
        files[number - 1] = Map()
        expect removed.after.sales().count == files.sum(file => file.size)
      } else {
        expect remove(number) fails UnknownBatch(e) and e.number == number
      }
    }
  }

  found = seen("books")
  create("afresh")
  _ = change(Site("afresh"), (edit store) => set_rates(edit store, found.rates))
  for at, file in files { add("afresh", "file {at}", sales_of(file)) }
  expect found == seen("afresh")
}
