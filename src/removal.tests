import system { FakeDisk }
import ./audit { verify }
import ./changes
import ./engine { AlreadyStored }
import ./model { ModelRate, ModelSale }
import ./queries { Filter, UnknownBatch, each_entry }
import ./sales { Entry, Sale }
import ./store { create, open_to_read }
import ./rates

with Fs, Disk, FileInfo, FileControl = FakeDisk.new()

// All that a user can see of a store's rates and sales.
data Seen {
  rates: List<rates.Rate>,
  batches: List<(Int, Text, Tally)>,
  entries: List<(Int, Entry)>,
}

fn seen(folder: Path) -> Seen {
  store = open_to_read(folder)
  var entries = List<(Int, Entry)>()
  each_entry(store, Filter {}, (number, entry) => entries.push((number, entry)))
  expect verify(store) == entries.size
  batches = store.manifest.batches.map(batch => (batch.number, batch.source, batch.tally()))
  Seen { rates: engine.stored_rates(store), batches, entries }
}

type Id = Int where 0 <= it <= 9
type File = Map<Id, ModelSale> where it.size <= 5
type FewRates = List<ModelRate> where it.size <= 3
type Number = Int where 0 <= it <= 3
type Step = sell(File) | set(FewRates) | remove(Number)
type Steps = List<Step> where it.size <= 10

fn sales_of(file: File) -> List<Sale> { file.map((id, sale) => model.to_sale(id, sale)) }

test "a store is as it would be if the removed batches' files had held no sales" (steps: Steps) {
  create("books")
  var files = List<File>()
  for step in steps {
    match step {
      :sell(file) => if files.any(had => had.any((id, _) => file.has(id))) {
        expect changes.add_batch(sales_of(file), "repeat") fails AlreadyStored(_)
      } else {
        changes.add_batch(sales_of(file), "file {files.size}")
        files.push(file)
      }
      :set(given) => _ = changes.set_rates(model.to_rates(given))
      :remove(number) => if 1 <= number <= files.size {
        removed = changes.remove_batch(number)
        expect removed.before.sales().count == files.sum(file => file.size)
        files[number - 1] = Map()
        expect removed.after.sales().count == files.sum(file => file.size)
      } else {
        expect changes.remove_batch(number) fails UnknownBatch(e) and e.number == number
      }
    }
  }

  found = seen("books")
  create("afresh")
  _ = changes.set_rates(found.rates, folder: "afresh")
  for at, file in files {
    changes.add_batch(sales_of(file), "file {at}", folder: "afresh")
  }

  expect found == seen("afresh")
}
