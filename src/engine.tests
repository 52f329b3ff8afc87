import system { FakeDisk }
import ./changes
import ./model { ModelRate, ModelSale }
import ./scope { Day, Facts, Names, Scope }
import ./store { create, open_to_read }

with Fs, Disk, FileInfo, FileControl = FakeDisk.new()

fn sale(track: Str, day: Day) -> Sale {
  Sale { id: "{track}{day}", facts: Facts { names: Names { track }, day }, amount: 1 }
}

fn segment_files() -> List<Int> {
  open_to_read("books").manifest.batches
    .flat_map(batch => batch.segments.map(segment => segment.file.number))
}

test "an edit reads and rewrites only the segments with sales of the old or the new rate" {
  create("books")
  changes.add_batch([
    sale("a", 1),
    sale("b", 1),
    sale("c", 1),
    sale("a", 2),
    sale("b", 2),
    sale("c", 2),
  ])
  changes.add_batch([sale("a", 40), sale("c", 40)])
  for_a = Rate { id: "r", scope: Scope { names: Names { track: "a" }, last_day: 30 }, percent: 10 }
  expect changes.set_rates([for_a]).segments_read == 1
  expect changes.set_rates([for_a]).segments_read == 0

  before = segment_files()
  moved =
    changes.set_rates([Rate { ..for_a, scope: Scope { names: Names { track: "c" }, last_day: 1 } }])
  expect moved.segments_read == 2 and moved.visits == Visits { revisited: 3, changed: 3 }
  expect segment_files().map(file => before.has(file)) == [false, true, false, true]
}

type Slot = Int where 0 <= it <= 5

type Held = Map<Slot, ModelRate>
type FewSales = List<ModelSale> where it.size <= 7
type FewSlots = List<Slot> where it.size <= 3

type Step =
  | sell(FewSales)
  | sell_again(u8, ModelSale)
  | set_some(Held)
  | rivals(FewSlots, model.Tenths)
  | remove_some(FewSlots)

// What the model expects of a sale, or the store says of it. The royalty is in millionths.
data Finding { rate_ids: List<Text>, royalty: Int? }

fn model_finding(sold: ModelSale, held: Held) -> Finding {
  var rate_ids = List<Text>(), tenths = Set<Int>()
  for slot, rate in held {
    if not model.wins(rate, held.values(), sold) { continue }
    rate_ids.push(model.rate_id(slot))
    tenths.add(rate.tenths)
  }

  royalty: Int? = if tenths.keys() is [agreed] { sold.amount * agreed * 100_000 } else { none }
  Finding { rate_ids: rate_ids.sorted(), royalty }
}

fn stored_finding(entry: Entry) -> Finding {
  rate_ids: List<Text> = match entry.decision {
    :priced(found) | :ambiguous(found) => found.offers.map(offer => offer.rate_id)
    :unmatched => []
  }

  Finding { rate_ids, royalty: entry.royalty()?.units }
}

fn expect_store_matches(sold: [ModelSale], held: Held) {
  store = open_to_read("books")
  expect stored_rates(store) == held.keys().sorted().map(slot => model.to_rate(slot, held[slot]))

  var stored = Map<Text, Finding>()
  for batch in store.manifest.batches {
    for segment in batch.segments {
      for entry in store.read(segment.file).entries {
        expect not stored.has(entry.sale.id)
        stored[entry.sale.id] = stored_finding(entry)
      }
    }
  }

  expected = sold.map(one => model_finding(one, held))
  expect stored == Map.of_pairs(List.filled_by(sold.size, at => ("s{at}", expected[at])))
  tally = store.manifest.tally()
  expect tally.sales().count == sold.size
  expect tally.sales().amount == sold.sum(one => one.amount) * 1_000_000
  expect tally.priced.count == expected.count(one => one.royalty is not none)
  expect tally.unmatched.count == expected.count(one => one.rate_ids.is_empty())
  expect tally.priced.amount
    == sold.sum(one => if model_finding(one, held).royalty is none { 0 } else { one.amount })
      * 1_000_000
  expect tally.royalties == expected.sum(one => one.royalty else 0)
}

test "after every batch and edit, the store agrees with the model" (steps: List<Step>) {
  create("books")
  var sold = List<ModelSale>(), held = Held()
  for step in steps {
    match step {
      :sell(batch) => {
        changes.add_batch(
          List.filled_by(batch.size, at => model.to_sale(sold.size + at, batch[at]))
        )
        sold += batch
      }
      :sell_again(pick, one) => if not sold.is_empty() {
        repeat = model.to_sale(Int(pick) % sold.size, one)
        expect changes.add_batch([model.to_sale(sold.size, one), repeat]) fails AlreadyStored(e)
          and e.sale_id == repeat.id
      }
      :set_some(given) => set_in_both(edit held, given, sold)
      // Ties would be rare without a step that copies a rate's scope.
      :rivals(slots, tenths) => if held.values().last() is some(rate) {
        set_in_both(edit held, Map.of(slots, slot => (slot, ModelRate { ..rate, tenths })), sold)
      }
      :remove_some(slots) => remove_from_both(edit held, slots, sold)
    }

    expect_store_matches(sold, held)
  }
}

fn set_in_both(edit held: Held, given: Held, sold: [ModelSale]) {
  before = copy held
  for slot, rate in given { held[slot] = rate }
  expect_visits(
    changes.set_rates(given.map((slot, rate) => model.to_rate(slot, rate))),
    before,
    held,
    sold,
  )
}

fn remove_from_both(edit held: Held, slots: [Slot], sold: [ModelSale]) {
  ids = slots.map(slot => model.rate_id(slot))
  if slots.first_where(slot => not held.has(slot)) is some(unknown) {
    expect changes.remove_rates(ids) fails rates.UnknownRate(e) and e.id == model.rate_id(unknown)
    return
  }

  before = copy held
  held.retain((slot, _) => not slots.has(slot))
  expect_visits(changes.remove_rates(ids), before, held, sold)
}

fn expect_visits(edited: RatesEdited, before: Held, after: Held, sold: [ModelSale]) {
  versions = before.filter_map((slot, rate) => if after.get(slot) != rate {
    some(rate)
  } else {
    none
  }) + after.filter_map((slot, rate) => if before.get(slot) != rate { some(rate) } else { none })

  expect edited.visits.revisited
    == sold.count(one => versions.any(rate => model.applies(rate, one)))
  expect edited.rate_count == after.size
  expect edited.before.royalties == sold.sum(one => model_finding(one, before).royalty else 0)
  expect edited.after.royalties == sold.sum(one => model_finding(one, after).royalty else 0)
}
