import system { FakeDisk }
import ./changes
import ./model { Finding, ModelRate, ModelSale, NumberedRates }
import ./scope { Day, Facts, Names, Scope }
import ./store { create, open_to_read }

with Fs, Disk, FileInfo, FileControl = FakeDisk.new()

fn sale(track: Str, day: Day) -> Sale {
  Sale { id: "{track}{day}", facts: Facts { names: Names { track }, day }, amount: 1 }
}

fn segment_files() -> List<Int> {
  open_to_read("books").manifest.batches
    .flat_map(batch => batch.segments.map(segment => segment.file.number))
}

test "an edit reads and rewrites only the segments with sales of the old or the new rate" {
  create("books")
  changes.add_batch([
    sale("a", 1),
    sale("b", 1),
    sale("c", 1),
    sale("a", 2),
    sale("b", 2),
    sale("c", 2),
  ])
  changes.add_batch([sale("a", 40), sale("c", 40)])
  for_a = Rate { id: "r", scope: Scope { names: Names { track: "a" }, last_day: 30 }, percent: 10 }
  expect changes.set_rates([for_a]).segments_read == 1
  expect changes.set_rates([for_a]).segments_read == 0

  before = segment_files()
  moved =
    changes.set_rates([Rate { ..for_a, scope: Scope { names: Names { track: "c" }, last_day: 1 } }])
  expect moved.segments_read == 2 and moved.visits == Visits { revisited: 3, changed: 3 }
  expect segment_files().map(file => before.has(file)) == [false, true, false, true]
}

type RateNumber = Int where 0 <= it <= 5
type FewRates = Map<RateNumber, ModelRate>
type FewSales = List<ModelSale> where it.size <= 7
type FewNumbers = List<RateNumber> where it.size <= 3

type Step =
  | sell(FewSales)
  | sell_again(u8, ModelSale)
  | set_some(FewRates)
  | rivals(FewNumbers, model.Tenths)
  | remove_some(FewNumbers)

fn stored_finding(entry: Entry) -> Finding {
  rate_ids: List<Text> = match entry.decision {
    :priced(found) | :ambiguous(found) => found.offers.map(offer => offer.rate_id)
    :unmatched => []
  }

  Finding {
    outcome: entry.decision.outcome(),
    rate_ids,
    percent: entry.decision.percent(),
    royalty: entry.royalty()?.units,
  }
}

fn expect_store_matches(sold: [ModelSale], in_force: NumberedRates) {
  store = open_to_read("books")
  expect stored_rates(store)
    == in_force.keys().sorted().map(number => model.to_rate(number, in_force[number]))

  var stored = Map<Text, Finding>()
  for batch in store.manifest.batches {
    for segment in batch.segments {
      for entry in store.read(segment.file).entries {
        expect not stored.has(entry.sale.id)
        stored[entry.sale.id] = stored_finding(entry)
      }
    }
  }

  expected = sold.map(one => model.finding(one, in_force))
  expect stored == Map.of_pairs(List.filled_by(sold.size, at => ("s{at}", expected[at])))
  tally = store.manifest.tally()
  expect tally.sales().count == sold.size
  expect tally.sales().amount == sold.sum(one => one.amount) * 1_000_000
  expect tally.priced.count == expected.count(one => one.royalty is not none)
  expect tally.unmatched.count == expected.count(one => one.rate_ids.is_empty())
  expect tally.priced.amount
    == sold.sum(one => if model.finding(one, in_force).royalty is none { 0 } else { one.amount })
      * 1_000_000
  expect tally.royalties == expected.sum(one => one.royalty else 0)
}

test "after every batch and edit, the store agrees with the model" (steps: List<Step>) {
  create("books")
  var sold = List<ModelSale>(), in_force = NumberedRates()
  for step in steps {
    match step {
      :sell(batch) => {
        changes.add_batch(
          List.filled_by(batch.size, at => model.to_sale(sold.size + at, batch[at]))
        )
        sold += batch
      }
      :sell_again(pick, one) => if not sold.is_empty() {
        repeat = model.to_sale(Int(pick) % sold.size, one)
        expect changes.add_batch([model.to_sale(sold.size, one), repeat]) fails AlreadyStored(e)
          and e.sale_id == repeat.id
      }
      :set_some(given) => set_in_both(edit in_force, given, sold)
      // Ties would be rare without a step that copies a rate's scope.
      :rivals(numbers, tenths) => if in_force.values().last() is some(rate) {
        copies = Map.of(numbers, number => (number, ModelRate { ..rate, tenths }))
        set_in_both(edit in_force, copies, sold)
      }
      :remove_some(numbers) => remove_from_both(edit in_force, numbers, sold)
    }

    expect_store_matches(sold, in_force)
  }
}

fn set_in_both(edit in_force: NumberedRates, given: FewRates, sold: [ModelSale]) {
  before = copy in_force
  for number, rate in given { in_force[number] = rate }
  edited = changes.set_rates(given.map((number, rate) => model.to_rate(number, rate)))
  expect_visits(edited, before, in_force, sold)
}

fn remove_from_both(edit in_force: NumberedRates, numbers: [RateNumber], sold: [ModelSale]) {
  ids = numbers.map(number => model.rate_id(number))
  if numbers.first_where(number => not in_force.has(number)) is some(unknown) {
    expect changes.remove_rates(ids) fails rates.UnknownRate(e) and e.id == model.rate_id(unknown)
    return
  }

  before = copy in_force
  in_force.retain((number, _) => not numbers.has(number))
  expect_visits(changes.remove_rates(ids), before, in_force, sold)
}

fn rates_only_in(own: NumberedRates, other: NumberedRates) -> List<ModelRate> {
  own.filter_map((number, rate) => if other.get(number) != rate { some(rate) } else { none })
}

fn expect_visits(
  edited: RatesEdited,
  before: NumberedRates,
  after: NumberedRates,
  sold: [ModelSale],
) {
  versions = rates_only_in(before, after) + rates_only_in(after, before)
  expect edited.visits.revisited
    == sold.count(one => versions.any(rate => model.applies(rate, one)))
  expect edited.rate_count == after.size
  expect edited.before.royalties == sold.sum(one => model.finding(one, before).royalty else 0)
  expect edited.after.royalties == sold.sum(one => model.finding(one, after).royalty else 0)
}
