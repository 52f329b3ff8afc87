import ./money { Percent }
import ./scope { Names, Scope }

fn rate(id: Str, track: Str, percent: Percent) -> Rate {
  Rate { id, scope: Scope { names: Names { track } }, percent }
}

fn sale(track: Str, amount: Money) -> Sale {
  Sale { id: "s", facts: Facts { names: Names { track }, day: 0 }, amount }
}

test "each sale is counted once, and only priced ones earn royalties" {
  var matcher = Matcher([rate("1", "a", 10), rate("2", "b", 10), rate("3", "b", 20)])
  entries = price([sale("a", 5), sale("a", -1), sale("b", 2), sale("c", 3)], edit matcher)
  expect Tally.of(entries) == Tally {
    priced: Subtotal { count: 2, amount: 4_000_000 },
    unmatched: Subtotal { count: 1, amount: 3_000_000 },
    ambiguous: Subtotal { count: 1, amount: 2_000_000 },
    royalties: 400_000,
  }
}

test "totals of the largest amounts don't overflow" {
  var matcher = Matcher([rate("1", "a", 100)])
  largest = sale("a", Money.units(Int.max_value()))
  var tally = Tally.of(price([largest, largest], edit matcher))
  tally.add(tally)
  expect tally.royalties == i128(Int.max_value()) * 4
  expect tally.sales() == Subtotal { count: 4, amount: tally.royalties }
}
