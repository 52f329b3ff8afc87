import ./decision { Decision, Match }
import ./money { Percent }
import ./scope { Facts, Names, Scope }

const period = Period { previous: 10, through: 20 }

fn found(percent: Percent) -> Match {
  Match { pattern: Scope {}.pattern(), offers: [Offer { rate_id: "r", percent }] }
}

fn entry(day: Day, decision: Decision, amount: Money = 0.0001) -> Entry {
  Entry { sale: Sale { id: "s{day}", facts: Facts { names: Names {}, day }, amount }, decision }
}

// The sale is for 100 millionths, so its royalty in millionths is its percentage.
fn owed(day: Day, decision: Decision, paid: Total?) -> Text {
  line = line_for(entry(day, decision), paid, period) else return "no line"
  "{line.kind.name} {line.payable()}"
}

test owed {
  21, :priced(found(15)), none    => "no line"
  20, :priced(found(15)), none    => "new 15"
  11, :priced(found(0)), none     => "new 0"
  10, :priced(found(15)), none    => "late 15"
  10, :priced(found(0)), none     => "late 0"
  10, :priced(found(15)), 15      => "no line"
  10, :priced(found(15)), 0       => "adjusted 15"
  10, :priced(found(15)), 20      => "adjusted -5"
  10, :unmatched, none            => "no line"
  10, :unmatched, 0               => "no line"
  10, :unmatched, 15              => "adjusted -15"
  11, :ambiguous(found(15)), none => "no line"
  10, :ambiguous(found(15)), 15   => "adjusted -15"
}

test "a sale is held with a line or without, unless it's later" {
  entries = [1, 20, 21].map(day => entry(day, :unmatched)) + [entry(2, :ambiguous(found(15)))]
  settlement = settle(entries, Payments { by_sale: Map.of_pairs([("s1", 15)]) }, period)
  expect settlement.lines.map(line => line.sale.id) == ["s1"]
  expect settlement.held == Held { unmatched: 2, ambiguous: 1 } and settlement.has_later_sales
}

test "a statement's payable can be larger than any one amount" {
  entries = [10, 11, 12].map(day => entry(day, :priced(found(100)), 9_000_000_000_000))
  var figures = Figures {}
  figures.add(settle(entries, Payments {}, period).lines)
  expect (figures.new, figures.late, figures.adjusted) == (2, 1, 0)
  expect money.total_text(figures.payable) == "27000000000000.00"
}
