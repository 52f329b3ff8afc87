// Sales, their prices and their totals.
import ./decision { Decision, Outcome }
import ./matcher { Matcher }
import ./money { Money, Total }
import ./rates { Rate }
import ./scope { Facts }

pub data Sale { id: Text, facts: Facts, amount: Money }

// A sale is only ever stored with its decision, so it can't have two, or none.
pub data Entry { sale: Sale, decision: Decision }

pub fn Entry.royalty(self) -> Money? { money.royalty(@sale.amount, try @decision.percent()) }

pub spec fn are_right(entries: [Entry], rates: [Rate]) -> Bool {
  every entry in entries { entry.decision.is_right(rates, entry.sale.facts) }
}

// The join.
pub fn price(sales: [Sale], edit matcher: Matcher) -> List<Entry> {
  claim result.size == sales.size and every at, entry in result { entry.sale == sales[at] }
  claim are_right(result, matcher.plan.rates) and matcher.plan.rates == old matcher.plan.rates

  var entries = List<Entry>()
  for sale in sales {
    entries.push(Entry { sale, decision: matcher.decide(sale.facts) })
  }

  entries
}

pub data Subtotal { count: Int = 0, amount: Total = 0 }

fn Subtotal.plus(self, other: Subtotal) -> Subtotal {
  Subtotal { count: @count + other.count, amount: @amount + other.amount }
}

pub data Tally {
  priced: Subtotal = Subtotal {},
  unmatched: Subtotal = Subtotal {},
  ambiguous: Subtotal = Subtotal {},
  royalties: Total = 0,
}

pub fn Tally.of(entries: [Entry]) -> Tally {
  claim result.priced.count + result.unmatched.count + result.ambiguous.count == entries.size
  claim result.priced.count == entries.count(entry => entry.decision is :priced(_))
  claim result.ambiguous.count == entries.count(entry => entry.decision is :ambiguous(_))

  var tally = Tally {}
  for entry in entries {
    one = Subtotal { count: 1, amount: entry.sale.amount.units }
    match entry.decision {
      :priced(_) => tally.priced = tally.priced.plus(one)
      :unmatched => tally.unmatched = tally.unmatched.plus(one)
      :ambiguous(_) => tally.ambiguous = tally.ambiguous.plus(one)
    }

    if entry.royalty() is some(royalty) { tally.royalties += royalty.units }
  }

  tally
}

pub fn Tally.add(edit self, other: Tally) {
  @priced = @priced.plus(other.priced)
  @unmatched = @unmatched.plus(other.unmatched)
  @ambiguous = @ambiguous.plus(other.ambiguous)
  @royalties += other.royalties
}

pub fn Tally.part(self, outcome: Outcome) -> Subtotal {
  match outcome {
    :priced => @priced
    :unmatched => @unmatched
    :ambiguous => @ambiguous
  }
}

pub fn Tally.sales(self) -> Subtotal { @priced.plus(@unmatched).plus(@ambiguous) }
