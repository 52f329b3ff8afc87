// Sales, their prices and their totals.
import ./decision { Decision, Outcome }
import ./matcher { Matcher }
import ./money { Money, Total }
import ./rates { Rate, is_best }
import ./scope { Facts }

pub data Sale { id: Text, facts: Facts, amount: Money }

// A sale is only ever stored with its decision, so it can't have two, or none.
pub data Entry { sale: Sale, decision: Decision }

// What the sale earns, in millionths.
pub spec fn Entry.earned(self) -> Int {
  if @decision is :priced(found) { money.share(@sale.amount, found.offers[0].percent) } else { 0 }
}

pub fn Entry.royalty(self) -> Money? {
  claim (result is not none) == (@decision is :priced(_))
  claim if result is some(paid) { paid.units == @earned() }

  money.royalty(@sale.amount, try @decision.percent())
}

// The harm to rule out: a sale earns something other than what its best rate promises.
pub proof fn best_rate_is_paid(entry: Entry, rates: [Rate], best: Rate) {
  require entry.decision.is_right(rates, entry.sale.facts), is_best(best, rates, entry.sale.facts)

  claim entry.decision is :ambiguous(_)
    or entry.earned() == money.share(entry.sale.amount, best.percent)
}

pub spec fn are_right(entries: [Entry], rates: [Rate]) -> Bool {
  every entry in entries { entry.decision.is_right(rates, entry.sale.facts) }
}

// The join.
pub fn price(sales: [Sale], edit matcher: Matcher) -> List<Entry> {
  claim result.size == sales.size and every at, entry in result { entry.sale == sales[at] }
  claim are_right(result, matcher.plan.rates) and matcher.plan.rates == old matcher.plan.rates

  var entries = List<Entry>()
  for sale in sales {
    entries.push(Entry { sale, decision: matcher.decide(sale.facts) })
  }

  entries
}

pub data Subtotal { count: Int = 0, amount: Total = 0 }

fn Subtotal.plus(self, other: Subtotal) -> Subtotal {
  Subtotal { count: @count + other.count, amount: @amount + other.amount }
}

pub data Tally {
  priced: Subtotal = Subtotal {},
  unmatched: Subtotal = Subtotal {},
  ambiguous: Subtotal = Subtotal {},
  royalties: Total = 0,
}

spec fn Subtotal.is_of(self, entries: [Entry], outcome: Outcome) -> Bool {
  @count == entries.count(entry => entry.decision.outcome() == outcome)
    and @amount == entries.sum(entry => {
      if entry.decision.outcome() == outcome { entry.sale.amount.units } else { 0 }
    })
}

// Whether every figure is that of just these entries.
pub spec fn Tally.is_of(self, entries: [Entry]) -> Bool {
  @priced.is_of(entries, :priced)
    and @unmatched.is_of(entries, :unmatched)
    and @ambiguous.is_of(entries, :ambiguous)
    and @royalties == entries.sum(entry => entry.earned())
}

pub fn Tally.of(entries: [Entry]) -> Tally {
  claim result.is_of(entries)

  var tally = Tally {}
  for entry in entries {
    one = Subtotal { count: 1, amount: entry.sale.amount.units }
    match entry.decision {
      :priced(_) => tally.priced = tally.priced.plus(one)
      :unmatched => tally.unmatched = tally.unmatched.plus(one)
      :ambiguous(_) => tally.ambiguous = tally.ambiguous.plus(one)
    }

    if entry.royalty() is some(royalty) { tally.royalties += royalty.units }
  }

  tally
}

// Whether every figure is the sum of that figure in `parts`.
pub spec fn Tally.is_sum_of(self, parts: [Tally]) -> Bool {
  @priced.count == parts.sum(part => part.priced.count)
    and @priced.amount == parts.sum(part => part.priced.amount)
    and @unmatched.count == parts.sum(part => part.unmatched.count)
    and @unmatched.amount == parts.sum(part => part.unmatched.amount)
    and @ambiguous.count == parts.sum(part => part.ambiguous.count)
    and @ambiguous.amount == parts.sum(part => part.ambiguous.amount)
    and @royalties == parts.sum(part => part.royalties)
}

pub fn Tally.add(edit self, other: Tally) {
  @priced = @priced.plus(other.priced)
  @unmatched = @unmatched.plus(other.unmatched)
  @ambiguous = @ambiguous.plus(other.ambiguous)
  @royalties += other.royalties
}

pub fn Tally.part(self, outcome: Outcome) -> Subtotal {
  match outcome {
    :priced => @priced
    :unmatched => @unmatched
    :ambiguous => @ambiguous
  }
}

pub fn Tally.sales(self) -> Subtotal {
  claim result.count == @priced.count + @unmatched.count + @ambiguous.count
  claim result.amount == @priced.amount + @unmatched.amount + @ambiguous.amount

  @priced.plus(@unmatched).plus(@ambiguous)
}

// No sale and no money is left out of the three outcomes, or is in two of them.
pub proof fn outcomes_add_up(tally: Tally, entries: [Entry]) {
  require tally.is_of(entries)

  claim tally.priced.count + tally.unmatched.count + tally.ambiguous.count == entries.size
  claim tally.priced.amount + tally.unmatched.amount + tally.ambiguous.amount
    == entries.sum(entry => entry.sale.amount.units)
}
