// What becomes of a sale, and why.
import ./money { Percent }
import ./plan { Plan }
import ./rates { Rate, are_in_order, is_best }
import ./scope { Facts, Pattern }

pub data Offer { rate_id: Text, percent: Percent }

// The explanation that's stored with a sale: the highest pattern that had rates for it, and those
// rates. It says nothing of rates that don't cover the sale, so editing one can't make it stale.
pub data Match { pattern: Pattern, offers: List<Offer> } where offers.size > 0

pub type Decision = priced(Match) | unmatched | ambiguous(Match)

pub type Outcome = priced | unmatched | ambiguous

pub fn Decision.outcome(self) -> Outcome {
  match self {
    :priced(_) => :priced
    :unmatched => :unmatched
    :ambiguous(_) => :ambiguous
  }
}

// The rate that the sale is paid by, if it's priced. Of rates that tie and agree, that's the first.
pub fn Decision.offer(self) -> read Offer? {
  if self is :priced(found) { found.offers[0] } else { none }
}

pub fn Decision.percent(self) -> Percent? { @offer()?.percent }

pub fn offer_of(rate: Rate) -> Offer { Offer { rate_id: rate.id, percent: rate.percent } }

// Whether this lists every one of the sale's best rates once, in order of id, and no other.
pub spec fn Match.lists_best(self, rates: [Rate], facts: Facts) -> Bool {
  (every rate: Rate {
    if is_best(rate, rates, facts) {
      rate.scope.pattern() == @pattern and @offers.has(offer_of(rate))
    }
  })
    and every offer in @offers {
      any rate in rates { is_best(rate, rates, facts) and offer == offer_of(rate) }
    }
    and every later in 0..@offers.size {
      every earlier in 0..later { @offers[earlier].rate_id < @offers[later].rate_id }
    }
}

// The rule of the join, with no index or cache in it.
pub spec fn Decision.is_right(self, rates: [Rate], facts: Facts) -> Bool {
  match self {
    :unmatched => every rate in rates { not rate.scope.covers(facts) }
    :priced(found) => found.lists_best(rates, facts)
      and every offer in found.offers { offer.percent == found.offers[0].percent }
    :ambiguous(found) => found.lists_best(rates, facts)
      and any offer in found.offers { offer.percent != found.offers[0].percent }
  }
}

pub fn decide(plan: Plan, facts: Facts) -> Decision {
  proved require are_in_order(plan.rates)
  claim result.is_right(plan.rates, facts)

  best = plan.best_rates(facts)
  first = best.first() else return :unmatched
  found = Match { pattern: first.scope.pattern(), offers: best.map(offer_of) }
  prove is_best(first, plan.rates, facts)
  prove found.lists_best(plan.rates, facts)
  if found.offers.all(offer => offer.percent == first.percent) {
    :priced(found)
  } else {
    :ambiguous(found)
  }
}

// So a decision doesn't depend on whether it was reused, kept through an edit or made afresh, or on
// the order in which the rates arrived.
pub proof fn only_one_decision_is_right(a: Decision, b: Decision, rates: [Rate], facts: Facts) {
  require a.is_right(rates, facts), b.is_right(rates, facts)

  claim a == b

  if a is :priced(one) | :ambiguous(one) and b is :priced(other) | :ambiguous(other) {
    same_members_sorted(one.offers, other.offers, (x, y) => x.rate_id < y.rate_id)
  }
}

// Of rates that tie and agree, the one that's named as paying has the first id.
pub proof fn first_id_is_named(decision: Decision, rates: [Rate], facts: Facts, best: Rate) {
  require decision.is_right(rates, facts), is_best(best, rates, facts)

  claim if decision.offer()?.rate_id is some(named) {
    named <= best.id and any rate in rates { rate.id == named and is_best(rate, rates, facts) }
  }
}

// The harm to rule out: an artist holds a rate that applies to a sale, and is paid something else.
// That may only happen if what's paid comes from an applicable rate of strictly higher precedence.
pub proof fn only_a_higher_rate_overrides(
  decision: Decision,
  rates: [Rate],
  facts: Facts,
  held: Rate,
) {
  require decision.is_right(rates, facts), rates.has(held), held.scope.covers(facts)

  claim decision is not :unmatched
  claim if decision.percent() is some(paid) and paid != held.percent {
    any rate in rates {
      rate.scope.covers(facts) and rate.percent == paid and rate.rank() > held.rank()
    }
  }
}

// The other harm: a payment is held up with no real conflict behind it.
pub proof fn only_a_conflict_withholds(decision: Decision, rates: [Rate], facts: Facts) {
  require decision.is_right(rates, facts), decision is :ambiguous(_)

  claim any a in rates {
    any b in rates {
      is_best(a, rates, facts) and is_best(b, rates, facts) and a.percent != b.percent
    }
  }
}
