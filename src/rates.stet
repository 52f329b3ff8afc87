// The label's royalty rates.
import ./money { Percent }
import ./scope { Facts, Scope }

pub data Rate { id: Text, scope: Scope, percent: Percent }

pub fn Rate.rank(self) -> Int { @scope.pattern().rank() }

// Whether `rate` applies to the sale, and no rate of higher precedence does.
pub spec fn is_best(rate: Rate, rates: [Rate], facts: Facts) -> Bool {
  rates.has(rate) and rate.scope.covers(facts) and every other in rates {
    if other.scope.covers(facts) { other.rank() <= rate.rank() }
  }
}

// Rates are kept sorted by id, with no id twice, so that tied ones are listed in the same order
// however they arrived.
pub spec fn are_in_order(rates: [Rate]) -> Bool {
  every later in 0..rates.size {
    every earlier in 0..later { rates[earlier].id < rates[later].id }
  }
}

// Whether `after` has the given rates, and those of `before` whose ids they don't take.
pub spec fn are_set(given: [Rate], before: [Rate], after: [Rate]) -> Bool {
  every rate: Rate {
    after.has(rate)
      == (given.has(rate) or (before.has(rate) and not given.any(each => each.id == rate.id)))
  }
}

pub spec fn are_removed(ids: [Text], before: [Rate], after: [Rate]) -> Bool {
  every rate: Rate {
    after.has(rate) == (before.has(rate) and not ids.has(rate.id))
  }
}

// Adds `given` in place of any rates with the same ids.
pub fn with_rates(rates: [Rate], given: [Rate]) -> List<Rate> {
  claim are_set(given, rates, result)
  claim if are_in_order(rates) and given.all_distinct(rate => rate.id) { are_in_order(result) }

  ids = Set.of(given.map(rate => rate.id))
  (rates.filter(rate => not ids.has(rate.id)) + given).sorted_by(rate => rate.id[..])
}

pub data UnknownRate { id: Text }

pub fn without_rates(rates: [Rate], ids: [Text]) -> List<Rate> {
  claim succeeds == ids.all(id => rates.any(rate => rate.id == id))
  claim if succeeds { are_removed(ids, rates, result) }
  claim if succeeds and are_in_order(rates) { are_in_order(result) }

  known = Set.of(rates.map(rate => rate.id))
  if ids.first_where(id => not known.has(id)) is some(id) { fail UnknownRate { id } }
  removed = Set.of(ids)
  rates.filter(rate => not removed.has(rate.id))
}

// The old and new versions of the rates that an edit adds, changes or removes.
pub fn differences(before: [Rate], after: [Rate]) -> List<Rate> {
  claim every rate: Rate { result.has(rate) == (before.has(rate) != after.has(rate)) }

  (had, has) = (Set.of(before), Set.of(after))
  before.filter(rate => not has.has(rate)) + after.filter(rate => not had.has(rate))
}
