// The label's royalty rates.
import ./money { Percent }
import ./scope { Facts, Scope }

pub data Rate { id: Text, scope: Scope, percent: Percent }

pub fn Rate.rank(self) -> Int { @scope.pattern().rank() }

// Whether `rate` applies to the sale, and no rate of higher precedence does.
pub spec fn is_best(rate: Rate, rates: [Rate], facts: Facts) -> Bool {
  rates.has(rate) and rate.scope.covers(facts) and every other in rates {
    if other.scope.covers(facts) { other.rank() <= rate.rank() }
  }
}
