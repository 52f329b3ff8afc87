// The join's index. Rates are grouped by which fields they specify, so that within a group one hash
// lookup finds a sale's candidates. There are at most 32 groups, however many rates there are.
import ./rates { Rate, are_in_order, is_best }
import ./scope { Facts, Names, Pattern }

// The rates of one pattern. Those in one bucket have scopes that differ only in their periods.
pub type Group { pub readonly pattern: Pattern, buckets: Map<Names, List<Rate>> }

// The groups that have rates, from the highest precedence to the lowest.
pub type Plan { pub readonly rates: List<Rate>, pub readonly groups: List<Group> }
  claim every group in @groups { group.indexes(@rates) }
  claim if are_in_order(@rates) {
    every group in @groups { group.is_in_order() }
  }
  claim every rate in @rates {
    any group in @groups { group.pattern == rate.scope.pattern() }
  }
  claim every later in 0..@groups.size {
    every earlier in 0..later {
      @groups[earlier].pattern.rank() >= @groups[later].pattern.rank()
    }
  }

spec fn Group.holds(self, key: Names, rate: Rate) -> Bool {
  @buckets.get(key) is some(bucket) and bucket.has(rate)
}

// Whether the group holds just those of `rates` that have its pattern, each under its own names.
spec fn Group.indexes(self, rates: [Rate]) -> Bool {
  every key: Names {
    every rate: Rate {
      @holds(key, rate)
        == (rates.has(rate) and rate.scope.pattern() == @pattern and rate.scope.names == key)
    }
  }
}

spec fn Group.is_in_order(self) -> Bool {
  every _, bucket in @buckets { are_in_order(bucket) }
}

fn Group.new(pattern: Pattern, rates: [Rate]) -> Group {
  claim result.pattern == pattern and result.indexes(rates)
  claim if are_in_order(rates) { result.is_in_order() }

  var group = Group { pattern, buckets: Map() }
  for at, rate in rates {
    invariant group.pattern == pattern and group.indexes(rates[..at])
    invariant if are_in_order(rates) { group.is_in_order() }

    if rate.scope.pattern() == pattern {
      group.buckets.get_or_insert(rate.scope.names, []).push(rate)
    }
  }

  group
}

// The sale's values for just the fields that this group specifies.
fn Group.key_for(self, names: Names) -> Names {
  Names {
    track: if @pattern.track { names.track } else { none },
    album: if @pattern.album { names.album } else { none },
    territory: if @pattern.territory { names.territory } else { none },
    format: if @pattern.format { names.format } else { none },
  }
}

// Returns this group's rates that cover the sale.
pub fn Group.probe(self, facts: Facts) -> List<Rate> {
  claim every rate: Rate {
    result.has(rate) == (@holds(@key_for(facts.names), rate) and rate.scope.covers_day(facts.day))
  }

  claim if @is_in_order() { are_in_order(result) }

  bucket = @buckets.get(@key_for(facts.names)) else return []
  bucket.filter(rate => rate.scope.covers_day(facts.day))
}

pub fn Plan.new(take rates: List<Rate>) -> Plan {
  claim result.rates == old rates

  var patterns = List<Pattern>()
  for at, rate in rates {
    invariant every seen in rates[..at] { patterns.has(seen.scope.pattern()) }

    patterns.push_unique(rate.scope.pattern())
  }

  patterns.sort_by(pattern => -pattern.rank())
  groups = patterns.map(pattern => Group(pattern, rates))
  Plan { rates, groups }
}

// Returns the rates that take precedence for this sale. It stops at the first group that has any.
pub fn Plan.best_rates(self, facts: Facts) -> List<Rate> {
  claim every rate: Rate { result.has(rate) == is_best(rate, @rates, facts) }
  claim if are_in_order(@rates) { are_in_order(result) }
  claim result.is_empty() == not @rates.any(rate => rate.scope.covers(facts))

  for at, group in @groups {
    invariant every rate in @rates {
      every probed in 0..at {
        if rate.scope.pattern() == @groups[probed].pattern { not rate.scope.covers(facts) }
      }
    }

    found = group.probe(facts)
    prove every rate: Rate {
      found.has(rate)
        == (@rates.has(rate) and rate.scope.pattern() == group.pattern and rate.scope.covers(facts))
    }

    if not found.is_empty() {
      prove found.has(found[0])

      return found
    }
  }

  []
}
