// Decides many sales against one set of rates, and reuses a decision for sales that are alike.
//
// Sales are alike if the rates give no way to tell them apart. They may differ in values that no
// rate names, and in their days, so long as no period starts or ends between them.
import ./decision { Decision, decide }
import ./plan { Plan }
import ./rates { Rate, are_in_order }
import ./scope { Day, Facts, Names, Scope }
import ./vocabulary { Vocabulary }

// Past this weight, the remembered decisions are dropped, so that memory doesn't grow with the
// store.
const default_capacity = 1_000_000

// A decision is weighed by the rates that it lists, since one tie can have hundreds.
fn weight(decision: Decision) -> Int {
  match decision {
    :priced(found) | :ambiguous(found) => 1 + found.offers.size
    :unmatched => 1
  }
}

// What the rates can tell apart. A boundary is a period's first day, or the day after its last.
data Distinctions { vocabulary: Vocabulary, boundaries: List<Int> }

// What alike sales share. `era` counts the boundaries up to the sale's day.
data Likeness { names: Names, era: Int }

spec fn Distinctions.includes(self, scope: Scope) -> Bool {
  @vocabulary.has_all(scope.names)
    and (if scope.first_day is some(day) { @boundaries.has(day) } else { true })
    and (if scope.last_day is some(day) { @boundaries.has(day + 1) } else { true })
}

fn Distinctions.new(rates: [Rate]) -> Distinctions {
  claim result.boundaries.is_sorted()
  claim every rate in rates { result.includes(rate.scope) }

  var found = Distinctions { vocabulary: Vocabulary {}, boundaries: [] }
  for at, rate in rates {
    invariant every seen in rates[..at] { found.includes(seen.scope) }

    found.vocabulary.add(rate.scope.names)
    if rate.scope.first_day is some(day) { found.boundaries.push(day) }
    if rate.scope.last_day is some(day) { found.boundaries.push(day + 1) }
  }

  found.boundaries.sort()
  found
}

spec fn Distinctions.is_like(self, facts: Facts, likeness: Likeness) -> Bool {
  likeness.names == @vocabulary.known_part(facts.names)
    and every at, boundary in @boundaries { (boundary <= facts.day) == (at < likeness.era) }
}

fn Distinctions.likeness(self, facts: Facts) -> Likeness {
  proved require @boundaries.is_sorted()
  claim @is_like(facts, result)

  Likeness {
    names: @vocabulary.known_part(facts.names),
    era: @boundaries.partition_point(boundary => boundary <= facts.day),
  }
}

proof fn alike_are_decided_alike(
  distinctions: Distinctions,
  rates: [Rate],
  likeness: Likeness,
  decision: Decision,
  a: Facts,
  b: Facts,
) {
  require every rate in rates { distinctions.includes(rate.scope) }
  require distinctions.is_like(a, likeness), distinctions.is_like(b, likeness)
  require decision.is_right(rates, a)

  claim decision.is_right(rates, b)

  prove every rate in rates { rate.scope.covers(a) == rate.scope.covers(b) }
}

pub type Matcher {
  pub readonly plan: Plan,
  distinctions: Distinctions,
  capacity: Int,
  remembered: Map<Likeness, Decision> = Map(),
  remembered_weight: Int = 0,
  pub readonly reused_count: Int = 0,
}
  claim are_in_order(@plan.rates)
  claim @distinctions.boundaries.is_sorted()
  claim every rate in @plan.rates { @distinctions.includes(rate.scope) }
  claim every likeness, decision in @remembered {
    every facts: Facts {
      if @distinctions.is_like(facts, likeness) { decision.is_right(@plan.rates, facts) }
    }
  }

pub fn Matcher.new(take rates: List<Rate>, capacity: Int = default_capacity) -> Matcher {
  proved require are_in_order(rates)
  claim result.plan.rates == old rates

  plan = Plan(rates)
  Matcher { distinctions: Distinctions(plan.rates), plan, capacity }
}

pub fn Matcher.decide(edit self, facts: Facts) -> Decision {
  claim result.is_right(@plan.rates, facts)
  claim @plan.rates == old @plan.rates

  likeness = @distinctions.likeness(facts)
  if @remembered.get(likeness) is some(earlier) {
    @reused_count += 1
    return earlier
  }

  decision = decide(@plan, facts)
  prove every alike: Facts {
    if @distinctions.is_like(alike, likeness) { decision.is_right(@plan.rates, alike) }
  } by {
    alike_are_decided_alike(@distinctions, @plan.rates, likeness, decision, facts, alike)
  }

  if @remembered_weight >= @capacity {
    @remembered.clear()
    @remembered_weight = 0
  }

  @remembered_weight += weight(decision)
  @remembered[likeness] = decision
  decision
}
