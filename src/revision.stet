// Brings priced sales up to date after a rate edit.
import ./decision { Decision }
import ./matcher { Matcher }
import ./plan { Plan }
import ./rates { Rate, are_in_order, differences, is_best }
import ./sales { Entry, Sale, are_right }
import ./scope { Facts }
import ./sieve { Sieve }
import ./summary { Summary }

pub type Revision {
  pub readonly before: List<Rate>,
  pub readonly after: Matcher,
  pub readonly edited: Plan,  // It's probed too, so that a sale isn't tried against every rate.
  sieve: Sieve,
}
  claim every rate: Rate {
    @edited.rates.has(rate) == (@before.has(rate) != @after.plan.rates.has(rate))
  }
  claim @sieve.tracks(@edited.rates)

pub data Visits { revisited: Int = 0, changed: Int = 0 }

pub fn Visits.add(edit self, other: Visits) {
  @revisited += other.revisited
  @changed += other.changed
}

pub fn Revision.new(take before: List<Rate>, take after: List<Rate>) -> Revision {
  proved require are_in_order(after)
  claim result.before == old before and result.after.plan.rates == old after

  edited = Plan(differences(before, after))
  Revision { sieve: Sieve(edited.rates), edited, before, after: Matcher(after) }
}

pub spec fn is_covered(facts: Facts, rates: [Rate]) -> Bool {
  rates.any(rate => rate.scope.covers(facts))
}

// Whether the sale is covered by a rate that's in just one of the two lists.
spec fn is_affected(facts: Facts, before: [Rate], after: [Rate]) -> Bool {
  any rate: Rate {
    before.has(rate) != after.has(rate) and rate.scope.covers(facts)
  }
}

pub spec fn count_affected(sales: [Sale], before: [Rate], after: [Rate]) -> Int {
  sales.count(sale => is_affected(sale.facts, before, after))
}

// How many of the sales this edit has to revisit.
pub spec fn Revision.due(self, sales: [Sale]) -> Int {
  count_affected(sales, @before, @after.plan.rates)
}

pub spec fn Revision.is_same_edit(self, other: Revision) -> Bool {
  @before == other.before
    and @after.plan.rates == other.after.plan.rates
    and @edited.rates == other.edited.rates
}

// Whether the segment has to be read.
pub fn Revision.may_touch(edit self, summary: Summary) -> Bool {
  claim if @edited.rates.any(rate => summary.may_overlap(rate.scope)) { result }
  claim @is_same_edit(old self)

  @sieve.may_overlap(@edited.rates, summary)
}

pub fn Revision.apply(edit self, edit entries: List<Entry>) -> Visits {
  claim entries.size == old entries.size
  claim every at, entry in entries { entry.sale == (old entries)[at].sale }
  claim if are_right(old entries, @before) { are_right(entries, @after.plan.rates) }
  claim every at, entry in old entries {
    is_covered(entry.sale.facts, @edited.rates) or entries[at] == entry
  }

  claim result.revisited
    == (old entries).count(entry => is_covered(entry.sale.facts, @edited.rates))
  claim if result.changed == 0 { entries == old entries }
  claim @is_same_edit(old self)

  var visits = Visits {}
  for at in 0..entries.size {
    invariant every i, entry in old entries {
      entries[i].sale == entry.sale
        and if i < at and is_covered(entry.sale.facts, @edited.rates) {
          entries[i].decision.is_right(@after.plan.rates, entry.sale.facts)
        } else {
          entries[i] == entry
        }
    }

    invariant visits.revisited
      == (old entries)[..at].count(entry => is_covered(entry.sale.facts, @edited.rates))

    edit entry = entries[at]
    if @edited.best_rates(entry.sale.facts).is_empty() { continue }
    visits.revisited += 1
    decision = @after.decide(entry.sale.facts)
    if decision != entry.decision {
      entry.decision = decision
      visits.changed += 1
    }
  }

  prove every entry in old entries {
    if entry.decision.is_right(@before, entry.sale.facts)
        and not is_covered(entry.sale.facts, @edited.rates) {
      entry.decision.is_right(@after.plan.rates, entry.sale.facts)
    }
  } by {
    only_covering_rates_matter(entry.decision, entry.sale.facts, @before, @after.plan.rates)
  }

  visits
}

pub proof fn covered_are_due(revision: Revision, entries: [Entry]) {
  claim entries.count(entry => is_covered(entry.sale.facts, revision.edited.rates))
    == revision.due(entries.map(entry => entry.sale))

  prove every entry in entries {
    is_covered(entry.sale.facts, revision.edited.rates)
      == is_affected(entry.sale.facts, revision.before, revision.after.plan.rates)
  }
}

// This is why a whole segment can be skipped on the word of its summary.
pub proof fn skipped_entries_stay_right(revision: Revision, summary: Summary, entries: [Entry]) {
  require summary.admits(entries.map(entry => entry.sale)), are_right(entries, revision.before)
  require not revision.edited.rates.any(rate => summary.may_overlap(rate.scope))

  claim revision.due(entries.map(entry => entry.sale)) == 0
  claim are_right(entries, revision.after.plan.rates)

  prove every entry in entries {
    entry.decision.is_right(revision.after.plan.rates, entry.sale.facts)
  } by {
    only_covering_rates_matter(
      entry.decision, entry.sale.facts, revision.before, revision.after.plan.rates,
    )
  }
}

// This is why the other sales can be skipped.
proof fn only_covering_rates_matter(
  decision: Decision,
  facts: Facts,
  before: [Rate],
  after: [Rate],
) {
  require decision.is_right(before, facts)
  require every rate: Rate {
    if rate.scope.covers(facts) { before.has(rate) == after.has(rate) }
  }

  claim decision.is_right(after, facts)

  prove every rate: Rate { is_best(rate, before, facts) == is_best(rate, after, facts) }
}
