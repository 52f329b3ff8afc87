// What a statement owes for each sale, and the figures that sum it up.
part proofs/statements

import ./decision { Offer, Outcome }
import ./money { Money, Total }
import ./sales { Entry, Sale }
import ./scope { Day }

// The date of a statement, and that of the one before it.
pub data Period { previous: Day?, through: Day }

pub fn Period.considers(self, sale: Sale) -> Bool { sale.facts.day <= @through }

pub type Kind = new | late | adjusted

// It has its own copy of the sale and its price, since an edit replaces the segment that held them.
// `offer` is none if the sale wasn't priced.
pub data Line { sale: Sale, kind: Kind, offer: Offer?, royalty: Money, paid: Total }

pub fn Line.payable(self) -> Total { Total(@royalty.units) - @paid }

// What the lines give a sale in all, in millionths.
pub spec fn given(lines: [Line], id: Text) -> Int {
  lines.sum(line => if line.sale.id == id { line.royalty.units - line.paid } else { 0 })
}

pub spec fn is_listed(lines: [Line], id: Text) -> Bool {
  any line in lines { line.sale.id == id }
}

pub spec fn come_to_nothing(lines: [Line]) -> Bool {
  every id: Text { given(lines, id) == 0 }
}

pub spec fn is_paid_up(entry: Entry, lines: [Line]) -> Bool {
  if is_listed(lines, entry.sale.id) {
    given(lines, entry.sale.id) == entry.earned()
  } else {
    entry.decision is not :priced(_)
  }
}

// A line whose numbers have no limits.
pub spec data Item { sale: Sale, kind: Kind, offer: Offer?, royalty: Int, paid: Int }

pub spec fn Line.item(self) -> Item {
  Item { sale: @sale, kind: @kind, offer: @offer, royalty: @royalty.units, paid: @paid }
}

pub spec fn items_due(entry: Entry, earlier: [Line], period: Period) -> [Item] {
  sale = entry.sale
  if sale.facts.day > period.through or is_paid_up(entry, earlier) { return [] }
  is_new = if period.previous is some(closed) { sale.facts.day > closed } else { true }
  kind: Kind = if is_listed(earlier, sale.id) { :adjusted } else if is_new { :new } else { :late }
  offer: Offer? = if entry.decision is :priced(found) { found.offers[0] } else { none }
  [Item { sale, kind, offer, royalty: entry.earned(), paid: given(earlier, sale.id) }]
}

// The rule of a statement's lines, where `earlier` has those of all the statements before it.
pub spec fn are_due(lines: [Line], entries: [Entry], earlier: [Line], period: Period) -> Bool {
  lines.map(line => line.item()) == entries.flat_map(entry => items_due(entry, earlier, period))
}

// Earlier lines, with no limit on how many.
pub spec data History { lines: List<Line> }

// What some lines gave each of their sales in all, by its id.
pub data Payments { by_sale: Map<Text, Total> = Map() }

pub spec fn Payments.agrees(self, lines: [Line], id: Text) -> Bool {
  @by_sale.has(id) == is_listed(lines, id) and (@by_sale.get(id) else 0) == given(lines, id)
}

pub spec fn Payments.is_of(self, lines: [Line]) -> Bool {
  every id: Text { @agrees(lines, id) }
}

pub fn Payments.add(edit self, line: Line) {
  claim every added: [Line] {
    if (old self).is_of(added) { @is_of(added + [line]) }
  }

  @by_sale.get_or_insert(line.sale.id, 0) += line.payable()
}

// The id of a sale whose lines don't come to 0.
pub fn Payments.any_paid(self) -> Text? {
  claim if result is some(id) {
    (@by_sale.get(id) else 0) != 0
  } else {
    every id: Text { (@by_sale.get(id) else 0) == 0 }
  }

  claim every added: [Line] {
    if @is_of(added) {
      if result is some(id) { given(added, id) != 0 } else { come_to_nothing(added) }
    }
  }

  for id, paid in @by_sale {
    if paid != 0 { return id }
  }

  none
}

// `paid` is none if the sale is on no earlier statement, which isn't the same as being paid 0.
fn line_for(entry: Entry, paid: Total?, period: Period) -> Line? {
  claim every earlier: History {
    if (paid is not none) == is_listed(earlier.lines, entry.sale.id)
        and (paid else 0) == given(earlier.lines, entry.sale.id) {
      due = items_due(entry, earlier.lines, period)
      if result is some(line) { due == [line.item()] } else { due.size == 0 }
    }
  }

  if not period.considers(entry.sale) { return none }
  royalty = entry.royalty() else 0
  kind: Kind = if paid is some(so_far) {
    if so_far == royalty.units { return none }
    :adjusted
  } else {
    if entry.decision is not :priced(_) { return none }
    if period.previous is some(closed) and entry.sale.facts.day <= closed { :late } else { :new }
  }

  Line { sale: entry.sale, kind, offer: entry.decision.offer(), royalty, paid: paid else 0 }
}

// How many of the sales that a statement considers aren't priced.
pub data Held { unmatched: Int = 0, ambiguous: Int = 0 }

pub spec fn Held.is_of(self, entries: [Entry], through: Day) -> Bool {
  @unmatched
      == entries.count(entry => entry.sale.facts.day <= through and entry.decision is :unmatched)
    and @ambiguous
      == entries.count(entry => entry.sale.facts.day <= through and entry.decision is :ambiguous(_))
}

pub fn Held.add(edit self, other: Held) {
  @unmatched += other.unmatched
  @ambiguous += other.ambiguous
}

// What a statement makes of some sales.
pub data Settlement { lines: List<Line>, held: Held, has_later_sales: Bool }

pub spec fn Settlement.is_of(self, entries: [Entry], earlier: [Line], period: Period) -> Bool {
  are_due(@lines, entries, earlier, period)
    and @held.is_of(entries, period.through)
    and @has_later_sales == entries.any(entry => entry.sale.facts.day > period.through)
}

pub fn settle(entries: [Entry], earlier: Payments, period: Period) -> Settlement {
  claim every history: History {
    if entries.all(entry => earlier.agrees(history.lines, entry.sale.id)) {
      result.is_of(entries, history.lines, period)
    }
  }

  var due = List<Line>()
  for at, entry in entries {
    invariant every history: History {
      if entries.all(each => earlier.agrees(history.lines, each.sale.id)) {
        are_due(due, entries[..at], history.lines, period)
      }
    }

    if line_for(entry, earlier.by_sale.get(entry.sale.id), period) is some(line) { due.push(line) }
  }

  Settlement {
    lines: due,
    held: Held {
      unmatched: count_considered(entries, :unmatched, period),
      ambiguous: count_considered(entries, :ambiguous, period),
    },
    has_later_sales: entries.any(entry => not period.considers(entry.sale)),
  }
}

fn count_considered(entries: [Entry], outcome: Outcome, period: Period) -> Int {
  entries.count(entry => period.considers(entry.sale) and entry.decision.outcome() == outcome)
}

// How many lines there are of each kind, and what they come to.
pub data Figures { new: Int = 0, late: Int = 0, adjusted: Int = 0, payable: Total = 0 }

pub spec fn total_payable(lines: [Line]) -> Int {
  lines.sum(line => line.royalty.units - line.paid)
}

pub spec fn Figures.is_of(self, lines: [Line]) -> Bool {
  @new == lines.count(line => line.kind == :new)
    and @late == lines.count(line => line.kind == :late)
    and @adjusted == lines.count(line => line.kind == :adjusted)
    and @payable == total_payable(lines)
}

pub fn Figures.add(edit self, lines: [Line]) {
  claim every counted: [Line] {
    if (old self).is_of(counted) { @is_of(counted + lines) }
  }

  for line in lines {
    match line.kind {
      :new => @new += 1
      :late => @late += 1
      :adjusted => @adjusted += 1
    }

    @payable += line.payable()
  }
}

// The harm to rule out: a sale is paid twice, missed, or paid before its time.
pub proof fn due_lines_pay_exactly(
  lines: [Line],
  entries: [Entry],
  earlier: [Line],
  period: Period,
  entry: Entry,
) {
  require are_due(lines, entries, earlier, period)
  require entries.all_distinct(each => each.sale.id), entries.has(entry)

  claim if entry.sale.facts.day <= period.through {
    given(earlier + lines, entry.sale.id) == entry.earned() and is_paid_up(entry, earlier + lines)
  } else {
    not is_listed(lines, entry.sale.id)
  }

  only_its_own_items(entries, earlier, period, entry)
  items_give_the_same(lines, entry.sale.id)
  unlisted_gets_nothing(earlier, entry.sale.id)
}
