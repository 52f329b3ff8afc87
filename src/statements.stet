// What a statement owes for each sale, and the figures that sum it up.
import ./decision { Offer, Outcome }
import ./money { Money, Total }
import ./sales { Entry, Sale }
import ./scope { Day }

// The date of a statement, and that of the one before it.
pub data Period { previous: Day?, through: Day }

pub fn Period.considers(self, sale: Sale) -> Bool { sale.facts.day <= @through }

pub type Kind = new | late | adjusted

// It has its own copy of the sale and its price, since an edit replaces the segment that held them.
// `offer` is none if the sale wasn't priced.
pub data Line { sale: Sale, kind: Kind, offer: Offer?, royalty: Money, paid: Total }

pub fn Line.payable(self) -> Total { Total(@royalty.units) - @paid }

// What some lines gave each of their sales in all, by its id.
pub data Payments { by_sale: Map<Text, Total> = Map() }

pub fn Payments.add(edit self, line: Line) {
  @by_sale.get_or_insert(line.sale.id, 0) += line.payable()
}

// `paid` is none if the sale is on no earlier statement, which isn't the same as being paid 0.
fn line_for(entry: Entry, paid: Total?, period: Period) -> Line? {
  if not period.considers(entry.sale) { return none }
  royalty = entry.royalty() else 0
  kind: Kind = if paid is some(given) {
    if given == royalty.units { return none }
    :adjusted
  } else {
    if entry.decision is not :priced(_) { return none }
    if period.previous is some(closed) and entry.sale.facts.day <= closed { :late } else { :new }
  }

  Line { sale: entry.sale, kind, offer: entry.decision.offer(), royalty, paid: paid else 0 }
}

// How many of the sales that a statement considers aren't priced.
pub data Held { unmatched: Int = 0, ambiguous: Int = 0 }

pub fn Held.add(edit self, other: Held) {
  @unmatched += other.unmatched
  @ambiguous += other.ambiguous
}

// What a statement makes of some sales.
pub data Settlement { lines: List<Line>, held: Held, has_later_sales: Bool }

pub fn settle(entries: [Entry], earlier: Payments, period: Period) -> Settlement {
  Settlement {
    lines: entries.filter_map(entry => line_for(entry, earlier.by_sale.get(entry.sale.id), period)),
    held: Held {
      unmatched: count_considered(entries, :unmatched, period),
      ambiguous: count_considered(entries, :ambiguous, period),
    },
    has_later_sales: entries.any(entry => not period.considers(entry.sale)),
  }
}

fn count_considered(entries: [Entry], outcome: Outcome, period: Period) -> Int {
  entries.count(entry => period.considers(entry.sale) and entry.decision.outcome() == outcome)
}

// How many lines there are of each kind, and what they come to.
pub data Figures { new: Int = 0, late: Int = 0, adjusted: Int = 0, payable: Total = 0 }

pub fn Figures.add(edit self, lines: [Line]) {
  for line in lines {
    match line.kind {
      :new => @new += 1
      :late => @late += 1
      :adjusted => @adjusted += 1
    }

    @payable += line.payable()
  }
}
