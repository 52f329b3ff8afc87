// What it means for a store's statements to fit its sales. Only proofs use this.
part proofs/accounts

import ./layout { Batch, Manifest, Part, Segment, Statement }
import ./ledger { Contents, batches_flatten, entries_hold_the_sales }
import ./sales { Entry }
import ./scope { Day }
import ./statements {
  Held, Line, Period, are_due, due_lines_pay_exactly, given, is_listed, is_paid_up,
}

pub spec fn all_parts(manifest: Manifest) -> [Part] {
  manifest.statements.flat_map(statement => statement.parts)
}

pub spec fn all_lines(disk: Contents, manifest: Manifest) -> [Line] {
  disk.lines_in(all_parts(manifest))
}

pub spec fn all_segments(manifest: Manifest) -> [Segment] {
  manifest.batches.flat_map(batch => batch.segments)
}

pub spec fn all_slots(manifest: Manifest) -> [Segment?] {
  manifest.batches.flat_map(batch => batch.all_slots())
}

// Whether the part's lines are for sales of the segment that it names, and none is after `through`.
pub spec fn is_filed(disk: Contents, part: Part, slots: [Segment?], through: Day) -> Bool {
  0 <= part.position < slots.size
    and slots[part.position] is some(segment)
    and every line in disk.lines(part) {
      disk.sales(segment).has(line.sale) and line.sale.facts.day <= through
    }
}

// What every change has to keep true, since a close relies on it.
pub spec fn is_reconciled(disk: Contents, manifest: Manifest) -> Bool {
  last = manifest.statements.last() else return true
  (every part in all_parts(manifest) { is_filed(disk, part, all_slots(manifest), last.through) })
    and every segment: Segment {
      if disk.is_settled(last, segment) {
        every entry in disk.entries(segment) {
          entry.sale.facts.day <= last.through and is_paid_up(entry, all_lines(disk, manifest))
        }
      }
    }
}

pub spec fn next_period(manifest: Manifest, through: Day) -> Period {
  Period { previous: manifest.statements.last()?.through, through }
}

// Whether the statement is the one that's due for a store, with its figures and its files right.
pub spec fn is_next(disk: Contents, manifest: Manifest, statement: Statement) -> Bool {
  (lines, entries) = (disk.lines_in(statement.parts), disk.all_entries(manifest.batches))
  through = statement.through
  are_due(lines, entries, all_lines(disk, manifest), next_period(manifest, through))
    and statement.figures.is_of(lines)
    and statement.held.is_of(entries, through)
    and (every part in statement.parts { is_filed(disk, part, all_slots(manifest), through) })
    and every segment: Segment {
      if disk.is_settled(statement, segment) {
        are_considered(disk.entries(segment), entries, through)
      }
    }
}

pub spec fn are_considered(entries: [Entry], stored: [Entry], through: Day) -> Bool {
  every entry in entries { stored.has(entry) and entry.sale.facts.day <= through }
}

// Nothing is paid twice or missed: each sale through that day has been given exactly its current
// royalty, over all statements together, and later sales nothing.
pub spec fn is_paid_through(disk: Contents, manifest: Manifest, through: Day) -> Bool {
  every entry in disk.all_entries(manifest.batches) {
    given(all_lines(disk, manifest), entry.sale.id)
      == if entry.sale.facts.day <= through { entry.earned() } else { 0 }
  }
}
