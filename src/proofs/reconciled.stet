// Defines when a store is reconciled: its statements fit its sales. Only proofs use this.
part reconciled_steps

import ../layout { Batch, Manifest, Part, Segment, Statement }
import ../sales { Entry }
import ../scope { Day }
import ../statements {
  Held, Line, Period, are_due, come_to_nothing, due_lines_pay_exactly, given, is_listed, is_paid_up,
}
import ./sound { Contents, batches_flatten, entries_hold_the_sales }

pub spec fn all_parts(manifest: Manifest) -> [Part] {
  manifest.statements.flat_map(statement => statement.parts)
}

pub spec fn all_lines(disk: Contents, manifest: Manifest) -> [Line] {
  disk.lines_in(all_parts(manifest))
}

pub spec fn all_segments(manifest: Manifest) -> [Segment] {
  manifest.batches.flat_map(batch => batch.segments)
}

pub spec fn all_slots(manifest: Manifest) -> [Segment?] {
  manifest.batches.flat_map(batch => batch.all_slots())
}

spec fn is_filled(slots: [Segment?], position: Int) -> Bool {
  0 <= position < slots.size and slots[position] is not none
}

// The lines of the sales that haven't been removed.
pub spec fn kept_lines(disk: Contents, manifest: Manifest) -> [Line] {
  filled_lines(disk, all_parts(manifest), all_slots(manifest))
}

spec fn filled_lines(disk: Contents, parts: [Part], slots: [Segment?]) -> [Line] {
  disk.lines_in(parts.filter(part => is_filled(slots, part.position)))
}

pub spec fn lines_at(disk: Contents, parts: [Part], position: Int) -> [Line] {
  disk.lines_in(parts.filter(part => part.position == position))
}

// Whether the part's lines are for sales of the segment that it names, and none is after `through`.
pub spec fn is_filed(disk: Contents, part: Part, slots: [Segment?], through: Day) -> Bool {
  0 <= part.position < slots.size
    and slots[part.position] is some(segment)
    and every line in disk.lines(part) {
      disk.sales(segment).has(line.sale) and line.sale.facts.day <= through
    }
}

// Whether each line is for a stored sale, or else is a removed one's, whose lines come to 0.
spec fn are_filed(disk: Contents, parts: [Part], slots: [Segment?], through: Day) -> Bool {
  every part in parts {
    0 <= part.position < slots.size
      and if slots[part.position] is none {
        come_to_nothing(lines_at(disk, parts, part.position))
      } else {
        is_filed(disk, part, slots, through)
      }
  }
}

// What every change has to keep true, since a close relies on it.
pub spec fn is_reconciled(disk: Contents, manifest: Manifest) -> Bool {
  last = manifest.statements.last() else return manifest.is_numbered()
  (parts, slots) = (all_parts(manifest), all_slots(manifest))
  manifest.is_numbered()
    and are_filed(disk, parts, slots, last.through)
    and (every segment: Segment {
      if disk.is_settled(last, segment) { segment.file.number < manifest.next_file_number }
    })
    and every position, slot in slots {
      if slot is some(segment) and disk.is_settled(last, segment) {
        every entry in disk.entries(segment) {
          entry.sale.facts.day <= last.through
            and is_paid_up(entry, lines_at(disk, parts, position))
        }
      }
    }
}

pub spec fn first_slot(batches: [Batch], at: Int) -> Int {
  batches[..at].sum(batch => batch.all_slots().size)
}

// Whether the statements have given each sale of the batch at that index 0 in all.
pub spec fn is_unpaid(disk: Contents, manifest: Manifest, at: Int) -> Bool {
  first = first_slot(manifest.batches, at)
  every position in first..first + manifest.batches[at].all_slots().size {
    come_to_nothing(lines_at(disk, all_parts(manifest), position))
  }
}

pub spec fn next_period(manifest: Manifest, through: Day) -> Period {
  Period { previous: manifest.statements.last()?.through, through }
}

// Whether the statement is the one that's due for a store, with its figures and its files right.
pub spec fn is_next(disk: Contents, manifest: Manifest, statement: Statement) -> Bool {
  (lines, entries) = (disk.lines_in(statement.parts), disk.all_entries(manifest.batches))
  through = statement.through
  are_due(lines, entries, kept_lines(disk, manifest), next_period(manifest, through))
    and statement.figures.is_of(lines)
    and statement.held.is_of(entries, through)
    and (every part in statement.parts { is_filed(disk, part, all_slots(manifest), through) })
    and every segment: Segment {
      if disk.is_settled(statement, segment) {
        segment.file.number < manifest.next_file_number
          and are_considered(disk.entries(segment), entries, through)
      }
    }
}

pub spec fn are_considered(entries: [Entry], stored: [Entry], through: Day) -> Bool {
  every entry in entries { stored.has(entry) and entry.sale.facts.day <= through }
}

// Nothing is paid twice or missed: each sale through that day has been given exactly its current
// royalty, over all statements together, and later sales nothing. That goes by id, so it counts the
// lines of any removed sale that had the same one.
pub spec fn is_paid_through(disk: Contents, manifest: Manifest, through: Day) -> Bool {
  every entry in disk.all_entries(manifest.batches) {
    given(all_lines(disk, manifest), entry.sale.id)
      == if entry.sale.facts.day <= through { entry.earned() } else { 0 }
  }
}
