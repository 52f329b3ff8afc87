// The steps behind the claims that are written in the terms of reconciled.stet.
part of reconciled

pub proof fn next_statement_reconciles(
  disk: Contents,
  before: Manifest,
  after: Manifest,
  statement: Statement,
) {
  require disk.is_sound(before), is_reconciled(disk, before), is_next(disk, before, statement)
  require not before.is_closed(statement.through)
  require after.batches == before.batches, after.statements == before.statements + [statement]
  require after.is_numbered(), after.next_file_number >= before.next_file_number

  claim is_reconciled(disk, after) and is_paid_through(disk, after, statement.through)

  (earlier, lines) = (kept_lines(disk, before), disk.lines_in(statement.parts))
  (entries, slots) = (disk.all_entries(before.batches), all_slots(before))
  (parts, through) = (all_parts(after), statement.through)
  prove parts == all_parts(before) + statement.parts and all_slots(after) == slots
  added_parts_are_filed(disk, before, statement.parts, through)
  entries_are_distinct(disk, before)
  slots_flatten(disk, before.batches)
  prove every entry in entries {
    if entry.sale.facts.day <= through {
      given(earlier + lines, entry.sale.id) == entry.earned() and is_paid_up(entry, earlier + lines)
    } else {
      given(earlier + lines, entry.sale.id) == 0
    }
  } by {
    due_lines_pay_exactly(lines, entries, earlier, next_period(before, through), entry)
    only_closed_sales_are_listed(disk, before, entry)
  }

  prove every entry in entries {
    given(all_lines(disk, after), entry.sale.id) == given(earlier + lines, entry.sale.id)
  } by {
    removed_lines_give_nothing(disk, parts, slots, through, entry.sale.id)
  }

  prove every position, slot in slots {
    every entry in disk.entries_at(slot) {
      is_paid_up(entry, lines_at(disk, parts, position)) == is_paid_up(entry, earlier + lines)
    }
  } by {
    own_lines_suffice(disk, parts, slots, through, position, entry)
  }
}

proof fn added_parts_are_filed(disk: Contents, manifest: Manifest, added: [Part], through: Day) {
  require is_reconciled(disk, manifest), not manifest.is_closed(through)
  require every part in added { is_filed(disk, part, all_slots(manifest), through) }

  spec parts = all_parts(manifest)
  spec slots = all_slots(manifest)
  claim are_filed(disk, parts + added, slots, through)
  claim filled_lines(disk, parts + added, slots)
    == filled_lines(disk, parts, slots) + disk.lines_in(added)

  prove added.filter(part => is_filled(slots, part.position)) == added
  prove every position, slot in slots {
    if slot is none {
      lines_at(disk, parts + added, position) == lines_at(disk, parts, position)
    }
  } by {
    prove added.filter(part => part.position == position).size == 0
  }
}

// This is why a close can ignore the lines of removed sales, even if their ids are used again.
proof fn removed_lines_give_nothing(
  disk: Contents,
  parts: [Part],
  slots: [Segment?],
  through: Day,
  id: Text,
) {
  require are_filed(disk, parts, slots, through)

  claim given(disk.lines_in(parts), id) == given(filled_lines(disk, parts, slots), id)

  emptied_below_give_nothing(disk, parts, slots, slots.size, id)
  lines_split_by_slot(disk, parts, slots, id)
}

// What's given by the lines of the empty slots before `end`.
spec fn given_below(disk: Contents, parts: [Part], slots: [Segment?], end: Int, id: Text) -> Int {
  parts.sum(part => if 0 <= part.position < end and not is_filled(slots, part.position) {
    given(disk.lines(part), id)
  } else {
    0
  })
}

proof fn emptied_below_give_nothing(
  disk: Contents,
  parts: [Part],
  slots: [Segment?],
  end: Int,
  id: Text,
) {
  require 0 <= end <= slots.size
  require every position, slot in slots {
    if slot is none { given(lines_at(disk, parts, position), id) == 0 }
  }

  claim given_below(disk, parts, slots, end, id) == 0

  if end > 0 {
    emptied_below_give_nothing(disk, parts, slots, end - 1, id)
    one_more_slot(disk, parts, slots, end - 1, id)
  }
}

proof fn one_more_slot(disk: Contents, parts: [Part], slots: [Segment?], end: Int, id: Text) {
  require end >= 0

  claim given_below(disk, parts, slots, end + 1, id)
    == given_below(disk, parts, slots, end, id)
      + if is_filled(slots, end) { 0 } else { given(lines_at(disk, parts, end), id) }

  if parts.size > 0 { one_more_slot(disk, parts[..parts.size - 1], slots, end, id) }
}

proof fn lines_split_by_slot(disk: Contents, parts: [Part], slots: [Segment?], id: Text) {
  require every part in parts { 0 <= part.position < slots.size }

  claim given(disk.lines_in(parts), id)
    == given(filled_lines(disk, parts, slots), id) + given_below(disk, parts, slots, slots.size, id)

  if parts.size > 0 {
    lines_split_by_slot(disk, parts[..parts.size - 1], slots, id)
  }
}

pub proof fn slots_flatten(disk: Contents, batches: [Batch]) {
  claim disk.entries_in_slots(batches.flat_map(batch => batch.all_slots()))
    == disk.all_entries(batches)

  if batches.last() is some(batch) {
    slots_flatten(disk, batches[..batches.size - 1])
    batch_slots_flatten(disk, batch)
  }
}

proof fn batch_slots_flatten(disk: Contents, batch: Batch) {
  claim disk.entries_in_slots(batch.all_slots()) == disk.entries_in(batch.segments)

  count = batch.removed_segment_count
  (emptied, filled) = (batch.all_slots()[..count], batch.all_slots()[count..])
  prove disk.entries_in_slots(emptied).size == 0
  filled_slots_flatten(disk, filled, batch.segments)
}

proof fn filled_slots_flatten(disk: Contents, slots: [Segment?], segments: [Segment]) {
  require slots.size == segments.size, every at, slot in slots { slot == segments[at] }

  claim disk.entries_in_slots(slots) == disk.entries_in(segments)

  if slots.size > 0 {
    filled_slots_flatten(disk, slots[..slots.size - 1], segments[..slots.size - 1])
  }
}

pub proof fn slots_hold_the_segments(batches: [Batch]) {
  claim every slot in batches.flat_map(batch => batch.all_slots()) {
    if slot is some(segment) {
      any batch in batches { batch.segments.has(segment) }
    }
  }
}

proof fn entries_are_distinct(disk: Contents, manifest: Manifest) {
  require disk.is_sound(manifest)

  claim disk.all_entries(manifest.batches).all_distinct(entry => entry.sale.id)

  batches_flatten(disk, manifest.batches)
  entries_hold_the_sales(disk, all_segments(manifest))
}

proof fn only_closed_sales_are_listed(disk: Contents, manifest: Manifest, entry: Entry) {
  require disk.is_sound(manifest), is_reconciled(disk, manifest)
  require disk.all_entries(manifest.batches).has(entry)

  claim if is_listed(kept_lines(disk, manifest), entry.sale.id) {
    manifest.is_closed(entry.sale.facts.day)
  }

  batches_flatten(disk, manifest.batches)
  entries_hold_the_sales(disk, all_segments(manifest))
  slots_hold_the_segments(manifest.batches)
  sales = disk.sales_in(all_segments(manifest))
  prove every part in all_parts(manifest) {
    if is_filled(all_slots(manifest), part.position) {
      every line in disk.lines(part) {
        sales.has(line.sale) and manifest.is_closed(line.sale.facts.day)
      }
    }
  }

  prove every line in kept_lines(disk, manifest) {
    sales.has(line.sale) and manifest.is_closed(line.sale.facts.day)
  }
}

// This is why a close can skip a settled segment.
pub proof fn settled_segment_is_owed_nothing(
  disk: Contents,
  manifest: Manifest,
  position: Int,
  segment: Segment,
  period: Period,
) {
  require disk.is_sound(manifest), is_reconciled(disk, manifest)
  require 0 <= position < all_slots(manifest).size, all_slots(manifest)[position] == segment
  require not manifest.is_closed(period.through)
  require manifest.statements.last() is some(last) and disk.is_settled(last, segment)

  spec entries = disk.entries(segment)
  claim every entry in entries { entry.sale.facts.day <= period.through }
  claim are_due([], entries, kept_lines(disk, manifest), period)
  claim Held {
    unmatched: segment.tally.unmatched.count,
    ambiguous: segment.tally.ambiguous.count,
  }.is_of(entries, period.through)

  slots_hold_the_segments(manifest.batches)
  prove segment.tally.is_of(entries)
  prove every entry in entries { is_paid_up(entry, kept_lines(disk, manifest)) } by {
    own_parts_suffice(disk, manifest, position, entry)
  }
}

// This is why a close only has to look in a segment's own parts for what its sales were paid.
pub proof fn own_parts_suffice(disk: Contents, manifest: Manifest, position: Int, entry: Entry) {
  require disk.is_sound(manifest), is_reconciled(disk, manifest)
  require 0 <= position < all_slots(manifest).size
  require disk.entries_at(all_slots(manifest)[position]).has(entry)

  spec own = lines_at(disk, all_parts(manifest), position)
  claim given(own, entry.sale.id) == given(kept_lines(disk, manifest), entry.sale.id)
  claim is_listed(own, entry.sale.id) == is_listed(kept_lines(disk, manifest), entry.sale.id)

  slots_flatten(disk, manifest.batches)
  entries_are_distinct(disk, manifest)
  if manifest.statements.last() is some(last) {
    own_lines_suffice(disk, all_parts(manifest), all_slots(manifest), last.through, position, entry)
  }
}

proof fn own_lines_suffice(
  disk: Contents,
  parts: [Part],
  slots: [Segment?],
  through: Day,
  position: Int,
  entry: Entry,
) {
  require disk.entries_in_slots(slots).all_distinct(each => each.sale.id)
  require are_filed(disk, parts, slots, through)
  require 0 <= position < slots.size, disk.entries_at(slots[position]).has(entry)

  spec own = lines_at(disk, parts, position)
  claim given(own, entry.sale.id) == given(filled_lines(disk, parts, slots), entry.sale.id)
  claim is_listed(own, entry.sale.id) == is_listed(filled_lines(disk, parts, slots), entry.sale.id)

  prove every part in parts {
    if part.position != position and is_filled(slots, part.position) {
      not is_listed(disk.lines(part), entry.sale.id)
    }
  } by {
    slots_share_no_id(disk, slots, min(position, part.position), max(position, part.position))
  }

  other_parts_add_nothing(disk, parts, slots, position, entry.sale.id)
}

proof fn slots_share_no_id(disk: Contents, slots: [Segment?], first: Int, second: Int) {
  require disk.entries_in_slots(slots).all_distinct(entry => entry.sale.id)
  require 0 <= first < second < slots.size

  claim every a in disk.entries_at(slots[first]) {
    every b in disk.entries_at(slots[second]) { a.sale.id != b.sale.id }
  }
}

proof fn other_parts_add_nothing(
  disk: Contents,
  parts: [Part],
  slots: [Segment?],
  position: Int,
  id: Text,
) {
  require is_filled(slots, position)
  require every part in parts {
    if part.position != position and is_filled(slots, part.position) {
      not is_listed(disk.lines(part), id)
    }
  }

  spec own = lines_at(disk, parts, position)
  claim given(own, id) == given(filled_lines(disk, parts, slots), id)
  claim is_listed(own, id) == is_listed(filled_lines(disk, parts, slots), id)

  if parts.last() is some(part) {
    other_parts_add_nothing(disk, parts[..parts.size - 1], slots, position, id)
  }
}

// Whether each slot has the sales that it had, in the same file or a new one.
spec fn are_kept(disk: Contents, before: [Segment?], after: [Segment?], first_new: Int) -> Bool {
  after.size == before.size and every at, slot in after {
    if slot is some(segment) {
      before[at] is some(had)
        and disk.sales(segment) == disk.sales(had)
        and (segment == had or segment.file.number >= first_new)
    } else {
      before[at] is none
    }
  }
}

spec fn keeps_statements(before: Manifest, after: Manifest) -> Bool {
  after.statements == before.statements
    and after.is_numbered()
    and after.next_file_number >= before.next_file_number
}

// No sale moves when a rate is edited.
pub proof fn kept_sales_stay_reconciled(disk: Contents, before: Manifest, after: Manifest) {
  require is_reconciled(disk, before), keeps_statements(before, after)
  require after.batches.size == before.batches.size
  require every at, batch in before.batches {
    is_kept_batch(disk, batch, after.batches[at], before.next_file_number)
  }

  claim is_reconciled(disk, after)

  slots_are_kept(disk, before.batches, after.batches, before.next_file_number)
}

spec fn is_kept_batch(disk: Contents, before: Batch, after: Batch, first_new: Int) -> Bool {
  after.removed_segment_count == before.removed_segment_count
    and after.is_renewed(before, first_new)
    and disk.sales_by_segment(after.segments) == disk.sales_by_segment(before.segments)
}

proof fn slots_are_kept(disk: Contents, a: [Batch], b: [Batch], first_new: Int) {
  require a.size == b.size, every at, batch in a { is_kept_batch(disk, batch, b[at], first_new) }

  claim are_kept(
    disk,
    a.flat_map(batch => batch.all_slots()),
    b.flat_map(batch => batch.all_slots()),
    first_new,
  )

  if a.size > 0 {
    slots_are_kept(disk, a[..a.size - 1], b[..a.size - 1], first_new)
    prove are_kept(disk, a[a.size - 1].all_slots(), b[a.size - 1].all_slots(), first_new)
  }
}

// Nor when a batch is added.
pub proof fn added_batch_stays_reconciled(
  disk: Contents,
  before: Manifest,
  after: Manifest,
  batch: Batch,
) {
  require is_reconciled(disk, before), keeps_statements(before, after)
  require after.batches == before.batches + [batch]
  require every segment in batch.segments { segment.file.number >= before.next_file_number }

  claim is_reconciled(disk, after)
}

// Nor when one is removed.
pub proof fn emptied_batch_stays_reconciled(
  disk: Contents,
  before: Manifest,
  after: Manifest,
  at: Int,
) {
  require is_reconciled(disk, before), keeps_statements(before, after)
  require 0 <= at < before.batches.size, after.batches.size == before.batches.size
  require every other, batch in before.batches { other == at or after.batches[other] == batch }
  require after.batches[at].segments.is_empty(), is_unpaid(disk, before, at)
  require after.batches[at].removed_segment_count == before.batches[at].all_slots().size

  claim is_reconciled(disk, after)

  slots_around(before.batches, at)
  slots_around(after.batches, at)
  prove after.batches[..at] == before.batches[..at]
  prove after.batches[at + 1..] == before.batches[at + 1..]
  prove all_slots(after).size == all_slots(before).size
}

proof fn slots_around(batches: [Batch], at: Int) {
  require 0 <= at < batches.size

  spec front = batches[..at].flat_map(batch => batch.all_slots())
  spec back = batches[at + 1..].flat_map(batch => batch.all_slots())
  claim batches.flat_map(batch => batch.all_slots()) == front + batches[at].all_slots() + back
  claim front.size == first_slot(batches, at)
}
