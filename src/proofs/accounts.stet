// The steps behind the claims that are written in the terms of accounts.stet.
part of accounts

pub proof fn next_statement_reconciles(
  disk: Contents,
  before: Manifest,
  after: Manifest,
  statement: Statement,
) {
  require disk.is_sound(before), is_reconciled(disk, before), is_next(disk, before, statement)
  require not before.is_closed(statement.through)
  require after.batches == before.batches, after.statements == before.statements + [statement]

  claim is_reconciled(disk, after) and is_paid_through(disk, after, statement.through)

  (earlier, lines) = (all_lines(disk, before), disk.lines_in(statement.parts))
  entries = disk.all_entries(before.batches)
  prove all_lines(disk, after) == earlier + lines
  entries_are_distinct(disk, before)
  prove every entry in entries {
    if entry.sale.facts.day <= statement.through {
      given(earlier + lines, entry.sale.id) == entry.earned() and is_paid_up(entry, earlier + lines)
    } else {
      given(earlier + lines, entry.sale.id) == 0
    }
  } by {
    due_lines_pay_exactly(lines, entries, earlier, next_period(before, statement.through), entry)
    only_closed_sales_are_listed(disk, before, entry)
  }
}

proof fn entries_are_distinct(disk: Contents, manifest: Manifest) {
  require disk.is_sound(manifest)

  claim disk.all_entries(manifest.batches).all_distinct(entry => entry.sale.id)

  batches_flatten(disk, manifest.batches)
  entries_hold_the_sales(disk, all_segments(manifest))
}

proof fn only_closed_sales_are_listed(disk: Contents, manifest: Manifest, entry: Entry) {
  require disk.is_sound(manifest), is_reconciled(disk, manifest)
  require disk.all_entries(manifest.batches).has(entry)

  claim if is_listed(all_lines(disk, manifest), entry.sale.id) {
    manifest.is_closed(entry.sale.facts.day)
  }

  batches_flatten(disk, manifest.batches)
  entries_hold_the_sales(disk, all_segments(manifest))
  sales = disk.sales_in(all_segments(manifest))
  prove every part in all_parts(manifest) {
    every line in disk.lines(part) { sales.has(line.sale) }
  }

  prove every line in all_lines(disk, manifest) {
    sales.has(line.sale) and manifest.is_closed(line.sale.facts.day)
  }
}

// This is why a close can skip a settled segment.
pub proof fn settled_segment_is_owed_nothing(
  disk: Contents,
  manifest: Manifest,
  segment: Segment,
  period: Period,
) {
  require disk.is_sound(manifest), is_reconciled(disk, manifest)
  require all_segments(manifest).has(segment), not manifest.is_closed(period.through)
  require manifest.statements.last() is some(last) and disk.is_settled(last, segment)

  spec entries = disk.entries(segment)
  claim every entry in entries { entry.sale.facts.day <= period.through }
  claim are_due([], entries, all_lines(disk, manifest), period)
  claim Held {
    unmatched: segment.tally.unmatched.count,
    ambiguous: segment.tally.ambiguous.count,
  }.is_of(entries, period.through)

  prove segment.tally.is_of(entries)
}

// This is why a close only has to look in a segment's own parts for what its sales were paid.
pub proof fn own_parts_suffice(disk: Contents, manifest: Manifest, position: Int, entry: Entry) {
  require disk.is_sound(manifest), is_reconciled(disk, manifest)
  require 0 <= position < all_segments(manifest).size
  require disk.entries(all_segments(manifest)[position]).has(entry)

  spec own = disk.lines_in(all_parts(manifest).filter(part => part.position == position))
  claim given(own, entry.sale.id) == given(all_lines(disk, manifest), entry.sale.id)
  claim is_listed(own, entry.sale.id) == is_listed(all_lines(disk, manifest), entry.sale.id)

  batches_flatten(disk, manifest.batches)
  prove disk.sales(all_segments(manifest)[position]).has(entry.sale)
  prove every part in all_parts(manifest) {
    if part.position != position { not is_listed(disk.lines(part), entry.sale.id) }
  } by {
    segments_share_no_id(
      disk,
      all_segments(manifest),
      min(position, part.position),
      max(position, part.position),
    )
  }

  other_parts_add_nothing(disk, all_parts(manifest), position, entry.sale.id)
}

proof fn segments_share_no_id(disk: Contents, segments: [Segment], first: Int, second: Int) {
  require disk.sales_in(segments).all_distinct(sale => sale.id), 0 <= first < second < segments.size

  claim every a in disk.sales(segments[first]) {
    every b in disk.sales(segments[second]) { a.id != b.id }
  }

  (front, back) = (disk.sales_in(segments[..second]), disk.sales_in(segments[second..]))
  prove disk.sales_in(segments) == front + back
}

proof fn other_parts_add_nothing(disk: Contents, parts: [Part], position: Int, id: Text) {
  require every part in parts {
    part.position == position or not is_listed(disk.lines(part), id)
  }

  spec own = disk.lines_in(parts.filter(part => part.position == position))
  claim given(own, id) == given(disk.lines_in(parts), id)
  claim is_listed(own, id) == is_listed(disk.lines_in(parts), id)

  if parts.last() is some(part) {
    other_parts_add_nothing(disk, parts[..parts.size - 1], position, id)
  }
}

// No sale moves when a batch is added or a rate is edited.
pub proof fn kept_sales_stay_reconciled(disk: Contents, before: Manifest, after: Manifest) {
  require is_reconciled(disk, before), after.statements == before.statements
  require before.batches.size <= after.batches.size
  require every at, batch in before.batches {
    disk.sales_by_segment(after.batches[at].segments) == disk.sales_by_segment(batch.segments)
  }

  claim is_reconciled(disk, after)

  kept = after.batches[..before.batches.size]
  same_sales_by_segment(disk, before.batches, kept)
}

proof fn same_sales_by_segment(disk: Contents, a: [Batch], b: [Batch]) {
  require a.size == b.size
  require every at, batch in a {
    disk.sales_by_segment(b[at].segments) == disk.sales_by_segment(batch.segments)
  }

  claim disk.sales_by_segment(a.flat_map(batch => batch.segments))
    == disk.sales_by_segment(b.flat_map(batch => batch.segments))

  if a.size > 0 {
    same_sales_by_segment(disk, a[..a.size - 1], b[..a.size - 1])
  }
}
