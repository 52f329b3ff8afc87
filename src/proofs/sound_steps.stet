// The steps behind the lemmas of sound.stet.
part of sound

proof fn segments_add_up(disk: Contents, segments: [Segment], total: Tally) {
  require every segment in segments { segment.tally.is_of(disk.entries(segment)) }
  require total.is_sum_of(segments.map(segment => segment.tally))

  claim total.is_of(disk.entries_in(segments)) and accounts_for(total, disk.sales_in(segments))

  tallies_add_up(disk, segments, :priced)
  tallies_add_up(disk, segments, :unmatched)
  tallies_add_up(disk, segments, :ambiguous)
  royalties_add_up(disk, segments)
  outcomes_add_up(total, disk.entries_in(segments))
  entries_hold_the_sales(disk, segments)
}

proof fn tallies_add_up(disk: Contents, segments: [Segment], outcome: Outcome) {
  require every segment in segments { segment.tally.is_of(disk.entries(segment)) }

  spec entries = disk.entries_in(segments)
  claim segments.sum(segment => segment.tally.part(outcome).count)
    == entries.count(entry => entry.decision.outcome() == outcome)
  claim segments.sum(segment => segment.tally.part(outcome).amount) == entries.sum(entry => {
    if entry.decision.outcome() == outcome { entry.sale.amount.units } else { 0 }
  })

  if segments.size > 0 { tallies_add_up(disk, segments[..segments.size - 1], outcome) }
}

proof fn royalties_add_up(disk: Contents, segments: [Segment]) {
  require every segment in segments { segment.tally.is_of(disk.entries(segment)) }

  claim segments.sum(segment => segment.tally.royalties)
    == disk.entries_in(segments).sum(entry => entry.earned())
}

pub proof fn entries_hold_the_sales(disk: Contents, segments: [Segment]) {
  claim disk.sales_in(segments) == disk.entries_in(segments).map(entry => entry.sale)
}

pub proof fn batches_flatten(disk: Contents, batches: [Batch]) {
  spec segments = batches.flat_map(batch => batch.segments)
  claim disk.all_entries(batches) == disk.entries_in(segments)
  claim disk.all_sales(batches) == disk.sales_in(segments)
  claim batches.flat_map(batch => batch.segments.map(segment => segment.tally))
    == segments.map(segment => segment.tally)
}

proof fn ids_list_the_sales(disk: Contents, batch: Batch, id: Text) {
  require disk.are_indexed(batch.segments, disk.ids(batch), disk.summaries(batch))

  claim disk.ids(batch).any(ids => ids.has(id))
    == disk.sales_in(batch.segments).any(sale => sale.id == id)
}

pub proof fn emptied_batch_stays_sound(disk: Contents, before: Manifest, after: Manifest, at: Int) {
  require disk.is_sound(before), after.rates == before.rates
  require 0 <= at < before.batches.size, after.batches.size == before.batches.size
  require every other, batch in before.batches { other == at or after.batches[other] == batch }
  require after.batches[at].segments.is_empty()
  require disk.is_sound_batch(after.batches[at], disk.rates(after))

  claim disk.is_sound(after)

  (front, back) = (before.batches[..at], before.batches[at + 1..])
  prove after.batches == front + [after.batches[at]] + back
}
