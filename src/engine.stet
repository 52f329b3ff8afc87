// The operations on a store.
import ./layout { Batch, EntryFile, IdFile, RateFile, Segment, SummaryFile }
import ./matcher { Matcher }
import ./proofs/reconciled {
  added_batch_stays_reconciled, is_reconciled, kept_sales_stay_reconciled,
}
import ./proofs/sound { Contents, files_hold, listed_ids_are_stored }
import ./rates { Rate, are_in_order, are_removed, are_set, with_rates, without_rates }
import ./revision { Revision, Visits, count_affected, covered_are_due, skipped_entries_stay_right }
import ./sales { Entry, Sale, Tally, price }
import ./store { Store }
import ./summary { Summary }

// A segment is the least that a rate edit has to read and write.
const default_segment_size = 4096

pub fn stored_rates(store: Store) -> List<Rate> {
  claim if succeeds { are_in_order(result) }
  claim every disk: Contents {
    if succeeds and files_hold(disk) { result == disk.rates(store.manifest) }
  }

  file = store.manifest.rates else return []
  store.read(file).rates
}

pub data AlreadyStored { sale_id: Text, batch_number: Int }
pub data BatchAdded { batch: Batch, reused_count: Int }

// Prices the sales, and adds them as one batch.
pub fn add_batch(
  edit store: Store,
  source: Str,
  added: [Sale],
  segment_size: Int = default_segment_size,
) -> BatchAdded {
  proved require added.all_distinct(sale => sale.id)
  claim every disk: Contents {
    if succeeds and files_hold(disk) and disk.is_sound(old store.manifest) {
      disk.is_sound(store.manifest)
    }
  }

  claim if succeeds and (old store.manifest).is_numbered() { store.manifest.is_numbered() }
  claim if succeeds {
    store.manifest.next_file_number > old store.manifest.next_file_number
  }

  claim store.manifest.rates == old store.manifest.rates
  claim store.manifest.statements == old store.manifest.statements
  claim if succeeds {
    store.manifest.batches == old store.manifest.batches + [result.batch]
  }

  claim every disk: Contents {
    if succeeds and files_hold(disk) {
      is_permutation(disk.sales_in(result.batch.segments), added)
        and disk.is_sound_batch(result.batch, disk.rates(store.manifest))
    }
  }

  claim every disk: Contents {
    if succeeds and is_reconciled(disk, old store.manifest) { is_reconciled(disk, store.manifest) }
  } by {
    added_batch_stays_reconciled(disk, old store.manifest, store.manifest, result.batch)
  }

  refuse_stored_ids(store, added)
  prove every disk: Contents {
    every sale in added {
      if files_hold(disk) and disk.is_sound(store.manifest) {
        not disk.all_sales(store.manifest.batches).any(had => had.id == sale.id)
      }
    }
  } by {
    listed_ids_are_stored(disk, store.manifest, sale.id)
  }

  var matcher = Matcher(stored_rates(store))
  var segments = List<Segment>(), ids = IdFile {}, summaries = SummaryFile {}
  order = storage_order(added)
  spec var done: [Int] = []
  for positions in order.chunks(segment_size) {
    invariant done + _rest.remaining().flat_map(part => part) == order
    invariant every at in done { 0 <= at < added.size }
    invariant store.manifest.only_wrote_since(old store.manifest)
    invariant every segment in segments {
      old store.manifest.next_file_number <= segment.file.number < store.manifest.next_file_number
    }

    invariant every disk: Contents {
      if files_hold(disk) {
        matcher.plan.rates == disk.rates(store.manifest)
          and disk.are_indexed(segments, ids.by_segment, summaries.by_segment)
          and (every segment in segments { disk.is_priced(segment, matcher.plan.rates) })
          and disk.sales_in(segments) == done.map(at => added[at])
      }
    }

    chunk = positions.map(at => added[at])
    segments.push(write_segment(edit store, price(chunk, edit matcher)))
    ids.by_segment.push(chunk.map(sale => sale.id))
    summaries.by_segment.push(Summary.of(chunk))
    spec done = done + positions
  }

  prove done == order
  prove is_permutation(order.map(at => added[at]), added) by {
    permutation_map(order, range_list(0, added.size), at => added[at])
    prove range_list(0, added.size).map(at => added[at]) == added
  }

  number = store.manifest.batches.size + 1
  batch = Batch {
    number,
    source,
    segments,
    ids: store.write(ids),
    summaries: store.write(summaries),
  }

  store.manifest.batches.push(batch)
  BatchAdded { batch, reused_count: matcher.reused_count }
}

// Puts the sales of an album or a track together, so that an edit of its rate reads few segments.
fn storage_order(added: [Sale]) -> List<Int> {
  claim is_permutation(result, range_list(0, added.size))

  var order = List.filled_by(added.size, at => Int(at))
  order.sort_by(at => {
    names = added[at].facts.names
    (Str(names.album else ""), Str(names.track else ""))
  })

  order
}

// This is what keeps a file that's added twice from being paid twice.
fn refuse_stored_ids(store: Store, added: [Sale]) {
  claim every disk: Contents {
    if succeeds and files_hold(disk) {
      every sale in added { not disk.lists(store.manifest.batches, sale.id) }
    }
  }

  claim every disk: Contents {
    if fails AlreadyStored(repeat) and files_hold(disk) {
      disk.lists(store.manifest.batches, repeat.sale_id)
        and added.any(sale => sale.id == repeat.sale_id)
    }
  }

  new_ids = Set.of(added.map(sale => sale.id))
  for batch in store.manifest.batches {
    for ids in store.read(batch.ids).by_segment {
      if ids.first_where(id => new_ids.has(id)) is some(sale_id) {
        fail AlreadyStored { sale_id, batch_number: batch.number }
      }
    }
  }
}

fn write_segment(edit store: Store, take entries: List<Entry>) -> Segment {
  claim store.manifest.only_wrote_since(old store.manifest)
  claim if succeeds {
    result.tally.is_of(old entries)
      and old store.manifest.next_file_number <= result.file.number
      and result.file.number < store.manifest.next_file_number
  }

  claim every disk: Contents {
    if succeeds and files_hold(disk) { disk.entries(result) == old entries }
  }

  Segment { tally: Tally.of(entries), file: store.write(EntryFile { entries }) }
}

pub data RatesEdited {
  rate_count: Int,
  visits: Visits,
  segments_read: Int,
  segment_count: Int,
  before: Tally,
  after: Tally,
}

// Adds rates, or replaces those with the same ids.
pub fn set_rates(edit store: Store, given: [Rate]) -> RatesEdited {
  proved require given.all_distinct(rate => rate.id)
  claim every disk: Contents {
    if succeeds and files_hold(disk) and disk.is_sound(old store.manifest) {
      disk.is_repriced(old store.manifest, store.manifest)
        and result.visits.revisited == disk.affected_count(old store.manifest, store.manifest)
        and are_set(given, disk.rates(old store.manifest), disk.rates(store.manifest))
    }
  }

  claim every disk: Contents {
    if succeeds
        and files_hold(disk)
        and disk.is_sound(old store.manifest)
        and is_reconciled(disk, old store.manifest) {
      is_reconciled(disk, store.manifest)
    }
  } by {
    kept_sales_stay_reconciled(disk, old store.manifest, store.manifest)
  }

  old_rates = stored_rates(store)
  edit_rates(edit store, old_rates, with_rates(old_rates, given))
}

pub fn remove_rates(edit store: Store, ids: [Text]) -> RatesEdited {
  claim every disk: Contents {
    if succeeds and files_hold(disk) and disk.is_sound(old store.manifest) {
      disk.is_repriced(old store.manifest, store.manifest)
        and result.visits.revisited == disk.affected_count(old store.manifest, store.manifest)
        and are_removed(ids, disk.rates(old store.manifest), disk.rates(store.manifest))
        and ids.all(id => disk.rates(old store.manifest).any(rate => rate.id == id))
    }
  }

  claim every disk: Contents {
    if succeeds
        and files_hold(disk)
        and disk.is_sound(old store.manifest)
        and is_reconciled(disk, old store.manifest) {
      is_reconciled(disk, store.manifest)
    }
  } by {
    kept_sales_stay_reconciled(disk, old store.manifest, store.manifest)
  }

  old_rates = stored_rates(store)
  edit_rates(edit store, old_rates, without_rates(old_rates, ids))
}

// Replaces the rates, and reprices the sales that this affects.
fn edit_rates(edit store: Store, old_rates: [Rate], new_rates: [Rate]) -> RatesEdited {
  proved require are_in_order(new_rates)
  claim store.manifest.statements == old store.manifest.statements
  claim if succeeds and (old store.manifest).is_numbered() { store.manifest.is_numbered() }
  claim if succeeds {
    store.manifest.next_file_number > old store.manifest.next_file_number
  }

  claim if succeeds {
    every at, batch in store.manifest.batches {
      batch.is_renewed((old store.manifest).batches[at], old store.manifest.next_file_number)
    }
  }

  claim every disk: Contents {
    if succeeds
        and files_hold(disk)
        and disk.is_sound(old store.manifest)
        and disk.rates(old store.manifest) == old_rates {
      disk.rates(store.manifest) == new_rates
        and disk.is_repriced(old store.manifest, store.manifest)
        and result.visits.revisited == disk.affected_count(old store.manifest, store.manifest)
    }
  }

  store.manifest.rates = store.write(RateFile(new_rates))

  before = store.manifest.tally()
  var revision = Revision(old_rates, new_rates), work = Work {}
  var batches = copy store.manifest.batches
  spec had = old store.manifest.batches
  spec started = store.manifest
  for at in 0..batches.size {
    invariant store.manifest.only_wrote_since(started)
    invariant if started.is_numbered() {
      every batch in batches { batch.is_below(store.manifest.next_file_number) }
    }

    invariant revision.before == old_rates and revision.after.plan.rates == new_rates
    invariant batches.size == had.size
      and every later in at..had.size { batches[later] == had[later] }
    invariant every done in 0..at {
      batches[done].is_renewed(had[done], old store.manifest.next_file_number)
    }

    invariant every disk: Contents {
      if files_hold(disk)
          and disk.is_sound(old store.manifest)
          and disk.rates(old store.manifest) == old_rates {
        disk.rates(store.manifest) == new_rates
          and work.visits.revisited
            == count_affected(disk.all_sales(had[..at]), old_rates, new_rates)
          and every done in 0..at { disk.is_repriced_batch(had[done], batches[done], new_rates) }
      }
    }

    revise_batch(edit store, edit batches[at], edit revision, edit work)
  }

  store.manifest.batches = batches
  RatesEdited {
    rate_count: new_rates.size,
    visits: work.visits,
    segments_read: work.segments_read,
    segment_count: store.manifest.batches.sum(batch => batch.segments.size),
    before,
    after: store.manifest.tally(),
  }
}

data Work { visits: Visits = Visits {}, segments_read: Int = 0 }

fn revise_batch(edit store: Store, edit batch: Batch, edit revision: Revision, edit work: Work) {
  claim store.manifest.only_wrote_since(old store.manifest) and revision.is_same_edit(old revision)
  claim batch.is_renewed(old batch, old store.manifest.next_file_number)
  claim if (old batch).is_below(old store.manifest.next_file_number) {
    batch.is_below(store.manifest.next_file_number)
  }

  claim every disk: Contents {
    if succeeds and files_hold(disk) and disk.is_sound_batch(old batch, revision.before) {
      disk.is_repriced_batch(old batch, batch, revision.after.plan.rates)
        and work.visits.revisited
          == old work.visits.revisited + revision.due(disk.sales_in(old batch.segments))
    }
  }

  spec had = old batch.segments
  summaries = store.read(batch.summaries).by_segment
  for at, summary in summaries {
    invariant store.manifest.only_wrote_since(old store.manifest)
      and revision.is_same_edit(old revision)
      and batch.is_renewed(old batch, old store.manifest.next_file_number)

    invariant every disk: Contents {
      if files_hold(disk) and disk.is_sound_batch(old batch, revision.before) {
        identical(summaries, disk.summaries(old batch))
          and work.visits.revisited
            == old work.visits.revisited + revision.due(disk.sales_in(had[..at]))
          and every done in 0..at {
            disk.sales(batch.segments[done]) == disk.sales(had[done])
              and disk.is_priced(batch.segments[done], revision.after.plan.rates)
          }
      }
    }

    if not revision.may_touch(summary) {
      prove every disk: Contents {
        if files_hold(disk) and disk.is_sound_batch(old batch, revision.before) {
          disk.is_priced(had[at], revision.after.plan.rates)
            and revision.due(disk.sales(had[at])) == 0
        }
      } by {
        skipped_entries_stay_right(revision, summary, disk.entries(had[at]))
      }

      continue
    }

    work.segments_read += 1
    work.visits.add(revise_segment(edit store, edit batch.segments[at], edit revision))
  }
}

fn revise_segment(edit store: Store, edit segment: Segment, edit revision: Revision) -> Visits {
  claim store.manifest.only_wrote_since(old store.manifest) and revision.is_same_edit(old revision)
  claim segment == old segment
    or old store.manifest.next_file_number <= segment.file.number < store.manifest.next_file_number
  claim every disk: Contents {
    if succeeds and files_hold(disk) and disk.is_priced(old segment, revision.before) {
      disk.sales(segment) == disk.sales(old segment)
        and disk.is_priced(segment, revision.after.plan.rates)
        and result.revisited == revision.due(disk.sales(segment))
    }
  }

  var entries = store.read(segment.file).entries
  proof covered_are_due(revision, entries)
  visits = revision.apply(edit entries)
  if visits.changed != 0 { segment = write_segment(edit store, entries) }
  visits
}
