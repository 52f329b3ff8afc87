// Defines when a store is sound: its sales are all there once, and rightly priced. Only proofs use
// this.
//
// A proof can't see the disk. So a claim about a store is made for every `Contents` that agrees
// with the data files that the call reads and writes.
part sound_steps

import ../decision { Outcome }
import ../layout {
  Batch, EntryFile, IdFile, LineFile, Manifest, Part, RateFile, Segment, SettledFile, Statement,
  SummaryFile,
}
import ../rates { Rate }
import ../revision { count_affected }
import ../sales { Entry, Sale, Tally, are_right, outcomes_add_up }
import ../statements { Line }
import ../store { Store }
import ../summary { Summary }

// What each data file holds, by its number.
pub spec data Contents {
  rate_files: SpecMap<Int, RateFile>,
  entry_files: SpecMap<Int, EntryFile>,
  id_files: SpecMap<Int, IdFile>,
  summary_files: SpecMap<Int, SummaryFile>,
  line_files: SpecMap<Int, LineFile>,
  settled_files: SpecMap<Int, SettledFile>,
}

// Whether each file that has been read or written so far holds what `disk` says.
pub spec fn files_hold(disk: Contents) -> Bool {
  (every Store.read<RateFile>(_, file) returned value { has(disk.rate_files, file.number, value) })
    and (every Store.write<RateFile>(_, value) returned file {
      has(disk.rate_files, file.number, value)
    })
    and (every Store.read<EntryFile>(_, file) returned value {
      has(disk.entry_files, file.number, value)
    })
    and (every Store.write<EntryFile>(_, value) returned file {
      has(disk.entry_files, file.number, value)
    })
    and (every Store.read<IdFile>(_, file) returned value {
      has(disk.id_files, file.number, value)
    })
    and (every Store.write<IdFile>(_, value) returned file {
      has(disk.id_files, file.number, value)
    })
    and (every Store.read<SummaryFile>(_, file) returned value {
      has(disk.summary_files, file.number, value)
    })
    and (every Store.write<SummaryFile>(_, value) returned file {
      has(disk.summary_files, file.number, value)
    })
    and (every Store.read<LineFile>(_, file) returned value {
      has(disk.line_files, file.number, value)
    })
    and (every Store.write<LineFile>(_, value) returned file {
      has(disk.line_files, file.number, value)
    })
    and (every Store.read<SettledFile>(_, file) returned value {
      has(disk.settled_files, file.number, value)
    })
    and (every Store.write<SettledFile>(_, value) returned file {
      has(disk.settled_files, file.number, value)
    })
}

spec fn has<T>(files: SpecMap<Int, T>, number: Int, value: T) -> Bool {
  files.get(number) is some(held) and identical(held, value)
}

pub spec fn Contents.rates(self, manifest: Manifest) -> [Rate] {
  if manifest.rates is some(file) and @rate_files.get(file.number) is some(held) {
    held.rates
  } else {
    []
  }
}

pub spec fn Contents.entries(self, segment: Segment) -> [Entry] {
  if @entry_files.get(segment.file.number) is some(held) { held.entries } else { [] }
}

pub spec fn Contents.ids(self, batch: Batch) -> [List<Text>] {
  if @id_files.get(batch.ids.number) is some(held) { held.by_segment } else { [] }
}

pub spec fn Contents.summaries(self, batch: Batch) -> [Summary] {
  if @summary_files.get(batch.summaries.number) is some(held) { held.by_segment } else { [] }
}

pub spec fn Contents.lines(self, part: Part) -> [Line] {
  if @line_files.get(part.file.number) is some(held) { held.lines } else { [] }
}

pub spec fn Contents.lines_in(self, parts: [Part]) -> [Line] {
  parts.flat_map(part => @lines(part))
}

pub spec fn Contents.is_settled(self, statement: Statement, segment: Segment) -> Bool {
  @settled_files.get(statement.settled.number) is some(held)
    and held.entry_files.has(segment.file.number)
}

pub spec fn Contents.sales(self, segment: Segment) -> [Sale] {
  @entries(segment).map(entry => entry.sale)
}

pub spec fn Contents.sales_in(self, segments: [Segment]) -> [Sale] {
  segments.flat_map(segment => @sales(segment))
}

pub spec fn Contents.sales_by_segment(self, segments: [Segment]) -> [[Sale]] {
  segments.map(segment => @sales(segment))
}

// Whether the segment's decisions are right for `rates`, and its tally is theirs.
pub spec fn Contents.is_priced(self, segment: Segment, rates: [Rate]) -> Bool {
  are_right(@entries(segment), rates) and segment.tally.is_of(@entries(segment))
}

// Whether each list of ids and each summary belongs to the segment at the same position.
pub spec fn Contents.are_indexed(
  self,
  segments: [Segment],
  ids: [List<Text>],
  summaries: [Summary],
) -> Bool {
  ids.size == segments.size and summaries.size == segments.size and every at, segment in segments {
    ids[at] == @sales(segment).map(sale => sale.id) and summaries[at].admits(@sales(segment))
  }
}

pub spec fn Contents.is_sound_batch(self, batch: Batch, rates: [Rate]) -> Bool {
  @are_indexed(batch.segments, @ids(batch), @summaries(batch))
    and every segment in batch.segments { @is_priced(segment, rates) }
}

pub spec fn Contents.all_sales(self, batches: [Batch]) -> [Sale] {
  batches.flat_map(batch => @sales_in(batch.segments))
}

pub spec fn Contents.entries_in(self, segments: [Segment]) -> [Entry] {
  segments.flat_map(segment => @entries(segment))
}

pub spec fn Contents.entries_at(self, slot: Segment?) -> [Entry] {
  if slot is some(segment) { @entries(segment) } else { [] }
}

pub spec fn Contents.entries_in_slots(self, slots: [Segment?]) -> [Entry] {
  slots.flat_map(slot => @entries_at(slot))
}

pub spec fn Contents.all_entries(self, batches: [Batch]) -> [Entry] {
  batches.flat_map(batch => @entries_in(batch.segments))
}

// What every change has to keep true.
pub spec fn Contents.is_sound(self, manifest: Manifest) -> Bool {
  @all_sales(manifest.batches).all_distinct(sale => sale.id)
    and every batch in manifest.batches { @is_sound_batch(batch, @rates(manifest)) }
}

// Whether each segment has the sales that it had, and they're all right for `rates`.
pub spec fn Contents.is_repriced_batch(self, before: Batch, after: Batch, rates: [Rate]) -> Bool {
  after == Batch { ..before, segments: after.segments }
    and @sales_in(after.segments) == @sales_in(before.segments)
    and @sales_by_segment(after.segments) == @sales_by_segment(before.segments)
    and @is_sound_batch(after, rates)
}

// What a rate edit has to leave: the same sales in the same batches, all right for the new rates.
pub spec fn Contents.is_repriced(self, before: Manifest, after: Manifest) -> Bool {
  @is_sound(after)
    and @all_sales(after.batches) == @all_sales(before.batches)
    and after.batches.size == before.batches.size
    and every at, batch in before.batches {
      @is_repriced_batch(batch, after.batches[at], @rates(after))
    }
}

// What a removal has to leave: that batch with no sales, and all else as it was.
pub spec fn is_removed(number: Int, before: Manifest, after: Manifest) -> Bool {
  at = before.batches.find_where(batch => batch.number == number) else return false
  after.rates == before.rates
    and after.statements == before.statements
    and after.batches.size == before.batches.size
    and (every other, batch in before.batches { other == at or after.batches[other] == batch })
    and after.batches[at].number == number
    and after.batches[at].source == before.batches[at].source
    and after.batches[at].segments.is_empty()
}

// How many stored sales are covered by the old or the new version of an edited rate.
pub spec fn Contents.affected_count(self, before: Manifest, after: Manifest) -> Int {
  count_affected(@all_sales(before.batches), @rates(before), @rates(after))
}

// The store's totals are those of its sales, and its three counts add up to them.
pub proof fn store_adds_up(disk: Contents, manifest: Manifest) {
  require disk.is_sound(manifest)

  claim if manifest.tally() returns total {
    total.is_of(disk.all_entries(manifest.batches))
      and accounts_for(total, disk.all_sales(manifest.batches))
  }

  if manifest.tally() returns total {
    segments = manifest.batches.flat_map(batch => batch.segments)
    batches_flatten(disk, manifest.batches)
    segments_add_up(disk, segments, total)
  }
}

// The same for one batch, and the sales that it was made from.
pub proof fn batch_adds_up(disk: Contents, batch: Batch, rates: [Rate], added: [Sale]) {
  require disk.is_sound_batch(batch, rates), is_permutation(disk.sales_in(batch.segments), added)

  claim if batch.tally() returns total {
    total.is_of(disk.entries_in(batch.segments)) and accounts_for(total, added)
  }

  if batch.tally() returns total { segments_add_up(disk, batch.segments, total) }
}

// Whether each of these sales, and its amount, is in exactly one of the three outcomes.
spec fn accounts_for(total: Tally, sales: [Sale]) -> Bool {
  total.priced.count + total.unmatched.count + total.ambiguous.count == sales.size
    and total.priced.amount + total.unmatched.amount + total.ambiguous.amount
      == sales.sum(sale => sale.amount.units)
}

// Whether the files of ids have this one.
pub spec fn Contents.lists(self, batches: [Batch], id: Text) -> Bool {
  any batch in batches {
    any ids in @ids(batch) { ids.has(id) }
  }
}

pub proof fn listed_ids_are_stored(disk: Contents, manifest: Manifest, id: Text) {
  require disk.is_sound(manifest)

  claim disk.lists(manifest.batches, id)
    == disk.all_sales(manifest.batches).any(sale => sale.id == id)

  prove every batch in manifest.batches {
    (any ids in disk.ids(batch) { ids.has(id) })
      == disk.sales_in(batch.segments).any(sale => sale.id == id)
  } by {
    ids_list_the_sales(disk, batch, id)
  }
}
