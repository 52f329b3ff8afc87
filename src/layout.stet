// What a store keeps on disk. It's a folder with a manifest and numbered data files. A data file
// never changes once it's committed, and only those that the manifest names are part of the store.
import bytes { Bytes }
import crc
import ./rates { Rate, are_in_order }
import ./sales { Entry, Tally }
import ./scope { Day }
import ./statements { Figures, Held, Line }
import ./summary { Summary }

// A data file that holds a T. The checksum also tells it from another file put in its place.
pub data FileOf<T> { number: Int, checksum: u64 }

pub fn checksum(contents: [u8]) -> u64 { crc.crc64(0, contents) }

// A random number, so that no two stores or copies make the same change.
pub type ChangeId = Int

pub data Manifest {
  next_file_number: Int = 1,
  rates: FileOf<RateFile>? = none,
  batches: List<Batch> = [],
  statements: List<Statement> = [],
  changes: List<ChangeId> = [],  // Those that led here. Earlier versions gave theirs no ids.
}

// The sales of one input file. A sale stays in the segment that it was first put in, so the ids and
// summaries are written only once.
pub data Batch {
  number: Int,
  source: Text,
  segments: List<Segment>,
  ids: FileOf<IdFile>,
  summaries: FileOf<SummaryFile>,
  // How many segments it had before it was removed. They keep their positions, so that those of
  // later batches don't move.
  removed_segment_count: Size = 0,
}

pub data Segment { file: FileOf<EntryFile>, tally: Tally }

pub data Statement {
  number: Int,
  through: Day,
  figures: Figures,
  held: Held,
  parts: List<Part>,
  settled: FileOf<SettledFile>,
}

// A statement's lines for the sales of the segment at `position` (see positions.stet).
pub data Part { position: Int, batch_number: Int, file: FileOf<LineFile> }

// Its claim is also tested whenever the file is read.
pub type RateFile { pub readonly rates: List<Rate> }
  claim every at in 1..@rates.size { @rates[at - 1].id < @rates[at].id }

pub fn RateFile.new(take rates: List<Rate>) -> RateFile {
  proved require are_in_order(rates)
  claim result.rates == old rates

  RateFile { rates }
}

pub data EntryFile { entries: List<Entry> }
pub data IdFile { by_segment: List<List<Text>> = [] }
pub data SummaryFile { by_segment: List<Summary> = [] }
pub data LineFile { lines: List<Line> }

// The numbers of the entry files that had no sale after a statement's date. Nothing is owed for one
// until an edit replaces it, so the next close needn't read it or its earlier lines.
pub data SettledFile { entry_files: Set<Int> = Set() }

pub Manifest is Bytes { is_saved = true }
pub RateFile is Bytes { is_saved = true }
pub EntryFile is Bytes { is_saved = true }
pub IdFile is Bytes { is_saved = true }
pub SummaryFile is Bytes { is_saved = true }
pub LineFile is Bytes { is_saved = true }
pub SettledFile is Bytes { is_saved = true }

// How earlier versions' data files begin. An index is of ids or of summaries.
pub const header_size = 3

pub table FileKind | header: [u8; 3] {
  rates            | [0x81, 0x52, 0x7e]
  entries          | [0x81, 0xab, 0xed]
  index            | [0x81, 0x33, 0xfb]
  lines            | [0x81, 0xd8, 0xc7]
  settled          | [0x81, 0xd8, 0x4e]
}

pub fn kind_of(header: [u8]) -> FileKind? {
  FileKind.all.first_where(kind => kind.header == header)
}

// Each kind of file reads back as it was written.
claim every file: Manifest { bytes.try_decode<Manifest>(bytes.encode(file)) == file }
claim every file: RateFile { bytes.try_decode<RateFile>(bytes.encode(file)) == file }
claim every file: EntryFile { bytes.try_decode<EntryFile>(bytes.encode(file)) == file }
claim every file: IdFile { bytes.try_decode<IdFile>(bytes.encode(file)) == file }

claim every file: SummaryFile { bytes.try_decode<SummaryFile>(bytes.encode(file)) == file }
claim every file: LineFile { bytes.try_decode<LineFile>(bytes.encode(file)) == file }
claim every file: SettledFile { bytes.try_decode<SettledFile>(bytes.encode(file)) == file }

pub spec fn Manifest.needs(self, number: Int) -> Bool {
  (@rates is some(file) and file.number == number)
    or (any batch in @batches { batch.needs(number) })
    or any statement in @statements { statement.needs(number) }
}

spec fn Statement.needs(self, number: Int) -> Bool {
  @settled.number == number or any part in @parts { part.file.number == number }
}

spec fn Batch.needs(self, number: Int) -> Bool {
  @ids.number == number
    or @summaries.number == number
    or any segment in @segments { segment.file.number == number }
}

// Whether new files will get numbers that aren't in use.
pub spec fn Manifest.is_numbered(self) -> Bool {
  (if @rates is some(file) { file.number < @next_file_number } else { true })
    and (every batch in @batches { batch.is_below(@next_file_number) })
    and every statement in @statements { statement.is_below(@next_file_number) }
}

spec fn Statement.is_below(self, limit: Int) -> Bool {
  @settled.number < limit and every part in @parts { part.file.number < limit }
}

pub spec fn Batch.is_below(self, limit: Int) -> Bool {
  @ids.number < limit
    and @summaries.number < limit
    and every segment in @segments { segment.file.number < limit }
}

// Whether each segment is as it was, or is in a file that was written from `first_new` on.
pub spec fn Batch.is_renewed(self, before: Batch, first_new: Int) -> Bool {
  @segments.size == before.segments.size and every at, segment in @segments {
    segment == before.segments[at] or segment.file.number >= first_new
  }
}

pub spec fn Manifest.is_closed(self, day: Day) -> Bool {
  @statements.last() is some(last) and day <= last.through
}

// Whether nothing has changed since `earlier`, except that files may have been written.
pub spec fn Manifest.only_wrote_since(self, earlier: Manifest) -> Bool {
  @rates == earlier.rates
    and @batches == earlier.batches
    and @statements == earlier.statements
    and @next_file_number >= earlier.next_file_number
}

// Whether the store's numbering has passed this. A name such as 20260531.dat is someone else's.
pub fn Manifest.has_issued(self, number: Int) -> Bool { 1 <= number < @next_file_number }

// Every file that the store needs. A commit deletes the others that it has issued.
pub fn Manifest.file_numbers(self) -> Set<Int> {
  claim every number: Int { result.has(number) == @needs(number) }

  var numbers = Set<Int>()
  if @rates is some(file) { numbers.add(file.number) }
  for at, batch in @batches {
    invariant every number: Int {
      numbers.has(number)
        == ((@rates is some(file) and file.number == number)
          or any done in @batches[..at] { done.needs(number) })
    }

    numbers.add(batch.ids.number)
    numbers.add(batch.summaries.number)
    numbers.extend(batch.segments.map(segment => segment.file.number))
  }

  for statement in @statements {
    numbers.add(statement.settled.number)
    numbers.extend(statement.parts.map(part => part.file.number))
  }

  numbers
}

// The number and checksum of each of those files, oldest first.
pub fn Manifest.checksums(self) -> List<(Int, u64)> {
  var files = List<(Int, u64)>()
  if @rates is some(file) { files.push(file.untyped()) }
  for batch in @batches {
    files += [batch.ids.untyped(), batch.summaries.untyped()]
    files += batch.segments.map(segment => segment.file.untyped())
  }

  for statement in @statements {
    files.push(statement.settled.untyped())
    files += statement.parts.map(part => part.file.untyped())
  }

  files.sorted()
}

fn FileOf.untyped(self) -> (Int, u64) { (@number, @checksum) }

// What's at each of the batch's positions. A removed segment leaves none.
pub spec fn Batch.all_slots(self) -> [Segment?] {
  range_list(0, @removed_segment_count).map(_ => none) + @segments.map(segment => some(segment))
}

pub fn Manifest.tally(self) -> Tally {
  claim result.is_sum_of(@batches.flat_map(batch => batch.segments.map(segment => segment.tally)))

  var total = Tally {}
  for batch in @batches { total.add(batch.tally()) }
  total
}

pub fn Batch.tally(self) -> Tally {
  claim result.is_sum_of(@segments.map(segment => segment.tally))

  var total = Tally {}
  for segment in @segments { total.add(segment.tally) }
  total
}
