// What the files in a store's folder are called, and how to tell them from someone else's.
import io
import ./layout { ChangeId, FileKind, Manifest, header_size, kind_of }
import ./stamp { Stamp, stamp_size }

pub const manifest_name = "manifest"
const data_suffix = ".dat"

pub fn data_name(number: Int) -> Text { number.zero_pad(8) + data_suffix }

fn data_number(name: Str) -> Int? {
  number = try (try name.strip_suffix(data_suffix)).to_int()
  if data_name(number) == name { number } else { none }
}

// A file that records how far a change got. Only its name is ever read.
pub table Mark | suffix: Str {
  // A change from that manifest has begun to write. It's saved by renaming its draft over the
  // manifest, so no crash can leave a saved change looking unfinished.
  draft        | ".bestmatch-draft"
  // That change saved that manifest in this folder. A backup that's copied over the store may bring
  // back an old draft, but can't take away a later receipt.
  receipt      | ".bestmatch-receipt"
}

// What a mark's name says: a manifest, which is known by its next file number, and a change.
pub data Label { number: Int, change: ChangeId? = none }

// The label of the draft that was made by the change which wrote a file.
pub fn draft_of(stamp: Stamp) -> Label { Label { number: stamp.start, change: stamp.change } }

// The label of the receipt that's left when a manifest is saved.
pub fn receipt_of(manifest: Manifest) -> Label {
  Label { number: manifest.next_file_number, change: manifest.changes.last() }
}

pub fn Mark.file_name(self, label: Label) -> Text {
  label.number.zero_pad(8) + (label.change.map(id => "-{id.hex(16)}") else "") + @suffix
}

fn Mark.label_in(self, name: Str) -> Label? {
  (number, id) = (try name.strip_suffix(@suffix)).cut('-')
  label = Label { number: try number.to_int(), change: id?.parse_digits(16) }
  if @file_name(label) == name { label } else { none }
}

// The data files and marks in a folder, going by their names alone.
pub data Listing { data_numbers: Set<Int>, drafts: List<Label>, receipts: List<Label> }

pub fn Listing.of(folder: io.Folder) -> Listing {
  names = folder.list_names()
  Listing {
    data_numbers: Set.of(names.filter_map(name => data_number(name))),
    drafts: names.filter_map(name => Mark.draft.label_in(name)),
    receipts: names.filter_map(name => Mark.receipt.label_in(name)),
  }
}

// The name of a file that the manifest needs, and that isn't there.
pub fn Listing.first_missing(self, manifest: Manifest) -> Text? {
  data_name(try manifest.file_numbers().difference(@data_numbers).keys().first())
}

// The first number from `start` on that no file has. A change takes consecutive numbers, so if one
// began at `start`, its files are below this unless a gap has been made among them since.
pub fn Listing.first_gap(self, start: Int) -> Int {
  var end = start
  while @data_numbers.has(end) { end += 1 }
  end
}

// Who wrote a file that has a data file's name: this version, an earlier one or someone else.
pub type Origin = stamped(Stamp) | unstamped(FileKind) | stranger

pub fn origin(folder: io.Folder, number: Int) -> Origin {
  name = data_name(number)
  if folder.stat(name)?.kind != :file { return :stranger }
  file = folder.open(name) catch io.Error { reason: :denied, .. } { return :stranger }
  header = file.read_exact(0, header_size) else return :stranger
  if kind_of(header) is some(kind) { return :unstamped(kind) }

  start = file.read_exact(0, stamp_size) else return :stranger
  if Stamp.read(start) is some(stamp) and stamp.number == number {
    :stamped(stamp)
  } else {
    :stranger
  }
}
