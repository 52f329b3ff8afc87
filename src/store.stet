// Reads and commits a store's files.
//
// A change writes new data files, and then replaces the manifest in one step. A crash before that
// leaves the old state, so there's nothing to recover. The next change deletes what it wrote.
//
// Files that the manifest hasn't reached may also be a saved change's, if an old copy of it has
// been put back. A change leaves marks in the folder that tell the two apart.
import bytes { Anywhere, Bytes }
import crc
import file_trees
import io
import ./layout { FileOf, Manifest, data_headers, header_size }

const manifest_name = "manifest"
const data_suffix = ".dat"
const checksum_size = 8
const max_wait = 60s

// A file that's named for a manifest's next file number. Only its name is ever read.
table Mark | suffix: Str {
  // A change from that manifest has begun to write. It's saved by renaming its draft over the
  // manifest, so no crash can leave a saved change looking unfinished.
  draft    | ".bestmatch-draft"
  // That manifest was saved. A backup that's copied over the store may bring back an old draft, but
  // can't take away a later receipt.
  receipt  | ".bestmatch-receipt"
}

pub type StoreError =
  | no_store
  | folder_in_use
  | busy
  | outdated(later_file: Text)
  | missing(file: Text)
  | damaged(file: Text)
  | unreadable(file: Text)

// Where a change will be made. Its folder is opened once, since the path may come to mean another.
pub type Site { path: Path, folder: io.Folder? }

// An open store. It holds the folder's lock, which readers share and a writer has alone. It has no
// path, so it can't reach any other folder.
pub type Store { folder: io.Folder, _lock: io.Lock, first_new_number: Int, pub manifest: Manifest }

// Makes an empty store. One that's already there is kept as it is.
pub fn create(path: Path) {
  io.make_folders(path)
  folder = io.Folder.open_to_edit(path)
  _lock = take_turn(folder, shared: false)
  names = folder.list_names()
  if names.has(manifest_name) {
    // It's saved again because an earlier run may have stopped before it was durable.
    save_manifest(folder, read_manifest(folder))
    return
  }

  // A new store would delete or overwrite the data files of one that has lost its manifest.
  if names.any(name => not file_trees.is_unfinished(name)) { fail StoreError.folder_in_use }
  save_manifest(folder, Manifest {})
}

pub fn open_to_read(path: Path) -> Store { open(open_folder(path, shared: true), shared: true) }

// A folder that can't be opened yet is tried again, and reported, by `change`.
pub fn Site.new(path: Path) -> Site {
  Site { path, folder: (some(open_folder(path, shared: false))) catch _ { none } }
}

// Every change goes through here. Nothing is committed if `work` fails.
pub fn change<R: Owned, E>(take site: Site, work: fn(edit Store) -> R fails E) -> R {
  Site { path, folder } = take site
  var store = open(folder else open_folder(path, shared: false), shared: false)
  store.clear_leftovers()
  outcome = work(edit store)
  if store.commit() is some(e) {
    Log.line("bestmatch: the change is saved, but unused files are left until the next one: {e}")
  }

  outcome
}

pub fn Store.read<T: Bytes<Anywhere> + Owned>(self, file: FileOf<T>) -> T {
  name = data_name(file.number)
  decode<T>(name, @folder.read(name), file.checksum)
}

// The file only becomes part of the store if it's put in the manifest.
pub fn Store.write<T: Bytes<Anywhere>>(edit self, value: T) -> FileOf<T> {
  claim @manifest.only_wrote_since(old @manifest)
  claim if succeeds {
    old @manifest.next_file_number <= result.number < @manifest.next_file_number
  }

  if not @has_written() { @add_mark(:draft) }

  // Someone else's file may have the next name.
  while @folder.exists(data_name(@manifest.next_file_number)) { @manifest.next_file_number += 1 }

  encoded = bytes.encode(value)
  number = @manifest.next_file_number
  @folder.save(data_name(number), encoded)
  @manifest.next_file_number += 1
  FileOf { number, checksum: checksum(encoded) }
}

fn open_folder(path: Path, shared: Bool) -> io.Folder {
  (if shared {
    io.Folder.open_to_read(path)
  } else {
    io.Folder.open_to_edit(path)
  }) catch io.Error { reason: :missing | :not_folder, .. } {
    fail StoreError.no_store
  }
}

fn open(take folder: io.Folder, shared: Bool) -> Store {
  if not folder.exists(manifest_name) { fail StoreError.no_store }
  lock = take_turn(folder, shared)
  manifest = read_manifest(folder)
  Store { folder, _lock: lock, first_new_number: manifest.next_file_number, manifest }
}

fn take_turn(folder: io.Folder, shared: Bool) -> io.Lock {
  folder.lock(max_wait, shared) catch io.Error { reason: :busy, .. } { fail StoreError.busy }
}

fn Store.has_written(self) -> Bool { @manifest.next_file_number != @first_new_number }

// Once the manifest is saved, a failure to remove the unused files is returned and not raised.
fn Store.commit(self) -> io.Error? {
  // Until the new manifest is durable, a power cut could bring back one that needs the old files.
  claim before io.Folder.remove(_, _) { save_manifest returned _ }
  claim if succeeds { Store.add_mark(_, :receipt) returned _ }

  draft: Text? = if @has_written() { Mark.draft.file_name(@first_new_number) } else { none }
  save_manifest(@folder, @manifest, draft)
  @add_mark(:receipt)
  @remove_unused_files() catch e { return e }
  none
}

// Tidies up in case the last change was interrupted.
fn Store.clear_leftovers(self) {
  (used, present) = (@manifest.file_numbers(), numbers_in(@folder.list_names(), data_suffix))

  // With a file missing, the manifest may be an old copy, and the "leftovers" the only good data.
  if used.difference(present).keys().first() is some(number) {
    fail StoreError.missing(data_name(number))
  }

  // An unfinished change's files can go before the manifest is durable, and may be what filled the
  // disk. They're removed from the end and before their draft, in case we're stopped too.
  next = @manifest.next_file_number
  for number in reverse next..end_of_run(present, next) { @remove_file(number) }

  // The manifest may have been replaced without being made durable. It has to be durable before
  // older files go, and before a retry is refused because its sales are already stored. Any that
  // can't go are tried again, and reported, when the change itself is committed.
  _ = @commit()
}

// A change takes an unbroken run of numbers, so it didn't write a file that's past a gap.
fn end_of_run(present: Set<Int>, start: Int) -> Int {
  var end = start
  while present.has(end) { end += 1 }
  end
}

fn Store.remove_unused_files(self) {
  names = @folder.list_names()
  for number in numbers_in(names, data_suffix).difference(@manifest.file_numbers()) {
    if @manifest.has_issued(number) { @remove_file(number) }
  }

  for number in numbers_in(names, Mark.draft.suffix) { @remove_mark(:draft, number) }
  for number in numbers_in(names, Mark.receipt.suffix) {
    if number != @manifest.next_file_number { @remove_mark(:receipt, number) }
  }

  @folder.sync()
}

fn Store.remove_file(self, number: Int) {
  if is_data_file(@folder, number) { @folder.remove(data_name(number), durable: false) }
}

fn Store.add_mark(self, mark: Mark) {
  // A draft will become the manifest, so it's given that file's permissions.
  name = mark.file_name(@manifest.next_file_number)
  if not @folder.exists(name) { _ = @folder.create_new(name, replacing: manifest_name) }

  @folder.sync()
}

fn Store.remove_mark(self, mark: Mark, number: Int) {
  @folder.remove(mark.file_name(number), durable: false)
}

fn save_manifest(folder: io.Folder, manifest: Manifest, draft: Text? = none) {
  encoded = bytes.encode(manifest)
  name = draft else manifest_name
  folder.save(name, concat([checksum(encoded).le_bytes(), encoded]))
  if draft is not none { folder.rename(name, manifest_name) }
}

// Fails if the manifest is damaged, or older than a change that was saved in the folder.
fn read_manifest(folder: io.Folder) -> Manifest {
  saved = folder.read(manifest_name)
  expected = saved.le64(0) else fail StoreError.damaged(manifest_name)
  manifest = decode<Manifest>(manifest_name, saved[checksum_size..], expected)
  refuse_later_files(folder, manifest.next_file_number)
  manifest
}

fn refuse_later_files(folder: io.Folder, next: Int) {
  names = folder.list_names()
  receipts = numbers_in(names, Mark.receipt.suffix)
  for number in receipts {
    if number > next { fail StoreError.outdated(Mark.receipt.file_name(number)) }
  }

  // Receipts miss only a change that stopped just after it was saved, and its files are the run.
  // But earlier versions left no receipts, and their rate edits may have made gaps.
  present = numbers_in(names, data_suffix)
  end = end_of_run(present, next)
  is_unfinished = names.has(Mark.draft.file_name(next))
  for number in present {
    if number < next { continue }
    may_be_saved = if number < end { not is_unfinished } else { receipts.is_empty() }
    if may_be_saved and is_data_file(folder, number) { fail StoreError.outdated(data_name(number)) }
  }
}

// Tells a store's data file from someone else's that has the same kind of name.
fn is_data_file(folder: io.Folder, number: Int) -> Bool {
  name = data_name(number)
  if folder.stat(name)?.kind != :file { return false }
  file = folder.open(name) catch io.Error { reason: :denied, .. } { return false }
  header = file.read_exact(0, header_size) else return false
  data_headers.has(header)
}

fn decode<T: Bytes<Anywhere> + Owned>(name: Str, encoded: [u8], expected: u64) -> T {
  if encoded.is_empty() or checksum(encoded) != expected { fail StoreError.damaged(name) }
  bytes.try_decode<T>(encoded) else fail StoreError.unreadable(name)
}

fn checksum(encoded: [u8]) -> u64 { crc.crc64(0, encoded) }
fn data_name(number: Int) -> Text { numbered_name(number, data_suffix) }
fn Mark.file_name(self, number: Int) -> Text { numbered_name(number, @suffix) }
fn numbered_name(number: Int, suffix: Str) -> Text { number.zero_pad(8) + suffix }

fn numbers_in(names: [Text], suffix: Str) -> Set<Int> {
  Set.of(names.filter_map(name => number_in(name, suffix)))
}

fn number_in(name: Str, suffix: Str) -> Int? {
  number = try (try name.strip_suffix(suffix)).to_int()
  if numbered_name(number, suffix) == name { number } else { none }
}
