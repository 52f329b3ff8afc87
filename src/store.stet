// Reads and commits a store's files.
//
// A change writes new data files, and then replaces the manifest in one step. A crash before that
// leaves the old state, so there's nothing to recover. The next change deletes what it wrote.
import bytes { Anywhere, Bytes }
import crc
import file_trees
import io
import ./layout { FileOf, Manifest }

const manifest_name = "manifest"
const data_suffix = ".dat"
const checksum_size = 8

pub type StoreError =
  | no_store
  | folder_in_use
  | missing(file: Text)
  | damaged(file: Text)
  | unreadable(file: Text)

// An open store. It holds the folder's lock, which readers share and a writer has alone.
pub type Store { folder: Path, _lock: io.Lock, pub manifest: Manifest }

// Makes an empty store. One that's already there is kept as it is.
pub fn create(folder: Path) {
  io.make_folders(folder)
  _lock = io.lock("{folder}/")
  names = io.list_names(folder)
  if names.has(manifest_name) {
    // It's saved again because an earlier run may have stopped before it was durable.
    save_manifest(folder, read_manifest(folder))
    return
  }

  // A new store would delete or overwrite the data files of one that has lost its manifest.
  if names.any(name => not file_trees.is_unfinished(name)) { fail StoreError.folder_in_use }
  save_manifest(folder, Manifest {})
}

pub fn open_to_read(folder: Path) -> Store { open(folder, shared: true) }

// Every change goes through here. Nothing is committed if `work` fails.
pub fn change<R: Owned, E>(folder: Path, work: fn(edit Store) -> R fails E) -> R {
  var store = open(folder, shared: false)
  store.clear_leftovers()
  outcome = work(edit store)
  if store.commit() is some(e) {
    Log.line("bestmatch: the change is saved, but unused files are left until the next one: {e}")
  }

  outcome
}

pub fn Store.read<T: Bytes<Anywhere> + Owned>(self, file: FileOf<T>) -> T {
  name = data_name(file.number)
  decode<T>(name, io.read("{@folder}/{name}"), file.checksum)
}

// The file only becomes part of the store if it's put in the manifest.
pub fn Store.write<T: Bytes<Anywhere>>(edit self, value: T) -> FileOf<T> {
  claim @manifest.only_wrote_since(old @manifest)
  claim if succeeds {
    old @manifest.next_file_number <= result.number < @manifest.next_file_number
  }

  encoded = bytes.encode(value)
  number = @manifest.next_file_number
  io.save("{@folder}/{data_name(number)}", encoded)
  @manifest.next_file_number += 1
  FileOf { number, checksum: checksum(encoded) }
}

fn open(folder: Path, shared: Bool) -> Store {
  if not io.exists("{folder}/{manifest_name}") { fail StoreError.no_store }
  lock = io.lock("{folder}/", shared: shared)
  Store { folder, _lock: lock, manifest: read_manifest(folder) }
}

// Once the manifest is saved, a failure to remove the unused files is returned and not raised.
fn Store.commit(self) -> io.Error? {
  // Until the new manifest is durable, a power cut could bring back one that needs the old files.
  claim before io.remove(_, _) { save_manifest returned _ }

  save_manifest(@folder, @manifest)
  @remove_unused_files() catch e { return e }
  none
}

// Tidies up in case the last change was interrupted.
fn Store.clear_leftovers(self) {
  (used, present) = (@manifest.file_numbers(), @present_files())

  // With a file missing, the manifest may be an old copy, and the "leftovers" the only good data.
  if used.difference(present).keys().first() is some(number) {
    fail StoreError.missing(data_name(number))
  }

  // An unfinished change leaves an unbroken run of numbers, so a file past a gap is someone else's.
  // The run can go before the manifest is durable, and may be what filled the disk. It's removed
  // from the end, so that it's still unbroken if we're stopped.
  var end = @manifest.next_file_number
  while present.has(end) { end += 1 }
  for number in reverse @manifest.next_file_number..end { @remove_file(number) }

  // The manifest may have been replaced without being made durable. It has to be durable before
  // older files go, and before a retry is refused because its sales are already stored. Any that
  // can't go are tried again, and reported, when the change itself is committed.
  _ = @commit()
}

fn Store.remove_unused_files(self) {
  for number in @present_files().difference(@manifest.file_numbers()) {
    if @manifest.has_issued(number) { @remove_file(number) }
  }

  io.sync(@folder)
}

fn Store.remove_file(self, number: Int) {
  io.remove("{@folder}/{data_name(number)}", durable: false)
}

fn Store.present_files(self) -> Set<Int> {
  Set.of(io.list_names(@folder).filter_map(name => data_number(name)))
}

fn save_manifest(folder: Path, manifest: Manifest) {
  encoded = bytes.encode(manifest)
  io.save("{folder}/{manifest_name}", concat([checksum(encoded).le_bytes(), encoded]))
}

fn read_manifest(folder: Path) -> Manifest {
  saved = io.read("{folder}/{manifest_name}")
  expected = saved.le64(0) else fail StoreError.damaged(manifest_name)
  decode<Manifest>(manifest_name, saved[checksum_size..], expected)
}

fn decode<T: Bytes<Anywhere> + Owned>(name: Str, encoded: [u8], expected: u64) -> T {
  if encoded.is_empty() or checksum(encoded) != expected { fail StoreError.damaged(name) }
  bytes.try_decode<T>(encoded) else fail StoreError.unreadable(name)
}

fn checksum(encoded: [u8]) -> u64 { crc.crc64(0, encoded) }
fn data_name(number: Int) -> Text { number.zero_pad(8) + data_suffix }

fn data_number(name: Str) -> Int? {
  number = try (try name.strip_suffix(data_suffix)).to_int()
  if data_name(number) == name { number } else { none }
}
