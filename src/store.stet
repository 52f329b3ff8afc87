// Opens a store under its lock, reads and writes its files, and commits changes.
//
// A change makes a draft, writes new data files, and then replaces the manifest in one step. A
// crash before that leaves the old state, and the next change deletes what was written. The draft,
// the files' stamps and the receipt that follows let trust.stet tell such files from saved ones.
import bytes { Anywhere, Bytes }
import file_trees
import io
import ./layout { ChangeId, FileOf, Manifest, checksum }
import ./legacy { is_legacy }
import ./naming { Label, Listing, Mark, data_name, draft_of, manifest_name, origin, receipt_of }
import ./stamp { Stamp, without_stamp }
import ./store_error { StoreError }
import ./trust

const checksum_size = 8
const max_wait = 60s

// Where a change will be made. Its folder is opened once, since the path may come to mean another.
pub type Site { path: Path, folder: io.Folder? }

// An open store. It holds the folder's lock, which readers share and a writer has alone. It has no
// path, so it can't reach any other folder.
pub type Store {
  folder: io.Folder,
  _lock: io.Lock,
  first_new_number: Int,
  change: ChangeId,
  pub manifest: Manifest,
}

// Makes an empty store. One that's already there is kept as it is.
pub fn create(path: Path) {
  io.make_folders(path)
  folder = io.Folder.open_to_edit(path)
  _lock = take_turn(folder, shared: false)
  names = folder.list_names()
  if names.has(manifest_name) {
    // It's saved again because an earlier run may have stopped before it was durable.
    save_manifest(folder, read_manifest(folder))
    return
  }

  // A new store would delete or overwrite the data files of one that has lost its manifest.
  if names.any(name => not file_trees.is_unfinished(name)) { fail StoreError.folder_in_use }
  save_manifest(folder, Manifest {})
}

pub fn open_to_read(path: Path) -> Store { open(open_folder(path, shared: true), shared: true) }

// A folder that can't be opened yet is tried again, and reported, by `change`.
pub fn Site.new(path: Path) -> Site {
  Site { path, folder: (some(open_folder(path, shared: false))) catch _ { none } }
}

// Every change goes through here. Nothing is committed if `work` fails.
pub fn change<R: Owned, E>(take site: Site, work: fn(edit Store) -> R fails E) -> R {
  var store = open_to_change(site)
  found = store.folder.read(manifest_name)
  outcome = work(edit store)
  store.give_up_if_disturbed(found)
  if store.commit() is some(e) {
    Log.line("bestmatch: the change is saved, but unused files are left until the next one: {e}")
  }

  outcome
}

pub fn Store.read<T: Bytes<Anywhere> + Owned>(self, file: FileOf<T>) -> T {
  name = data_name(file.number)
  decode<T>(name, @folder.read(name), file.checksum)
}

// The file only becomes part of the store if it's put in the manifest.
pub fn Store.write<T: Bytes<Anywhere>>(edit self, value: T) -> FileOf<T> {
  claim @manifest.only_wrote_since(old @manifest)
  claim if succeeds {
    old @manifest.next_file_number <= result.number < @manifest.next_file_number
  }

  if not @has_written() {
    @manifest.changes.push(@change)
    @add_mark(:draft, @draft())
  }

  // Someone else's file may have the next name.
  while @folder.exists(data_name(@manifest.next_file_number)) { @manifest.next_file_number += 1 }

  number = @manifest.next_file_number
  var encoded = @stamp(number).encode()
  bytes.encode_to(value, edit encoded)
  @folder.save(data_name(number), encoded)
  @manifest.next_file_number += 1
  FileOf { number, checksum: checksum(encoded) }
}

// Opens the store, refuses it unless it's safe to delete from, and completes the cleanup of an
// earlier change that was interrupted.
fn open_to_change(take site: Site) -> Store {
  Site { path, folder } = take site
  store = open(folder else open_folder(path, shared: false), shared: false)
  listing = Listing.of(store.folder)
  trust.check_before_change(store.folder, listing, store.manifest)

  // These can go before the manifest is durable, and may be what filled the disk.
  store.remove_unsaved_files(listing)

  // The manifest may have been replaced without being made durable. It has to be durable before
  // older files go, and before a retry is refused because its sales are already stored. Any that
  // can't go are tried again, and reported, when the change itself is committed.
  _ = store.commit()
  store
}

fn open_folder(path: Path, shared: Bool) -> io.Folder {
  (if shared {
    io.Folder.open_to_read(path)
  } else {
    io.Folder.open_to_edit(path)
  }) catch io.Error { reason: :missing | :not_folder, .. } {
    fail StoreError.no_store
  }
}

fn open(take folder: io.Folder, shared: Bool) -> Store {
  if not folder.exists(manifest_name) { fail StoreError.no_store }
  lock = take_turn(folder, shared)
  manifest = read_manifest(folder)
  Store {
    folder,
    _lock: lock,
    first_new_number: manifest.next_file_number,
    change: Random.below(Int.max_value()),
    manifest,
  }
}

fn take_turn(folder: io.Folder, shared: Bool) -> io.Lock {
  folder.lock(max_wait, shared) catch io.Error { reason: :busy, .. } { fail StoreError.busy }
}

fn Store.has_written(self) -> Bool { @manifest.next_file_number != @first_new_number }
fn Store.draft(self) -> Label { Label { number: @first_new_number, change: @change } }

fn Store.stamp(self, number: Int) -> Stamp {
  Stamp { number, start: @first_new_number, change: @change }
}

// A restore or a sync tool doesn't wait for the lock, and may have swapped the folder's files.
fn Store.give_up_if_disturbed(self, found_manifest: [u8]) {
  var written = Set<Int>()
  for number in @first_new_number..@manifest.next_file_number {
    invariant every own in written { own >= @first_new_number }

    if origin(@folder, number) == :stamped(@stamp(number)) { written.add(number) }
  }

  listing = Listing.of(@folder)
  has_lost_draft = @has_written() and not listing.drafts.has(@draft())
  is_whole = @manifest.file_numbers().all(number => {
    if number < @first_new_number { listing.data_numbers.has(number) } else { written.has(number) }
  })

  if is_whole and not has_lost_draft and @folder.read(manifest_name) == found_manifest { return }
  for number in written { @withdraw_file(number) }
  @folder.sync()
  @remove_mark(:draft, @draft())
  fail StoreError.disturbed
}

// Once the manifest is saved, a failure to remove the unused files is returned and not raised.
fn Store.commit(self) -> io.Error? {
  // Until the new manifest is durable, a power cut could bring back one that needs the old files.
  claim before io.Folder.remove(_, _) { save_manifest returned _ }
  claim if succeeds { Store.add_mark(_, :receipt, _) returned _ }

  draft: Text? = if @has_written() { Mark.draft.file_name(@draft()) } else { none }
  save_manifest(@folder, @manifest, draft)
  @add_mark(:receipt, receipt_of(@manifest))
  @remove_unused_files() catch e { return e }
  none
}

// Removes the data files of changes that were never saved. They go from the end and before their
// drafts, so that what's left is still recognized if this is interrupted too.
fn Store.remove_unsaved_files(self, listing: Listing) {
  next = @manifest.next_file_number
  for number in reverse next..listing.first_gap(next) { @remove_file(number) }
  for number in listing.data_numbers {
    if number >= next
        and origin(@folder, number) is :stamped(stamp)
        and listing.drafts.has(draft_of(stamp)) {
      @remove_file(number)
    }
  }
}

// Removes the older data files that the saved manifest doesn't need, and then the older marks.
fn Store.remove_unused_files(self) {
  listing = Listing.of(@folder)
  for number in listing.data_numbers.difference(@manifest.file_numbers()) {
    if @manifest.has_issued(number) { @remove_file(number) }
  }

  legacy.sync_before_receipts_go(@folder, @manifest)
  for label in listing.drafts { @remove_mark(:draft, label) }
  for label in listing.receipts {
    if label != receipt_of(@manifest) { @remove_mark(:receipt, label) }
  }

  @folder.sync()
}

fn Store.remove_file(self, number: Int) {
  if origin(@folder, number) != :stranger { @folder.remove(data_name(number), durable: false) }
}

// Removes a file that this change wrote, before it's saved.
fn Store.withdraw_file(self, number: Int) { @folder.remove(data_name(number), durable: false) }

fn Store.add_mark(self, mark: Mark, label: Label) {
  // A draft will become the manifest, so it's given that file's permissions.
  name = mark.file_name(label)
  if not @folder.exists(name) { _ = @folder.create_new(name, replacing: manifest_name) }

  @folder.sync()
}

fn Store.remove_mark(self, mark: Mark, label: Label) {
  @folder.remove(mark.file_name(label), durable: false)
}

fn save_manifest(folder: io.Folder, manifest: Manifest, draft: Text? = none) {
  encoded = bytes.encode(manifest)
  name = draft else manifest_name
  folder.save(name, concat([checksum(encoded).le_bytes(), encoded]))
  if draft is not none { folder.rename(name, manifest_name) }
}

// Fails if the manifest is damaged, is another store's, or is older than a change that was saved in
// the folder.
fn read_manifest(folder: io.Folder) -> Manifest {
  saved = folder.read(manifest_name)
  expected = saved.le64(0) else fail StoreError.damaged(manifest_name)
  manifest = decode<Manifest>(manifest_name, saved[checksum_size..], expected)
  listing = Listing.of(folder)
  if is_legacy(manifest) {
    legacy.check_manifest(folder, listing, manifest)
  } else {
    trust.check_manifest(folder, listing, manifest)
  }

  manifest
}

fn decode<T: Bytes<Anywhere> + Owned>(name: Str, encoded: [u8], expected: u64) -> T {
  if encoded.is_empty() or checksum(encoded) != expected { fail StoreError.damaged(name) }
  bytes.try_decode<T>(without_stamp(encoded)) else fail StoreError.unreadable(name)
}
