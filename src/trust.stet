// Judges whether a manifest is its folder's own, and the newest. Nothing here alters the folder.
//
// A sync tool or a partial restore may put in an old manifest, or another store's. A command that
// believed it would show the wrong figures, and delete saved files as unused. The evidence against
// one is the receipts in the folder, and the stamps on the data files.
//
// legacy.stet adds what's needed for a store that an earlier version wrote.
import io
import ./layout { FileKind, Manifest, checksum }
import ./naming { Listing, Mark, data_name, draft_of, origin, receipt_of }
import ./store_error { StoreError }

// How many of the newest files every command compares with a manifest that isn't vouched for.
pub const sampled_file_count = 32

// What every command checks when it opens the store.
pub fn check_manifest(folder: io.Folder, listing: Listing, manifest: Manifest) {
  _ = refuse_outdated(folder, listing, manifest)
  refuse_foreign(folder, listing, manifest)
}

// What a change checks as well, since it deletes the files that the manifest doesn't name.
pub fn check_before_change(folder: io.Folder, listing: Listing, manifest: Manifest) {
  // With a file missing, the manifest may be an old copy, and the unnamed files the only good data.
  if listing.first_missing(manifest) is some(name) { fail StoreError.missing(name) }

  // A sample isn't enough to delete files on.
  if not is_vouched_for(listing, manifest) { refuse_unfit_files(folder, manifest.checksums()) }
}

// Fails if a change was saved in the folder after this manifest. Returns the kind of each later
// file that it couldn't judge, because that has no stamp.
pub fn refuse_outdated(
  folder: io.Folder,
  listing: Listing,
  manifest: Manifest,
) -> Map<Int, FileKind> {
  next = manifest.next_file_number
  for label in listing.receipts {
    if label.number > next { fail StoreError.outdated(Mark.receipt.file_name(label)) }
  }

  // A change that stopped just after it was saved has no receipt, so its files have to show it. A
  // file's change wasn't saved if its draft is still there. And one that began before this manifest
  // can't have been saved after it, though a backup may still have its files.
  var unstamped = Map<Int, FileKind>()
  for number in listing.data_numbers {
    if number < next { continue }
    match origin(folder, number) {
      :stamped(stamp) => if stamp.start >= next and not listing.drafts.has(draft_of(stamp)) {
        fail StoreError.outdated(data_name(number))
      }
      :unstamped(kind) => unstamped[number] = kind
      :stranger => {}
    }
  }

  unstamped
}

// Fails if the manifest is another store's, or that of a copy which was changed separately.
pub fn refuse_foreign(folder: io.Folder, listing: Listing, manifest: Manifest) {
  for label in listing.receipts {
    if label.change is some(id) and not manifest.changes.has(id) {
      fail StoreError.foreign(Mark.receipt.file_name(label))
    }
  }

  if is_vouched_for(listing, manifest) { return }

  // Its change may have stopped before leaving a receipt, so it's judged by the files it names.
  if listing.first_missing(manifest) is some(name) { fail StoreError.foreign(name) }
  refuse_unfit_files(folder, manifest.checksums().last_items(sampled_file_count))
}

// Whether a receipt shows that the manifest was saved in this folder. It has to name a change,
// since any store may have reached the same number.
fn is_vouched_for(listing: Listing, manifest: Manifest) -> Bool {
  receipt = receipt_of(manifest)
  receipt.change is not none and listing.receipts.has(receipt)
}

fn refuse_unfit_files(folder: io.Folder, checksums: [(Int, u64)]) {
  for (number, expected) in checksums {
    name = data_name(number)
    if checksum(folder.read(name)) != expected { fail StoreError.foreign(name) }
  }
}
