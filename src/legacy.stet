// Judges the folder of a store that an earlier version wrote, until its first change by this one.
//
// Those versions gave their changes no ids, and their files no stamps. The later ones left drafts
// and receipts that have only a number, and the earliest left no marks at all. So the checks of
// trust.stet would miss some wrong manifests, which are found here from the files themselves.
import bytes
import io
import ./layout { FileKind, Manifest, SummaryFile }
import ./naming { Label, Listing, data_name, origin, receipt_of }
import ./store_error { StoreError }
import ./trust

// Whether this version has yet to save a change in the store. That's also true of a new store,
// which can't be told from one that an earlier version made.
pub fn is_legacy(manifest: Manifest) -> Bool { manifest.changes.is_empty() }

// Takes the place of `trust.check_manifest`, and follows each of its checks with one more.
pub fn check_manifest(folder: io.Folder, listing: Listing, manifest: Manifest) {
  unstamped = trust.refuse_outdated(folder, listing, manifest)
  refuse_saved_files(folder, listing, manifest.next_file_number, unstamped)
  trust.refuse_foreign(folder, listing, manifest)
  refuse_unexplained_files(folder, listing, manifest)
}

// The manifest hasn't reached the `unstamped` files, which are numbered from `next` on. They may be
// a killed command's, which is harmless, or a saved change's, which means that it's outdated.
fn refuse_saved_files(
  folder: io.Folder,
  listing: Listing,
  next: Int,
  unstamped: Map<Int, FileKind>,
) {
  if not unstamped.any((number, kind) => may_show_saved_change(folder, number, kind, next)) {
    return
  }

  // Files before the first gap are those of the change that followed this manifest, and its draft
  // is gone if it was saved. Files past the gap may be an older killed command's. A saved change
  // could have left them too, but would be known by its receipt, unless its version left none.
  gap = listing.first_gap(next)
  has_draft = listing.drafts.has(Label { number: next })
  for number, _ in unstamped {
    may_be_saved = if number < gap { not has_draft } else { listing.receipts.is_empty() }
    if may_be_saved { fail StoreError.outdated(data_name(number)) }
  }
}

// Whether an unstamped file may show a finished change that began at `next` or later. Every change
// has a file of rates, of what's settled, or of summaries.
fn may_show_saved_change(folder: io.Folder, number: Int, kind: FileKind, next: Int) -> Bool {
  match kind {
    :rates | :settled => true
    :entries | :lines => false
    :index => {
      // A batch writes its segments, then its ids and then its summaries, which say where it began.
      summaries = bytes.try_decode<SummaryFile>(folder.read(data_name(number))) else return false
      number - 1 - summaries.by_segment.size >= next
    }
  }
}

// Two stores can have the same unstamped files, so a manifest may fit those that it names and still
// be foreign. But a change removes the files that it has replaced before it removes the previous
// receipt. So once that receipt is gone, an unused file shows that another manifest belongs here.
fn refuse_unexplained_files(folder: io.Folder, listing: Listing, manifest: Manifest) {
  if listing.receipts.any(label => label != receipt_of(manifest)) { return }
  for number in listing.data_numbers.difference(manifest.file_numbers()) {
    if manifest.has_issued(number) and origin(folder, number) != :stranger {
      fail StoreError.foreign(data_name(number))
    }
  }
}

// If a power cut kept the unused files but lost that receipt, the check above would refuse the
// store. So their removal is made durable first.
pub fn sync_before_receipts_go(folder: io.Folder, manifest: Manifest) {
  if is_legacy(manifest) { folder.sync() }
}
