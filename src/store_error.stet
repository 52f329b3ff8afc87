// Why a store can't be opened, read or changed.
pub type StoreError =
  | no_store                    // The folder has no manifest.
  | folder_in_use               // A new store's folder isn't empty.
  | busy                        // Another command has had the lock for too long.
  | disturbed                   // The folder's files were swapped during a change.
  | outdated(later_file: Text)  // A change was saved after the manifest that's there.
  | foreign(unfit_file: Text)   // The manifest is another store's, or a changed copy's.
  | missing(file: Text)         // A file that the manifest needs is gone.
  | damaged(file: Text)         // A file doesn't match its checksum.
  | unreadable(file: Text)      // A file matches its checksum, but can't be decoded.
