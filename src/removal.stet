// Takes a batch's sales out of a store.
import ./layout { Batch, IdFile, SummaryFile }
import ./queries { find_batch }
import ./sales { Tally }
import ./store { Store }

pub data BatchRemoved { before: Tally, after: Tally }

// Leaves the batch as if its file had held no sales.
pub fn remove_batch(edit store: Store, number: Int) -> BatchRemoved {
  at = find_batch(store, number)
  before = store.manifest.tally()
  (ids, summaries) = (store.write(IdFile {}), store.write(SummaryFile {}))
  store.manifest.batches[at] = Batch { ..store.manifest.batches[at], segments: [], ids, summaries }
  BatchRemoved { before, after: store.manifest.tally() }
}
