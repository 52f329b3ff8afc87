// Takes a batch's sales out of a store.
import ./closing { read_payments }
import ./layout { Batch, IdFile, SummaryFile }
import ./queries { find_batch }
import ./sales { Tally }
import ./store { Store }

pub data AlreadyPaid { sale_id: Text, batch_number: Int }
pub data BatchRemoved { before: Tally, after: Tally }

// Leaves the batch as if its file had held no sales.
pub fn remove_batch(edit store: Store, number: Int) -> BatchRemoved {
  at = find_batch(store, number)
  refuse_paid_sales(store, at)
  before = store.manifest.tally()
  (ids, summaries) = (store.write(IdFile {}), store.write(SummaryFile {}))
  edit batch = store.manifest.batches[at]
  batch = Batch { ..batch, segments: [], ids, summaries, removed_segment_count: batch.slots().size }
  BatchRemoved { before, after: store.manifest.tally() }
}

// No statement could take back a removed sale's payment, and its corrected row would be paid again.
fn refuse_paid_sales(store: Store, at: Int) {
  batch = store.manifest.batches[at]
  first = store.manifest.batches[..at].sum(earlier => earlier.slots().size)
  parts = store.manifest.parts_by_position()
  for position in first..first + batch.slots().size {
    if read_payments(store, parts.get(position) else []).any_paid() is some(sale_id) {
      fail AlreadyPaid { sale_id, batch_number: batch.number }
    }
  }
}
