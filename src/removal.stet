// Takes a batch's sales out of a store.
import ./layout { Batch, IdFile, SummaryFile }
import ./positions { parts_by_position, slots_of }
import ./proofs/reconciled {
  all_parts, emptied_batch_stays_reconciled, is_reconciled, is_unpaid, lines_at,
}
import ./proofs/sound { Contents, emptied_batch_stays_sound, files_hold, is_removed }
import ./queries { UnknownBatch, find_batch, read_payments }
import ./sales { Tally }
import ./statements { come_to_nothing, given }
import ./store { Store }

pub data AlreadyPaid { sale_id: Text, batch_number: Int }
pub data BatchRemoved { before: Tally, after: Tally }

// Leaves the batch as if its file had held no sales.
pub fn remove_batch(edit store: Store, number: Int) -> BatchRemoved {
  claim if succeeds {
    is_removed(number, old store.manifest, store.manifest)
      and store.manifest.next_file_number > old store.manifest.next_file_number
  }

  claim if succeeds and (old store.manifest).is_numbered() { store.manifest.is_numbered() }
  claim (fails UnknownBatch(_))
    == not (old store.manifest).batches.any(batch => batch.number == number)

  claim every disk: Contents {
    if succeeds and files_hold(disk) and disk.is_sound(old store.manifest) {
      disk.is_sound(store.manifest)
    }
  }

  claim every disk: Contents {
    if succeeds and files_hold(disk) and is_reconciled(disk, old store.manifest) {
      is_reconciled(disk, store.manifest)
    }
  }

  spec had = old store.manifest
  at = find_batch(store, number)
  refuse_paid_sales(store, at)
  before = store.manifest.tally()
  (ids, summaries) = (store.write(IdFile {}), store.write(SummaryFile {}))
  edit batch = store.manifest.batches[at]
  removed_segment_count = batch.removed_segment_count + batch.segments.size
  batch = Batch { ..batch, segments: [], ids, summaries, removed_segment_count }
  prove every disk: Contents {
    if files_hold(disk) and disk.is_sound(had) { disk.is_sound(store.manifest) }
  } by {
    emptied_batch_stays_sound(disk, had, store.manifest, at)
  }

  prove every disk: Contents {
    if files_hold(disk) and is_reconciled(disk, had) { is_reconciled(disk, store.manifest) }
  } by {
    emptied_batch_stays_reconciled(disk, had, store.manifest, at)
  }

  BatchRemoved { before, after: store.manifest.tally() }
}

// No statement could take back a removed sale's payment, and its corrected row would be paid again.
fn refuse_paid_sales(store: Store, at: Int) {
  proved require 0 <= at < store.manifest.batches.size
  claim every disk: Contents {
    if succeeds and files_hold(disk) { is_unpaid(disk, store.manifest, at) }
  }

  claim every disk: Contents {
    if fails AlreadyPaid(_) and files_hold(disk) { not is_unpaid(disk, store.manifest, at) }
  }

  parts = parts_by_position(store.manifest)
  slots = slots_of(store.manifest)
  for position, slot in slots {
    invariant every disk: Contents {
      if files_hold(disk) {
        every done in 0..position {
          slots[done].batch_index != at
            or come_to_nothing(lines_at(disk, all_parts(store.manifest), done))
        }
      }
    }

    if slot.batch_index != at { continue }
    own = parts.get(position) else []
    payments = read_payments(store, own)
    prove every disk: Contents {
      if files_hold(disk) {
        payments.is_of(lines_at(disk, all_parts(store.manifest), position))
      }
    } by {
      prove identical(
        own.map(closed => closed.part),
        all_parts(store.manifest).filter(part => part.position == position),
      )
    }

    if payments.any_paid() is some(sale_id) {
      prove every disk: Contents {
        if files_hold(disk) {
          given(lines_at(disk, all_parts(store.manifest), position), sale_id) != 0
        }
      }

      fail AlreadyPaid { sale_id, batch_number: slot.batch_number }
    }
  }
}
