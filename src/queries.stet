// Questions about the stored sales. Each reads one segment at a time.
import ./decision { Outcome }
import ./sales { Entry }
import ./store { Store }

pub data Filter { outcome: Outcome? = none, batch_number: Int? = none }
pub data UnknownBatch { number: Int }

pub fn each_entry<E>(store: Store, filter: Filter, visit: fn(Int, Entry) fails E) {
  for batch in store.manifest.batches {
    if filter.batch_number is some(wanted) and batch.number != wanted { continue }
    for segment in batch.segments {
      if filter.outcome is some(wanted) and segment.tally.part(wanted).count == 0 { continue }
      for entry in store.read(segment.file).entries {
        if filter.outcome is some(wanted) and entry.decision.outcome() != wanted { continue }
        visit(batch.number, entry)
      }
    }
  }
}

pub fn Filter.check(self, store: Store) {
  if @batch_number is some(number)
      and not store.manifest.batches.any(batch => batch.number == number) {
    fail UnknownBatch { number }
  }
}
