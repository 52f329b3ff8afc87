// Checks a whole store against its own sales and rates.
import ./decision { decide }
import ./engine { stored_rates }
import ./layout { Batch, IdFile, SummaryFile }
import ./plan { Plan }
import ./rates { are_in_order }
import ./sales { Tally }
import ./store { Store }
import ./summary { Summary }

pub data Inconsistent { batch_number: Int, problem: Text }

// Reads every file, decides every sale afresh with no reuse, and returns the number of sales.
pub fn verify(store: Store) -> Int {
  plan = Plan(stored_rates(store))
  var seen = Set<Text>()
  for batch in store.manifest.batches { verify_batch(store, batch, plan, edit seen) }
  seen.size
}

fn verify_batch(store: Store, batch: Batch, plan: Plan, edit seen: Set<Text>) {
  proved require are_in_order(plan.rates)

  var ids = IdFile {}, summaries = SummaryFile {}
  for segment in batch.segments {
    entries = store.read(segment.file).entries
    for entry in entries {
      id = entry.sale.id
      if seen.has(id) { fail fault(batch, "sale \"{id}\" is stored twice") }
      seen.add(id)
      if entry.decision != decide(plan, entry.sale.facts) {
        fail fault(batch, "sale \"{id}\" isn't priced by the current rates")
      }
    }

    if segment.tally != Tally.of(entries) { fail fault(batch, "its totals don't match its sales") }
    ids.by_segment.push(entries.map(entry => entry.sale.id))
    summaries.by_segment.push(Summary.of(entries.map(entry => entry.sale)))
  }

  if store.read(batch.ids) != ids or store.read(batch.summaries) != summaries {
    fail fault(batch, "its indexes don't match its sales")
  }
}

fn fault(batch: Batch, problem: Str) -> Inconsistent {
  Inconsistent { batch_number: batch.number, problem }
}
