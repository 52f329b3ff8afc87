// Checks a whole store against its own sales, rates and statements.
import ./decision { decide }
import ./engine { stored_rates }
import ./layout { Batch, IdFile, Segment, Statement, SummaryFile }
import ./plan { Plan }
import ./positions { ClosedPart, parts_by_position, slots_of }
import ./rates { are_in_order }
import ./sales { Tally }
import ./statements { Figures, Line, Payments }
import ./store { Store }
import ./summary { Summary }

pub data Inconsistent { batch_number: Int, problem: Text }
pub data WrongStatement { number: Int, problem: Text }

// Reads every file, decides every sale afresh with no reuse, and returns the number of sales.
pub fn verify(store: Store) -> Int {
  plan = Plan(stored_rates(store))
  var seen = Set<Text>()
  for batch in store.manifest.batches { verify_batch(store, batch, plan, edit seen) }
  verify_statements(store)
  seen.size
}

fn verify_batch(store: Store, batch: Batch, plan: Plan, edit seen: Set<Text>) {
  proved require are_in_order(plan.rates)

  var ids = IdFile {}, summaries = SummaryFile {}
  for segment in batch.segments {
    entries = store.read(segment.file).entries
    for entry in entries {
      id = entry.sale.id
      if seen.has(id) { fail fault(batch, "sale \"{id}\" is stored twice") }
      seen.add(id)
      if entry.decision != decide(plan, entry.sale.facts) {
        fail fault(batch, "sale \"{id}\" isn't priced by the current rates")
      }
    }

    if segment.tally != Tally.of(entries) { fail fault(batch, "its totals don't match its sales") }
    ids.by_segment.push(entries.map(entry => entry.sale.id))
    summaries.by_segment.push(Summary.of(entries.map(entry => entry.sale)))
  }

  if store.read(batch.ids) != ids or store.read(batch.summaries) != summaries {
    fail fault(batch, "its indexes don't match its sales")
  }
}

fn fault(batch: Batch, problem: Str) -> Inconsistent {
  Inconsistent { batch_number: batch.number, problem }
}

// What's been found in one statement's lines.
data Recount { figures: Figures = Figures {}, unpriced_count: Int = 0 }

// Takes one segment at a time through all the statements, so that only its payments are in memory.
fn verify_statements(store: Store) {
  (closed, slots) = (store.manifest.statements, slots_of(store.manifest))
  var recounts = Map.of(closed, statement => (statement.number, Recount {}))
  for position, history in parts_by_position(store.manifest) {
    stored = slots[position].segment.map(segment => stored_ids(store, segment))
    var earlier = Payments {}
    for ClosedPart { statement_number: number, part } in history {
      lines = store.read(part.file).lines
      for line in lines {
        verify_line(number, line, stored, earlier)
        earlier.add(line)
      }

      edit recount = recounts[number]
      recount.figures.add(lines)
      recount.unpriced_count += lines.count(line => line.offer is none)
    }

    if stored is none and earlier.any_paid() is some(id) {
      number = history[history.size - 1].statement_number
      fail WrongStatement { number, problem: "sale \"{id}\" was removed, but is still paid" }
    }
  }

  for statement in closed {
    verify_figures(statement, recounts[statement.number])
    _ = store.read(statement.settled)
  }
}

fn stored_ids(store: Store, segment: Segment) -> Set<Text> {
  Set.of(store.read(segment.file).entries.map(entry => entry.sale.id))
}

// `stored` is none if the line's segment has been removed.
fn verify_line(number: Int, line: Line, stored: Set<Text>?, earlier: Payments) {
  id = line.sale.id
  if stored is some(ids) and not ids.has(id) {
    fail WrongStatement { number, problem: "sale \"{id}\" isn't stored where it says" }
  }

  paid = earlier.by_sale.get(id)
  if line.paid != (paid else 0) or (line.kind == :adjusted) != (paid is not none) {
    fail WrongStatement { number, problem: "sale \"{id}\" doesn't fit the earlier statements" }
  }
}

fn verify_figures(statement: Statement, recount: Recount) {
  // A held sale may have no line, so the lines only show the least that can have been held.
  held_count = statement.held.unmatched + statement.held.ambiguous
  if statement.figures != recount.figures or held_count < recount.unpriced_count {
    fail WrongStatement { number: statement.number, problem: "its figures don't fit its lines" }
  }
}
