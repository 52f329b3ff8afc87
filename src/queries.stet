// Questions about the stored sales and statements. Each reads one segment at a time.
import ./decision { Match, Outcome }
import ./layout { Statement }
import ./money { Total }
import ./positions { ClosedPart }
import ./proofs/sound { Contents, files_hold }
import ./sales { Entry }
import ./statements { Line, Payments }
import ./store { Store }

pub data Filter { outcome: Outcome? = none, batch_number: Int? = none }
pub data UnknownBatch { number: Int }

pub fn each_entry<E>(store: Store, filter: Filter, visit: fn(Int, Entry) fails E) {
  for batch in store.manifest.batches {
    if filter.batch_number is some(wanted) and batch.number != wanted { continue }
    for segment in batch.segments {
      if filter.outcome is some(wanted) and segment.tally.part(wanted).count == 0 { continue }
      for entry in store.read(segment.file).entries {
        if filter.outcome is some(wanted) and entry.decision.outcome() != wanted { continue }
        visit(batch.number, entry)
      }
    }
  }
}

pub fn Filter.check(self, store: Store) {
  if @batch_number is some(number) { _ = find_batch(store, number) }
}

// Returns the batch's index in the manifest.
pub fn find_batch(store: Store, number: Int) -> Int {
  store.manifest.batches.find_where(batch => batch.number == number)
    else fail UnknownBatch { number }
}

pub data UnknownSale { id: Text }

// Returns the sale's batch number and its entry.
pub fn find_sale(store: Store, id: Str) -> (Int, Entry) {
  for batch in store.manifest.batches {
    at = store.read(batch.ids).by_segment.find_where(ids => ids.has(id)) else continue
    entries = store.read(batch.segments[at].file).entries
    entry = entries.first_where(each => each.sale.id == id)
      else panic("a segment has the sales that its ids list")
    return (batch.number, entry)
  }

  fail UnknownSale { id }
}

// Some tied rates that disagree, and the sales that they hold up.
pub data Conflict { tie: Match, example_id: Text, sale_count: Int = 0, amount: Total = 0 }

// Those that hold up the most sales come first.
pub fn conflicts(store: Store) -> List<Conflict> {
  var found = Map<Match, Conflict>()
  each_entry(store, Filter { outcome: :ambiguous }, (_, entry) => {
    :ambiguous(tie) = entry.decision else panic("only ambiguous sales were asked for")
    edit conflict = found.get_or_insert_by(tie, () => Conflict { tie, example_id: entry.sale.id })
    conflict.sale_count += 1
    conflict.amount += entry.sale.amount.units
  })

  found.values().sorted_by(conflict => -conflict.sale_count)
}

pub data UnknownStatement { number: Int }

pub fn find_statement(store: Store, number: Int) -> Statement {
  store.manifest.statements.first_where(statement => statement.number == number)
    else fail UnknownStatement { number }
}

// Visits each line with its batch number, in the report's order.
pub fn each_line<E>(store: Store, statement: Statement, visit: fn(Int, Line) fails E) {
  for part in statement.parts {
    for line in store.read(part.file).lines { visit(part.batch_number, line) }
  }
}

// What the lines in these parts have given each of their sales.
pub fn read_payments(store: Store, history: [ClosedPart]) -> Payments {
  spec parts = history.map(closed => closed.part)
  claim every disk: Contents {
    if succeeds and files_hold(disk) { result.is_of(disk.lines_in(parts)) }
  }

  var payments = Payments {}
  for at, closed in history {
    invariant every disk: Contents {
      if files_hold(disk) { payments.is_of(disk.lines_in(parts[..at])) }
    }

    lines = store.read(closed.part.file).lines
    for done, line in lines {
      invariant every disk: Contents {
        if files_hold(disk) { payments.is_of(disk.lines_in(parts[..at]) + lines[..done]) }
      }

      payments.add(line)
    }
  }

  payments
}
