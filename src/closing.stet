// Works out a store's next statement, one segment at a time.
import ./layout { LineFile, Part, Segment, SettledFile, Statement }
import ./scope { Day }
import ./statements { Figures, Held, Line, Payments, Period, Settlement, settle }
import ./store { Store }

// No statement can be reopened, so a mistaken date would be there for good.
pub type BadDate = already_closed(number: Int, through: Day) | after_today(Day)

// Adds the next statement.
pub fn close(edit store: Store, through: Day, today: Day) -> Statement {
  claim if succeeds {
    store.manifest.statements == old store.manifest.statements + [result]
      and store.manifest.batches == old store.manifest.batches
      and store.manifest.rates == old store.manifest.rates
      and store.manifest.next_file_number > old store.manifest.next_file_number
  }

  claim if succeeds and (old store.manifest).is_numbered() { store.manifest.is_numbered() }
  claim if succeeds {
    result.number == store.manifest.statements.size and result.through == through
  }

  claim (fails BadDate(_)) == (through > today or (old store.manifest).is_closed(through))

  if through > today { fail BadDate.after_today(today) }
  closing = Closing(store, through)
  var parts = List<Part>(), figures = Figures {}, held = Held {}, settled = SettledFile {}
  for position, segment in closing.segments {
    invariant store.manifest.only_wrote_since(old store.manifest)
    invariant every part in parts { part.file.number < store.manifest.next_file_number }

    settlement = closing.settle(store, position)
    figures.add(settlement.lines)
    held.add(settlement.held)
    if not settlement.has_later_sales { settled.entry_files.add(segment.file.number) }
    if not settlement.lines.is_empty() {
      file = store.write(LineFile { lines: take settlement.lines })
      parts.push(Part { position, batch_number: closing.batch_numbers[position], file })
    }
  }

  number = store.manifest.statements.size + 1
  statement = Statement { number, through, figures, held, parts, settled: store.write(settled) }
  store.manifest.statements.push(statement)
  statement
}

// What's needed to work out the next statement.
pub type Closing {
  period: Period,
  segments: List<Segment>,
  batch_numbers: List<Int>,
  earlier_parts: Map<Int, List<Part>>,
  settled: SettledFile,
}

pub fn Closing.new(store: Store, through: Day) -> Closing {
  previous = store.manifest.statements.last()
  if previous is some(last) and through <= last.through {
    fail BadDate.already_closed(last.number, last.through)
  }

  Closing {
    period: Period { previous: previous?.through, through },
    segments: store.manifest.segments(),
    batch_numbers: store.manifest.batches.flat_map(batch => batch.segments.map(_ => batch.number)),
    earlier_parts: store.manifest.parts_by_position(),
    settled: if previous is some(last) { store.read(last.settled) } else { SettledFile {} },
  }
}

// Visits each line that `close` would save, with its batch number.
pub fn Closing.each_line<E>(self, store: Store, visit: fn(Int, Line) fails E) {
  for position, batch_number in @batch_numbers {
    for line in @settle(store, position).lines { visit(batch_number, line) }
  }
}

fn Closing.settle(self, store: Store, position: Int) -> Settlement {
  segment = @segments[position]
  if @settled.entry_files.has(segment.file.number) {
    tally = segment.tally
    held = Held { unmatched: tally.unmatched.count, ambiguous: tally.ambiguous.count }
    return Settlement { lines: [], held, has_later_sales: false }
  }

  var earlier = Payments {}
  for part in @earlier_parts.get(position) else [] {
    for line in store.read(part.file).lines { earlier.add(line) }
  }

  settle(store.read(segment.file).entries, earlier, @period)
}
