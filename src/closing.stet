// Works out a store's next statement, one segment at a time.
part proofs/closing

import ./layout { LineFile, Manifest, Part, Segment, SettledFile, Statement }
import ./positions { ClosedPart, Slot, parts_by_position, slots_of }
import ./proofs/reconciled {
  kept_lines, all_parts, all_slots, are_considered, is_filed, is_next, is_paid_through,
  is_reconciled, next_period, next_statement_reconciles, own_parts_suffice,
}
import ./proofs/sound { Contents, files_hold }
import ./queries { read_payments }
import ./scope { Day }
import ./statements {
  Figures, Held, History, Line, Period, Settlement, are_due, due_lines_are_of_considered_sales,
  settle,
}
import ./store { Store }

// No statement can be reopened, so a mistaken date would be there for good.
pub type BadDate = already_closed(number: Int, through: Day) | after_today(Day)

// What the claims here suppose of the store as it was opened.
spec fn is_trusted(disk: Contents, manifest: Manifest) -> Bool {
  files_hold(disk) and disk.is_sound(manifest) and is_reconciled(disk, manifest)
}

// Adds the next statement.
pub fn close(edit store: Store, through: Day, today: Day) -> Statement {
  claim if succeeds {
    store.manifest.statements == old store.manifest.statements + [result]
      and store.manifest.batches == old store.manifest.batches
      and store.manifest.rates == old store.manifest.rates
      and store.manifest.next_file_number > old store.manifest.next_file_number
  }

  claim if succeeds and (old store.manifest).is_numbered() { store.manifest.is_numbered() }
  claim if succeeds {
    result.number == store.manifest.statements.size and result.through == through
  }

  claim (fails BadDate(_)) == (through > today or (old store.manifest).is_closed(through))
  claim every disk: Contents {
    if succeeds and is_trusted(disk, old store.manifest) {
      is_next(disk, old store.manifest, result)
        and is_reconciled(disk, store.manifest)
        and is_paid_through(disk, store.manifest, through)
    }
  }

  spec had = old store.manifest
  if through > today { fail BadDate.after_today(today) }
  closing = Closing(store, through)
  var progress = Progress {}
  for position in 0..closing.slots.size {
    invariant store.manifest.only_wrote_since(had)
    invariant progress.is_below(store.manifest.next_file_number)
    invariant every disk: Contents {
      if is_trusted(disk, had) {
        progress.is_of(disk, closing, kept_lines(disk, had), position)
      }
    }

    settlement = closing.settle(store, position)
    prove every disk: Contents {
      if is_trusted(disk, had) {
        settlement.is_of(
          disk.entries_at(closing.slots[position].segment),
          kept_lines(disk, had),
          closing.period,
        )
      }
    }

    progress.add(edit store, closing, position, settlement)
  }

  statement = Statement {
    number: store.manifest.statements.size + 1,
    through,
    figures: progress.figures,
    held: progress.held,
    parts: progress.parts,
    settled: store.write(progress.settled),
  }

  store.manifest.statements.push(statement)
  prove every disk: Contents {
    if is_trusted(disk, had) {
      is_next(disk, had, statement)
        and is_reconciled(disk, store.manifest)
        and is_paid_through(disk, store.manifest, through)
    }
  } by {
    reconciled.slots_flatten(disk, had.batches)
    reconciled.slots_hold_the_segments(had.batches)
    next_statement_reconciles(disk, had, store.manifest, statement)
  }

  statement
}

// A statement, as far as it's been written.
data Progress {
  parts: List<Part> = [],
  figures: Figures = Figures {},
  held: Held = Held {},
  settled: SettledFile = SettledFile {},
}

spec fn Progress.is_below(self, limit: Int) -> Bool {
  every part in @parts { part.file.number < limit }
}

// Whether it's right for the first `count` segments.
spec fn Progress.is_of(
  self,
  disk: Contents,
  closing: Closing,
  earlier: [Line],
  count: Int,
) -> Bool {
  if not 0 <= count <= closing.slots.size { return false }
  (lines, done) = (disk.lines_in(@parts), disk.entries_in_slots(closing.segments()[..count]))
  through = closing.period.through
  are_due(lines, done, earlier, closing.period)
    and @figures.is_of(lines)
    and @held.is_of(done, through)
    and (every part in @parts { is_filed(disk, part, closing.segments(), through) })
    and every segment: Segment {
      if @settled.entry_files.has(segment.file.number) {
        are_considered(disk.entries(segment), done, through)
          and any slot in closing.segments() { slot?.file.number == segment.file.number }
      }
    }
}

fn Progress.add(
  edit self,
  edit store: Store,
  closing: Closing,
  position: Int,
  take settlement: Settlement,
) {
  claim store.manifest.only_wrote_since(old store.manifest)
  claim if (old self).is_below(old store.manifest.next_file_number) {
    @is_below(store.manifest.next_file_number)
  }

  claim every disk: Contents {
    earlier = kept_lines(disk, old store.manifest)
    if succeeds
        and files_hold(disk)
        and (old self).is_of(disk, closing, earlier, position)
        and (old settlement).is_of(
          disk.entries_at(closing.slots[position].segment),
          earlier,
          closing.period,
        ) {
      @is_of(disk, closing, earlier, position + 1)
    }
  } by {
    progress_advances(
      disk,
      closing,
      kept_lines(disk, old store.manifest),
      position,
      old settlement,
      old self,
      self,
    )
  }

  @figures.add(settlement.lines)
  @held.add(settlement.held)
  slot = closing.slots[position]
  if slot.segment is some(segment) and not settlement.has_later_sales {
    @settled.entry_files.add(segment.file.number)
  }

  if not settlement.lines.is_empty() {
    file = store.write(LineFile { lines: settlement.lines })
    @parts.push(Part { position, batch_number: slot.batch_number, file })
  }
}

// What's needed to work out the next statement.
pub type Closing {
  period: Period,
  slots: List<Slot>,
  earlier_parts: Map<Int, List<ClosedPart>>,
  settled: SettledFile,
}

spec fn Closing.segments(self) -> [Segment?] { @slots.map(slot => slot.segment) }

spec fn Closing.is_for(self, disk: Contents, manifest: Manifest) -> Bool {
  @period == next_period(manifest, @period.through)
    and not manifest.is_closed(@period.through)
    and @segments() == all_slots(manifest)
    and (every position: Int {
      (@earlier_parts.get(position) else []).map(closed => closed.part)
        == all_parts(manifest).filter(part => part.position == position)
    })
    and every segment: Segment {
      if @settled.entry_files.has(segment.file.number) {
        manifest.statements.last() is some(last) and disk.is_settled(last, segment)
      }
    }
}

pub fn Closing.new(store: Store, through: Day) -> Closing {
  claim (fails BadDate(_)) == store.manifest.is_closed(through)
  claim if succeeds { result.period.through == through }
  claim every disk: Contents {
    if succeeds and files_hold(disk) { result.is_for(disk, store.manifest) }
  }

  previous = store.manifest.statements.last()
  if previous is some(last) and through <= last.through {
    fail BadDate.already_closed(last.number, last.through)
  }

  Closing {
    period: Period { previous: previous?.through, through },
    slots: slots_of(store.manifest),
    earlier_parts: parts_by_position(store.manifest),
    settled: if previous is some(last) { store.read(last.settled) } else { SettledFile {} },
  }
}

// Visits each line that `close` would save, with its batch number.
pub fn Closing.each_line<E>(self, store: Store, visit: fn(Int, Line) fails E) {
  for position, slot in @slots {
    for line in @settle(store, position).lines { visit(slot.batch_number, line) }
  }
}

fn Closing.settle(self, store: Store, position: Int) -> Settlement {
  claim every disk: Contents {
    if succeeds and is_trusted(disk, store.manifest) and @is_for(disk, store.manifest) {
      result.is_of(
        disk.entries_at(@slots[position].segment),
        kept_lines(disk, store.manifest),
        @period,
      )
    }
  }

  segment = @slots[position].segment
    else return Settlement { lines: [], held: Held {}, has_later_sales: false }
  if @settled.entry_files.has(segment.file.number) {
    tally = segment.tally
    held = Held { unmatched: tally.unmatched.count, ambiguous: tally.ambiguous.count }
    nothing_due = Settlement { lines: [], held, has_later_sales: false }
    prove every disk: Contents {
      if is_trusted(disk, store.manifest) and @is_for(disk, store.manifest) {
        nothing_due.is_of(disk.entries(segment), kept_lines(disk, store.manifest), @period)
      }
    } by {
      reconciled.settled_segment_is_owed_nothing(disk, store.manifest, position, segment, @period)
    }

    return nothing_due
  }

  entries = store.read(segment.file).entries
  earlier = read_payments(store, @earlier_parts.get(position) else [])
  settlement = settle(entries, earlier, @period)
  prove every disk: Contents {
    if is_trusted(disk, store.manifest) and @is_for(disk, store.manifest) {
      settlement.is_of(disk.entries(segment), kept_lines(disk, store.manifest), @period)
    }
  } by {
    prove identical(entries, disk.entries(segment))
    prove every entry in entries {
      earlier.agrees(kept_lines(disk, store.manifest), entry.sale.id)
    } by {
      own_parts_suffice(disk, store.manifest, position, entry)
    }

    history = History { lines: kept_lines(disk, store.manifest) }
    prove entries.all(entry => earlier.agrees(history.lines, entry.sale.id))
    prove settlement.is_of(entries, history.lines, @period)
  }

  settlement
}
