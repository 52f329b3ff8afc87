// The steps behind the claims of closing.stet.
part of closing

proof fn progress_advances(
  disk: Contents,
  closing: Closing,
  earlier: [Line],
  position: Int,
  settlement: Settlement,
  before: Progress,
  after: Progress,
) {
  require 0 <= position < closing.slots.size, before.is_of(disk, closing, earlier, position)
  require settlement.is_of(
    disk.entries_at(closing.slots[position].segment),
    earlier,
    closing.period,
  )
  require after.figures.is_of(disk.lines_in(before.parts) + settlement.lines)
  require after.held.unmatched == before.held.unmatched + settlement.held.unmatched
  require after.held.ambiguous == before.held.ambiguous + settlement.held.ambiguous
  require disk.lines_in(after.parts) == disk.lines_in(before.parts) + settlement.lines
  require every part in after.parts {
    before.parts.has(part)
      or (part.position == position
        and disk.lines(part) == settlement.lines
        and not settlement.lines.is_empty())
  }

  require every number in after.settled.entry_files {
    before.settled.entry_files.has(number)
      or (number == closing.slots[position].segment?.file.number and not settlement.has_later_sales)
  }

  claim after.is_of(disk, closing, earlier, position + 1)

  entries = disk.entries_at(closing.slots[position].segment)
  due_lines_are_of_considered_sales(settlement.lines, entries, earlier, closing.period)
}
