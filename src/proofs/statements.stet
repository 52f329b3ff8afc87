// The steps behind the claims of statements.stet.
part of statements

proof fn unlisted_gets_nothing(lines: [Line], id: Text) {
  claim is_listed(lines, id) or given(lines, id) == 0
}

proof fn items_give_the_same(lines: [Line], id: Text) {
  spec own = lines.map(line => line.item()).filter(item => item.sale.id == id)
  claim given(lines, id) == own.sum(item => item.royalty - item.paid)
  claim is_listed(lines, id) == (own.size > 0)
}

proof fn only_its_own_items(entries: [Entry], earlier: [Line], period: Period, entry: Entry) {
  require entries.all_distinct(each => each.sale.id)

  spec own = entries
    .flat_map(each => items_due(each, earlier, period))
    .filter(item => item.sale.id == entry.sale.id)
  claim if entries.has(entry) { own == items_due(entry, earlier, period) }
  claim if entries.all(each => each.sale.id != entry.sale.id) { own.size == 0 }

  if entries.size > 0 {
    only_its_own_items(entries[..entries.size - 1], earlier, period, entry)
  }
}

pub proof fn due_lines_are_of_considered_sales(
  lines: [Line],
  entries: [Entry],
  earlier: [Line],
  period: Period,
) {
  require are_due(lines, entries, earlier, period)

  claim every line in lines {
    entries.map(entry => entry.sale).has(line.sale) and line.sale.facts.day <= period.through
  }
}
