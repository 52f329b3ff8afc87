// The text that the commands print: first their results, and then their errors.
import csv
import io
import time
import unicode
import ./audit { Inconsistent, WrongStatement }
import ./breakdown { Breakdown }
import ./closing { BadDate }
import ./decision { Decision, Offer, offer_of }
import ./engine { AlreadyStored, BatchAdded, RatesEdited }
import ./input { BadInput }
import ./layout { Manifest, Statement }
import ./money { amount_text, percent_text, total_text }
import ./plan { Plan }
import ./queries { Conflict, UnknownBatch, UnknownSale, UnknownStatement }
import ./rates { Rate, UnknownRate }
import ./removal { AlreadyPaid, BatchRemoved }
import ./sales { Entry, Sale, Subtotal, Tally }
import ./scope { Day, Names, Pattern }
import ./statements { Line }
import ./store_error { StoreError }

// The rates in the form that `set-rates` reads.
pub fn rates_csv(rates: [Rate]) -> Text {
  var out = csv.Writer.for_programs(',', line_ending: :lf)
  out.write_row(input.rate_columns)
  for rate in rates {
    out.write_cell(rate.id)
    write_names(edit out, rate.scope.names)
    out.write_cell(rate.scope.first_day.map(day_text) else "")
    out.write_cell(rate.scope.last_day.map(day_text) else "")
    out.write_cell(percent_text(rate.percent))
    out.end_row()
  }

  out.take_text()
}

pub fn rates_edited(edited: RatesEdited) -> Text {
  """
    rates: {edited.rate_count}
    segments read: {edited.segments_read} of {edited.segment_count}
    revisited: {edited.visits.revisited} of {sales_text(edited.after.sales().count)}, {edited.visits.changed} changed
    {totals_changed(edited.before, edited.after)}
    """
}

pub fn batch_removed(removed: BatchRemoved) -> Text {
  (had, left) = (removed.before.sales().count, removed.after.sales().count)
  "removed: {had - left} of {sales_text(had)}\n{totals_changed(removed.before, removed.after)}"
}

fn totals_changed(before: Tally, after: Tally) -> Text {
  """
    sales: {outcome_counts(after)}
    royalties: {total_text(after.royalties)} (were {total_text(before.royalties)})

    """
}

pub fn batch_added(added: BatchAdded) -> Text {
  tally = added.batch.tally()
  """
    batch {added.batch.number}: {sales_text(tally.sales().count)} = {outcome_counts(tally)}
    decisions: {tally.sales().count - added.reused_count} probed, {added.reused_count} reused
    royalties: {total_text(tally.royalties)}

    """
}

pub fn statement_closed(statement: Statement) -> Text {
  (figures, held) = (statement.figures, statement.held)
  """
    statement {statement.number}: through {day_text(statement.through)}
    lines: {figures.new} new + {figures.late} late + {figures.adjusted} adjusted
    held: {held.unmatched} unmatched + {held.ambiguous} ambiguous
    payable: {total_text(figures.payable)}

    """
}

pub fn statements_csv(closed: [Statement]) -> Text {
  var out = spreadsheet([
    "statement", "through", "new", "late", "adjusted", "unmatched", "ambiguous", "payable",
  ])
  for statement in closed {
    (figures, held) = (statement.figures, statement.held)
    out.write_cell("{statement.number}")
    out.write_cell(day_text(statement.through))
    for count in [figures.new, figures.late, figures.adjusted, held.unmatched, held.ambiguous] {
      out.write_cell("{count}")
    }

    out.write_cell(total_text(figures.payable))
    out.end_row()
  }

  out.take_text()
}

pub fn verified(count: Int) -> Text { "verified {sales_text(count)}\n" }

pub fn status(manifest: Manifest) -> Text {
  total = manifest.tally()
  outcomes = unicode.format_table(
    [
      ["outcome", "sales", "amount", "royalties"],
      subtotal_row("priced", total.priced) + [total_text(total.royalties)],
      subtotal_row("unmatched", total.unmatched),
      subtotal_row("ambiguous", total.ambiguous),
      subtotal_row("total", total.sales()),
    ],
    [:left, :right, :right, :right],
  )

  var rows: List<List<Text>> = [
    ["batch", "source", "priced", "unmatched", "ambiguous", "royalties"],
  ]
  for batch in manifest.batches {
    tally = batch.tally()
    counts = [tally.priced, tally.unmatched, tally.ambiguous].map(part => "{part.count}")
    rows.push(["{batch.number}", batch.source] + counts + [total_text(tally.royalties)])
  }

  outcomes + "\n" + unicode.format_table(rows, [:right, :left, :right, :right, :right, :right])
}

fn subtotal_row(title: Str, subtotal: Subtotal) -> List<Text> {
  [title, "{subtotal.count}", total_text(subtotal.amount)]
}

fn sales_text(count: Int) -> Text {
  if count == 1 { "1 sale" } else { "{count} sales" }
}

fn outcome_counts(tally: Tally) -> Text {
  "{tally.priced.count} priced + {tally.unmatched.count} unmatched + {tally.ambiguous.count} ambiguous"
}

pub fn probe_order(plan: Plan) -> Text {
  var rows: List<List<Text>> = [["probe", "fields", "rates"]]
  for at, group in plan.groups {
    count = plan.rates.count(rate => rate.scope.pattern() == group.pattern)
    rows.push(["{at + 1}", pattern_text(group.pattern), "{count}"])
  }

  unicode.format_table(rows, [:right, :left, :right])
}

pub fn conflict_table(conflicts: [Conflict]) -> Text {
  if conflicts.is_empty() { return "no sale is ambiguous\n" }
  var rows: List<List<Text>> = [["sales", "amount", "example", "fields", "rates"]]
  for conflict in conflicts {
    rows.push([
      "{conflict.sale_count}",
      total_text(conflict.amount),
      conflict.example_id,
      pattern_text(conflict.tie.pattern),
      offers_text(conflict.tie.offers),
    ])
  }

  unicode.format_table(rows, [:right, :right])
}

// The stored decision, and then what each group has for the sale, even past where the join stops.
pub fn explanation(batch_number: Int, entry: Entry, plan: Plan) -> Text {
  facts = entry.sale.facts
  var details: List<List<Text>> = [
    ["sale", "{entry.sale.id}, in batch {batch_number}"],
    ["track", facts.names.track else "(none)"],
    ["album", facts.names.album else "(none)"],
    ["territory", facts.names.territory else "(none)"],
    ["format", facts.names.format else "(none)"],
    ["date", day_text(facts.day)],
    ["amount", amount_text(entry.sale.amount)],
    [entry.decision.outcome().name, reason(entry.decision)],
  ]
  if entry.royalty() is some(royalty) { details.push(["royalty", amount_text(royalty)]) }

  var probes: List<List<Text>> = [["probe", "fields", "applicable rates"]], is_decided = false
  for at, group in plan.groups {
    offers = group.probe(facts).map(offer_of)
    found = if offers.is_empty() { "none" } else { offers_text(offers) }
    note = if is_decided and not offers.is_empty() { ", outranked" } else { "" }
    probes.push(["{at + 1}", pattern_text(group.pattern), found + note])
    if not offers.is_empty() { is_decided = true }
  }

  unicode.format_table(details, []) + "\n" + unicode.format_table(probes, [:right])
}

// A CSV with a row for each of many sales, which is taken a piece at a time.
pub type Sheet { out: csv.Writer }

pub fn Sheet.for_entries() -> Sheet { Sheet { out: spreadsheet(input.report_columns) } }

pub fn Sheet.for_lines() -> Sheet {
  columns: List<Text> = ["batch", "kind", "rate", "percent", "royalty", "paid", "payable"]
  Sheet { out: spreadsheet(input.sale_columns + columns) }
}

pub fn Sheet.add_entry(edit self, batch_number: Int, entry: Entry) {
  decision = entry.decision
  @start_row(entry.sale, batch_number, decision.outcome().name, decision.offer())
  @out.write_cell(entry.royalty().map(amount_text) else "")
  @out.write_cell(reason(decision))
  @out.end_row()
}

pub fn Sheet.add_line(edit self, batch_number: Int, line: Line) {
  @start_row(line.sale, batch_number, line.kind.name, line.offer)
  @out.write_cell(amount_text(line.royalty))
  @out.write_cell(total_text(line.paid))
  @out.write_cell(total_text(line.payable()))
  @out.end_row()
}

// Writes the cells that both kinds of row begin with. `label` is an outcome, or a line's kind.
fn Sheet.start_row(edit self, sale: Sale, batch_number: Int, label: Str, offer: read Offer?) {
  @out.write_cell(sale.id)
  write_names(edit @out, sale.facts.names)
  @out.write_cell(day_text(sale.facts.day))
  @out.write_cell(amount_text(sale.amount))
  @out.write_cell("{batch_number}")
  @out.write_cell(label)
  @out.write_cell(offer?.rate_id else "")
  @out.write_cell(offer.map(paying => percent_text(paying.percent)) else "")
}

pub fn Sheet.take_text(edit self) -> Text { @out.take_text() }

pub fn breakdown_csv(totals: Breakdown) -> Text {
  var out = spreadsheet([totals.field.name, "lines", "payable"])
  for row in totals.rows() {
    out.write_cell(row.key)
    out.write_cell("{row.value.line_count}")
    out.write_cell(total_text(row.value.payable))
    out.end_row()
  }

  out.take_text()
}

fn reason(decision: Decision) -> Text {
  match decision {
    :unmatched => "no rate applies"
    :priced(found) => {
      verb = if found.offers.size == 1 { "wins" } else { "agree" }
      "{offers_text(found.offers)} {verb} by {pattern_text(found.pattern)}"
    }
    :ambiguous(found) =>
      "{offers_text(found.offers)} tie by {pattern_text(found.pattern)} and conflict"
  }
}

fn offers_text(offers: [Offer]) -> Text {
  offers.map(offer => "{offer.rate_id} ({percent_text(offer.percent)}%)").join(" and ")
}

fn spreadsheet(header: [Text]) -> csv.Writer {
  // Names come from other people's files, and mustn't run as formulas in a spreadsheet.
  var out = csv.Writer.for_people(',', line_ending: :lf)
  out.write_row(header)
  out
}

fn write_names(edit out: csv.Writer, names: Names) {
  out.write_cell(names.track else "")
  out.write_cell(names.album else "")
  out.write_cell(names.territory else "")
  out.write_cell(names.format else "")
}

fn day_text(day: Day) -> Text { time.Date.from_day_number(day).text() }

fn pattern_text(pattern: Pattern) -> Text {
  var fields = List<Str>()
  if pattern.track { fields.push("track") }
  if pattern.album { fields.push("album") }
  if pattern.territory { fields.push("territory") }
  if pattern.format { fields.push("format") }
  if pattern.period { fields.push("period") }
  if fields.is_empty() { "default" } else { fields.join("+") }
}

pub const not_utf8 = "the input isn't UTF-8"

pub fn bad_input(e: BadInput) -> Text { "line {e.line}: {e.problem}" }
pub fn unknown_rate(e: UnknownRate) -> Text { "there is no rate \"{e.id}\"" }
pub fn unknown_batch(e: UnknownBatch) -> Text { "there is no batch {e.number}" }
pub fn unknown_sale(e: UnknownSale) -> Text { "there is no sale \"{e.id}\"" }
pub fn unknown_statement(e: UnknownStatement) -> Text { "there is no statement {e.number}" }
pub fn wrong_batch(e: Inconsistent) -> Text { "batch {e.batch_number} is wrong: {e.problem}" }
pub fn wrong_statement(e: WrongStatement) -> Text { "statement {e.number} is wrong: {e.problem}" }
pub fn unconfirmed(cause: io.Error) -> Text { "the change is saved, but not shown: {cause}" }

pub fn already_stored(e: AlreadyStored) -> Text {
  "sale \"{e.sale_id}\" is already in batch {e.batch_number}"
}

pub fn already_paid(e: AlreadyPaid) -> Text {
  "batch {e.batch_number} can't be removed: sale \"{e.sale_id}\" was paid on a closed statement"
}

pub fn store_problem(problem: StoreError) -> Text {
  match problem {
    :no_store => "that folder has no manifest, so it isn't a store (init makes one)"
    :folder_in_use => "a new store needs an empty folder"
    :busy => "the store is busy with another command, such as a report that's still being read"
    :disturbed => "the store's files were changed during this command, so it saved nothing"
    :outdated(file) =>
      "the store is damaged: its manifest is older than {file}, so put the newest manifest back"
    :foreign(file) =>
      "the store is damaged: its manifest doesn't fit {file}, and may be from another store or copy"
    :missing(file) => "the store is damaged: {file} is missing"
    :damaged(file) => "the store is damaged: {file} doesn't match its checksum"
    :unreadable(file) => "{file} is in a form that this version can't read"
  }
}

pub fn bad_date(problem: BadDate) -> Text {
  match problem {
    :already_closed(number, through) =>
      "statement {number} is already closed through {day_text(through)}, so the date must be later"
    :after_today(today) => "that date is in the future: today is {day_text(today)} in UTC"
  }
}
