// The text that the commands print.
import csv
import time
import unicode
import ./engine { RatesEdited }
import ./input
import ./money { percent_text }
import ./plan { Plan }
import ./rates { Rate }
import ./scope { Day, Names, Pattern }

// The rates in the form that `set-rates` reads.
pub fn rates_csv(rates: [Rate]) -> Text {
  var out = csv.Writer.for_programs(',', line_ending: :lf)
  out.write_row(input.rate_columns)
  for rate in rates {
    out.write_cell(rate.id)
    write_names(edit out, rate.scope.names)
    out.write_cell(rate.scope.first_day.map(day_text) else "")
    out.write_cell(rate.scope.last_day.map(day_text) else "")
    out.write_cell(percent_text(rate.percent))
    out.end_row()
  }

  out.take_text()
}

pub fn rates_edited(edited: RatesEdited) -> Text {
  "the store has {edited.rate_count.with_noun("rate", "rates")}\n"
}

pub fn probe_order(plan: Plan) -> Text {
  var rows: List<List<Text>> = [["probe", "fields", "rates"]]
  for at, group in plan.groups {
    count = plan.rates.count(rate => rate.scope.pattern() == group.pattern)
    rows.push(["{at + 1}", pattern_text(group.pattern), "{count}"])
  }

  unicode.format_table(rows, [:right, :left, :right])
}

fn write_names(edit out: csv.Writer, names: Names) {
  out.write_cell(names.track else "")
  out.write_cell(names.album else "")
  out.write_cell(names.territory else "")
  out.write_cell(names.format else "")
}

fn day_text(day: Day) -> Text { time.Date.from_day_number(day).text() }

fn pattern_text(pattern: Pattern) -> Text {
  var fields = List<Str>()
  if pattern.track { fields.push("track") }
  if pattern.album { fields.push("album") }
  if pattern.territory { fields.push("territory") }
  if pattern.format { fields.push("format") }
  if pattern.period { fields.push("period") }
  if fields.is_empty() { "default" } else { fields.join("+") }
}
