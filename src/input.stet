// Reads rates and sales from CSV. One bad row refuses the whole file.
import csv
import time
import unicode
import ./money { Money, Percent, Percentage }
import ./rates { Rate }
import ./sales { Sale }
import ./scope { Day, Facts, Names, Scope }

pub const rate_columns: List<Text> = [
  "id", "track", "album", "territory", "format", "from", "to", "percent",
]

const text_columns: List<Text> = ["id", "track", "album", "territory", "format"]
pub const sale_columns: List<Text> = text_columns + ["date", "amount"]

pub const report_columns: List<Text> =
  sale_columns + ["batch", "outcome", "rate", "percent", "royalty", "explanation"]

const wildcard = "*"

pub data BadInput { line: Int, problem: Text }

// How many cells a row has, and where to find the columns that we read.
data Header { width: Int, positions: Map<Text, Int>, is_report: Bool }

data Row { header: read Header, cells: [Text], line: Int }

pub fn read_rates(text: Str) -> List<Rate> {
  claim if succeeds { result.all_distinct(rate => rate.id) }

  // To ignore a column such as "artist" would apply a rate to sales that it wasn't meant for.
  read_rows(
    text,
    rate_columns,
    allows_other_columns: false,
    read_rate,
    rate => rate.id,
  ) catch csv.ParseError(e) {
    fail malformed(e)
  }
}

pub fn read_sales(text: Str) -> List<Sale> {
  claim if succeeds { result.all_distinct(sale => sale.id) }

  read_rows(
    text,
    sale_columns,
    allows_other_columns: true,
    read_sale,
    sale => sale.id,
  ) catch csv.ParseError(e) {
    fail malformed(e)
  }
}

fn read_rows<T: Owned>(
  text: Str,
  columns: [Text],
  allows_other_columns: Bool,
  read_row: fn(Row) -> T fails BadInput,
  id_of: fn(T) -> Text,
) -> List<T> {
  claim if succeeds { result.all_distinct(id_of) }

  // csv's own reader of headers refuses a repeated name, even of a column that we ignore.
  var reader = csv.reader(text, ',')
  header = read_header(edit reader, columns, allows_other_columns)
  var rows = List<T>(), line_of_id = Map<Text, Int>()
  while reader.next() {
    invariant rows.all_distinct(id_of) and every row in rows { line_of_id.has(id_of(row)) }

    if reader.row.size != header.width {
      fail malformed(csv.ParseError { line: reader.line, kind: :wrong_cell_count })
    }

    if reader.row.all(value => value.is_blank()) { continue }
    row = if header.is_report {
      read_row(Row { header, cells: without_marks(header, reader.row), line: reader.line })
    } else {
      read_row(Row { header, cells: reader.row, line: reader.line })
    }

    if line_of_id.put(id_of(row), reader.line) is some(first_line) {
      fail bad(reader.line, "the id \"{id_of(row)}\" is also on line {first_line}")
    }

    rows.push(row)
  }

  rows
}

fn read_header(edit reader: csv.Reader, columns: [Text], allows_other_columns: Bool) -> Header {
  _ = reader.next()
  names = reader.row.map(name => unicode.trim(name).lower_ascii())
  var positions = Map<Text, Int>()
  for column in columns {
    positions[column] =
      names.find(column) else fail bad(reader.line, "there is no column named \"{column}\"")
    if names.count(name => name == column) > 1 {
      fail bad(reader.line, "two columns are named \"{column}\"")
    }
  }

  if not allows_other_columns and names.first_where(name => not columns.has(name)) is some(other) {
    fail bad(reader.line, "the column \"{other}\" isn't known")
  }

  is_report = report_columns.all(column => names.has(column))
  Header { width: names.size, positions, is_report }
}

// Takes out the ' marks that keep a report's ids and names from running as formulas.
fn without_marks(header: Header, cells: [Text]) -> List<Text> {
  var unmarked = copy cells
  for column in text_columns {
    at = header.positions[column]
    unmarked[at] = csv.unescape_formula(unicode.trim(cells[at]))
  }

  unmarked
}

fn read_rate(row: Row) -> Rate {
  scope = Scope {
    names: read_names(row),
    first_day: read_day(row, "from"),
    last_day: read_day(row, "to"),
  }

  if scope.first_day is some(first) and scope.last_day is some(last) and first > last {
    fail bad(row.line, "the period ends before it starts")
  }

  percent = read_percent(required(row, "percent"))
    else fail bad(row.line, "percent must be a number from 0 to 100, with at most 4 decimal places")
  Rate { id: required(row, "id"), scope, percent }
}

fn read_percent(text: Str) -> Percent? { Percent.of(try Percentage.read(text)) }

fn read_sale(row: Row) -> Sale {
  // A sale with a gap in it would quietly be paid a general rate in place of its own.
  names = read_names(row)
  if names.track is none and names.album is none { fail missing_value(row, "track or album") }
  if names.territory is none { fail missing_value(row, "territory") }
  if names.format is none { fail missing_value(row, "format") }

  day = read_day(row, "date") else fail missing_value(row, "date")
  amount = Money.read(required(row, "amount")) else fail bad(
    row.line,
    "amount must be a number within 9.2 trillion of 0, with at most 6 decimal places",
  )
  Sale { id: required(row, "id"), facts: Facts { names, day }, amount }
}

fn read_names(row: Row) -> Names {
  Names {
    track: cell(row, "track"),
    album: cell(row, "album"),
    territory: cell(row, "territory"),
    format: cell(row, "format"),
  }
}

fn read_day(row: Row, column: Str) -> Day? {
  date = time.Date.parse(try cell(row, column))
    else fail bad(row.line, "{column} must be a date such as 2026-01-31")
  date.day_number()
}

// Returns none for a cell that's blank or a wildcard.
fn cell(row: Row, column: Str) -> Str? {
  from row

  value = unicode.trim(row.cells[row.header.positions[column]])
  if value.is_empty() or value == wildcard { none } else { value }
}

fn required(row: Row, column: Str) -> Str {
  from row

  cell(row, column) else fail missing_value(row, column)
}

fn missing_value(row: Row, column: Str) -> BadInput { bad(row.line, "{column} needs a value") }
fn bad(line: Int, problem: Str) -> BadInput { BadInput { line, problem } }

fn malformed(e: csv.ParseError) -> BadInput {
  BadInput { line: e.line, problem: "{e.kind.message()}" }
}
