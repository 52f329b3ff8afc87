import ./sales { Entry }
import ./views { Sheet }

const rate_header = "id,track,album,territory,format,from,to,percent\n"
const sale_header = "id,track,album,territory,format,date,amount\n"

fn rate_problem(rows: Str, header: Str = rate_header) -> Text {
  _ = read_rates(header + rows) catch e { return "{e.line}: {e.problem}" }
  "accepted"
}

fn sale_problem(rows: Str) -> Text {
  _ = read_sales(sale_header + rows) catch e { return "{e.line}: {e.problem}" }
  "accepted"
}

test "a blank or a star leaves a rate's field open" {
  scope = Scope { names: Names { track: "Hey, You" }, first_day: 1 }
  expect read_rates(rate_header + "r1,\"Hey, You\",*, ,,1970-01-02,*, 12.5\n,,,,,,,\n")
    == [Rate { id: "r1", scope, percent: 12.5 }]
}

test "a sale's columns may come in any order and case, among others" {
  names = Names { album: "LP", territory: "FR", format: "cd" }
  expect read_sales(
    "\u{feff}Amount,Shop,ID,Track,Album,Territory,Format,Date\r\n-1.5,x,s1,,LP,FR,cd,1970-01-01"
  ) == [Sale { id: "s1", facts: Facts { names, day: 0 }, amount: -1.5 }]
}

test "a sales file may repeat the name of an extra column" {
  names = Names { album: "LP", territory: "FR", format: "cd" }
  expect read_sales(
    "id,track,album,territory,format,date,gross,Currency,amount,Currency\n"
      + "s1,,LP,FR,cd,1970-01-01,2,EUR,1.5,EUR\n"
  ) == [Sale { id: "s1", facts: Facts { names, day: 0 }, amount: 1.5 }]
}

table Extra  | heading: Str {
  blank      | ""
  note       | "note"
  note_again | " Note"
  quoted     | `"id,amount"`
}

test "extra columns make no difference to the sales, whatever and wherever they are" (
  extras: List<(Extra, u8)>,
) {
  var header = copy sale_columns
  var row: List<Text> = ["s", "t", "a", "FR", "cd", "2026-01-01", "1.5"]
  plain = read_sales(header.join(",") + "\n" + row.join(","))
  for (extra, position) in extras {
    at = Int(position) % (header.size + 1)
    header.insert(at, extra.heading)
    row.insert(at, "9")
  }

  expect read_sales(header.join(",") + "\n" + row.join(",")) == plain
}

fn expect_read_back(text: Str, amount: Money = 1) {
  // No stored name is blank or a wildcard, or has spaces around it.
  name = unicode.trim(text)
  if name.is_empty() or name == wildcard { return }
  names = Names { track: name, album: name, territory: name, format: name }
  sale = Sale { id: name, facts: Facts { names, day: 0 }, amount }
  var report = Sheet.for_entries()
  report.add_entry(1, Entry { sale, decision: :unmatched })
  expect read_sales(report.take_text()) == [sale]
}

const awkward: List<Text> = [
  "",
  "'",
  "=",
  "+",
  "-",
  "@",
  ",",
  ";",
  "\t",
  "\r",
  "\n",
  "\"",
  " ",
  "*",
  "1",
  "a",
  "＝",
  "\u{feff}",
]

test "a report reads back as its sales, for every name of up to four awkward characters" {
  first = each(awkward)
  for second in awkward {
    for third in awkward {
      for fourth in awkward { expect_read_back(first + second + third + fourth) }
    }
  }
}

test "a report reads back as its sales, whatever their names and amounts" (
  picks: List<u8>,
  text: Text,
  amount: Money,
) {
  name = picks.map(pick => awkward[Int(pick) % awkward.size]).join("")
  expect_read_back(name + text, amount)
}

fn albums_under(header: [Text]) -> List<Text> {
  row = header.map(name => match name.trim().lower_ascii() {
    "date" => "2026-01-01"
    "amount" => "1"
    else => " '= "
  })

  read_sales(header.join(",") + "\n" + row.join(",")).filter_map(sale => sale.facts.names.album)
}

test "a file is a report just if it has all of a report's columns" {
  expect albums_under(report_columns.reversed().map(name => " {name.upper_ascii()}")) == ["="]
  expect albums_under(report_columns + ["note", "rate"]) == ["="]

  absent = each("batch", "outcome", "rate", "percent", "royalty", "explanation")
  expect albums_under(report_columns.filter(name => name != absent) + ["note"]) == ["'="]
}

test "a column that's read can't be there twice" {
  again = each(sale_columns)
  expect read_sales(
    each(again, again.upper_ascii(), " {again}") + "," + sale_header
  ) fails BadInput { line: 1, .. }
  expect read_rates(each(rate_columns) + "," + rate_header) fails BadInput { line: 1, .. }
}

test "a row needs one cell for each column" {
  expect sale_problem(each("s,t,,FR,cd,2026-01-01", "s,t,,FR,cd,2026-01-01,1,000", ",,"))
    == "2: a row has a different number of cells than the header"
}

test "a rate file needs exactly its columns" {
  expect rate_problem("", header: "") == `1: there is no column named "id"`
  expect rate_problem("", header: "id,trak\n") == `1: there is no column named "track"`
  expect rate_problem("", header: "artist," + rate_header) == `1: the column "artist" isn't known`
}

test "a bad rate is refused with its line" {
  expect rate_problem("a,,,,,,,1\nb,,,,,,,1\na,,,,,,,2") == `4: the id "a" is also on line 2`
  expect rate_problem(",,,,,,,1") == "2: id needs a value"
  expect rate_problem("a,,,,,2026-02-01,2026-01-31,1") == "2: the period ends before it starts"
  expect rate_problem("a,,,,,2026-02-30,,1") == "2: from must be a date such as 2026-01-31"
  expect rate_problem("a,,,,,,," + each("-1", "100.0001", "0.00001", "5%"))
    .starts_with("2: percent must")
  expect rate_problem("a,\"") == "2: a quote isn't closed"
  expect rate_problem("a,,,,,0001-01-01,9999-12-31,100") == "accepted"
}

test "a bad sale is refused with its line" {
  expect sale_problem("s,,,FR,cd,2026-01-01,1") == "2: track or album needs a value"
  expect sale_problem("s,t,,*,cd,2026-01-01,1") == "2: territory needs a value"
  expect sale_problem("s,t,,FR,,2026-01-01,1") == "2: format needs a value"
  expect sale_problem("s,t,,FR,cd,,1") == "2: date needs a value"
  expect sale_problem("s,t,,FR,cd,2026-01-01," + each("0.0000001", "1e13", "$1"))
    .starts_with("2: amount must")
}

test "a damaged file is read or refused, with no panic" (position: u8, new_byte: Ascii?) {
  var damaged = copy each(
    rate_header + "r,\"t\",a,*,f,2026-01-01,2026-12-31,12.5\n",
    sale_header + "s,t,a,FR,cd,2026-01-01,-1.25\n",
  ).bytes
  at = Int(position) % damaged.size
  if new_byte is some(byte) { damaged[at] = byte } else { damaged.truncate(at) }
  _ = read_rates(damaged.utf8_lossy()) catch _ {}
  _ = read_sales(damaged.utf8_lossy()) catch _ {}
}
