// What the tests in end_to_end/ share. They run the real main on a simulated machine.
import io
import server/scenarios { CommandResult, run_command, write_file }

pub const rate_header = "id,track,album,territory,format,from,to,percent\n"
pub const sale_header = "id,track,album,territory,format,date,amount\n"

pub const report_header =
  "id,track,album,territory,format,date,amount,batch,outcome,rate,percent,royalty,explanation\n"

pub const statements_header = "statement,through,new,late,adjusted,unmatched,ambiguous,payable\n"

pub const line_header =
  "id,track,album,territory,format,date,amount,batch,kind,rate,percent,royalty,paid,payable\n"

pub const label_rates = """
  id,track,album,territory,format,from,to,percent
  album,,Tides,,,,,15
  fr,,,FR,,,,10
  hit,Undertow,,,,,,20
  spring,,Tides,,vinyl,2026-03-01,2026-05-31,18
  summer,,Tides,,vinyl,2026-05-31,,17.5

  """

pub const may_sales = """
  id,track,album,territory,format,date,amount
  s1,Undertow,Tides,FR,stream,2026-05-01,10.00
  s2,,Tides,US,vinyl,2026-05-30,30.00
  s3,,Tides,GB,vinyl,2026-05-02,-30.00
  s4,,Tides,US,vinyl,2026-05-31,30.00
  s5,Stray,,US,stream,2026-05-03,0.0032

  """

// Runs a test's commands on a machine that has nothing on its disk.
pub fn with_machine(scene: fn()) { scenarios.run(main, autostart: false, () => scene()) }

// The same, with an empty store named books.
pub fn with_empty_store(scene: fn()) {
  with_machine(() => {
    expect output("books init") == ""
    scene()
  })
}

// The same, with rates in the store.
pub fn with_rates(scene: fn()) {
  with_empty_store(() => {
    write_file("rates.csv", label_rates)
    write_file("edit.csv", rate_header + "hit,Undertow,,,,,,25\n")
    _ = output("books set-rates rates.csv")
    scene()
  })
}

// The same, with a batch of sales in the store.
pub fn with_sales(scene: fn()) {
  with_rates(() => {
    write_file("may.csv", may_sales)
    write_file("june.csv", sale_header + "s6,Undertow,,US,download,2026-06-01,1.00\n")
    _ = output("books add-sales may.csv")
    scene()
  })
}

// The same, with a statement for two of those sales.
pub fn with_statement(scene: fn()) {
  with_sales(() => {
    _ = output("books close 2026-05-02")
    scene()
  })
}

// A store in which two sales are ambiguous, one is unmatched and one is a refund.
pub fn with_conflict(scene: fn()) {
  with_empty_store(() => {
    given_rates = rate_header + """
      album,,Tides,,,,,15
      hit,Undertow,,,,,,20
      fr,,,FR,,,,10
      year,,Dunes,,,2025-01-01,2025-12-31,12
      march,,Dunes,,,2025-03-01,2025-03-31,16
      """
    expect output("books set-rates -", given_rates).starts_with("rates: 5\n")
    sold = sale_header + """
      s1,Undertow,Tides,FR,stream,2025-01-10,10.00
      s2,,Dunes,FR,cd,2025-03-01,30.00
      s3,,Dunes,US,cd,2025-03-31,20.00
      s4,,Dunes,US,cd,2025-04-01,25.00
      s5,,Tides,US,cd,2025-02-01,-8.00
      s6,Stray,,US,stream,2025-02-03,0.50
      """
    expect output("books add-sales -", sold) == """
      batch 1: 6 sales = 3 priced + 1 unmatched + 2 ambiguous
      decisions: 6 probed, 0 reused
      royalties: 3.80

      """
    scene()
  })
}

// What a command prints, which has to succeed.
pub fn output(command: Str, stdin: Str = "") -> Text {
  outcome = run_command(command, input: stdin)
  expect outcome == CommandResult { stdout: outcome.stdout }
  outcome.stdout
}

pub fn failure(exit_code: u8, message: Str) -> CommandResult {
  CommandResult { exit_code, stderr: "bestmatch: {message}\n" }
}

pub fn reported_ids(options: Str) -> List<Text> {
  output("books report {options}").lines()[1..].map(line => Text(line.cut(',').0))
}

pub fn older_than_receipt(number: Int) -> CommandResult {
  receipt = io.list_names("books").first_where(name => name.ends_with(".bestmatch-receipt")) else ""
  expect receipt.starts_with(number.zero_pad(8))
  failure(
    3,
    "the store is damaged: its manifest is older than {receipt}, so put the newest manifest back",
  )
}

// One command line for each command. All of them succeed in `with_statement`'s store, except for
// the removal.
pub table Sample | line: Str {
  init           | "books init"
  set_rates      | "books set-rates edit.csv"
  remove_rates   | "books remove-rates spring"
  add_sales      | "books add-sales june.csv"
  remove_batch   | "books remove-batch 1"
  status         | "books status"
  report         | "books report"
  explain        | "books explain s1"
  conflicts      | "books conflicts"
  rates          | "books rates"
  plan           | "books plan"
  close          | "books close 2026-06-30"
  preview        | "books preview 2026-06-30 --by album"
  statement      | "books statement 1"
  statements     | "books statements"
  verify         | "books verify"
}

// The commands that show all that a store holds.
pub const reads: List<Text> = [
  "books report", "books status", "books rates", "books statements", "books verify",
]

// All that those print.
pub fn printed_state() -> List<Text> { reads.map(read => output(read)) }

// The changes that succeed whether or not the first batch has been paid.
pub const writes: List<Text> = [
  Sample.add_sales.line,
  Sample.set_rates.line,
  Sample.remove_rates.line,
  Sample.close.line,
]
