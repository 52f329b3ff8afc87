// What the tests in end_to_end/ share. They run the real main on a simulated machine.
import file_details
import io
import sim
import server/scenarios {
  CommandResult, check_all_or_nothing, check_concurrent, read_file, run_command, start_command,
  write_file,
}
import ./folders { copy_into, files_in }

pub const rate_header = "id,track,album,territory,format,from,to,percent\n"
pub const sale_header = "id,track,album,territory,format,date,amount\n"

pub const report_header =
  "id,track,album,territory,format,date,amount,batch,outcome,rate,percent,royalty,explanation\n"

pub const statements_header = "statement,through,new,late,adjusted,unmatched,ambiguous,payable\n"

pub const line_header =
  "id,track,album,territory,format,date,amount,batch,kind,rate,percent,royalty,paid,payable\n"

pub const label_rates = """
  id,track,album,territory,format,from,to,percent
  album,,Tides,,,,,15
  fr,,,FR,,,,10
  hit,Undertow,,,,,,20
  spring,,Tides,,vinyl,2026-03-01,2026-05-31,18
  summer,,Tides,,vinyl,2026-05-31,,17.5

  """

pub const may_sales = """
  id,track,album,territory,format,date,amount
  s1,Undertow,Tides,FR,stream,2026-05-01,10.00
  s2,,Tides,US,vinyl,2026-05-30,30.00
  s3,,Tides,GB,vinyl,2026-05-02,-30.00
  s4,,Tides,US,vinyl,2026-05-31,30.00
  s5,Stray,,US,stream,2026-05-03,0.0032

  """

// Runs a test's commands on a machine that has nothing on its disk.
pub fn with_machine(scene: fn()) { scenarios.run(main, autostart: false, () => scene()) }

// The same, with an empty store named books.
pub fn with_empty_store(scene: fn()) {
  with_machine(() => {
    expect output("books init") == ""
    scene()
  })
}

// The same, with rates in the store.
pub fn with_rates(scene: fn()) {
  with_empty_store(() => {
    write_file("rates.csv", label_rates)
    write_file("edit.csv", rate_header + "hit,Undertow,,,,,,25\n")
    _ = output("books set-rates rates.csv")
    scene()
  })
}

// The same, with a batch of sales in the store.
pub fn with_sales(scene: fn()) {
  with_rates(() => {
    write_file("may.csv", may_sales)
    write_file("june.csv", sale_header + "s6,Undertow,,US,download,2026-06-01,1.00\n")
    _ = output("books add-sales may.csv")
    scene()
  })
}

// The same, with a statement for two of those sales.
pub fn with_statement(scene: fn()) {
  with_sales(() => {
    _ = output("books close 2026-05-02")
    scene()
  })
}

// A store in which two sales are ambiguous, one is unmatched and one is a refund.
pub fn with_conflict(scene: fn()) {
  with_empty_store(() => {
    given_rates = rate_header + """
      album,,Tides,,,,,15
      hit,Undertow,,,,,,20
      fr,,,FR,,,,10
      year,,Dunes,,,2025-01-01,2025-12-31,12
      march,,Dunes,,,2025-03-01,2025-03-31,16
      """
    expect output("books set-rates -", given_rates).starts_with("rates: 5\n")
    sold = sale_header + """
      s1,Undertow,Tides,FR,stream,2025-01-10,10.00
      s2,,Dunes,FR,cd,2025-03-01,30.00
      s3,,Dunes,US,cd,2025-03-31,20.00
      s4,,Dunes,US,cd,2025-04-01,25.00
      s5,,Tides,US,cd,2025-02-01,-8.00
      s6,Stray,,US,stream,2025-02-03,0.50
      """
    expect output("books add-sales -", sold) == """
      batch 1: 6 sales = 3 priced + 1 unmatched + 2 ambiguous
      decisions: 6 probed, 0 reused
      royalties: 3.80

      """
    scene()
  })
}

// What a command prints, which has to succeed.
pub fn output(command: Str, stdin: Str = "") -> Text {
  outcome = run_command(command, input: stdin)
  expect outcome == CommandResult { stdout: outcome.stdout }
  outcome.stdout
}

pub fn failure(exit_code: u8, message: Str) -> CommandResult {
  CommandResult { exit_code, stderr: "bestmatch: {message}\n" }
}

pub fn reported_ids(options: Str) -> List<Text> {
  output("books report {options}").lines()[1..].map(line => Text(line.cut(',').0))
}

pub fn older_than_receipt(number: Int) -> CommandResult {
  receipt = io.list_names("books").first_where(name => name.ends_with(".bestmatch-receipt")) else ""
  expect receipt.starts_with(number.zero_pad(8))
  failure(
    3,
    "the store is damaged: its manifest is older than {receipt}, so put the newest manifest back",
  )
}

// One command line for each command. All of them succeed in `with_statement`'s store, except for
// the removal.
pub table Sample | line: Str {
  init           | "books init"
  set_rates      | "books set-rates edit.csv"
  remove_rates   | "books remove-rates spring"
  add_sales      | "books add-sales june.csv"
  remove_batch   | "books remove-batch 1"
  status         | "books status"
  report         | "books report"
  explain        | "books explain s1"
  conflicts      | "books conflicts"
  rates          | "books rates"
  plan           | "books plan"
  close          | "books close 2026-06-30"
  preview        | "books preview 2026-06-30 --by album"
  statement      | "books statement 1"
  statements     | "books statements"
  verify         | "books verify"
}

pub const reads: List<Text> = [
  "books report", "books status", "books rates", "books statements", "books verify",
]

// All that those print.
pub fn printed_state() -> List<Text> { reads.map(read => output(read)) }

// The changes that succeed whether or not the first batch has been paid.
pub const writes: List<Text> = [
  Sample.add_sales.line,
  Sample.set_rates.line,
  Sample.remove_rates.line,
  Sample.close.line,
]

test "verify names any file that's damaged" with scenarios {
  name = each("manifest", "00000001.dat", "00000002.dat", "00000003.dat", "00000004.dat")
  with_sales(() => {
    expect output("books verify") == "verified 5 sales\n"
    write_file("books/{name}", "something else")
    expect run_command("books verify")
      == failure(3, "the store is damaged: {name} doesn't match its checksum")
  })
}

// The files of `with_statement`'s store.
table StoreFile | file_name: Str {
  manifest      | "manifest"
  rates         | "00000001.dat"
  segment       | "00000002.dat"
  ids           | "00000003.dat"
  summaries     | "00000004.dat"
  lines         | "00000005.dat"
  settled       | "00000006.dat"
}

fn files_needed(command: Sample) -> List<StoreFile> {
  match command {
    :init | :status | :statements => [:manifest]
    :set_rates | :remove_rates => [:manifest, :rates, :segment, :summaries]
    :add_sales => [:manifest, :rates, :ids]
    :remove_batch | :statement => [:manifest, :lines]
    :report | :conflicts => [:manifest, :segment]
    :explain => [:manifest, :rates, :segment, :ids]
    :rates | :plan => [:manifest, :rates]
    :close | :preview => [:manifest, :segment, :lines, :settled]
    :verify => StoreFile.all
  }
}

table header_of(command: Sample) -> Str {
  :report    => report_header
  :statement => line_header
  else       => ""
}

test "a command that needs a damaged file says so, prints no figures and changes nothing"
    with scenarios {
  command = each(Sample.all)
  with_statement(() => {
    before = printed_state()
    for file in files_needed(command) {
      name = file.file_name
      whole = io.read("books/{name}")
      var flipped = copy whole
      flipped[whole.size - 1] ^= 1
      write_file("books/{name}", flipped)
      printed = if file == :manifest { "" } else { header_of(command) }
      refusal = failure(3, "the store is damaged: {name} doesn't match its checksum")
      expect run_command(command.line) == CommandResult { ..refusal, stdout: printed }

      write_file("books/{name}", whole)
      expect printed_state() == before
    }
  })
}

test "a segment from before an edit isn't taken for its replacement" with scenarios {
  with_sales(() => {
    stale = io.read("books/00000002.dat")
    _ = output("books set-rates edit.csv")
    write_file("books/00000006.dat", stale)
    refusal = failure(3, "the store is damaged: 00000006.dat doesn't match its checksum")
    expect run_command("books report") == CommandResult { ..refusal, stdout: report_header }
  })
}

// Puts a wrong manifest in the store, and then its own again. Meanwhile every command has to refuse
// it, with a message that begins with `reason`, and alter nothing.
fn check_wrong_manifest(wrong: [u8], reason: Str) {
  (own, saved) = (io.read("books/manifest"), printed_state())
  write_file("books/manifest", wrong)
  before = files_in(".")
  for command in Sample.all.map(sample => Text(sample.line)) + ["books remove-rates nope"] {
    outcome = run_command(command)
    expect outcome == CommandResult { exit_code: 3, stderr: outcome.stderr }
    expect outcome.stderr.starts_with("bestmatch: the store is damaged: {reason}")
    expect files_in(".") == before
  }

  write_file("books/manifest", own)
  expect printed_state() == saved
  _ = output("books set-rates edit.csv")
}

test "every command refuses an old manifest, until the newest is back" with scenarios {
  // The second of these statements has no lines.
  later_change = each(
    "books add-sales june.csv",
    "books remove-rates summer",
    "books close 2026-06-30",
    "books close 2026-05-03",
  )
  with_statement(() => {
    outdated = io.read("books/manifest")
    _ = output(later_change)
    check_wrong_manifest(outdated, "its manifest is older")
  })
}

test "every command refuses another store's manifest, until its own is back" with scenarios {
  with_sales(() => {
    for command in ["init", "set-rates rates.csv", "add-sales may.csv", "remove-batch 1"] {
      _ = output("other {command}")
    }

    _ = output("books close 2026-06-30")
    check_wrong_manifest(io.read("other/manifest"), "its manifest")
  })
}

test "a manifest from before a removal doesn't bring its batch back" with scenarios {
  with_sales(() => {
    outdated = io.read("books/manifest")
    _ = output("books remove-batch 1")
    write_file("books/manifest", outdated)
    expect run_command("books status") == older_than_receipt(7)
  })
}

test "init refuses a folder that holds something else" with scenarios {
  with_rates(() => {
    expect run_command(". init") == failure(3, "a new store needs an empty folder")
  })
}

test "a sales file that's named for its date can be kept in the store's folder" with scenarios {
  with_rates(() => {
    write_file("books/20260531.dat", may_sales)
    _ = output("books add-sales books/20260531.dat")
    expect run_command("books remove-rates nope") == failure(1, `there is no rate "nope"`)
    expect run_command("books add-sales books/20260531.dat")
      == failure(1, `sale "s5" is already in batch 1`)
    expect output("books verify") == "verified 5 sales\n"
    expect read_file("books/20260531.dat") == may_sales
  })
}

test "a file that's no manifest is damage, even to init" with scenarios {
  with_sales(() => {
    write_file("books/manifest", "this is not a manifest\n")
    for command in ["books status", "books init"] {
      expect run_command(command)
        == failure(3, "the store is damaged: manifest doesn't match its checksum")
    }
  })
}

test "someone else's file is kept even if it has the store's next number" with scenarios {
  with_sales(() => {
    write_file("books/00000005.dat", "mine")
    expect output("books verify") == "verified 5 sales\n"
    _ = output("books add-sales june.csv")
    expect output("books verify") == "verified 6 sales\n"
    expect read_file("books/00000005.dat") == "mine"
  })
}

test "a change whose summary can't be printed has its own exit code" with scenarios {
  with_sales(() => {
    process = start_command("books add-sales june.csv")
    process.close_output()
    expect process.wait_for_exit(1m) == 4
    expect reported_ids("--batch 2") == ["s6"]
  })
}

test "an old file that can't be removed is only mentioned once a change is saved" with scenarios {
  with_rates(() => {
    leftover = io.read("books/00000001.dat")
    _ = output("books set-rates edit.csv")
    write_file("books/00000001.dat", leftover)
    scenarios.main_host().edit_disk(disk => { disk.denied = ["books/00000001.dat"] })
    expect run_command("books remove-rates miss") == failure(1, `there is no rate "miss"`)

    saved = run_command("books remove-rates hit")
    expect saved.exit_code == 0 and saved.stderr == """
      bestmatch: the change is saved, but unused files are left until the next one: "books/00000001.dat": access is denied

      """
  })
}

test "two commands at once act as if one ran after the other" with scenarios {
  set_time_limit(120s)
  commands = writes + ["books report"]
  (first, second) = (each(commands), each(commands))
  with_sales(() => check_concurrent(first, second, reads: reads))
}

test "a close takes its turn beside an earlier close or a preview" with scenarios {
  set_time_limit(120s)
  other = each("books close 2026-05-30", "books preview 2026-07-31")
  with_statement(() => {
    _ = output("books set-rates edit.csv")
    check_concurrent(other, Sample.close.line, reads: reads)
  })
}

test "a removal takes its turn beside another command, even a close that pays its batch"
    with scenarios {
  set_time_limit(120s)
  other = each(writes + ["books report", "books remove-batch 1", "books add-sales may.csv"])
  with_sales(() => check_concurrent("books remove-batch 1", other, reads: reads))
}

// How the path `current` comes to mean the folder `other`, and where that leaves the two stores.
table Switch | own: Str | other: Str {
  relink     | "books"  | "other"
  rename     | "moved"  | "books"
}

fn Switch.make(self) {
  match self {
    :relink => {
      io.remove("current")
      file_details.make_symlink("other", "current")
    }
    :rename => {
      io.rename("books", "moved")
      io.rename("other", "books")
    }
  }
}

test "whenever its path comes to mean another store, a change is saved in one and spares the other"
    with scenarios {
  command = each(writes + ["books remove-batch 1"])
  (switch, operation) = (each(Switch.all), 2 + 7 * each(0..=40))
  with_sales(() => {
    copy_into("other", files_in("books"))
    copy_into("trial", files_in("books"))
    summary = output(command.replace("books", "trial"))
    file_details.make_symlink("books", "current")
    before = files_in("books")
    (outcome, switched) = sim.pause_at_file_operation(
      operation,
      1m,
      () => run_command(command.replace("books", "current")),
      _ => switch.make(),
    )

    expect outcome == CommandResult { stdout: summary }
    if switched is none { return }
    expect operation < 282  // So the last operations are reached too.

    expect files_in("./{switch.other}") == before
    for read in reads {
      expect output(read.replace("books", switch.own)) == output(read.replace("books", "trial"))
    }
  })
}

test "a change that's still reading its input has already chosen its store" with scenarios {
  switch = each(Switch.all)
  with_sales(() => {
    copy_into("other", files_in("books"))
    file_details.make_symlink("books", "current")
    before = files_in("other")
    process = start_command("current add-sales -")
    expect process.wait_for_exit(1s) is none
    switch.make()
    process.type_text(sale_header + "s6,T,,FR,cd,2026-01-01,1\n")
    process.close_input()
    expect process.wait_for_exit(1m) == 0
    expect files_in("./{switch.other}") == before
    expect output("{switch.own} verify") == "verified 6 sales\n"
  })
}

// Starts a command that keeps the store, stuck on its first segment, until `release_segment`.
fn start_stuck(command: Str) -> scenarios.HostProcess {
  expect scenarios.main_host().edit_disk(disk => disk.stall("books/00000002.dat"))
  process = start_command(command)
  expect process.wait_for_exit(1s) is none
  process
}

fn release_segment() {
  _ = scenarios.main_host().edit_disk(disk => disk.stall(none))
}

const busy = "the store is busy with another command, such as a report that's still being read"

test "a change gives up on a report that doesn't end" with scenarios {
  with_sales(() => {
    whole = output("books report")
    report = start_stuck("books report")
    change = start_command("books remove-rates summer")
    expect change.wait_for_exit(2m) == 3
    expect change.stderr() == "bestmatch: {busy}\n"

    release_segment()
    expect report.wait_for_exit(1m) == 0 and report.stdout() == whole
    expect output("books report") == whole
  })
}

test "every command gives up after waiting 60 seconds, and changes nothing" with scenarios {
  command = each(Sample.all)
  with_sales(() => {
    holder = start_stuck("books remove-rates summer")
    before = files_in(".")
    waiter = start_command(command.line)
    expect waiter.wait_for_exit(59s) is none
    expect waiter.wait_for_exit(2s) == 3
    expect waiter.stdout() == "" and waiter.stderr() == "bestmatch: {busy}\n"
    expect files_in(".") == before

    release_segment()
    expect holder.wait_for_exit(1m) == 0
    expect holder.stdout().ends_with("royalties: 7.40 (were 2.00)\n")
  })
}

test "a command that gets its turn in time goes ahead, however long its input took" with scenarios {
  with_sales(() => {
    holder = start_stuck("books report")
    waiter = start_command("books add-sales -")
    expect waiter.wait_for_exit(5m) is none
    waiter.type_text(sale_header + "s6,T,,FR,cd,2026-01-01,1\n")
    waiter.close_input()
    expect waiter.wait_for_exit(59s) is none

    release_segment()
    expect holder.wait_for_exit(1m) == 0 and waiter.wait_for_exit(1m) == 0
    expect reported_ids("--batch 2") == ["s6"]
  })
}

test "whatever fails, a change is saved whole or not at all" with scenarios {
  set_time_limit(120s)
  command = each(writes)
  with_statement(() => check_all_or_nothing(command, reads: reads))
}

test "whatever fails, an edit reprices all its segments or none" with scenarios {
  set_time_limit(120s)
  with_sales(() => {
    _ = output("books add-sales june.csv")
    check_all_or_nothing("books set-rates edit.csv", reads: reads)
  })
}

test "whatever fails, a statement has the lines of all its segments or isn't there" with scenarios {
  set_time_limit(120s)
  with_sales(() => {
    _ = output("books add-sales june.csv")
    check_all_or_nothing(Sample.close.line, reads: reads + ["books preview 2026-07-31"])
  })
}

test "whatever fails, a batch is removed whole or not at all" with scenarios {
  set_time_limit(120s)
  with_statement(() => {
    _ = output("books add-sales june.csv")
    check_all_or_nothing("books remove-batch 2", reads: reads + ["books preview 2026-07-31"])
  })
}

test "whichever disk operation fails, a change is only called saved if it is" with scenarios {
  others: List<Text> = ["books remove-batch 1", "books remove-rates miss"]
  command = each(writes + others)
  passing_count = each(0..45)
  with_sales(() => {
    before = output("books report") + output("books statements")
    scenarios.main_host().edit_disk(disk => { disk.failing_changes = [passing_count] })
    outcome = run_command(command)
    is_unreached =
      scenarios.main_host().edit_disk(disk => not replace(edit disk.failing_changes, []).is_empty())
    expect is_unreached or passing_count < 44  // So every operation gets its turn to fail.

    expect outcome.stderr.count("is saved") <= Int(outcome.exit_code == 0)
    if outcome.exit_code == 0 {
      expect output("books report") + output("books statements") != before
    }
  })
}

test "whatever fails, init can be run again" with scenarios {
  with_rates(() => check_all_or_nothing("new init", reads: ["new rates"]))
}
