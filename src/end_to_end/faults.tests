// Kills, power cuts, and disks and outputs that fail.
import io
import server/scenarios { check_all_or_nothing, run_command, start_command, write_file }
import ../main {
  Sample, failure, output, reads, reported_ids, with_rates, with_sales, with_statement, writes,
}

test "whatever fails, a change is saved whole or not at all" with scenarios {
  set_time_limit(120s)
  command = each(writes)
  with_statement(() => check_all_or_nothing(command, reads: reads))
}

test "whatever fails, an edit reprices all its segments or none" with scenarios {
  set_time_limit(120s)
  with_sales(() => {
    _ = output("books add-sales june.csv")
    check_all_or_nothing("books set-rates edit.csv", reads: reads)
  })
}

test "whatever fails, a statement has the lines of all its segments or isn't there" with scenarios {
  set_time_limit(120s)
  with_sales(() => {
    _ = output("books add-sales june.csv")
    check_all_or_nothing(Sample.close.line, reads: reads + ["books preview 2026-07-31"])
  })
}

test "whatever fails, a batch is removed whole or not at all" with scenarios {
  set_time_limit(120s)
  with_statement(() => {
    _ = output("books add-sales june.csv")
    check_all_or_nothing("books remove-batch 2", reads: reads + ["books preview 2026-07-31"])
  })
}

test "whatever fails, init can be run again" with scenarios {
  with_rates(() => check_all_or_nothing("new init", reads: ["new rates"]))
}

test "whichever disk operation fails, a change is only called saved if it is" with scenarios {
  others: List<Text> = ["books remove-batch 1", "books remove-rates miss"]
  command = each(writes + others)
  passing_count = each(0..45)
  with_sales(() => {
    before = output("books report") + output("books statements")
    scenarios.main_host().edit_disk(disk => { disk.failing_changes = [passing_count] })
    outcome = run_command(command)
    is_unreached =
      scenarios.main_host().edit_disk(disk => not replace(edit disk.failing_changes, []).is_empty())
    expect is_unreached or passing_count < 44  // So every operation gets its turn to fail.

    expect outcome.stderr.count("is saved") <= Int(outcome.exit_code == 0)
    if outcome.exit_code == 0 {
      expect output("books report") + output("books statements") != before
    }
  })
}

test "a change whose summary can't be printed has its own exit code" with scenarios {
  with_sales(() => {
    process = start_command("books add-sales june.csv")
    process.close_output()
    expect process.wait_for_exit(1m) == 4
    expect reported_ids("--batch 2") == ["s6"]
  })
}

test "an old file that can't be removed is only mentioned once a change is saved" with scenarios {
  with_rates(() => {
    leftover = io.read("books/00000001.dat")
    _ = output("books set-rates edit.csv")
    write_file("books/00000001.dat", leftover)
    scenarios.main_host().edit_disk(disk => { disk.denied = ["books/00000001.dat"] })
    expect run_command("books remove-rates miss") == failure(1, `there is no rate "miss"`)

    saved = run_command("books remove-rates hit")
    expect saved.exit_code == 0 and saved.stderr == """
      bestmatch: the change is saved, but unused files are left until the next one: "books/00000001.dat": access is denied

      """
  })
}
