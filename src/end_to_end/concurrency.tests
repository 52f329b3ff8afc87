// Commands that run at the same time.
import server/scenarios { check_concurrent, start_command }
import ../folders { files_in }
import ../main {
  Sample, output, reads, reported_ids, sale_header, with_sales, with_statement, writes,
}

const busy = "the store is busy with another command, such as a report that's still being read"

// Starts a command that keeps the store, stuck on its first segment, until `release_segment`.
fn start_stuck(command: Str) -> scenarios.HostProcess {
  expect scenarios.main_host().edit_disk(disk => disk.stall("books/00000002.dat"))
  process = start_command(command)
  expect process.wait_for_exit(1s) is none
  process
}

fn release_segment() {
  _ = scenarios.main_host().edit_disk(disk => disk.stall(none))
}

test "two commands at once act as if one ran after the other" with scenarios {
  set_time_limit(120s)
  commands = writes + ["books report"]
  (first, second) = (each(commands), each(commands))
  with_sales(() => check_concurrent(first, second, reads: reads))
}

test "a close takes its turn beside an earlier close or a preview" with scenarios {
  set_time_limit(120s)
  other = each("books close 2026-05-30", "books preview 2026-07-31")
  with_statement(() => {
    _ = output("books set-rates edit.csv")
    check_concurrent(other, Sample.close.line, reads: reads)
  })
}

test "a removal takes its turn beside another command, even a close that pays its batch"
    with scenarios {
  set_time_limit(120s)
  other = each(writes + ["books report", "books remove-batch 1", "books add-sales may.csv"])
  with_sales(() => check_concurrent("books remove-batch 1", other, reads: reads))
}

test "a change gives up on a report that doesn't end" with scenarios {
  with_sales(() => {
    whole = output("books report")
    report = start_stuck("books report")
    change = start_command("books remove-rates summer")
    expect change.wait_for_exit(2m) == 3
    expect change.stderr() == "bestmatch: {busy}\n"

    release_segment()
    expect report.wait_for_exit(1m) == 0 and report.stdout() == whole
    expect output("books report") == whole
  })
}

test "every command gives up after waiting 60 seconds, and changes nothing" with scenarios {
  command = each(Sample.all)
  with_sales(() => {
    holder = start_stuck("books remove-rates summer")
    before = files_in(".")
    waiter = start_command(command.line)
    expect waiter.wait_for_exit(59s) is none
    expect waiter.wait_for_exit(2s) == 3
    expect waiter.stdout() == "" and waiter.stderr() == "bestmatch: {busy}\n"
    expect files_in(".") == before

    release_segment()
    expect holder.wait_for_exit(1m) == 0
    expect holder.stdout().ends_with("royalties: 7.40 (were 2.00)\n")
  })
}

test "a command that gets its turn in time goes ahead, however long its input took" with scenarios {
  with_sales(() => {
    holder = start_stuck("books report")
    waiter = start_command("books add-sales -")
    expect waiter.wait_for_exit(5m) is none
    waiter.type_text(sale_header + "s6,T,,FR,cd,2026-01-01,1\n")
    waiter.close_input()
    expect waiter.wait_for_exit(59s) is none

    release_segment()
    expect holder.wait_for_exit(1m) == 0 and waiter.wait_for_exit(1m) == 0
    expect reported_ids("--batch 2") == ["s6"]
  })
}
