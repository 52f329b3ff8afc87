// A store's folder that has other files in it, or is moved during a change.
import file_details
import io
import sim
import server/scenarios { CommandResult, read_file, run_command, start_command, write_file }
import ../folders { copy_into, files_in }
import ../main { failure, may_sales, output, reads, sale_header, with_rates, with_sales, writes }

// How the path `current` comes to mean the folder `other`, and where that leaves the two stores.
table Switch | own: Str | other: Str {
  relink     | "books"  | "other"
  rename     | "moved"  | "books"
}

fn Switch.make(self) {
  match self {
    :relink => {
      io.remove("current")
      file_details.make_symlink("other", "current")
    }
    :rename => {
      io.rename("books", "moved")
      io.rename("other", "books")
    }
  }
}

test "init refuses a folder that holds something else" with scenarios {
  with_rates(() => {
    expect run_command(". init") == failure(3, "a new store needs an empty folder")
  })
}

test "a sales file that's named for its date can be kept in the store's folder" with scenarios {
  with_rates(() => {
    write_file("books/20260531.dat", may_sales)
    _ = output("books add-sales books/20260531.dat")
    expect run_command("books remove-rates nope") == failure(1, `there is no rate "nope"`)
    expect run_command("books add-sales books/20260531.dat")
      == failure(1, `sale "s5" is already in batch 1`)
    expect output("books verify") == "verified 5 sales\n"
    expect read_file("books/20260531.dat") == may_sales
  })
}

test "someone else's file is kept even if it has the store's next number" with scenarios {
  with_sales(() => {
    write_file("books/00000005.dat", "mine")
    expect output("books verify") == "verified 5 sales\n"
    _ = output("books add-sales june.csv")
    expect output("books verify") == "verified 6 sales\n"
    expect read_file("books/00000005.dat") == "mine"
  })
}

test "whenever its path comes to mean another store, a change is saved in one and spares the other"
    with scenarios {
  command = each(writes + ["books remove-batch 1"])
  (switch, operation) = (each(Switch.all), 2 + 7 * each(0..=40))
  with_sales(() => {
    copy_into("other", files_in("books"))
    copy_into("trial", files_in("books"))
    summary = output(command.replace("books", "trial"))
    file_details.make_symlink("books", "current")
    before = files_in("books")
    (outcome, switched) = sim.pause_at_file_operation(
      operation,
      1m,
      () => run_command(command.replace("books", "current")),
      _ => switch.make(),
    )

    expect outcome == CommandResult { stdout: summary }
    if switched is none { return }
    expect operation < 282  // So the last operations are reached too.

    expect files_in("./{switch.other}") == before
    for read in reads {
      expect output(read.replace("books", switch.own)) == output(read.replace("books", "trial"))
    }
  })
}

test "a change that's still reading its input has already chosen its store" with scenarios {
  switch = each(Switch.all)
  with_sales(() => {
    copy_into("other", files_in("books"))
    file_details.make_symlink("books", "current")
    before = files_in("other")
    process = start_command("current add-sales -")
    expect process.wait_for_exit(1s) is none
    switch.make()
    process.type_text(sale_header + "s6,T,,FR,cd,2026-01-01,1\n")
    process.close_input()
    expect process.wait_for_exit(1m) == 0
    expect files_in("./{switch.other}") == before
    expect output("{switch.own} verify") == "verified 6 sales\n"
  })
}
