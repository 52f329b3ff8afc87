// Damaged files, and manifests that aren't the store's newest.
import io
import server/scenarios { CommandResult, run_command, write_file }
import ../folders { files_in }
import ../main {
  Sample, failure, line_header, older_than_receipt, output, printed_state, report_header,
  with_sales, with_statement,
}

// The files of `with_statement`'s store.
table StoreFile | file_name: Str {
  manifest      | "manifest"
  rates         | "00000001.dat"
  segment       | "00000002.dat"
  ids           | "00000003.dat"
  summaries     | "00000004.dat"
  lines         | "00000005.dat"
  settled       | "00000006.dat"
}

fn files_needed(command: Sample) -> List<StoreFile> {
  match command {
    :init | :status | :statements => [:manifest]
    :set_rates | :remove_rates => [:manifest, :rates, :segment, :summaries]
    :add_sales => [:manifest, :rates, :ids]
    :remove_batch | :statement => [:manifest, :lines]
    :report | :conflicts => [:manifest, :segment]
    :explain => [:manifest, :rates, :segment, :ids]
    :rates | :plan => [:manifest, :rates]
    :close | :preview => [:manifest, :segment, :lines, :settled]
    :verify => StoreFile.all
  }
}

table header_of(command: Sample) -> Str {
  :report    => report_header
  :statement => line_header
  else       => ""
}

// Puts a wrong manifest in the store, and then its own again. Meanwhile every command has to refuse
// it, with a message that begins with `reason`, and alter nothing.
fn check_wrong_manifest(wrong: [u8], reason: Str) {
  (own, saved) = (io.read("books/manifest"), printed_state())
  write_file("books/manifest", wrong)
  before = files_in(".")
  for command in Sample.all.map(sample => Text(sample.line)) + ["books remove-rates nope"] {
    outcome = run_command(command)
    expect outcome == CommandResult { exit_code: 3, stderr: outcome.stderr }
    expect outcome.stderr.starts_with("bestmatch: the store is damaged: {reason}")
    expect files_in(".") == before
  }

  write_file("books/manifest", own)
  expect printed_state() == saved
  _ = output("books set-rates edit.csv")
}

test "verify names any file that's damaged" with scenarios {
  name = each("manifest", "00000001.dat", "00000002.dat", "00000003.dat", "00000004.dat")
  with_sales(() => {
    expect output("books verify") == "verified 5 sales\n"
    write_file("books/{name}", "something else")
    expect run_command("books verify")
      == failure(3, "the store is damaged: {name} doesn't match its checksum")
  })
}

test "a command that needs a damaged file says so, prints no figures and changes nothing"
    with scenarios {
  command = each(Sample.all)
  with_statement(() => {
    before = printed_state()
    for file in files_needed(command) {
      name = file.file_name
      whole = io.read("books/{name}")
      var flipped = copy whole
      flipped[whole.size - 1] ^= 1
      write_file("books/{name}", flipped)
      printed = if file == :manifest { "" } else { header_of(command) }
      refusal = failure(3, "the store is damaged: {name} doesn't match its checksum")
      expect run_command(command.line) == CommandResult { ..refusal, stdout: printed }

      write_file("books/{name}", whole)
      expect printed_state() == before
    }
  })
}

test "a segment from before an edit isn't taken for its replacement" with scenarios {
  with_sales(() => {
    stale = io.read("books/00000002.dat")
    _ = output("books set-rates edit.csv")
    write_file("books/00000006.dat", stale)
    refusal = failure(3, "the store is damaged: 00000006.dat doesn't match its checksum")
    expect run_command("books report") == CommandResult { ..refusal, stdout: report_header }
  })
}

test "a file that's no manifest is damage, even to init" with scenarios {
  with_sales(() => {
    write_file("books/manifest", "this is not a manifest\n")
    for command in ["books status", "books init"] {
      expect run_command(command)
        == failure(3, "the store is damaged: manifest doesn't match its checksum")
    }
  })
}

test "every command refuses an old manifest, until the newest is back" with scenarios {
  // The second of these statements has no lines.
  later_change = each(
    "books add-sales june.csv",
    "books remove-rates summer",
    "books close 2026-06-30",
    "books close 2026-05-03",
  )
  with_statement(() => {
    outdated = io.read("books/manifest")
    _ = output(later_change)
    check_wrong_manifest(outdated, "its manifest is older")
  })
}

test "every command refuses another store's manifest, until its own is back" with scenarios {
  with_sales(() => {
    for command in ["init", "set-rates rates.csv", "add-sales may.csv", "remove-batch 1"] {
      _ = output("other {command}")
    }

    _ = output("books close 2026-06-30")
    check_wrong_manifest(io.read("other/manifest"), "its manifest")
  })
}

test "a manifest from before a removal doesn't bring its batch back" with scenarios {
  with_sales(() => {
    outdated = io.read("books/manifest")
    _ = output("books remove-batch 1")
    write_file("books/manifest", outdated)
    expect run_command("books status") == older_than_receipt(7)
  })
}
