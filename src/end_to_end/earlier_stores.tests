// Stores that earlier versions of the program made.
import io
import server/scenarios { run_command, write_file }
import ../main {
  line_header, older_than_receipt, output, rate_header, statements_header, with_machine,
}

// The last version without statements made this store from the files in examples/.
const earlier_store = embed "../golden/before-statements/"

// The last version without removals made this store from the files in examples/, and a second batch
// whose one sale is on a statement.
const store_before_removals = embed "../golden/before-removals/"

test "a store from before there were statements opens with none, and can be closed" with scenarios {
  with_machine(() => {
    for (name, contents) in earlier_store { write_file("books/{name}", contents) }
    outdated = io.read("books/manifest")
    expect output("books statements") == statements_header
    _ = output("books close 2026-06-30")
    expect output("books statements") == statements_header + "1,2026-06-30,3,0,0,1,1,11.90\n"
    expect output("books verify") == "verified 5 sales\n"

    write_file("books/manifest", outdated)
    expect run_command("books statements") == older_than_receipt(7)
  })
}

test "a store from before there were removals opens, and can lose a batch" with scenarios {
  with_machine(() => {
    for (name, contents) in store_before_removals { write_file("books/{name}", contents) }
    expect output("books remove-batch 1").ends_with("royalties: 1.00 (were 12.90)\n")
    expect run_command("books remove-batch 2").exit_code == 1

    _ = output("books set-rates -", rate_header + "hit,Undertow,,,,,,25\n")
    _ = output("books close 2026-06-30")
    expect output("books statement 2")
      == line_header + "a1,Undertow,,US,cd,2026-04-01,5.00,2,adjusted,hit,25,1.25,1.00,0.25\n"
    expect output("books verify") == "verified 1 sale\n"
  })
}
