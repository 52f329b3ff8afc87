// Removing a batch.
import server/scenarios { run_command, write_file }
import ../folders { files_in }
import ../main {
  failure, output, printed_state, rate_header, report_header, reported_ids, sale_header,
  with_conflict, with_empty_store, with_sales,
}

test "a batch in yen is removed, and the corrected file is added" with scenarios {
  with_empty_store(() => {
    given_rates = rate_header + """
      album,,Tides,,,,,15
      hit,Undertow,,,,,,20
      dunes,,Dunes,,,,,10
      dunes-new,,Dunes,,,,,12
      """
    expect output("books set-rates -", given_rates).starts_with("rates: 4\n")
    write_file(
      "jan.csv",
      sale_header + """
        s1,Undertow,Tides,FR,stream,2025-01-10,10.00
        s2,,Tides,US,cd,2025-01-20,20.00
        """,
    )
    write_file(
      "yen.csv",
      sale_header + """
        j1,,Tides,JP,cd,2025-01-05,3000
        j2,,Dunes,JP,cd,2025-01-06,1500
        j3,Stray,,JP,stream,2025-01-07,300
        """,
    )
    write_file(
      "fixed.csv",
      sale_header + """
        j1,,Tides,JP,cd,2025-01-05,24.00
        j2,,Dunes,JP,cd,2025-01-06,12.00
        j3,Stray,,JP,stream,2025-01-07,2.40
        """,
    )
    expect output("books add-sales jan.csv").ends_with("royalties: 5.00\n")
    expect output("books add-sales yen.csv").ends_with("royalties: 450.00\n")
    expect output("books remove-batch 2") == """
      removed: 3 of 5 sales
      sales: 2 priced + 0 unmatched + 0 ambiguous
      royalties: 5.00 (were 455.00)

      """
    expect output("books add-sales fixed.csv") == """
      batch 3: 3 sales = 1 priced + 1 unmatched + 1 ambiguous
      decisions: 3 probed, 0 reused
      royalties: 3.60

      """
    expect output("books remove-batch 1") == """
      removed: 2 of 5 sales
      sales: 1 priced + 1 unmatched + 1 ambiguous
      royalties: 3.60 (were 8.60)

      """
    expect output("books status") == """
      outcome    sales  amount  royalties
      priced         1   24.00       3.60
      unmatched      1    2.40
      ambiguous      1   12.00
      total          3   38.40

      batch  source     priced  unmatched  ambiguous  royalties
          1  jan.csv         0          0          0       0.00
          2  yen.csv         0          0          0       0.00
          3  fixed.csv       1          1          1       3.60

      """
  })
}

test "no command knows a removed sale" with scenarios {
  with_sales(() => {
    _ = output("books add-sales june.csv")
    _ = output("books remove-batch 1")
    expect output("books report --batch 1") == report_header
    expect reported_ids("") == ["s6"]
    expect output("books conflicts") == "no sale is ambiguous\n"
    expect run_command("books explain s1") == failure(1, `there is no sale "s1"`)
    expect output("books set-rates edit.csv")
      .contains("segments read: 1 of 1\nrevisited: 1 of 1 sale, 1 changed\n")
    expect output("books close 2026-06-30")
      .contains("1 new + 0 late + 0 adjusted\nheld: 0 unmatched + 0 ambiguous\n")
    expect output("books verify") == "verified 1 sale\n"
  })
}

test "a batch with no sales can be removed, and an unknown one can't" with scenarios {
  with_sales(() => {
    _ = output("books add-sales -", sale_header)
    before = printed_state()
    expect output("books remove-batch 2") == """
      removed: 0 of 5 sales
      sales: 3 priced + 1 unmatched + 1 ambiguous
      royalties: 2.00 (were 2.00)

      """
    for number in [-1, 0, 3] {
      expect run_command("books remove-batch {number}") == failure(1, "there is no batch {number}")
    }

    for wrong in ["one", "1.0", "1 2", "''", ""] {
      expect run_command("books remove-batch {wrong}").exit_code == 2
    }

    expect printed_state() == before
  })
}

test "a paid batch isn't removed, but one that a statement only held is" with scenarios {
  with_sales(() => {
    _ = output("books add-sales -", sale_header + "s7,Stray,,US,cd,2026-05-01,1\n")
    expect output("books close 2026-05-01").contains("held: 1 unmatched")
    before = files_in(".")
    expect run_command("books remove-batch 1")
      == failure(1, `batch 1 can't be removed: sale "s1" was paid on a closed statement`)
    expect files_in(".") == before

    closed = output("books statements") + output("books statement 1")
    expect output("books remove-batch 2").starts_with("removed: 1 of 6 sales\n")
    expect output("books statements") + output("books statement 1") == closed
  })
}

test "a statement pays the priced sales of a batch with a conflict, which then has to stay"
    with scenarios {
  with_conflict(() => {
    expect output("books preview 2025-03-31 --by territory")
      == "territory,lines,payable\nFR,1,2.00\nUS,1,\"-1.20\"\n"
    expect output("books close 2025-03-31") == """
      statement 1: through 2025-03-31
      lines: 2 new + 0 late + 0 adjusted
      held: 1 unmatched + 2 ambiguous
      payable: 0.80

      """
    expect run_command("books remove-batch 1")
      == failure(1, `batch 1 can't be removed: sale "s5" was paid on a closed statement`)
  })
}
