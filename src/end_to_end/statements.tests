// Closing, previewing and printing statements.
import server/scenarios { run_command }
import ../folders { files_in }
import ../main {
  failure, line_header, output, rate_header, sale_header, statements_header, with_empty_store,
  with_rates, with_sales, with_statement,
}

const not_dates: List<Text> = ["2026-02-29", "2026-6-30", "20260630", "2026-06-30T00:00", "''", ""]

test "each statement pays what's new, late or repriced, and may have no lines" with scenarios {
  with_sales(() => {
    expect output("books statements") == statements_header
    expect output("books close 2026-06-01") == """
      statement 1: through 2026-06-01
      lines: 3 new + 0 late + 0 adjusted
      held: 1 unmatched + 1 ambiguous
      payable: 2.00

      """
    _ = output("books close 2026-06-02")
    _ = output("books add-sales june.csv")
    _ = output("books set-rates -", rate_header + "hit,Undertow,,,,,,5\n")
    _ = output("books close 2026-06-03")
    expect output("books statements") == statements_header + """
      1,2026-06-01,3,0,0,1,1,2.00
      2,2026-06-02,0,0,0,1,1,0.00
      3,2026-06-03,0,1,1,1,1,"-1.45"

      """
  })
}

test "a backdated edit is carried into the next statement" with scenarios {
  with_empty_store(() => {
    first_rates = rate_header + """
      album,,Tides,,,,,15
      hit,Undertow,,,,,,20
      spring,,Tides,,vinyl,2025-03-01,2025-03-31,18
      promo,,Tides,,vinyl,2025-03-31,,17.5
      dunes,,Dunes,,,,,10
      """
    expect output("books set-rates -", first_rates).starts_with("rates: 5\n")
    sold = sale_header + """
      s1,Undertow,Tides,FR,stream,2025-01-10,10.00
      s2,,Tides,US,cd,2025-03-31,20.00
      s3,,Tides,US,vinyl,2025-03-31,30.00
      s4,Stray,,US,stream,2025-02-03,0.0032
      s5,,Dunes,GB,cd,2025-02-14,40.00
      s6,,Tides,US,cd,2025-04-01,8.00
      """
    expect output("books add-sales -", sold).ends_with("royalties: 10.20\n")
    expect output("books close 2025-03-31") == """
      statement 1: through 2025-03-31
      lines: 3 new + 0 late + 0 adjusted
      held: 1 unmatched + 1 ambiguous
      payable: 9.00

      """
    first = output("books statement 1")

    edits = rate_header + """
      album,,Tides,,,,,16
      promo,,Tides,,vinyl,2025-03-31,,18
      dunes-new,,Dunes,,,,,12
      """
    expect output("books set-rates -", edits) == """
      rates: 6
      segments read: 1 of 1
      revisited: 5 of 6 sales, 4 changed
      sales: 4 priced + 1 unmatched + 1 ambiguous
      royalties: 11.88 (were 10.20)

      """
    expect output("books close 2025-06-30") == """
      statement 2: through 2025-06-30
      lines: 1 new + 1 late + 2 adjusted
      held: 1 unmatched + 1 ambiguous
      payable: 2.88

      """
    expect output("books statement 2") == line_header + """
      s5,,Dunes,GB,cd,2025-02-14,40.00,1,adjusted,,,0.00,4.00,"-4.00"
      s2,,Tides,US,cd,2025-03-31,20.00,1,adjusted,album,16,3.20,3.00,0.20
      s3,,Tides,US,vinyl,2025-03-31,30.00,1,late,promo,18,5.40,0.00,5.40
      s6,,Tides,US,cd,2025-04-01,8.00,1,new,album,16,1.28,0.00,1.28

      """
    expect output("books statement 1") == first
    expect output("books statement 1 --by album")
      == "album,lines,payable\nDunes,1,4.00\nTides,2,5.00\n"
  })
}

test "an empty statement has its header, and an unknown one is refused" with scenarios {
  with_sales(() => {
    _ = output("books close 2026-04-30")
    expect output("books statement 1") == line_header
    expect output("books statement 1 --by format") == "format,lines,payable\n"
    for number in [-1, 0, 2] {
      expect run_command("books statement {number}") == failure(1, "there is no statement {number}")
    }
  })
}

test "totals are in byte order of the stored values, and in the report's style" with scenarios {
  with_rates(() => {
    sold = sale_header + """
      s1,é,Tides,FR,cd,2026-01-01,1
      s2,"a, b",Tides,FR,cd,2026-01-01,2
      s3,Z,Tides,FR,cd,2026-01-01,-3
      s4,=1,Tides,US,cd,2026-01-01,4
      s5,1,Tides,US,cd,2026-01-01,0.0001
      s6,,Tides,US,cd,2026-01-01,6
      s7,,Tides,US,cd,2026-01-01,-6
      """
    _ = output("books add-sales -", sold)
    expect output("books close 2026-01-01").ends_with("payable: 0.600015\n")
    expect output("books statement 1 --by track") == """
      track,lines,payable
      ,2,0.00
      1,1,0.000015
      "'=1","1","0.60"
      Z,1,"-0.45"
      "a, b",1,0.30
      é,1,0.15

      """
    expect output("books statement 1 --by territory")
      == "territory,lines,payable\nFR,3,0.00\nUS,4,0.600015\n"
    for field in ["date", "Album", "''"] {
      expect run_command("books statement 1 --by {field}").exit_code == 2
    }
  })
}

test "a preview prints what the statement will, and saves nothing" with scenarios {
  options = each("", "--by track", "--by album", "--by territory", "--by format")
  with_statement(() => {
    _ = output("books set-rates edit.csv")
    _ = output("books add-sales june.csv")
    before = files_in(".")
    previewed = output("books preview 2026-06-30 {options}")
    expect output("books preview 9999-12-31 {options}") == previewed
    expect files_in(".") == before

    expect output("books close 2026-06-30").contains("2 new + 0 late + 1 adjusted")
    expect output("books statement 2 {options}") == previewed
  })
}

test "a preview refuses a closed or unreal date, as a close does" with scenarios {
  with_statement(() => {
    for date in ["2026-05-01", "2026-05-02"] {
      expect run_command("books preview {date}")
        == failure(1, "statement 1 is already closed through 2026-05-02, so the date must be later")
    }

    for date in not_dates { expect run_command("books preview {date}").exit_code == 2 }
    expect run_command("books preview 2026-06-30 --by date").exit_code == 2
  })
}

// The simulated clock starts just after 09:00 UTC on 2027-03-01.
test "a statement's date is after the previous one's, and not after today in UTC" with scenarios {
  with_rates(() => {
    for date in not_dates { expect run_command("books close {date}").exit_code == 2 }
    _ = output("books close 2027-03-01")
    for date in ["2027-03-01", "0000-01-01"] {
      expect run_command("books close {date}")
        == failure(1, "statement 1 is already closed through 2027-03-01, so the date must be later")
    }

    scenarios.wait(14h + 50m)
    for date in ["2027-03-02", "9999-12-31"] {
      expect run_command("books close {date}")
        == failure(1, "that date is in the future: today is 2027-03-01 in UTC")
    }

    expect output("books statements") == statements_header + "1,2027-03-01,0,0,0,0,0,0.00\n"
    scenarios.wait(10m)
    expect output("books close 2027-03-02").starts_with("statement 2: through 2027-03-02\n")
  })
}
