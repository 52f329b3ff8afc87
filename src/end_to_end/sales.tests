// Adding sales, and how they're priced.
import server/scenarios { run_command }
import ../main {
  failure, output, rate_header, sale_header, with_empty_store, with_rates, with_sales,
}

test "status adds up the batches" with scenarios {
  with_sales(() => {
    expect output("books add-sales june.csv") == """
      batch 2: 1 sale = 1 priced + 0 unmatched + 0 ambiguous
      decisions: 1 probed, 0 reused
      royalties: 0.20

      """
    expect output("books status") == """
      outcome    sales   amount  royalties
      priced         4    11.00       2.20
      unmatched      1   0.0032
      ambiguous      1    30.00
      total          6  41.0032

      batch  source    priced  unmatched  ambiguous  royalties
          1  may.csv        3          1          1       2.00
          2  june.csv       1          0          0       0.20

      """
  })
}

test "a batch with a sale that's already stored is refused whole" with scenarios {
  with_sales(() => {
    before = output("books status")
    rows = "new,T,,FR,cd,2026-01-01,1\ns5,T,,FR,cd,2026-01-01,1\n"
    expect run_command("books add-sales -", input: sale_header + rows)
      == failure(1, `sale "s5" is already in batch 1`)
    expect output("books status") == before
  })
}

test "a rate for March conflicts in March with one for the whole year" with scenarios {
  with_empty_store(() => {
    given_rates = rate_header + """
      year,,Tides,,,2026-01-01,2026-12-31,15
      march,,Tides,,,2026-03-01,2026-03-31,20
      """
    _ = output("books set-rates -", given_rates)
    sold = sale_header + """
      s1,,Tides,US,cd,2026-02-28,20.00
      s2,,Tides,US,cd,2026-03-01,20.00
      """
    expect output("books add-sales -", sold) == """
      batch 1: 2 sales = 1 priced + 0 unmatched + 1 ambiguous
      decisions: 2 probed, 0 reused
      royalties: 3.00

      """
  })
}

test "equally ranked rates that pay the same price a sale once" with scenarios {
  with_empty_store(() => {
    _ = output("books set-rates -", rate_header + "fr-b,,,FR,,,,10\nfr-a,,,FR,,,,10.0\n")
    expect output("books add-sales -", sale_header + "s1,Stray,,FR,stream,2026-03-01,5.00\n") == """
      batch 1: 1 sale = 1 priced + 0 unmatched + 0 ambiguous
      decisions: 1 probed, 0 reused
      royalties: 0.50

      """
  })
}

test "names that differ only in case don't match" with scenarios {
  with_rates(() => {
    sold = sale_header + """
      s1,Stray,,FR,stream,2026-03-01,5.00
      s2,Stray,,fr,stream,2026-03-01,12.00
      """
    expect output("books add-sales -", sold) == """
      batch 1: 2 sales = 1 priced + 1 unmatched + 0 ambiguous
      decisions: 2 probed, 0 reused
      royalties: 0.50

      """
  })
}

test "a currency column is ignored, and the amounts are added up" with scenarios {
  with_rates(() => {
    sold = """
      id,track,album,territory,format,date,currency,amount
      s1,,Tides,US,cd,2026-02-28,USD,20.00
      s2,Stray,,FR,stream,2026-03-01,EUR,5.00
      """
    expect output("books add-sales -", sold).ends_with("royalties: 3.50\n")
  })
}

test "a file needn't end with a line break" with scenarios {
  with_empty_store(() => {
    _ = output("books set-rates -", rate_header + "all,,,,,,,10")
    expect output("books add-sales -", sale_header + "s1,Stray,,FR,cd,2026-03-01,12")
      .ends_with("royalties: 1.20\n")
  })
}
