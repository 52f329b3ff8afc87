// What `report`, `explain` and `conflicts` print.
import server/scenarios { run_command }
import ../main {
  failure, output, rate_header, report_header, reported_ids, sale_header, with_conflict,
  with_empty_store, with_rates, with_sales,
}

test "the report explains every sale" with scenarios {
  with_sales(() => {
    _ = output("books set-rates -", rate_header + "single,Undertow,,,,,,20.0\n")
    expect output("books report") == report_header + """
      s5,Stray,,US,stream,2026-05-03,0.0032,1,unmatched,,,,no rate applies
      s2,,Tides,US,vinyl,2026-05-30,30.00,1,priced,spring,18,5.40,spring (18%) wins by album+format+period
      s3,,Tides,GB,vinyl,2026-05-02,"-30.00","1","priced","spring","18","-5.40","spring (18%) wins by album+format+period"
      s4,,Tides,US,vinyl,2026-05-31,30.00,1,ambiguous,,,,spring (18%) and summer (17.5%) tie by album+format+period and conflict
      s1,Undertow,Tides,FR,stream,2026-05-01,10.00,1,priced,hit,20,2.00,hit (20%) and single (20%) agree by track

      """
  })
}

test "the report can be narrowed to an outcome or a batch" with scenarios {
  with_sales(() => {
    _ = output("books add-sales june.csv")
    expect reported_ids("--only ambiguous") == ["s4"]
    expect reported_ids("--batch 2") == ["s6"]
    expect reported_ids("--batch 2 --only unmatched").is_empty()
    expect run_command("books report --batch 3") == failure(1, "there is no batch 3")
  })
}

test "a name can't run as a formula when a report or a statement is opened" with scenarios {
  with_rates(() => {
    _ = output("books add-sales -", sale_header + "s,=1+1,,FR,cd,2026-01-01,1\n")
    expect output("books report").contains("'=1+1")
    _ = output("books close 2026-01-01")
    expect output("books statement 1").contains("'=1+1")
  })
}

test "a report that's added back is priced as its sales were" with scenarios {
  with_empty_store(() => {
    given_rates = rate_header + """
      all,,,,,,,10
      equals,,=,,,,,50
      plus,,+,,,,,30
      live,Live;@Home,,,,,,20
      """
    expect output("books set-rates -", given_rates).starts_with("rates: 4\n")
    sold = sale_header + """
      s1,,=,US,cd,2026-01-10,100.00
      @s2,,+,US,cd,2026-01-11,40.00
      s3,Live;@Home,,FR,stream,2026-01-12,-10.00
      s4,'Til Dawn,'=,US,cd,2026-01-13,20.00
      """
    expect output("books add-sales -", sold).ends_with("royalties: 62.00\n")
    reported = output("books report --batch 1")
    expect reported == report_header + """
      s3,"Live;'@Home","","FR","stream","2026-01-12","-10.00","1","priced","live","20","-2.00","live (20%) wins by track"
      s4,"'Til Dawn","''=","US","cd","2026-01-13","20.00","1","priced","all","10","2.00","all (10%) wins by default"
      "'@s2","","'+","US","cd","2026-01-11","40.00","1","priced","plus","30","12.00","plus (30%) wins by album"
      s1,,"'=","US","cd","2026-01-10","100.00","1","priced","equals","50","50.00","equals (50%) wins by album"

      """

    _ = output("books remove-batch 1")
    expect output("books add-sales -", reported) == """
      batch 2: 4 sales = 4 priced + 0 unmatched + 0 ambiguous
      decisions: 4 probed, 0 reused
      royalties: 62.00

      """
    expect output("books report --batch 2") == reported.replace(`"1"`, `"2"`)
    expect run_command("books add-sales -", input: sale_header + "@s2,,+,US,cd,2026-01-11,40.00\n")
      == failure(1, `sale "@s2" is already in batch 2`)
  })
}

test "explain shows the probes, and the rates that lost" with scenarios {
  with_sales(() => {
    expect output("books explain s1") == """
      sale       s1, in batch 1
      track      Undertow
      album      Tides
      territory  FR
      format     stream
      date       2026-05-01
      amount     10.00
      priced     hit (20%) wins by track
      royalty    2.00

      probe  fields               applicable rates
          1  track                hit (20%)
          2  album+format+period  none
          3  album                album (15%), outranked
          4  territory            fr (10%), outranked

      """
    expect run_command("books explain s6") == failure(1, `there is no sale "s6"`)
    _ = output("books add-sales june.csv")
    expect output("books explain s6").starts_with("sale       s6, in batch 2\n")
  })
}

test "spaces around an id on the command line are dropped, as they are in a file" with scenarios {
  with_sales(() => {
    expect output("books explain ' s1 '") == output("books explain s1")
    expect output("books remove-rates ' hit' 'fr '").starts_with("rates: 3\n")
  })
}

test "conflicts lists each tie once, until it's settled" with scenarios {
  with_sales(() => {
    _ = output("books add-sales -", sale_header + "s7,,Tides,FR,vinyl,2026-05-31,25\n")
    expect output("books conflicts") == """
      sales  amount  example  fields               rates
          2   55.00  s4       album+format+period  spring (18%) and summer (17.5%)

      """
    _ = output("books set-rates -", rate_header + "summer,,Tides,,vinyl,2026-06-01,,17.5\n")
    expect output("books conflicts") == "no sale is ambiguous\n"
  })
}

test "an ambiguous sale is explained by its tie, and by the lower rate that it doesn't get"
    with scenarios {
  with_conflict(() => {
    expect output("books explain s2") == """
      sale       s2, in batch 1
      track      (none)
      album      Dunes
      territory  FR
      format     cd
      date       2025-03-01
      amount     30.00
      ambiguous  march (16%) and year (12%) tie by album+period and conflict

      probe  fields        applicable rates
          1  track         none
          2  album+period  march (16%) and year (12%)
          3  album         none
          4  territory     fr (10%), outranked

      """
    expect output("books conflicts") == """
      sales  amount  example  fields        rates
          2   50.00  s2       album+period  march (16%) and year (12%)

      """
  })
}
