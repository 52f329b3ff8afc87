// Setting, removing and printing rates.
import server/scenarios { run_command }
import ../main {
  failure, label_rates, output, rate_header, with_empty_store, with_rates, with_sales,
}

test "rates can be set before there are any sales" with scenarios {
  with_empty_store(() => {
    expect output("books set-rates -", label_rates) == """
      rates: 5
      segments read: 0 of 0
      revisited: 0 of 0 sales, 0 changed
      sales: 0 priced + 0 unmatched + 0 ambiguous
      royalties: 0.00 (were 0.00)

      """
  })
}

test "rates are printed as they were given, and can be replaced and removed" with scenarios {
  with_rates(() => {
    expect output("books rates") == label_rates
    _ = output("books set-rates edit.csv")
    _ = output("books remove-rates album spring summer")
    expect output("books rates") == rate_header + "fr,,,FR,,,,10\nhit,Undertow,,,,,,25\n"
  })
}

test "the plan lists the groups in order of precedence" with scenarios {
  with_rates(() => {
    expect output("books plan") == """
      probe  fields               rates
          1  track                    1
          2  album+format+period      2
          3  album                    1
          4  territory                1

      """
  })
}

test "a refused edit changes nothing" with scenarios {
  with_rates(() => {
    expect run_command("books remove-rates hit miss") == failure(1, `there is no rate "miss"`)
    expect run_command("books set-rates -", input: rate_header + "hit,,,,,,,1\nb,,,,,,,\n")
      == failure(1, "line 3: percent needs a value")
    expect run_command("books set-rates -", input: [0xff]) == failure(1, "the input isn't UTF-8")
    expect run_command("books set-rates x") == failure(3, `"x": no such file or folder`)
    expect run_command("boks set-rates edit.csv")
      == failure(3, "that folder has no manifest, so it isn't a store (init makes one)")
    expect run_command("books remove-rates").exit_code == 2
    expect output("books rates") == label_rates
  })
}

test "removing one of two conflicting rates prices their sale" with scenarios {
  with_sales(() => {
    expect output("books remove-rates summer") == """
      rates: 4
      segments read: 1 of 1
      revisited: 1 of 5 sales, 1 changed
      sales: 4 priced + 1 unmatched + 0 ambiguous
      royalties: 7.40 (were 2.00)

      """
  })
}
