expect royalty(9.99, 12.5) == 1.24875
expect royalty(Money.units(Int.min_value()), 100) == Money.units(Int.min_value())

test "half a millionth goes to the even neighbor" {
  expect royalty(0.000001, 50) == 0
  expect royalty(0.000003, 50) == 0.000002
}

test "a refund takes back just what its sale paid" (units: Size, percent: Percent) {
  expect royalty(Money.units(units), percent) + royalty(Money.units(-units), percent) == 0
}

test "an amount reads back from its text" (amount: Money) {
  expect Money.read(amount_text(amount)) == amount
}

expect amount_text(10) == "10.00"
expect amount_text(-0.0032) == "-0.0032"
expect total_text(i128(Int.max_value()) * 10) == "92233720368547.75807"
expect percent_text(100) == "100"
expect percent_text(12.5) == "12.5"
