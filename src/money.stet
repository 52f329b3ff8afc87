// Amounts, percentages and totals. All are exact.

// It has six places because one stream earns a fraction of a cent. A refund is negative.
pub type Money = Decimal(6)

pub type Percentage = Decimal(4)
pub type Percent = Percentage where 0 <= it <= 100

// A sum of Money, in millionths. It's wide enough for any number of sales that a disk can hold.
pub type Total = i128

const hundred_percent: Percent = 100
const millionths = 1_000_000

// That percentage of the amount, to the nearest millionth. A half goes to the even one.
pub spec fn share(amount: Money, percent: Percent) -> Int {
  exact = amount.units * percent.units
  (below, rest) = (exact.floor_div(1_000_000), exact.floor_mod(1_000_000))
  if rest < 500_000 or (rest == 500_000 and below % 2 == 0) { below } else { below + 1 }
}

pub fn royalty(amount: Money, percent: Percent) -> Money {
  claim result.units == share(amount, percent)

  // The label never pays out more than it took, or takes back more than it refunded.
  claim if amount >= 0 { 0 <= result <= amount } else { amount <= result <= 0 }

  // It's within half a millionth of the exact share.
  claim -500_000 <= result.units * 1_000_000 - amount.units * percent.units <= 500_000

  amount.mul_div(percent.units, hundred_percent.units, :half_even)
    else panic("a share is no larger than the amount")
}

// Writes at least two places, and more only where they aren't zero.
pub fn total_text(total: Total) -> Text {
  (sign, size) = if total < 0 { ("-", -total) } else { ("", total) }
  var places = Int(size % millionths).zero_pad(6)
  while places.size > 2 and places.ends_with("0") { _ = places.pop() }
  "{sign}{size / millionths}.{places}"
}

pub fn amount_text(amount: Money) -> Text { total_text(amount.units) }

pub fn percent_text(percent: Percent) -> Text { percent.text().without_trailing_zeros() }
