// A slow, obvious model of the spec, over a world so small that rates often overlap. The model
// works on its own types, and calls nothing of the engine's.
import ./decision { Outcome }
import ./money { Money, Percentage }
import ./rates { Rate }
import ./sales { Sale }
import ./scope { Facts, Names, Scope }

pub type Value = blank | x | y
pub type January = Int where 1 <= it <= 4  // A day of January 1970.
pub type Tenths = Int where 0 <= it <= 2
pub type Units = Int where -9 <= it <= 9

pub data ModelRate { fields: [Value; 4], from: January?, to: January?, tenths: Tenths }
  where (from else 1) <= (to else 4)

pub data ModelSale { fields: [Value; 4], day: January, amount: Units }

pub fn applies(rate: ModelRate, sale: ModelSale) -> Bool {
  for field in 0..4 {
    if rate.fields[field] != :blank and rate.fields[field] != sale.fields[field] { return false }
  }

  if rate.from is some(from) and sale.day < from { return false }
  if rate.to is some(to) and sale.day > to { return false }
  true
}

fn specifies(rate: ModelRate, field: Int) -> Bool {
  if field < 4 {
    rate.fields[field] != :blank
  } else {
    rate.from is not none or rate.to is not none
  }
}

fn beats(a: ModelRate, b: ModelRate) -> Bool {
  for field in 0..5 {
    if specifies(a, field) != specifies(b, field) { return specifies(a, field) }
  }

  false
}

pub fn wins(rate: ModelRate, rates: [ModelRate], sale: ModelSale) -> Bool {
  applies(rate, sale) and not rates.any(other => applies(other, sale) and beats(other, rate))
}

// Each rate under the number in its id.
pub type NumberedRates = Map<Int, ModelRate>

pub fn numbered(rates: [ModelRate]) -> NumberedRates {
  Map.of_pairs(List.filled_by(rates.size, at => (Int(at), rates[at])))
}

// What becomes of a sale. `rate_ids` are those of its best rates, in order. The royalty is in
// millionths.
pub data Finding { outcome: Outcome, rate_ids: List<Text>, percent: Percentage?, royalty: Int? }

pub fn finding(sale: ModelSale, rates: NumberedRates) -> Finding {
  var rate_ids = List<Text>(), offered = Set<Int>()
  for number, rate in rates {
    if not wins(rate, rates.values(), sale) { continue }
    rate_ids.push(rate_id(number))
    offered.add(rate.tenths)
  }

  rate_ids.sort()
  match offered.keys() {
    [] => Finding { outcome: :unmatched, rate_ids, percent: none, royalty: none }
    [tenths] => Finding {
      outcome: :priced,
      rate_ids,
      percent: Percentage(10 * tenths),
      royalty: sale.amount * tenths * 100_000,
    }
    else => Finding { outcome: :ambiguous, rate_ids, percent: none, royalty: none }
  }
}

// The rest turns the model's values into the engine's inputs.

fn to_names(fields: [Value; 4]) -> Names {
  names: List<Text?> =
    fields.map(value => if value == :blank { none } else { some("{value.name}") })
  Names { track: names[0], album: names[1], territory: names[2], format: names[3] }
}

pub fn rate_id(position: Int) -> Text { "r{position.zero_pad(4)}" }

pub fn to_rate(position: Int, rate: ModelRate) -> Rate {
  Rate {
    id: rate_id(position),
    scope: Scope {
      names: to_names(rate.fields),
      first_day: if rate.from is some(day) { day - 1 } else { none },
      last_day: if rate.to is some(day) { day - 1 } else { none },
    },
    percent: Percentage(10 * rate.tenths),
  }
}

pub fn to_rates(rates: [ModelRate]) -> List<Rate> {
  List.filled_by(rates.size, at => to_rate(at, rates[at]))
}

pub fn to_facts(sale: ModelSale) -> Facts {
  Facts { names: to_names(sale.fields), day: sale.day - 1 }
}

pub fn to_sale(position: Int, sale: ModelSale) -> Sale {
  Sale { id: "s{position}", facts: to_facts(sale), amount: Money(sale.amount) }
}
