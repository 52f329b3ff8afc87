import ./model { ModelSale, Units, Value }
import ./money { Money }

test "each value among the lines has one row, with their count and payable" (
  drawn: List<(ModelSale, Units, Units)>,
  field: Field,
) {
  var breakdown = Breakdown { field }
  for (sold, royalty, paid) in drawn {
    sale = model.to_sale(0, sold)
    breakdown.add(Line { sale, kind: :adjusted, offer: none, royalty: Money(royalty), paid })
  }

  var expected = List<(Text, Group)>()
  for value in Value.all {
    own = drawn.filter(one => one.0.fields[Int(field)] == value)
    if own.is_empty() { continue }
    payable = own.sum(((_, royalty, paid)) => royalty * 1_000_000 - paid)
    name: Text = if value == :blank { "" } else { "{value.name}" }
    expected.push((name, Group { line_count: own.size, payable }))
  }

  expect breakdown.rows().map(row => (row.key, row.value)) == expected
}
