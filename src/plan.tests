import ./model { ModelRate, ModelSale }
import ./scope { Scope }

test "there is one group for each pattern in use, in order of precedence" {
  plan = Plan([
    Rate { id: "all", scope: Scope {}, percent: 10 },
    Rate { id: "a", scope: Scope { names: Names { track: "a" } }, percent: 20 },
    Rate { id: "fr", scope: Scope { names: Names { territory: "FR" } }, percent: 15 },
    Rate { id: "b", scope: Scope { names: Names { track: "b" } }, percent: 25 },
  ])
  expect plan.groups.map(group => group.pattern.rank()) == [16, 4, 0]
}

test "probing finds the same rates as comparing every pair" (
  rates: List<ModelRate>,
  sale: ModelSale,
) {
  var expected = List<Text>()
  for at, rate in rates {
    if model.wins(rate, rates, sale) { expected.push(model.rate_id(at)) }
  }

  expect Plan(model.to_rates(rates)).best_rates(model.to_facts(sale)).map(rate => rate.id)
    == expected
}
