import ./model { ModelRate, ModelSale }

fn sale(track: Str, territory: Str, day: Day) -> Facts {
  Facts { names: Names { track, territory }, day }
}

test "a decision is reused only where no rate could tell the sales apart" {
  scope = Scope { names: Names { track: "hit" }, first_day: 10, last_day: 20 }
  var matcher = Matcher([Rate { id: "promo", scope, percent: 20 }])
  expect matcher.decide(sale("hit", "FR", 10)).percent() == 20
  expect matcher.decide(sale("hit", "DE", 20)).percent() == 20
  expect matcher.reused_count == 1

  expect matcher.decide(sale("hit", "FR", 9)) == :unmatched
  expect matcher.decide(sale("hit", "FR", 21)) == :unmatched
  expect matcher.decide(sale("flop", "FR", 10)) == :unmatched
  expect matcher.reused_count == 1
}

test "reuse never changes a decision" (
  rates: List<ModelRate>,
  sales: List<ModelSale>,
  capacity: u8,
) {
  var matcher = Matcher(model.to_rates(rates), capacity)
  for facts in sales.map(model.to_facts) {
    fresh = decide(matcher.plan, facts)
    expect matcher.decide(facts) == fresh
  }
}
