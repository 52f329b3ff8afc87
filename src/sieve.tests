import ./model { ModelRate, ModelSale }
import ./sales { Sale }
import ./scope { Facts, Names }

type FewRates = List<ModelRate> where it.size <= 4
type FewSales = List<ModelSale> where 1 <= it.size <= 3

fn rate_for(names: Names) -> Rate { Rate { id: "r", scope: Scope { names }, percent: 10 } }

test "each segment gets the answer that trying every rate would give" (
  drawn: FewRates,
  segments: List<FewSales>,
) {
  // With many rates aside, the sieve goes by what the segment has.
  unsold = List.filled_by(each(0, 20), at => rate_for(Names { track: "new {at}" }))
  edited = model.to_rates(drawn) + unsold
  var sieve = Sieve(edited)
  for sold in segments {
    summary = Summary.of(sold.map(sale => model.to_sale(0, sale)))
    expect sieve.may_overlap(edited, summary) == edited.any(rate => summary.may_overlap(rate.scope))
  }
}

fn summary_of(track: Str, album: Str) -> Summary {
  Summary.of([Sale { id: "s", facts: Facts { names: Names { track, album }, day: 0 }, amount: 1 }])
}

test "a rate comes to rest under the name that no segment has" {
  edited = [rate_for(Names { track: "a", album: "b", format: "new" })]
  var sieve = Sieve(edited)
  for name in ["b", "a", "b", "a"] { expect not sieve.may_overlap(edited, summary_of(name, name)) }
  expect sieve.aside.keys() == [:format("new")]
}

test "when tries run out, segments are read, and no rate is forgotten" {
  edited = [rate_for(Names { track: "c" })]
    + List.filled(3 * tries_per_segment, rate_for(Names { track: "a", album: "b" }))
  var sieve = Sieve(edited), read_count = 0
  for _ in 0..20 {
    for name in ["a", "b"] {
      read_count += Int(sieve.may_overlap(edited, summary_of(name, name)))
    }
  }

  expect 0 < read_count < 40
  expect sieve.may_overlap(edited, summary_of(each("a", "c"), "b"))
}
