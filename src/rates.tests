fn rate(id: Str, percent: Percent) -> Rate { Rate { id, scope: Scope {}, percent } }

test "a rate replaces the one with its id, and both versions count as differences" {
  before = [rate("b", 1), rate("c", 1), rate("d", 1)]
  after = with_rates(before, [rate("d", 1), rate("c", 2), rate("a", 2)])
  expect after == [rate("a", 2), rate("b", 1), rate("c", 2), rate("d", 1)]
  expect differences(before, after) == [rate("c", 1), rate("a", 2), rate("c", 2)]
}

expect without_rates([rate("a", 1), rate("b", 1)], ["a"]) == [rate("b", 1)]
expect without_rates([rate("a", 1)], ["a", "z"]) fails UnknownRate { id: "z" }
