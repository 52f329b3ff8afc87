import ./scope { Names, Scope }

const song = Facts { names: Names { track: "song" }, day: 10 }

fn for_song(id: Str, percent: Percent) -> Rate {
  Rate { id, scope: Scope { names: song.names }, percent }
}

fn for_all(id: Str, percent: Percent) -> Rate { Rate { id, scope: Scope {}, percent } }
fn Match.ids(self) -> List<Text> { @offers.map(offer => offer.rate_id) }

expect decide(Plan([]), song) == :unmatched

test "a specific rate wins, even if it pays nothing" {
  expect decide(Plan([for_all("a", 10), for_song("b", 0)]), song).percent() == 0
}

test "a conflict names all its rates, and doesn't fall back on a general one" {
  decision =
    decide(Plan([for_song("a", 20), for_song("b", 20), for_song("c", 25), for_all("d", 10)]), song)
  expect decision is :ambiguous(found) and found.ids() == ["a", "b", "c"]
  expect decision.percent() is none
}

test "a conflict among outranked rates doesn't matter" {
  expect decide(Plan([for_all("a", 10), for_all("b", 15), for_song("c", 20)]), song).percent() == 20
}

test "equally ranked rates that agree price the sale" {
  decision = decide(Plan([for_song("a", 20), for_song("b", 20)]), song)
  expect decision is :priced(found) and found.ids() == ["a", "b"]
}

test "a period inside another one conflicts with it" {
  long = Rate { id: "long", scope: Scope { first_day: 0 }, percent: 10 }
  short = Rate { id: "short", scope: Scope { first_day: 9, last_day: 11 }, percent: 20 }
  expect decide(Plan([long, short]), song) is :ambiguous(_)
}
