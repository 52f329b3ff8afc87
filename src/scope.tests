const song_in_france = Facts {
  names: Names { track: "song", territory: "FR", format: "stream" },
  day: 10,
}

test "an open field matches anything, and a named one only its own value" {
  expect Scope {}.covers(song_in_france)
  expect Scope { names: Names { track: "song", territory: "FR" } }.covers(song_in_france)
  expect not Scope { names: Names { track: "song", territory: "DE" } }.covers(song_in_france)
  expect not Scope { names: Names { format: "vinyl" } }.covers(song_in_france)
}

test "a rate for an album doesn't cover a sale that has no album" {
  expect not Scope { names: Names { album: "song" } }.covers(song_in_france)
}

test "a period includes both its ends" {
  expect Scope { first_day: 10, last_day: 10 }.covers(song_in_france)
  expect not Scope { first_day: 11 }.covers(song_in_france)
  expect not Scope { last_day: 9 }.covers(song_in_france)
}

test "each field outranks all the later ones together" {
  rising: List<Scope> = [
    Scope {},
    Scope { last_day: 1 },
    Scope { names: Names { format: "f" } },
    Scope { names: Names { format: "f" }, first_day: 1 },
    Scope { names: Names { territory: "t" } },
    Scope { names: Names { territory: "t", format: "f" }, first_day: 1 },
    Scope { names: Names { album: "a" } },
    Scope { names: Names { album: "a", territory: "t", format: "f" }, first_day: 1 },
    Scope { names: Names { track: "s" } },
  ]
  for at in 1..rising.size {
    expect rising[at - 1].pattern().rank() < rising[at].pattern().rank()
  }
}
