import ./samples { offered, owned }

test "a mix keeps what's owned, and takes one offer or nothing for each other license" {
  candidates = [offered(["matlab"], [(2, 180), (1, 100)]), owned(["stata"], 5)]
  expect all(candidates).map(mix => mix.map(it => "{it.seats} for {it.price}").join(", "))
    == ["0 for 0, 5 for 0", "2 for 180, 5 for 0", "1 for 100, 5 for 0"]
  expect are_more_than(2, candidates) and not are_more_than(3, candidates)
}

test "counting the mixes of the most offers doesn't overflow" {
  offers = List.filled_by(100, index => (index + 1, 0))
  expect are_more_than(10_000, List.filled(200, offered(["matlab"], offers)))
}
