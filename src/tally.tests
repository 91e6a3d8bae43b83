const ballots: List<Ballot> = [:ranked([0, 1]), :ranked([1]), :ranked([2, 1, 0]), :invalid]

test "a ballot passes over dropped candidates, until it's exhausted" {
  expect Tally.of(ballots, 3, []) == Tally { votes: [1, 1, 1], invalid: 1 }
  expect Tally.of(ballots, 3, [2]) == Tally { votes: [1, 2, 0], invalid: 1 }
  expect Tally.of(ballots, 3, [2, 1]) == Tally { votes: [2, 0, 0], exhausted: 1, invalid: 1 }
}

test "it doesn't matter how the ballots are split into bundles" {
  at = each(0..=ballots.size)
  var sum = Tally.of(ballots[..at], 3, [1])
  sum.add(Tally.of(ballots[at..], 3, [1]))
  expect sum == Tally.of(ballots, 3, [1])
}
