test "it takes more than half to win" {
  expect Verdict.of([4, 2, 1], []) == :elected(0)
  expect Verdict.of([3, 2, 1], []) == :weakest(2)
  expect Verdict.of([0, 1], [0]) == :elected(1)
}

test "a dropped candidate isn't last again" { expect Verdict.of([0, 3, 2, 4], [0]) == :weakest(2) }

test "a tie matters only for last place" {
  expect Verdict.of([3, 3, 1], []) == :weakest(2)
  expect Verdict.of([2, 3, 2], []) == :tied([0, 2])
  expect Verdict.of([0, 2, 0, 2], []) == :tied([0, 2])
  expect Verdict.of([5, 0, 5], [1]) == :tied([0, 2])
}

test "nobody wins without a vote" {
  expect Verdict.of([0, 0], []) == :no_votes
  expect Verdict.of([0], []) == :no_votes
}
