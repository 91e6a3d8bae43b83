import ./samples { bundle, election_of }

test "a round's totals are the sums of its bundles" {
  poll = election_of(["Ann", "Bo"], [bundle("east", 4), bundle("west", 6)])
  postings = [
    Posting { teller: "Pat", tally: Tally { votes: [1, 2], invalid: 1 } },
    Posting { teller: "Sam", tally: Tally { votes: [3, 0], exhausted: 1, invalid: 2 } },
  ]
  round = Round.new(poll, postings, "Sam")
  expect round.totals == Tally { votes: [4, 2], exhausted: 1, invalid: 3 }
}

const first_round = Tally { votes: [5, 4, 3], exhausted: 1, invalid: 2 }

test "the loser's ballots are traced to their new piles" {
  expect transfers(first_round, Tally { votes: [5, 6, 0], exhausted: 2, invalid: 2 }, 2)
    == Tally { votes: [0, 2, 0], exhausted: 1 }
}

test "no other ballot may move" {
  after = each(
    Tally { votes: [5, 6, 1], exhausted: 1, invalid: 2 },
    Tally { votes: [4, 8, 0], exhausted: 1, invalid: 2 },
    Tally { votes: [5, 8, 0], exhausted: 0, invalid: 2 },
    Tally { votes: [5, 6, 0], exhausted: 1, invalid: 3 },
  )
  expect transfers(first_round, after, 2) is none
}
