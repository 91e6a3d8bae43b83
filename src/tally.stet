// Sorts ballots into piles, and adds the piles up.

// A candidate's position on the ballot paper.
pub type Candidate = Size

// A valid ballot lists its choices, best first.
pub type Ballot = ranked(List<Candidate>) | invalid

pub type Pile = candidate(Candidate) | exhausted | invalid

// The size of each pile. `votes` has a place for every candidate, even one who has been dropped.
pub data Tally { votes: List<Size>, exhausted: Size = 0, invalid: Size = 0 }

pub spec fn Tally.total(self) -> Int { @votes.sum() + @exhausted + @invalid }

pub fn pile_of(ballot: Ballot, dropped: [Candidate]) -> Pile {
  claim (result is :invalid) == (ballot is :invalid)

  // A ballot counts for its highest choice who is still standing.
  claim if ballot is :ranked(choices) and result is :candidate(chosen) {
    not dropped.has(chosen) and any rank in 0..choices.size {
      choices[rank] == chosen and every higher in 0..rank { dropped.has(choices[higher]) }
    }
  }

  claim if ballot is :ranked(choices) {
    (result is :exhausted) == every choice in choices { dropped.has(choice) }
  }

  :ranked(ranking) = ballot else return :invalid
  best = ranking.find_where(choice => not dropped.has(choice)) else return :exhausted
  :candidate(ranking[best])
}

// Whether each pile has just the ballots that belong in it.
pub spec fn Tally.is_of(self, ballots: [Ballot], dropped: [Candidate]) -> Bool {
  @exhausted == ballots.count(ballot => pile_of(ballot, dropped) is :exhausted)
    and @invalid == ballots.count(ballot => ballot is :invalid)
    and every candidate, votes in @votes {
      votes == ballots.count(ballot => pile_of(ballot, dropped) == :candidate(candidate))
    }
}

// `candidates` is how many are on the ballot paper.
pub fn Tally.of(ballots: [Ballot], candidates: Size, dropped: [Candidate]) -> Tally {
  claim result.total() == ballots.size
  claim result.votes.size == candidates
  claim result.is_of(ballots, dropped)

  var tally = Tally { votes: List.filled(candidates, 0) }
  for ballot in ballots {
    match pile_of(ballot, dropped) {
      :candidate(chosen) => tally.votes[chosen] += 1
      :exhausted => tally.exhausted += 1
      :invalid => tally.invalid += 1
    }
  }

  tally
}

// `before` is from the round in which the last of `dropped` went out.
pub proof fn only_the_losers_pile_shrinks(
  ballots: [Ballot],
  dropped: [Candidate],
  before: Tally,
  now: Tally,
) {
  require dropped.size > 0, before.votes.size == now.votes.size
  require before.is_of(ballots, dropped[..dropped.size - 1]), now.is_of(ballots, dropped)
  claim now.exhausted >= before.exhausted
  claim every candidate, votes in now.votes {
    candidate == dropped[dropped.size - 1] or votes >= before.votes[candidate]
  }
}

pub fn Tally.add(edit self, other: Tally) {
  require other.votes.size == @votes.size
  claim @total() == old @total() + other.total()
  claim @votes.size == old @votes.size
  claim every candidate, votes in @votes {
    votes == (old @votes)[candidate] + other.votes[candidate]
  }

  claim @exhausted == old @exhausted + other.exhausted and @invalid == old @invalid + other.invalid

  for candidate, votes in other.votes { @votes[candidate] += votes }
  @exhausted += other.exhausted
  @invalid += other.invalid
}
