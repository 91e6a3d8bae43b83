// Decides what a round's totals mean.
import ./tally { Candidate }

pub type Verdict =
  | elected(Candidate)
  | weakest(Candidate)
  | tied(List<Candidate>)  // They share last place, so the chair of the meeting has to choose.
  | no_votes

// Whether a candidate is still standing, and nobody who is has fewer votes.
pub spec fn is_last(candidate: Int, votes: [Size], dropped: [Candidate]) -> Bool {
  0 <= candidate < votes.size
    and not dropped.has(candidate)
    and every other in 0..votes.size { dropped.has(other) or votes[candidate] <= votes[other] }
}

pub spec fn has_majority(candidate: Int, votes: [Size]) -> Bool {
  0 <= candidate < votes.size and votes[candidate] > votes.sum() - votes[candidate]
}

// Whether there are no votes, or a majority.
pub spec fn ends_count(votes: [Size]) -> Bool {
  votes.sum() == 0 or any leader in 0..votes.size { has_majority(leader, votes) }
}

// Whether the count is over, or two candidates are in last place.
pub spec fn stops_count(votes: [Size], dropped: [Candidate]) -> Bool {
  ends_count(votes) or any one in 0..votes.size {
    is_last(one, votes, dropped)
      and any other in 0..votes.size { other != one and is_last(other, votes, dropped) }
  }
}

pub fn Verdict.of(votes: [Size], dropped: [Candidate]) -> Verdict {
  claim (result is not :weakest(_)) == stops_count(votes, dropped)
  claim (result is :no_votes) == (votes.sum() == 0)
  claim (result is :elected(_)) == any candidate in 0..votes.size { has_majority(candidate, votes) }
  claim if result is :elected(winner) { has_majority(winner, votes) }

  // The program never chooses between equals.
  claim if result is :weakest(loser) {
    is_last(loser, votes, dropped) and every other in 0..votes.size {
      other == loser or dropped.has(other) or votes[loser] < votes[other]
    }
  }

  claim if result is :tied(group) {
    every candidate: Candidate { group.has(candidate) == is_last(candidate, votes, dropped) }
  }

  claim if result is :tied(group) { group.size >= 2 and group[0] != group[1] }

  in_play = votes.sum()
  if in_play == 0 { return :no_votes }
  if votes.find_where(own => own > in_play - own) is some(leader) { return :elected(leader) }

  last = last_place(votes, dropped)
  match last {
    [] => panic("whoever has a vote is still standing")
    [only] => :weakest(only)
    else => :tied(last)
  }
}

fn last_place(votes: [Size], dropped: [Candidate]) -> List<Candidate> {
  claim every candidate: Candidate { result.has(candidate) == is_last(candidate, votes, dropped) }
  claim every at in 1..result.size { result[at - 1] < result[at] }

  var last = List<Candidate>(), fewest = Int.max_value()
  for candidate, own in votes {
    invariant every other: Candidate {
      last.has(other) == (other < candidate and not dropped.has(other) and votes[other] == fewest)
    }

    invariant every other in 0..candidate { dropped.has(other) or fewest <= votes[other] }
    invariant last.size > 0 or fewest == Int.max_value()

    if dropped.has(candidate) or own > fewest { continue }
    if own < fewest { last.clear() }
    fewest = own
    last.push(candidate)
  }

  last
}
