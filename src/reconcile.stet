// Adds up a round's bundles, and works out where the dropped candidate's ballots went.
import json { Json }
import ./election { Election, Name }
import ./tally { Candidate, Tally }

// What a teller posted for one bundle.
pub data Posting { teller: Name, tally: Tally }

// A round whose bundles are all in. `postings` is in the order of the election's bundles.
pub type Round {
  pub readonly postings: List<Posting>,
  pub readonly totals: Tally,
  pub readonly reconciled_by: Name,
}
  claim every posted in @postings { posted.tally.votes.size == @totals.votes.size }

  // allow(slow-guard): it reads each posted number once.
  claim every candidate, votes in @totals.votes {
    votes == @postings.sum(posted => posted.tally.votes.get(candidate) else 0)
  }
  claim @totals.exhausted == @postings.sum(posted => posted.tally.exhausted)
  claim @totals.invalid == @postings.sum(posted => posted.tally.invalid)

pub Round is Equal
pub Round is Json

// Whether a tally has each of a bundle's ballots in one pile.
pub spec fn covers(tally: Tally, election: Election, bundle: Int) -> Bool {
  0 <= bundle < election.bundles.size
    and tally.votes.size == election.candidates.size
    and tally.total() == election.bundles[bundle].ballots
}

pub spec fn covers_all(postings: [Posting], election: Election) -> Bool {
  postings.size == election.bundles.size
    and every bundle, posted in postings { covers(posted.tally, election, bundle) }
}

pub fn Round.new(election: Election, postings: [Posting], reconciled_by: Name) -> Round {
  proved require covers_all(postings, election)
  claim result.postings == postings and result.totals.votes.size == election.candidates.size
  claim result.totals.total() == election.cast and result.reconciled_by == reconciled_by

  var totals = Tally { votes: List.filled(election.candidates.size, 0) }
  for at, posted in postings {
    invariant totals.total() == election.bundles[..at].sum(bundle => bundle.ballots)

    totals.add(posted.tally)
  }

  Round { postings, totals, reconciled_by }
}

// How many ballots each pile gained between two tallies of the same ballots. Returns none if that
// isn't just the loser's pile being shared out.
pub fn transfers(before: Tally, after: Tally, loser: Candidate) -> Tally? {
  require before.votes.size == after.votes.size, loser < before.votes.size
  claim (result is not none) == only_moves_from(before, after, loser)
  claim if result is some(moved) {
    moved.votes.size == after.votes.size
      and moved.votes[loser] == 0
      and moved.invalid == 0
      and after.exhausted == before.exhausted + moved.exhausted
      and every candidate, gained in moved.votes {
        candidate == loser or after.votes[candidate] == before.votes[candidate] + gained
      }
  }

  // Every one of the loser's ballots is traced.
  claim if result is some(moved) and before.total() == after.total() {
    moved.total() == before.votes[loser]
  }

  if after.votes[loser] != 0 or after.invalid != before.invalid { return none }
  var moved = Tally { votes: [], exhausted: try Size.of(after.exhausted - before.exhausted) }
  for candidate, votes in after.votes {
    moved.votes.push(
      if candidate == loser { 0 } else { try Size.of(votes - before.votes[candidate]) }
    )
  }

  moved
}

// Whether the loser's pile is now empty, and no ballot has left any other pile or become invalid.
pub spec fn only_moves_from(before: Tally, after: Tally, loser: Int) -> Bool {
  before.votes.size == after.votes.size
    and after.invalid == before.invalid
    and after.exhausted >= before.exhausted
    and every candidate, votes in after.votes {
      if candidate == loser { votes == 0 } else { votes >= before.votes[candidate] }
    }
}
