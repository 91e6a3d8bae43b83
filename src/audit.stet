// Checks a saved count against its sealed bundles, so that observers needn't trust count.json.
import io
import ./count { Count }
import ./election
import ./papers
import ./problem { Problem }
import ./store { Store }
import ./tally { Ballot, Tally }

// Fails for the first bundle that isn't as it was sealed, or else for the earliest false tally. It
// takes no lock, and only has one bundle in memory at a time.
pub fn check(folder: Store, state: Count) {
  poll = state.election
  var false_tallies = List<(Size, Size)>()
  for at, bundle in poll.bundles {
    invariant if false_tallies.is_empty() {
      every done in 0..at { is_borne_out(state, done) }
    }

    text = folder.read_bundle(bundle) catch io.Error { reason: :invalid, .. } {
      fail Problem { message: "no sealed bundle can be named {bundle.name}" }
    }

    found = papers.read(text, poll.candidates)
    if found.ballots.size != bundle.ballots {
      fail Problem {
        message: "the sealed bundle {bundle.name} has {found.ballots.size.with_noun("ballot")}, "
          + "but the count records {bundle.ballots.with_commas()}",
      }
    }

    if first_false_round(state, at, found.ballots) is some(round) {
      false_tallies.push((round, at))
    }
  }

  (round, at) = false_tallies.min() else return
  fail Problem {
    message: "round {round + 1}'s tally of {poll.bundles[at].name} doesn't match its sealed ballots",
  }
}

// Returns a position in `state.rounds`.
fn first_false_round(state: Count, bundle: Size, ballots: [Ballot]) -> Size? {
  require bundle < state.election.bundles.size
  claim every at in 0..(result else state.rounds.size) { is_true(state, at, bundle, ballots) }

  // A true tally is never called false.
  claim if result is some(at) { not is_true(state, at, bundle, ballots) }

  for at, round in state.rounds {
    recount = Tally.of(ballots, state.election.candidates.size, state.dropped[..at])
    if round.postings[bundle].tally != recount { return at }
  }

  none
}

// Whether a bundle's saved tally is what these ballots give, for those standing in that round.
spec fn is_true(state: Count, round: Int, bundle: Int, ballots: [Ballot]) -> Bool {
  state.rounds[round].postings[bundle].tally.is_of(ballots, state.dropped[..round])
}

// Whether a text with this bundle's SHA-256 has been read, and has its number of ballots and its
// tally in every round that's over.
pub spec fn is_borne_out(state: Count, bundle: Int) -> Bool {
  poll = state.election
  any papers.read(text, candidates) returned found {
    election.fingerprint(text) == poll.bundles[bundle].sha256
      and candidates == poll.candidates
      and found.ballots.size == poll.bundles[bundle].ballots
      and every round in 0..state.rounds.size { is_true(state, round, bundle, found.ballots) }
  }
}
