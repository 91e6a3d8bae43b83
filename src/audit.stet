// Checks a saved count against its sealed bundles, so that observers needn't trust count.json.
import io
import ./count { Count }
import ./election { Election }
import ./history { Event }
import ./papers
import ./problem { Problem }
import ./store { Store }
import ./tally { Ballot, Tally }

// `event` is the round's position in the count's history, and `round` is its number.
data FalseTally { event: Size, round: Int, bundle: Size }

// Fails for the first bundle that isn't as it was sealed, or else for the earliest false tally. It
// takes no lock, and only has one bundle in memory at a time.
pub fn check(folder: Store, state: Count) {
  poll = state.election
  events = history.of(state)
  var false_tallies = List<FalseTally>()
  for at, bundle in poll.bundles {
    invariant if false_tallies.is_empty() {
      every done in 0..at { is_borne_out(poll, events, done) }
    }

    text = folder.read_bundle(bundle) catch io.Error { reason: :invalid, .. } {
      fail Problem { message: "no sealed bundle can be named {bundle.name}" }
    }

    found = papers.read(text, poll.candidates)
    if found.ballots.size != bundle.ballots {
      fail Problem {
        message: "the sealed bundle {bundle.name} has {found.ballots.size.with_noun("ballot")}, "
          + "but the count records {bundle.ballots.with_commas()}",
      }
    }

    if first_false_tally(poll, events, at, found.ballots) is some(wrong) {
      false_tallies.push(wrong)
    }
  }

  first = false_tallies.min_by(wrong => wrong.event) else return
  name = poll.bundles[first.bundle].name
  fail Problem { message: "round {first.round}'s tally of {name} doesn't match its sealed ballots" }
}

fn first_false_tally(
  poll: Election,
  events: [Event],
  bundle: Size,
  ballots: [Ballot],
) -> FalseTally? {
  claim every at in 0..(result?.event else events.size) { is_true(events[at], bundle, ballots) }

  // A true tally is never called false.
  claim if result is some(wrong) { not is_true(events[wrong.event], bundle, ballots) }

  for at, event in events {
    :round_ended(past) = event else continue
    recount = Tally.of(ballots, poll.candidates.size, past.dropped)
    if past.round.postings[bundle].tally != recount {
      return FalseTally { event: at, round: past.number(), bundle }
    }
  }

  none
}

// Whether a bundle's saved tally is what these ballots give, for those standing in that round.
spec fn is_true(event: Event, bundle: Int, ballots: [Ballot]) -> Bool {
  :round_ended(past) = event else return true
  past.round.postings[bundle].tally.is_of(ballots, past.dropped)
}

// Whether a text with this bundle's SHA-256 has been read, and has its number of ballots and its
// tally in every round that's over.
pub spec fn is_borne_out(poll: Election, events: [Event], bundle: Int) -> Bool {
  any papers.read(text, candidates) returned found {
    election.fingerprint(text) == poll.bundles[bundle].sha256
      and candidates == poll.candidates
      and found.ballots.size == poll.bundles[bundle].ballots
      and every event in events { is_true(event, bundle, found.ballots) }
  }
}
