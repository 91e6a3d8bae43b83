// Checks a saved count against its sealed bundles, so that observers needn't trust count.json.
import io
import ./count { Count }
import ./election { Election }
import ./history { Event, minutes_in }
import ./minutes { as_ruled }
import ./papers { Papers }
import ./problem { Problem }
import ./store { Store }
import ./tally { Tally }

// `event` is the round's position in the count's history, and `round` is its number.
data FalseTally { event: Size, round: Int, bundle: Size }

// Fails for the first bundle that isn't as it was sealed, or else for the earliest false tally. It
// takes no lock, and only has one bundle in memory at a time.
pub fn check(folder: Store, state: Count) {
  poll = state.election
  events = history.of(state)
  var false_tallies = List<FalseTally>()
  for at, bundle in poll.bundles {
    invariant if false_tallies.is_empty() {
      every done in 0..at { is_borne_out(poll, events, done) }
    }

    text = folder.read_bundle(bundle) catch io.Error { reason: :invalid, .. } {
      fail Problem { message: "no sealed bundle can be named {bundle.name}" }
    }

    found = papers.read(text, poll.candidates, poll.spelling)
    if found.ballots.size != bundle.ballots {
      fail Problem {
        message: "the sealed bundle {bundle.name} has {found.ballots.size.with_noun("ballot")}, "
          + "but the count records {bundle.ballots.with_commas()}",
      }
    }

    if first_false_tally(poll, events, at, found) is some(wrong) { false_tallies.push(wrong) }
  }

  first = false_tallies.min_by(wrong => wrong.event) else return
  name = poll.bundles[first.bundle].name
  fail Problem { message: "round {first.round}'s tally of {name} doesn't match its sealed ballots" }
}

fn first_false_tally(
  poll: Election,
  events: [Event],
  bundle: Size,
  take sealed: Papers,
) -> FalseTally? {
  require sealed.numbers.size == sealed.ballots.size
  claim every at in 0..(result?.event else events.size) {
    is_true(poll, events, at, bundle, old sealed)
  }

  // A true tally is never called false.
  claim if result is some(wrong) { not is_true(poll, events, wrong.event, bundle, old sealed) }

  var found = sealed
  for at, event in events {
    invariant found.ballots == as_ruled(old sealed, bundle, minutes_in(events[..at]))

    if event is :minuted(minute) { minute.apply(bundle, edit found) }
    :round_ended(past) = event else continue
    recount = Tally.of(found.ballots, poll.candidates.size, past.dropped)
    if past.round.postings[bundle].tally != recount {
      return FalseTally { event: at, round: past.number(), bundle }
    }
  }

  none
}

// Whether a bundle's saved tally is what its ballots give, by the rulings that came before that
// round's end, for those standing in it.
spec fn is_true(poll: Election, events: [Event], at: Int, bundle: Size, sealed: Papers) -> Bool {
  :round_ended(past) = events[at] else return true
  ballots = as_ruled(sealed, bundle, minutes_in(events[..at]))
  posting = past.round.postings.get(bundle) else return false
  posting.tally.votes.size == poll.candidates.size and posting.tally.is_of(ballots, past.dropped)
}

// Whether a text with this bundle's SHA-256 has been read, and has its number of ballots and its
// tally in every round that's over.
pub spec fn is_borne_out(poll: Election, events: [Event], bundle: Size) -> Bool {
  any papers.read(text, candidates, read_by) returned found {
    election.fingerprint(text) == poll.bundles[bundle].sha256
      and candidates == poll.candidates
      and read_by == poll.spelling
      and found.ballots.size == poll.bundles[bundle].ballots
      and every at in 0..events.size { is_true(poll, events, at, bundle, found) }
  }
}
