// What has happened in a count, in order. The sheet shows it, and the audit recounts it.
import ./count { Count }
import ./reconcile { Round }
import ./tally { Candidate }
import ./verdict { Verdict }

// A round that's over, with the one that it followed and the candidates who were already out.
pub data PastRound { round: Round, previous: Round?, dropped: List<Candidate> }

pub fn PastRound.number(self) -> Int { @dropped.size + 1 }

pub type Event = round_ended(PastRound) | tie_broken(Candidate)

pub fn of(state: Count) -> List<Event> {
  var events = List<Event>()
  for at, round in state.rounds {
    dropped = state.dropped[..at]
    events.push(:round_ended(PastRound { round, previous: state.rounds.get(at - 1), dropped }))
    if state.dropped.get(at) is some(loser)
        and Verdict.of(round.totals.votes, dropped) is :tied(_) {
      events.push(:tie_broken(loser))
    }
  }

  events
}
