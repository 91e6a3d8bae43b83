// What has happened in a count, in order. The sheet shows it, and the audit recounts it.
import ./count { Count }
import ./minutes { Minute, Stage }
import ./reconcile { Round }
import ./tally { Candidate }
import ./verdict { Verdict }

// A round that's over, with the one that it followed and the candidates who were already out.
pub data PastRound { round: Round, previous: Round?, dropped: List<Candidate> }

pub fn PastRound.number(self) -> Int { @dropped.size + 1 }

pub type Event = round_ended(PastRound) | tie_broken(Candidate) | minuted(Minute)

// An event, and how far the count had got just after it.
data Dated { stage: Stage, event: Event }

pub fn of(state: Count) -> List<Event> {
  var all = List<Dated>()
  for at, round in state.rounds {
    dropped = state.dropped[..at]
    stage = Stage { rounds: at + 1, dropped: at }
    past = PastRound { round, previous: state.rounds.get(at - 1), dropped }
    all.push(Dated { stage, event: :round_ended(past) })

    loser = state.dropped.get(at) else continue
    if Verdict.of(round.totals.votes, dropped) is :tied(_) {
      all.push(Dated { stage: Stage { ..stage, dropped: at + 1 }, event: :tie_broken(loser) })
    }
  }

  // The sort is stable, so minutes keep their order, and follow whatever began their stage.
  for minute in state.minutes {
    all.push(Dated { stage: minute.stage, event: :minuted(minute) })
  }

  all.sort_by(dated => dated.stage)
  all.map(dated => dated.event)
}
