// What has happened in a count, in order. The sheet shows it, and the audit recounts it.
import ./count { Cause, Count, is_tie_ruling }
import ./minutes { Minute, Stage }
import ./reconcile { Round }
import ./tally { Candidate }
import ./verdict { Verdict, ends_count, is_last }

// A round that's over, with the one that it followed and the candidates who were already out.
pub data PastRound { attempt: Size, round: Round, previous: Round?, dropped: List<Candidate> }

pub fn PastRound.number(self) -> Int { @dropped.size + 1 }

// The last two end an attempt, whose number they have. A new reading's minute comes just before its
// `recount_ordered`.
pub type Event =
  | round_ended(PastRound)
  | tie_broken(Candidate)
  | minuted(Minute)
  | recount_ordered(attempt: Size)
  | tie_reopened(attempt: Size)

// An event, and how far the count had got just after it.
data Dated { stage: Stage, event: Event }

pub fn of(state: Count) -> List<Event> {
  // No challenge or ruling is left out, and nor is any round that the result rests on.
  claim every minute in state.minutes { result.has(:minuted(minute)) }
  claim every at in 0..state.rounds.size {
    any event in result { is_round(event, state.rounds, state.dropped, at) }
  }

  // Nor is any going back, or anyone whom the chair dropped, even if that no longer stands.
  claim every number, attempt in state.earlier {
    any event in result { is_end_of(event, number, attempt.cause()) }
  }

  claim every number in 0..=state.attempt_number() {
    every at, loser in state.dropped_in(number) {
      if is_tie_ruling(state.rounds_of(number), state.dropped_in(number), at) {
        result.has(:tie_broken(loser))
      }
    }
  }

  var all = List<Dated>(), start = Stage { attempt: 0, rounds: 0, dropped: 0 }
  for number, attempt in state.earlier {
    invariant has_rounds(all, state.rounds_of(number), state.dropped_in(number), start.rounds)
    invariant has_rulings(all, state.rounds_of(number), state.dropped_in(number), start.dropped)
    invariant every done, past in state.earlier[..number] {
      has_rulings(all, past.rounds, past.dropped, past.dropped.size)
        and any dated in all { is_end_of(dated.event, done, past.cause()) }
    }

    add_rounds(edit all, start, attempt.rounds, attempt.dropped)
    start = Stage { attempt: number + 1, rounds: attempt.rounds_kept(), dropped: attempt.back_to }
    end: Event = match attempt.cause() {
      :new_reading => :recount_ordered(number)
      :taking_back => :tie_reopened(number)
    }

    all.push(Dated { stage: start, event: end })
  }

  add_rounds(edit all, start, state.rounds, state.dropped)

  // The sort is stable, so minutes keep their order, and follow whatever began their stage.
  for minute in state.minutes {
    all.push(Dated { stage: minute.stage, event: :minuted(minute) })
  }

  prove has_rulings(all, state.rounds, state.dropped, state.dropped.size)
  prove every past in state.earlier {
    has_rulings(all, past.rounds, past.dropped, past.dropped.size)
  }

  all.sort_by(dated => dated.stage)
  all.map(dated => dated.event)
}

// Adds an attempt's rounds and tie rulings, apart from those that it started with.
fn add_rounds(edit all: List<Dated>, start: Stage, rounds: [Round], dropped: [Candidate]) {
  proved require start.dropped <= start.rounds, dropped.size <= rounds.size
  proved require every at, loser in dropped {
    votes = rounds[at].totals.votes
    is_last(loser, votes, dropped[..at]) and not ends_count(votes)
  }

  claim if has_rounds(old all, rounds, dropped, start.rounds) {
    has_rounds(all, rounds, dropped, rounds.size)
  }

  claim if has_rulings(old all, rounds, dropped, start.dropped) {
    has_rulings(all, rounds, dropped, dropped.size)
  }

  claim (old all).is_prefix_of(all)

  attempt = start.attempt
  for at in start.dropped..rounds.size {
    stage = Stage { attempt, rounds: at + 1, dropped: at }
    past = PastRound {
      attempt,
      round: rounds[at],
      previous: rounds.get(at - 1),
      dropped: dropped[..at],
    }

    if at >= start.rounds { all.push(Dated { stage, event: :round_ended(past) }) }

    loser = dropped.get(at) else continue
    if Verdict.of(rounds[at].totals.votes, dropped[..at]) is :tied(_) {
      all.push(Dated { stage: Stage { ..stage, dropped: at + 1 }, event: :tie_broken(loser) })
    }
  }
}

// The challenges and rulings among these events.
pub spec fn minutes_in(events: [Event]) -> [Minute] {
  last = events.last() else return []
  before = minutes_in(events[..events.size - 1])
  if last is :minuted(minute) { before + [minute] } else { before }
}

// Whether each of the first `size` rounds is there.
spec fn has_rounds(all: [Dated], rounds: [Round], dropped: [Candidate], size: Int) -> Bool {
  every at in 0..size {
    any dated in all { is_round(dated.event, rounds, dropped, at) }
  }
}

// Whether each tie ruling among the first `size` eliminations is there.
spec fn has_rulings(all: [Dated], rounds: [Round], dropped: [Candidate], size: Int) -> Bool {
  every at, loser in dropped {
    if at < size and is_tie_ruling(rounds, dropped, at) {
      any dated in all { dated.event == :tie_broken(loser) }
    }
  }
}

spec fn is_round(event: Event, rounds: [Round], dropped: [Candidate], at: Int) -> Bool {
  event is :round_ended(past)
    and rounds.get(at) == past.round
    and past.dropped.size == at
    and past.dropped.is_prefix_of(dropped)
}

spec fn is_end_of(event: Event, attempt: Int, cause: Cause) -> Bool {
  match event {
    :recount_ordered(number) => number == attempt and cause is :new_reading
    :tie_reopened(number) => number == attempt and cause is :taking_back
    else => false
  }
}
