// The commands of whoever runs the meeting. Each returns the text to print.
import ./count { Attempt, Count, TieRefusal }
import ./election { Election, Name }
import ./minutes { Place, Quotation }
import ./notation { means, trimmed }
import ./papers
import ./problem { Problem }
import ./store { Store }
import ./tally { Ballot }
import ./wording

pub fn status(folder: Store) -> Text {
  (state, abandoned) = folder.inspect()
  headline = "{wording.headline(state)}\n"
  open = state.open_challenges()
  challenges = open.map(minute => "  {wording.minute(state.election, minute)}").join("")
  if not state.has_open_round() { return headline + challenges }

  var rows = List<List<Text>>()
  for at, bundle in state.election.bundles {
    progress: Text = match state.slots[at] {
      :waiting if state.awaits_chair(at) => "waiting for the chair"
      :waiting => "waiting for a teller"
      :claimed(ticket) if abandoned.has(ticket) =>
        "waiting for a teller, as {ticket.teller} has left"
      :claimed(ticket) => "being counted by {ticket.teller}"
      :posted(posting) => "posted by {posting.teller}"
    }

    rows.push([bundle.name, bundle.ballots.with_noun("ballot"), progress])
  }

  headline
    + wording.indented_table(rows, [:left, :right])
    + wording.lapsed_claims(state, state.attempt_number(), state.round_number())
    + challenges
}

// This is for a teller who has walked away, but whose process is still there.
pub fn reassign(folder: Store, name: Str) -> Text {
  // It only takes back the bundle that was named, and if it says that it did, the record is saved.
  claim before Count.release(found, lost, _) { found.election.find_bundle(name) == lost.bundle }
  claim if succeeds {
    Count.release(reason: :reassigned) returned true
      and after Count.release(changed, _, _) returned true {
        store.Locked.save(state: changed) returned _
      }
  }

  folder.update((edit state) => {
    bundle = bundle_named(state.election, name)
    shown = state.election.bundles[bundle].name
    :claimed(ticket) = copy state.slots[bundle]
      else fail Problem { message: "nobody is counting {shown}" }
    _ = state.release(ticket, :reassigned)
    "{ticket.teller}'s claim on {shown} is void. The bundle is waiting for a teller.\n"
  })
}

fn bundle_named(poll: Election, name: Str) -> Size {
  poll.find_bundle(name) else fail Problem { message: "no bundle is named {name}" }
}

pub fn decide(folder: Store, name: Str) -> Text {
  // It only drops the candidate whom the chair named.
  claim before Count.break_tie(found, chosen) { found.election.find_candidate(name) == chosen }

  // If it says that someone is eliminated, the ruling is saved.
  claim if succeeds {
    Count.break_tie returned _
      and after Count.break_tie(changed, _) returned _ {
        store.Locked.save(state: changed) returned _
      }
  }

  folder.update((edit state) => {
    state.break_tie(state.election.find_candidate(name)) catch reason {
      fail Problem { message: explain(reason, state.election, name) }
    }

    "{wording.headline(state)}\n"
  })
}

fn explain(reason: TieRefusal, poll: Election, name: Str) -> Text {
  match reason {
    :challenge_open => "a challenge is open, so the chair has to rule on that first"
    :no_such_candidate => "no candidate is named {name}"
    :no_tie => "there's no tie to decide"
    :not_among(tied) => "the tie is between {wording.name_list(poll, tied)}"
  }
}

pub fn undecide(folder: Store) -> Text {
  claim if succeeds {
    Count.take_back returned _
      and after Count.take_back(changed) returned _ { store.Locked.save(state: changed) returned _ }
  }

  folder.update((edit state) => {
    state.take_back() catch reason { fail Problem { message: reason.message } }
    wording.taking_back(state.election, last_attempt(state))
  })
}

pub fn challenge(folder: Store, bundle: Str, line: Int, by: Name) -> Text {
  claim if succeeds {
    Count.challenge returned true
      and after Count.challenge(self: changed) returned true {
        store.Locked.save(state: changed) returned _
      }
  }

  folder.update((edit state) => {
    ballot = ballot_named(folder, state, bundle, line)
    if not state.challenge(ballot.place, ballot.quoted, by) {
      fail refusal(state.election, ballot.place, "is already challenged")
    }

    last_minute(state)
  })
}

pub fn let_stand(folder: Store, bundle: Str, line: Int) -> Text {
  claim if succeeds {
    Count.let_stand returned true
      and after Count.let_stand(self: changed) returned true {
        store.Locked.save(state: changed) returned _
      }
  }

  folder.update((edit state) => {
    ballot = ballot_named(folder, state, bundle, line)
    if not state.let_stand(ballot.place, ballot.quoted) {
      fail refusal(state.election, ballot.place, "isn't challenged")
    }

    last_minute(state)
  })
}

pub fn rule(folder: Store, bundle: Str, line: Int, ranking: Str, said_only: Bool) -> Text {
  // It only rules on the ballot that was named, and gives it the reading that was typed.
  claim before Count.rule(found, place, _, _, given) {
    found.election.find_bundle(bundle) == place.bundle
      and place.line == line
      and means(
        trimmed(ranking, found.election.spelling),
        given,
        found.election.candidates,
        found.election.spelling,
      )
  }

  claim if succeeds {
    Count.rule returned _
      and after Count.rule(self: changed) returned _ {
        store.Locked.save(state: changed) returned _
      }
  }

  folder.update((edit state) => {
    ballot = ballot_named(folder, state, bundle, line)
    reading = read_ranking(state.election, ranking)

    // One name is all that the shell leaves of a ranking that has no quotes.
    if reading is :ranked([_]) and not said_only {
      fail Problem {
        message: "put quotes around the whole ranking, or add --only if it has just one name",
      }
    }

    // allow(slow-guard): it only loops over one ballot's choices.
    effect = state.rule(ballot.place, ballot.quoted, ballot.sealed, reading)
    match effect {
      :rounds_stand => last_minute(state)
      :went_back => last_minute(state) + wording.recount(last_attempt(state))
    }
  })
}

fn read_ranking(poll: Election, ranking: Str) -> Ballot {
  reading = papers.read_ruling(ranking, poll.candidates, poll.spelling) catch flaw {
    fail Problem { message: "the ranking is invalid, as {flaw.message}" }
  }

  reading else fail Problem { message: "the ranking is invalid, as it isn't a ballot line" }
}

// A ballot that a command names.
data NamedBallot { place: Place, sealed: Ballot, quoted: Quotation }

fn ballot_named(folder: Store, state: Count, bundle: Str, line: Int) -> NamedBallot {
  poll = state.election
  place = Place { bundle: bundle_named(poll, bundle), line }
  text = folder.read_bundle(poll.bundles[place.bundle])
  found = papers.read_line(text, line, poll.candidates, poll.spelling)
    else fail refusal(poll, place, "isn't a ballot")
  shown: Text = match minutes.reading_of(state.minutes, place) {
    some(reading) => wording.ranking(poll, reading)
    none => found.written
  }

  NamedBallot { place, sealed: found.ballot, quoted: wording.quotation(shown) }
}

fn refusal(poll: Election, place: Place, reason: Str) -> Problem {
  Problem { message: "{wording.place(poll, place)} {reason}" }
}

fn last_minute(state: Count) -> Text {
  wording.minute(state.election, state.minutes[state.minutes.size - 1])
}

fn last_attempt(state: Count) -> read Attempt { state.earlier[state.earlier.size - 1] }
