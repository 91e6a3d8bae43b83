// The observers' sheet. It shows what has happened in order, and only rounds that are over, so as a
// count goes on, its sheet is only ever added to.
import ./count { Count }
import ./election { Election }
import ./history { PastRound }
import ./reconcile { Round, transfers }
import ./tally { Tally }
import ./verdict { Verdict }
import ./wording { indented_table }

pub fn write(state: Count) -> Text {
  var text = heading(state.election)
  for event in history.of(state) {
    text.add(match event {
      :round_ended(past) => round_report(state, past)
      :tie_broken(loser) =>
        "  By the chair's ruling, {state.election.candidates[loser]} is eliminated.\n"
      :minuted(minute) => "\n{wording.minute(state.election, minute)}"
      :recount_ordered(attempt) =>
        wording.recount(state.earlier[attempt]) + unfinished_round(state, attempt)
      :tie_reopened(attempt) => "\n{wording.taking_back(state.election, state.earlier[attempt])}"
        + unfinished_round(state, attempt)
    })
  }

  text
}

// The lapsed claims of the round that was open as this attempt ended.
fn unfinished_round(state: Count, attempt: Size) -> Text {
  wording.lapsed_claims(state, attempt, state.earlier[attempt].rounds.size + 1)
}

fn round_report(state: Count, past: PastRound) -> Text {
  poll = state.election
  tables = match past.previous {
    none => first_round(poll, past.round)
    some(previous) => later_round(poll, previous, past)
  }

  tables
    + wording.lapsed_claims(state, past.attempt, past.number())
    + reconciliation(poll, past.round)
    + conclusion(poll, past)
}

fn heading(poll: Election) -> Text {
  var rows: List<List<Text>> = [["Bundle", "Ballots", "SHA-256"]]
  for bundle in poll.bundles {
    rows.push([bundle.name, bundle.ballots.with_commas(), bundle.sha256])
  }

  "Candidates: {poll.candidates.join(", ")}\nBallots cast: {poll.cast.with_commas()}\n\n"
    + indented_table(rows, [:left, :right])
    + wording.copy_warnings(poll, indent: "  ")
}

fn first_round(poll: Election, round: Round) -> Text {
  var bundles: List<List<Text>> = [["Bundle", "Teller", "First choices"]]
  for at, posting in round.postings {
    bundles.push([poll.bundles[at].name, posting.teller, nonempty_piles(poll, posting.tally)])
  }

  "\nRound 1\n{wording.tally_table(poll, round.totals, [])}\n{indented_table(bundles, [])}\n"
}

fn later_round(poll: Election, previous: Round, past: PastRound) -> Text {
  round = past.round
  already_out = past.dropped[..past.dropped.size - 1]
  loser = past.dropped[already_out.size]

  var totals: List<List<Text>> = [["", "Before", "Transfer", "After"]]
  after = wording.piles(poll, round.totals, already_out)
  for row, (label, had) in wording.piles(poll, previous.totals, already_out) {
    has = after[row].1
    totals.push([label, had.with_commas(), signed(has - had), has.with_commas()])
  }

  var bundles: List<List<Text>> = [["Bundle", "Teller", "From {poll.candidates[loser]} to"]]
  for bundle, posting in round.postings {
    moved = transfers(previous.postings[bundle].tally, posting.tally, loser)
      else panic("a tally is only posted if it follows from the last")
    bundles.push([poll.bundles[bundle].name, posting.teller, nonempty_piles(poll, moved)])
  }

  "\nRound {past.number()}\n{indented_table(totals, [:left, :right, :right, :right])}\n"
    + "{indented_table(bundles, [])}\n"
}

fn signed(change: Int) -> Text {
  if change > 0 { "+{change.with_commas()}" } else { change.with_commas() }
}

// As in "Ann 2; (exhausted) 1".
fn nonempty_piles(poll: Election, tally: Tally) -> Text {
  parts = wording.piles(poll, tally, []).filter(((_, size)) => size > 0)
  if parts.is_empty() { return "-" }
  parts.map(((label, size)) => "{label} {size.with_commas()}").join("; ")
}

fn reconciliation(poll: Election, round: Round) -> Text {
  totals = round.totals
  "  Reconciled by {round.reconciled_by}: {totals.votes.sum().with_noun("vote")} "
    + "+ {totals.exhausted.with_commas()} exhausted + {totals.invalid.with_commas()} invalid "
    + "= {poll.cast.with_commas()} cast.\n"
}

fn conclusion(poll: Election, past: PastRound) -> Text {
  names = poll.candidates
  votes = past.round.totals.votes
  match Verdict.of(votes, past.dropped) {
    :elected(winner) => "  {names[winner]} is elected, with {votes[winner].with_commas()} of the "
      + "{votes.sum().with_noun("vote")} in play.\n"
    :weakest(loser) => "  {names[loser]} has the fewest votes, and is eliminated.\n"
    :tied(group) => "  {wording.tie(poll, group)}\n"
    :no_votes => "  {wording.no_votes}\n"
  }
}
