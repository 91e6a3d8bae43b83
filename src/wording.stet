// The tables and sentences that several commands print.
import unicode
import ./count { Attempt, Count }
import ./election { Election }
import ./minutes { Minute, Place, Quotation }
import ./papers
import ./tally { Ballot, Candidate, Tally }
import ./verdict { Verdict }

pub fn indented_table(rows: [List<Text>], alignments: [unicode.Align]) -> Text {
  unicode.format_table(rows, alignments).lines().map(line => "  {line}\n").join("")
}

// A tally's piles, each with its label, leaving out the candidates who were dropped before it.
pub fn piles(poll: Election, tally: Tally, dropped: [Candidate]) -> List<(Text, Size)> {
  var labeled = List<(Text, Size)>()
  for candidate, name in poll.candidates {
    if not dropped.has(candidate) { labeled.push((name, tally.votes[candidate])) }
  }

  labeled.push((election.exhausted_label, tally.exhausted))
  labeled.push((election.invalid_label, tally.invalid))
  labeled
}

pub fn tally_table(poll: Election, tally: Tally, dropped: [Candidate]) -> Text {
  var rows = List<List<Text>>()
  for (label, size) in piles(poll, tally, dropped) { rows.push([label, size.with_commas()]) }
  indented_table(rows, [:left, :right])
}

// A line for each of a round's claims that ended without a result.
pub fn lapsed_claims(state: Count, attempt: Size, round: Int) -> Text {
  var lines = ""
  for entry in state.lapsed {
    if entry.ticket.attempt != attempt or entry.ticket.round != round { continue }
    bundle = state.election.bundles[entry.ticket.bundle]
    lines.add("  Bundle {bundle.name}: {entry.ticket.teller} {entry.reason.description}.\n")
  }

  lines
}

// The line that announces a challenge or a ruling.
pub fn minute(poll: Election, entry: Minute) -> Text {
  ballot = "{place(poll, entry.place)}, \"{entry.quoted}\""
  match entry.act {
    :challenged(by) => "{by} challenges {ballot}.\n"
    :stands => "The chair rules that {ballot}, stands.\n"
    :reads(reading) => "The chair rules that {ballot}, reads \"{ranking(poll, reading)}\".\n"
  }
}

// As in "Cy > Bo".
pub fn ranking(poll: Election, reading: Ballot) -> Text {
  :ranked(choices) = reading else return papers.blank_paper
  choices.map(choice => poll.candidates[choice]).join(" > ")
}

// The line for an attempt that a new reading ended.
pub fn recount(attempt: Attempt) -> Text { "The count goes back to round {attempt.back_to + 1}.\n" }

// The lines for an attempt that ended as a tie ruling was taken back.
pub fn taking_back(poll: Election, attempt: Attempt) -> Text {
  at = attempt.back_to
  :tied(group) = Verdict.of(attempt.rounds[at].totals.votes, attempt.dropped[..at])
    else panic("only a tie ruling is taken back")
  loser = poll.candidates[attempt.dropped[at]]
  "The chair takes back the ruling that eliminated {loser}.\n{tie(poll, group)}\n"
}

// As in "east line 4".
pub fn place(poll: Election, at: Place) -> Text { "{poll.bundles[at.bundle].name} line {at.line}" }

pub fn quotation(line: Str) -> Quotation {
  var shown = ""
  for char in line.chars {
    shown.push_char(if char.is_unsafe_to_print() { ' ' } else { char })
  }

  Quotation(shown)
}

// A line for each bundle that has ballots, and just the same bytes as an earlier one.
pub fn copy_warnings(poll: Election, indent: Str) -> Text {
  var earliest = Map<Text, Size>(), lines = ""
  for at, bundle in poll.bundles {
    first = earliest.get_or_insert(bundle.sha256, at)
    if first == at or bundle.ballots == 0 { continue }
    original = poll.bundles[first].name
    lines.add(
      "{indent}{bundle.name} has the same text as {original}. Check that it isn't a copy.\n"
    )
  }

  lines
}

// As in "Ann, Bo and Cy".
pub fn name_list(poll: Election, group: [Candidate]) -> Text {
  names = group.map(candidate => poll.candidates[candidate])
  if names.size < 2 { return names.join("") }
  "{names[..names.size - 1].join(", ")} and {names[names.size - 1]}"
}

pub fn tie(poll: Election, group: [Candidate]) -> Text {
  "{name_list(poll, group)} are tied for last place. The chair of the meeting decides."
}

pub const no_votes = "No ballot is valid, so nobody is elected."

// Where the count stands, in a line.
pub fn headline(state: Count) -> Text {
  names = state.election.candidates
  match state.verdict() {
    none => {
      loser = state.dropped.last() else return "Round 1 is open."
      "{names[loser]} is eliminated. Round {state.round_number()} is open."
    }
    some(:elected(winner)) => "{names[winner]} is elected."
    some(:tied(group)) => tie(state.election, group)
    some(:no_votes) => no_votes
    some(:weakest(_)) => panic("the weakest candidate is dropped as the round ends")
  }
}
