// The tables and sentences that several commands print.
import unicode
import ./count { Count }
import ./election { Election }
import ./tally { Candidate, Tally }

pub fn indented_table(rows: [List<Text>], alignments: [unicode.Align]) -> Text {
  unicode.format_table(rows, alignments).lines().map(line => "  {line}\n").join("")
}

// A tally's piles, each with its label, leaving out the candidates who were dropped before it.
pub fn piles(poll: Election, tally: Tally, dropped: [Candidate]) -> List<(Text, Size)> {
  var labeled = List<(Text, Size)>()
  for candidate, name in poll.candidates {
    if not dropped.has(candidate) { labeled.push((name, tally.votes[candidate])) }
  }

  labeled.push(("(exhausted)", tally.exhausted))
  labeled.push(("(invalid)", tally.invalid))
  labeled
}

// As in "Ann, Bo and Cy".
pub fn name_list(poll: Election, group: [Candidate]) -> Text {
  names = group.map(candidate => poll.candidates[candidate])
  if names.size < 2 { return names.join("") }
  "{names[..names.size - 1].join(", ")} and {names[names.size - 1]}"
}

// Where the count stands, in a line.
pub fn headline(state: Count) -> Text {
  names = state.election.candidates
  match state.verdict() {
    none => {
      loser = state.dropped.last() else return "Round 1 is open."
      "{names[loser]} is eliminated. Round {state.round_number()} is open."
    }
    some(:elected(winner)) => "{names[winner]} is elected."
    some(:tied(group)) => "{name_list(state.election, group)} are tied for last place. The chair of the meeting decides."
    some(:no_votes) => "No ballot is valid, so nobody is elected."
    some(:weakest(_)) => panic("the weakest candidate is dropped as the round ends")
  }
}
