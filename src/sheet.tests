import ./election { Name }
import ./minutes { Place }
import ./samples { election_of }

const names: List<Name> = ["Ann", "Bo", "Cy", "Di", "Ed"]
const bundle_names: List<Name> = ["east", "west"]
const tellers: List<Name> = ["Pat", "Sam"]
const labels: List<Text> = ["Ann", "Bo", "Cy", "Di", "Ed", "(exhausted)", "(invalid)"]

type Paper = samples.Paper<2, 5>

// Which pile an observer sees the paper on, once these candidates are out.
fn pile_seen(paper: Paper, out: [Text]) -> Text {
  if paper.choices.is_empty() { return "(invalid)" }
  best = paper.choices.first_where(choice => not out.has(labels[choice])) else return "(exhausted)"
  labels[best]
}

fn pile_size(papers: [Paper], out: [Text], label: Str) -> Int {
  papers.count(paper => pile_seen(paper, out) == label)
}

// The rows that say where these papers are, bundle by bundle.
fn bundle_rows(papers: [Paper], out: [Text]) -> Text {
  var rows = ""
  for at, name in bundle_names {
    own = papers.filter(paper => paper.bundle == at)
    used = labels.filter(label => pile_size(own, out, label) > 0)
    piles = used.map(label => "{label} {pile_size(own, out, label)}").join("; ")
    rows.add("{name} {tellers[at]} {if used.is_empty() { "-" } else { piles }}\n")
  }

  rows
}

// A round's tables, as an observer who follows each paper would write them.
fn observed_tables(cast: [Paper], out: [Text]) -> Text {
  var text = "Round {out.size + 1}\n"
  loser = out.last() else {
    for label in labels { text.add("{label} {pile_size(cast, [], label)}\n") }
    return "{text}Bundle Teller First choices\n{bundle_rows(cast, [])}"
  }

  earlier = out[..out.size - 1]
  moved = cast.filter(paper => pile_seen(paper, earlier) == loser)
  text.add("Before Transfer After\n")
  for label in labels.filter(label => not earlier.has(label)) {
    change = if label == loser { -moved.size } else { pile_size(moved, out, label) }
    sign = if change > 0 { "+" } else { "" }
    text.add(
      "{label} {pile_size(cast, earlier, label)} {sign}{change} {pile_size(cast, out, label)}\n"
    )
  }

  "{text}Bundle Teller From {loser} to\n{bundle_rows(moved, out)}"
}

fn without_padding(text: Str) -> Text {
  lines = text.lines().filter(line => not line.is_blank())
  lines.map(line => "{line.words().list().join(" ")}\n").join("")
}

test "each round adds to the sheet what an observer who follows every paper would see" (
  cast: List<Paper>,
  rulings: [u8; 5],
) {
  ballots = samples.bundled(cast)
  bundles = List.filled_by(2, at => samples.bundle(bundle_names[at], ballots[at].size))

  var state = Count.new(election_of(names, bundles))
  while not state.is_over() {
    before = write(state)
    out = state.dropped.map(loser => labels[loser])
    for at, teller in tellers {
      ticket = state.claim_bundle(at, teller) else panic("the round is open")
      state.post(ticket, Tally.of(ballots[at], names.size, state.dropped))
    }

    exhausted = pile_size(cast, out, "(exhausted)")
    invalid = pile_size(cast, out, "(invalid)")
    votes = (cast.size - exhausted - invalid).with_noun("vote")
    outcome: Text = match state.verdict() {
      some(:elected(winner)) => "{names[winner]} is elected, with {pile_size(cast, out, names[winner])} of the {votes} in play."
      some(:no_votes) => "No ballot is valid, so nobody is elected."
      some(:tied(group)) => {
        loser = group[Int(rulings[out.size]) % group.size]
        state.break_tie(loser)
        tied = group.map(candidate => labels[candidate])
        "{tied[..tied.size - 1].join(", ")} and {tied[tied.size - 1]} are tied for last place. "
          + "The chair of the meeting decides.\nBy the chair's ruling, {names[loser]} is eliminated."
      }
      else => "{names[state.dropped[out.size]]} has the fewest votes, and is eliminated."
    }

    after = write(state)
    expect after.starts_with(before)
    expect without_padding(after[before.size..])
      == observed_tables(cast, out)
        + "Reconciled by Sam: {votes} + {exhausted} exhausted + {invalid} invalid = {cast.size} cast.\n"
        + "{outcome}\n"
  }
}

test "a round that's set aside stays on the sheet, and its replacement follows" {
  var state = Count.new(election_of(names[..2], [samples.bundle("east", 1)]))
  first = state.claim_bundle(0, "Pat") else panic("the round is open")
  state.post(first, Tally { votes: [1, 0] })
  before = write(state)
  expect state.rule(Place { bundle: 0, line: 1 }, "ann", :ranked([0]), :ranked([1, 0]))
    == :went_back
  ruled = "{before}\nThe chair rules that east line 1, \"ann\", reads \"Bo > Ann\".\n"
    + "The count goes back to round 1.\n"
  expect write(state) == ruled

  second = state.claim_bundle(0, "Pat") else panic("the round is open")
  state.post(second, Tally { votes: [0, 1] })
  expect write(state).starts_with("{ruled}\nRound 1\n")
  expect write(state).ends_with("Bo is elected, with 1 of the 1 vote in play.\n")
}
