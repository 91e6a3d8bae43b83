// The observers' sheet.
import ./count { Count }
import ./election { Election }
import ./wording

pub fn write(state: Count) -> Text { heading(state.election) }

fn heading(poll: Election) -> Text {
  var rows: List<List<Text>> = [["Bundle", "Ballots", "SHA-256"]]
  for bundle in poll.bundles {
    rows.push([bundle.name, bundle.ballots.with_commas(), bundle.sha256])
  }

  "Candidates: {poll.candidates.join(", ")}\nBallots cast: {poll.cast.with_commas()}\n\n"
    + wording.indented_table(rows, [:left, :right])
}
