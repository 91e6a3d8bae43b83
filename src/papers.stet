// Reads a bundle file, which has a line for each ballot paper, such as "Ann > Cy > Bo".
import unicode
import ./tally { Ballot, Candidate }

pub table Flaw  | message: Str {
  blank         | "it's blank"
  skipped_rank  | "it skips a rank"
  unknown_name  | "it names someone who isn't a candidate"
  repeated_name | "it ranks a candidate twice"
}

pub data InvalidLine { number: Int, flaw: Flaw }

pub InvalidLine is Shown {
  fn text(self) -> Text { "line {@number} is invalid, as {@flaw.message}" }
}

// `ballots` has the invalid ones too, and `invalid_lines` says where they are.
pub data Papers { ballots: List<Ballot> = [], invalid_lines: List<InvalidLine> = [] }

const blank_paper = "-"

// Whether a line that starts with this name would be read as a vote for it.
pub fn can_be_ranked(name: Str) -> Bool {
  not name.has('>') and not name.starts_with("#") and name != blank_paper
}

pub fn read(text: Str, candidates: [Text]) -> Papers {
  var by_key = Map<Text, Candidate>(), papers = Papers {}
  for candidate, name in candidates { by_key[unicode.name_key(name)] = candidate }

  for index, untrimmed in text.lines() {
    line = unicode.trim(untrimmed)
    if line.is_empty() or line.starts_with("#") { continue }
    ballot = Ballot.ranked(read_ranking(line, by_key)) catch flaw {
      papers.invalid_lines.push(InvalidLine { number: index + 1, flaw })
      :invalid
    }

    papers.ballots.push(ballot)
  }

  papers
}

fn read_ranking(line: Str, by_key: Map<Text, Candidate>) -> List<Candidate> {
  if line == blank_paper { fail Flaw.blank }
  var choices = List<Candidate>()
  for name in line.split('>') {
    key = unicode.name_key(name)
    if key.is_empty() { fail Flaw.skipped_rank }
    choice = by_key.get(key) else fail Flaw.unknown_name
    if choices.has(choice) { fail Flaw.repeated_name }
    choices.push(choice)
  }

  choices
}
