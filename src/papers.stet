// Reads a bundle file, which has a line for each ballot paper, such as "Ann > Cy > Bo".
import ./notation {
  ballot_lines, invalid_positions, is_as_written, is_ballot, is_valid, key_of, means, trimmed,
}
import ./spelling { Spelling }
import ./tally { Ballot, Candidate }

pub table Flaw  | message: Str {
  blank         | "it's blank"
  skipped_rank  | "it skips a rank"
  unknown_name  | "it names someone who isn't a candidate"
  repeated_name | "it ranks a candidate twice"
}

pub data InvalidLine { number: Int, flaw: Flaw }

pub InvalidLine is Shown {
  fn text(self) -> Text { "line {@number} is invalid, as {@flaw.message}" }
}

// `ballots` has the invalid ones too, and `invalid_lines` says where they are. `numbers` has each
// ballot's line number.
pub data Papers {
  ballots: List<Ballot> = [],
  numbers: List<Int> = [],
  invalid_lines: List<InvalidLine> = [],
}

pub const blank_paper = "-"

// Whether a line that starts with this name would be read as a vote for it.
pub fn can_be_ranked(name: Str) -> Bool {
  not name.has('>') and not name.starts_with("#") and name != blank_paper
}

pub fn read(text: Str, candidates: [Text], spelling: Spelling) -> Papers {
  // Each ballot line gives one ballot, which is what's written there.
  claim result.ballots.size == ballot_lines(text.lines(), spelling).size
  claim every at, line in ballot_lines(text.lines(), spelling) {
    means(line, result.ballots[at], candidates, spelling)
  }

  // Each ballot has the number of the line that it was read from.
  claim result.numbers.size == result.ballots.size
  claim every at, number in result.numbers {
    1 <= number <= text.lines().size
      and means(
        trimmed(text.lines()[number - 1], spelling),
        result.ballots[at],
        candidates,
        spelling,
      )
      and every earlier in 0..at { result.numbers[earlier] < number }
  }

  // The lines that it points out are just those of the invalid ballots.
  claim result.invalid_lines.map(entry => entry.number - 1)
    == invalid_positions(text.lines(), text.lines().size, candidates, spelling)

  var roll = Roll.new(candidates, spelling)
  lines = text.lines()
  var papers = Papers {}
  for index, untrimmed in lines {
    invariant papers.ballots.size == ballot_lines(lines[..index], spelling).size
    invariant every at, done in ballot_lines(lines[..index], spelling) {
      means(done, papers.ballots[at], candidates, spelling)
    }

    invariant papers.invalid_lines.map(entry => entry.number - 1)
      == invalid_positions(lines, index, candidates, spelling)

    line = spelling.trim(untrimmed)
    prove line.bytes == trimmed(untrimmed, spelling)
    prove ballot_lines(lines[..index + 1], spelling)
      == ballot_lines(lines[..index], spelling) + if is_ballot(line) { [line.bytes] } else { [] }
    if not has_ballot(line) { continue }
    ballot = Ballot.ranked(roll.read_ranking(line)) catch flaw {
      papers.invalid_lines.push(InvalidLine { number: index + 1, flaw })
      :invalid
    }

    prove means(line, ballot, candidates, spelling)
    papers.ballots.push(ballot)
    papers.numbers.push(index + 1)
  }

  papers
}

// Puts the chair's reading in place of the ballot on this line. An invalid one is a blank paper.
pub fn Papers.amend(edit self, line: Int, reading: Ballot) {
  require @numbers.size == @ballots.size
  claim @numbers == old @numbers and @ballots.size == old @ballots.size
  claim every at, number in @numbers {
    @ballots[at] == if number == line { reading } else { (old @ballots)[at] }
  }

  for at, number in @numbers {
    if number == line { @ballots[at] = reading }
  }

  @invalid_lines.retain(entry => entry.number != line)
  if reading is :invalid {
    earlier = @invalid_lines.count(entry => entry.number < line)
    @invalid_lines.insert(earlier, InvalidLine { number: line, flaw: :blank })
  }
}

// Reads what the chair says that a ballot is. Returns none unless that's one ballot line, and fails
// with its flaw unless it's valid or blank.
pub fn read_ruling(text: Str, candidates: [Text], spelling: Spelling) -> Ballot? {
  claim if succeeds and result is some(ballot) {
    means(trimmed(text, spelling), ballot, candidates, spelling)
  }

  line = spelling.trim(text)
  if not has_ballot(line) or line.has('\n') { return none }
  var roll = Roll.new(candidates, spelling)
  Ballot.ranked(roll.read_ranking(line)) catch :blank { Ballot.invalid }
}

// A ballot, and its line as that's written, once it has been trimmed.
pub data BallotLine { written: Str, ballot: Ballot }

// Reads one line of a bundle. The first is number 1. Returns none unless it's a ballot.
pub fn read_line(text: Str, number: Int, candidates: [Text], spelling: Spelling) -> BallotLine? {
  lines = text.lines()
  if not 1 <= number <= lines.size { return none }
  written = spelling.trim(lines[number - 1])
  if not has_ballot(written) { return none }
  var roll = Roll.new(candidates, spelling)
  ballot = Ballot.ranked(roll.read_ranking(written)) catch _ { Ballot.invalid }
  BallotLine { written, ballot }
}

fn has_ballot(line: Str) -> Bool { not line.is_empty() and not line.starts_with("#") }

// The candidates, by the keys of their names. A key is slow to work out, and a bundle repeats the
// same few names, so `known_keys` has the key of each that has been read.
type Roll {
  by_key: Map<Text, Candidate>,
  known_keys: Map<Text, Text> = Map(),
  spelling: Spelling,
  names: ProofOnly<List<Text>>,
}
  claim every name in @names {
    any key, _ in @by_key { key.bytes == key_of(name, @spelling) }
  }
  claim every key, at in @by_key {
    at < @names.size and key.bytes == key_of(@names[at], @spelling)
  }
  claim every name, key in @known_keys { key.bytes == key_of(name, @spelling) }

fn Roll.new(names: [Text], spelling: Spelling) -> Roll {
  claim result.names == names and result.spelling == spelling

  var by_key = Map<Text, Candidate>()
  for candidate, name in names { by_key[spelling.key(name)] = candidate }

  Roll { by_key, spelling, names: proof_only(names) }
}

fn Roll.read_ranking(edit self, line: Str) -> List<Candidate> {
  claim succeeds == is_valid(line, @names, @spelling)
  claim if succeeds { is_as_written(result, line, @names, @spelling) }

  if line == blank_paper { fail Flaw.blank }
  spec written = line.parts('>')
  var choices = List<Candidate>()
  for name in line.split('>') {
    invariant choices.size <= written.size and _rest.remaining() == written[choices.size..]
    invariant every rank, chosen in choices {
      chosen < @names.size
        and key_of(@names[chosen], @spelling) == key_of(written[rank], @spelling)
        and key_of(written[rank], @spelling).size > 0
    }

    invariant every rank, chosen in choices {
      every known, at in @by_key {
        if known.bytes == key_of(written[rank], @spelling) { at == chosen }
      }
    }

    invariant every rank in 0..choices.size {
      every higher in 0..rank {
        key_of(written[higher], @spelling) != key_of(written[rank], @spelling)
      }
    }

    key = @known_keys.get_or_insert_by(name, () => @spelling.key(name))
    prove key.bytes == key_of(written[choices.size], @spelling)
    if key.is_empty() { fail Flaw.skipped_rank }
    choice = @by_key.get(key) else fail Flaw.unknown_name
    if choices.has(choice) { fail Flaw.repeated_name }
    choices.push(choice)
  }

  choices
}
