// What a bundle file means, as README.md and NOTES.md describe it. Only claims use this, and
// papers.stet is proved to agree with it, so keep the two apart. They do share one function:
// `key_of` calls Spelling.key, so no claim says which spellings match, and that's only tested.
import unicode
import ./spelling { Spelling }
import ./tally { Ballot, Candidate }

// A proof's bytes can be anything, while the unicode library only takes what a Str can hold.
spec fn is_text(bytes: [u8]) -> Bool { bytes.size <= Size.max_items() and is_utf8(bytes) }

// Two names are the same if they have the same key.
pub spec fn key_of(name: [u8], spelling: Spelling) -> [u8] {
  opaque
  if is_text(name) { spelling.key(name).bytes } else { [] }
}

pub spec fn trimmed(line: [u8], spelling: Spelling) -> [u8] {
  rest = if spelling is :strict { line } else { unmarked(line) }
  if is_text(rest) { unicode.trim(rest).bytes } else { [] }
}

// A line without the byte-order marks that it begins with.
pub spec fn unmarked(line: [u8]) -> [u8] {
  if line.starts_with([0xef, 0xbb, 0xbf]) { unmarked(line[3..]) } else { line }
}

pub spec fn is_ballot(line: [u8]) -> Bool { line.size > 0 and line[0] != '#' }

// Leaves out the empty lines and the comments.
pub spec fn ballot_lines(lines: [Str], spelling: Spelling) -> List<List<u8>> {
  lines.map(line => trimmed(line, spelling)).filter(line => is_ballot(line))
}

// A ballot is valid unless it's blank, skips a rank, has an unknown name or repeats one.
pub spec fn is_valid(line: [u8], candidates: [Text], spelling: Spelling) -> Bool {
  written = line.parts('>')
  line != ['-'] and every rank, name in written {
    key_of(name, spelling).size > 0
      and (any candidate in candidates { key_of(candidate, spelling) == key_of(name, spelling) })
      and every higher in 0..rank { key_of(written[higher], spelling) != key_of(name, spelling) }
  }
}

// Whether the choices are just the candidates who are named on the line, in the order written.
pub spec fn is_as_written(
  choices: [Candidate],
  line: [u8],
  candidates: [Text],
  spelling: Spelling,
) -> Bool {
  written = line.parts('>')
  choices.size == written.size and every rank, choice in choices {
    choice < candidates.size
      and key_of(candidates[choice], spelling) == key_of(written[rank], spelling)
  }
}

pub spec fn means(line: [u8], ballot: Ballot, candidates: [Text], spelling: Spelling) -> Bool {
  opaque
  match ballot {
    :invalid => not is_valid(line, candidates, spelling)
    :ranked(choices) =>
      is_valid(line, candidates, spelling) and is_as_written(choices, line, candidates, spelling)
  }
}

// Which of the first `size` lines are invalid ballots.
pub spec fn invalid_positions(
  lines: [Str],
  size: Int,
  candidates: [Text],
  spelling: Spelling,
) -> List<Int> {
  range_list(0, size).filter(
    at => lines.get(at) is some(line)
      and is_ballot(trimmed(line, spelling))
      and not is_valid(trimmed(line, spelling), candidates, spelling)
  )
}
