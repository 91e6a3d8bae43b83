// Letters and marks that change when they're folded, composed or put in order, and some spaces.
const awkward = "iIİıíịįḯﬁzżßẞŉ\u{307}\u{301}\u{323}\u{328}\u{345}'‘’ \t\u{a0}\u{2000}"

fn name_of(picks: [u8]) -> Text {
  chars = awkward.char_list()
  picks.map(pick => "{chars[Int(pick) % chars.size]}").join("")
}

test "whatever a strict count takes for the same name, so does a lenient one" (picks: [u8; 6]) {
  name = name_of(picks)
  for other in [unicode.upper(name), unicode.lower(name), unicode.nfd(name), " {name}\t"] {
    expect Spelling.lenient.is_same_name(name, other)
      or not Spelling.strict.is_same_name(name, other)
  }
}

test "any i, apostrophe or run of spaces can stand for another, whatever is around it" (
  before: [u8; 2],
  after: [u8; 3],
) {
  groups: List<List<Text>> = [
    ["i", "I", "İ", "ı"],
    ["'", "‘", "’"],
    [" ", "\t", "\u{a0}", " \u{2028} "],
  ]
  for alike in groups {
    keys = alike.map(piece => Spelling.lenient.key(name_of(before) + piece + name_of(after)))
    expect Set.of(keys).size == 1
  }
}
