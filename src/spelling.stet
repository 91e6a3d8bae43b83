// Which differences in how a name or a ballot was typed are ignored.
import unicode
import ./notation

// A count keeps the spelling that it was opened with, or its saved tallies would stop being true.
// So never change what one of these does, but add another.
//
// `strict` ignores case, outer spaces and how an accent was typed. `lenient` also ignores the dot
// of an i, the kind of apostrophe or inner space, and byte-order marks at the start of any line.
pub type Spelling = strict | lenient

pub const for_new_counts = Spelling.lenient

pub const byte_order_mark = "\u{feff}"
const dot_above = "\u{307}"

// Returns what's written on a line. Don't trim that again, since a mark that follows a space
// counts.
pub fn Spelling.trim(self, line: Str) -> Str {
  claim result.bytes == notation.trimmed(line, self)

  if self is :strict { return unicode.trim(line) }
  var rest = line
  while rest.strip_prefix(byte_order_mark) is some(after) {
    invariant notation.unmarked(rest) == notation.unmarked(line)

    rest = after
  }

  unicode.trim(rest)
}

// Two names are the same if they have the same key.
pub fn Spelling.key(self, name: Str) -> Text {
  strict = unicode.name_key(name)
  match self {
    :strict => strict
    :lenient => made_plain(strict)
  }
}

pub fn Spelling.is_same_name(self, a: Str, b: Str) -> Bool { @key(a) == @key(b) }

// This starts from a strict key, so names that are strictly the same stay so. It's in lower case,
// where İ has become an i and a separate dot.
fn made_plain(key: Str) -> Text {
  spaced = unicode.words(key).join(" ")
  letters = unicode.nfd(spaced.replace("‘", "'").replace("’", "'").replace("ı", "i"))
  (start, some(rest)) = letters.cut('i') else return letters
  start + rest.split('i').map(after => "i" + without_dot(after)).join("")
}

// Removes an i's own dot from the text that follows it. In NFD, any accent below the letter comes
// first, so the dot is the i's if NFD would move it from there to where it is.
fn without_dot(after_i: Str) -> Text {
  (between, some(rest)) = after_i.cut_text(dot_above) else return after_i
  if unicode.nfd(dot_above + between) != between + dot_above { return after_i }
  between + unicode.split_prefix_where(rest, char => char == '\u{307}').1
}
