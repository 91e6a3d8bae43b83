// What's fixed when a count is opened: the candidates, the bundles and the number of ballots cast.
import codec
import json { Json }
import sha256
import unicode
import ./notation { key_of }
import ./papers
import ./spelling { Spelling, byte_order_mark, for_new_counts }
import ./tally { Candidate }

// Names go on the observers' sheet as they are, so none can hold a line break or an escape code.
pub type Name = Text where is_name(it), "must be printable, and can't begin or end with a space"

fn is_name(text: Str) -> Bool {
  not text.is_empty() and unicode.trim(text) == text and is_printable(text)
}

pub fn is_printable(text: Str) -> Bool {
  not text.char_list().any(char => char.is_unsafe_to_print())
}

// The labels of the two piles that are no candidate's. Only Election.new refuses them as names,
// since a count that an earlier version opened may have such a candidate.
pub const exhausted_label = "(exhausted)"
pub const invalid_label = "(invalid)"

pub data Bundle { name: Name, ballots: Size, sha256: Text }

// `id` is drawn at random by `open`, so that two counts of the same ballots have different
// elections. It's none in a count from before there were ids. One from before `spelling` was saved
// is strict.
pub type Election {
  pub readonly candidates: List<Name>,
  pub readonly bundles: List<Bundle>,
  pub readonly cast: Size,
  pub readonly id: Text? = none,
  pub readonly spelling: Spelling = :strict,
}
  claim @bundles.size > 0
  claim @bundles.sum(bundle => bundle.ballots) == @cast

pub Election is Equal
pub Election is Json

pub type SetupError =
  | unusable_candidate(Name)
  | marked_candidate(Name)
  | reserved_name(Name)
  | same_candidate(Name)
  | no_bundles
  | same_bundle(Name)
  | miscounted(found: Int, cast: Int)

pub SetupError is Shown {
  fn text(self) -> Text {
    match self {
      :unusable_candidate(name) =>
        "{name} can't be written on a ballot, where >, a leading # and a lone - have meanings"
      :marked_candidate(name) =>
        "{name} can't be written on a ballot, as it begins with a byte-order mark"
      :reserved_name(name) => "{name} is reserved for a row of the sheet"
      :same_candidate(name) => "two candidates are named {name}"
      :no_bundles => "there are no bundles"
      :same_bundle(name) => "two bundles are named {name}"
      :miscounted(found, cast) =>
        "the bundles hold {found.with_noun("ballot")}, but --cast is {cast.with_commas()}"
    }
  }
}

// `cast` comes from the meeting's register, so it shows up a bundle that was left out.
pub fn Election.new(candidates: [Name], bundles: [Bundle], cast: Size, id: Text) -> Election {
  claim if succeeds {
    result.candidates == candidates
      and result.bundles == bundles
      and result.cast == cast
      and result.id == id
      and result.spelling is :lenient
  }

  // No name on a ballot could mean two candidates, and no two bundles share a sealed file.
  claim if succeeds {
    are_different(candidates) and are_different(bundles.map(bundle => bundle.name))
  }

  if candidates.first_where(name => not papers.can_be_ranked(name)) is some(name) {
    fail SetupError.unusable_candidate(name)
  }

  // A mark at the start of a line is skipped, so such a name's first choices would be lost, or
  // would go to a namesake.
  if candidates.first_where(name => name.starts_with(byte_order_mark)) is some(name) {
    fail SetupError.marked_candidate(name)
  }

  if candidates.first_where(name => is_reserved(name)) is some(name) {
    fail SetupError.reserved_name(name)
  }

  if first_repeat(candidates) is some(name) { fail SetupError.same_candidate(name) }
  if bundles.is_empty() { fail SetupError.no_bundles }
  if first_repeat(bundles.map(bundle => bundle.name)) is some(name) {
    fail SetupError.same_bundle(name)
  }

  found = bundles.sum(bundle => bundle.ballots)
  if found != cast { fail SetupError.miscounted(found, cast) }
  Election { candidates, bundles, cast, id, spelling: for_new_counts }
}

fn is_reserved(name: Str) -> Bool {
  [exhausted_label, invalid_label].any(label => for_new_counts.is_same_name(name, label))
}

spec fn are_different(names: [Name]) -> Bool {
  every at, name in names {
    every earlier in 0..at {
      key_of(names[earlier], for_new_counts) != key_of(name, for_new_counts)
    }
  }
}

fn first_repeat(names: [Name]) -> Name? {
  claim if result is none { are_different(names) }

  var seen = Set<Text>()
  for at, name in names {
    invariant every done in names[..at] {
      any key in seen { key.bytes == key_of(done, for_new_counts) }
    }

    if not seen.add(for_new_counts.key(name)) { return name }
  }

  none
}

pub fn Election.find_candidate(self, name: Str) -> Candidate? {
  @candidates.find_where(candidate => @spelling.is_same_name(candidate, name))
}

pub fn Election.find_bundle(self, name: Str) -> Size? {
  @bundles.find_where(bundle => @spelling.is_same_name(bundle.name, name))
}

// What sha256sum prints for a file, so that observers can compare a bundle with their own copy.
pub fn fingerprint(contents: [u8]) -> Text { codec.hex(sha256.sha256(contents)) }
