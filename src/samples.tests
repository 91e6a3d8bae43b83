// Made-up elections and ballots, for the tests that need no files.
import ./election { Bundle, Election, Name }
import ./tally { Ballot }

pub const sample_id = "sample"

// No file is sealed for it, so it has no SHA-256.
pub fn bundle(name: Name, ballots: Size) -> Bundle { Bundle { name, ballots, sha256: "" } }

pub fn election_of(candidates: [Name], bundles: [Bundle]) -> Election {
  Election.new(candidates, bundles, bundles.sum(listed => listed.ballots), sample_id)
}

pub type Below<limit> = Size where it < limit

// A ballot to generate, for an election with these numbers of bundles and candidates. One with no
// choices is invalid.
pub data Paper<bundles, candidates> { bundle: Below<bundles>, choices: List<Below<candidates>> }

// Returns each bundle's ballots.
pub fn bundled<bundles, candidates>(cast: [Paper<bundles, candidates>]) -> List<List<Ballot>> {
  var ballots = List.filled(bundles, List<Ballot>())
  for paper in cast {
    choices = paper.choices.map(choice => Size(choice))
    ballots[paper.bundle].push(if choices.is_empty() { :invalid } else { :ranked(choices) })
  }

  ballots
}
