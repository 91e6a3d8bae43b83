// Made-up elections and ballots, for the tests that need no files.
import ./election { Bundle, Election, Name }

pub const sample_id = "sample"

// No file is sealed for it, so it has no SHA-256.
pub fn bundle(name: Name, ballots: Size) -> Bundle { Bundle { name, ballots, sha256: "" } }

pub fn election_of(candidates: [Name], bundles: [Bundle]) -> Election {
  Election.new(candidates, bundles, bundles.sum(listed => listed.ballots), sample_id)
}
