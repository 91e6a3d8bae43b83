// The record of challenges and rulings. It's only ever added to, and both the open challenges and
// the readings in force are worked out from it.
import ./election { Name }
import ./papers { Papers }
import ./tally { Ballot }

// Where a ballot is sealed. Lines are numbered from 1.
pub data Place { bundle: Size, line: Int }

// How far a count had got: the number of times that it had gone back, of rounds that were over and
// of candidates who were out.
pub data Stage { attempt: Size, rounds: Size, dropped: Size }

pub Stage is Ordered

// A ballot that reads as invalid is a blank paper.
pub type Act = challenged(by: Name) | stands | reads(Ballot)

// It goes on the sheet as it is, like a name.
pub type Quotation = Text where election.is_printable(it), "must be printable"

// `quoted` is how the ballot read until then.
pub data Minute { place: Place, quoted: Quotation, act: Act, stage: Stage }

// A challenge is open until there's another minute on its ballot, which can only be a ruling.
pub spec fn is_open(minutes: [Minute], at: Int) -> Bool {
  minutes.get(at) is some(minute)
    and minute.act is :challenged(_)
    and every later in at + 1..minutes.size { minutes[later].place != minute.place }
}

// Returns those of one bundle, or else of them all, oldest first.
pub fn open_challenges(minutes: [Minute], bundle: Size? = none) -> List<Minute> {
  claim every at, minute in minutes {
    if is_open(minutes, at) and (bundle is none or bundle == minute.place.bundle) {
      result.has(minute)
    }
  }

  claim every found in result {
    (bundle is none or bundle == found.place.bundle)
      and any at, minute in minutes { minute == found and is_open(minutes, at) }
  }

  var open = List<Minute>()
  for at, minute in minutes {
    if bundle is some(wanted) and minute.place.bundle != wanted { continue }
    if minute.act is :challenged(_)
        and minutes[at + 1..].all(later => later.place != minute.place) {
      open.push(minute)
    }
  }

  open
}

// Returns a ballot's latest ruled reading, or none if it counts as it was sealed.
pub fn reading_of(minutes: [Minute], place: Place) -> Ballot? {
  claim result == in_force(minutes, place)

  for minute in reverse minutes {
    if minute.place == place and minute.act is :reads(reading) { return reading }
  }

  none
}

pub spec fn in_force(minutes: [Minute], place: Place) -> Ballot? {
  last = minutes.last() else return none
  if last.place == place and last.act is :reads(reading) { return reading }
  in_force(minutes[..minutes.size - 1], place)
}

// A bundle's ballots, each as it was sealed unless a ruling in these minutes says otherwise.
pub spec fn as_ruled(sealed: Papers, bundle: Size, minutes: [Minute]) -> [Ballot] {
  range_list(0, sealed.ballots.size).map(at => ballot_as_ruled(sealed, bundle, minutes, at))
}

spec fn ballot_as_ruled(sealed: Papers, bundle: Size, minutes: [Minute], at: Int) -> Ballot {
  (some(ballot), some(line)) = (sealed.ballots.get(at), sealed.numbers.get(at)) else return :invalid
  in_force(minutes, Place { bundle, line }) else ballot
}

// How a bundle's ballots read depends only on its own minutes.
pub proof fn only_own_minutes_matter(bundle: Size, one: [Minute], other: [Minute]) {
  claim if on_bundle(one, bundle) == on_bundle(other, bundle) {
    every sealed: Papers {
      as_ruled(sealed, bundle, one) == as_ruled(sealed, bundle, other)
    }
  }

  others_are_ignored(bundle, one)
  others_are_ignored(bundle, other)
}

proof fn others_are_ignored(bundle: Size, minutes: [Minute]) {
  claim every place: Place {
    if place.bundle == bundle {
      in_force(minutes, place) == in_force(on_bundle(minutes, bundle), place)
    }
  }

  if minutes.size > 0 { others_are_ignored(bundle, minutes[..minutes.size - 1]) }
}

spec fn on_bundle(minutes: [Minute], bundle: Size) -> [Minute] {
  minutes.filter(minute => minute.place.bundle == bundle)
}

pub fn apply_all(minutes: [Minute], bundle: Size, take sealed: Papers) -> Papers {
  require sealed.numbers.size == sealed.ballots.size
  claim result.ballots == as_ruled(old sealed, bundle, minutes)

  var found = sealed
  for minute in minutes { minute.apply(bundle, edit found) }
  found
}

// Amends a bundle's ballots if this is a new reading of one of them.
pub fn Minute.apply(self, bundle: Size, edit found: Papers) {
  require found.numbers.size == found.ballots.size

  if @place.bundle == bundle and @act is :reads(reading) { found.amend(@place.line, reading) }
}
