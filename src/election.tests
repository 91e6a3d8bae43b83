import ./samples { bundle, election_of, sample_id }

test "the bundles have to hold exactly the ballots that were cast" {
  bundles = [bundle("east", 3), bundle("west", 0), bundle("post", 2)]
  expect Election.new(["Ann"], bundles, 5, sample_id).cast == 5
  cast = each(4, 6)
  expect Election.new(["Ann"], bundles, cast, sample_id) fails SetupError.miscounted(5, cast)
  expect election_of(["Ann"], []) fails :no_bundles
}

test "names that could be mixed up are refused" {
  east = bundle("east", 1)
  expect election_of(["Ann", "ANN"], [east]) fails :same_candidate("ANN")
  expect election_of(["Ann"], [east, east]) fails :same_bundle("east")
  name: Name = each("A > B", "#1", "-")
  expect election_of(["Ann", name], [east]) fails SetupError.unusable_candidate(name)
}

test "a name can't forge a line of the sheet" {
  expect not is_name(each("", " Ann", "Ann\nBo is elected.", "\u{1b}[2J", "Ann\u{202e}"))
  expect is_name("Zoë O'Neil, Jr.")
}

test "candidates and bundles are found whatever their case" {
  election = election_of(["Ann", "Bo"], [bundle("east", 1)])
  expect election.find_candidate("bo") == 1 and election.find_candidate("Cy") is none
  expect election.find_bundle("East") == 0 and election.find_bundle("west") is none
}

expect fingerprint("abc") == "ba7816bf8f01cfea414140de5dae2223b00361a396177a9cb410ff61f20015ad"

// Each row has the ways to write one piece of a name. No two rows mean the same.
const pieces: List<List<Text>> = [
  ["i", "I", "İ", "ı", "I\u{307}", "i\u{307}", "ı\u{307}", "İ\u{307}"],
  ["í", "Í", "i\u{301}", "ı\u{301}", "İ\u{301}"],
  ["ị", "Ị", "ı\u{323}", "İ\u{323}", "Ị\u{307}"],
  ["í\u{307}"],
  ["z", "Z"],
  ["ż", "Z\u{307}"],
  ["ß", "SS"],
  ["'", "‘", "’"],
  ["`"],
  ["\u{2bc}"],
  ["a b", "A  B", "a\u{a0}b", "a \u{2000}\u{3000}b"],
  ["ab"],
  ["a-b"],
  ["a\u{200b}b"],
  ["a\u{feff}b"],
]

test "every spelling of a name means that candidate or bundle, and can't be another's name" {
  var people = List<List<Name>>()
  for first in pieces {
    for second in pieces {
      people.push(first.flat_map(a => second.map(b => Name(a + b))))
    }
  }

  pick = each(0..8)
  names = people.map(spellings => spellings[pick % spellings.size])
  poll = election_of(names, names.map(name => bundle(name, 0)))
  for person, spellings in people {
    for written in spellings {
      expect poll.find_candidate(written) == person and poll.find_bundle(written) == person
      expect papers.read(written, names, poll.spelling).ballots == [:ranked([person])]
      expect papers.read_ruling(
        "{names[person]} > {written}",
        names,
        poll.spelling,
      ) fails :repeated_name

      both = [names[person], written]
      expect election_of(both, [bundle("east", 0)]) fails SetupError.same_candidate(written)
      bundles = both.map(name => bundle(name, 0))
      expect election_of(["Ann"], bundles) fails SetupError.same_bundle(written)
    }
  }
}

test "a candidate's name can't begin with a byte-order mark, or their votes could go to another" {
  marked: Name = "\u{feff}Ann"
  expect election_of(["Ann", marked], [bundle("east", 0)]) fails SetupError.marked_candidate(marked)
}
