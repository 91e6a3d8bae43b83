fn bundle(name: Name, ballots: Size) -> Bundle { Bundle { name, ballots, sha256: "" } }

test "the bundles have to hold exactly the ballots that were cast" {
  bundles = [bundle("east", 3), bundle("west", 0), bundle("post", 2)]
  expect Election.new(["Ann"], bundles, 5).cast == 5
  cast = each(4, 6)
  expect Election.new(["Ann"], bundles, cast) fails SetupError.miscounted(5, cast)
  expect Election.new(["Ann"], [], 0) fails :no_bundles
}

test "names that could be mixed up are refused" {
  east = bundle("east", 1)
  expect Election.new(["Ann", "ANN"], [east], 1) fails :same_candidate("ANN")
  expect Election.new(["Ann"], [east, east], 2) fails :same_bundle("east")
  name: Name = each("A > B", "#1", "-")
  expect Election.new(["Ann", name], [east], 1) fails SetupError.unusable_candidate(name)
}

test "a name can't forge a line of the sheet" {
  expect not is_name(each("", " Ann", "Ann\nBo is elected.", "\u{1b}[2J", "Ann\u{202e}"))
  expect is_name("Zoë O'Neil, Jr.")
}

test "candidates and bundles are found whatever their case" {
  election = Election.new(["Ann", "Bo"], [bundle("east", 1)], 1)
  expect election.find_candidate("bo") == 1 and election.find_candidate("Cy") is none
  expect election.find_bundle("East") == 0 and election.find_bundle("west") is none
}

expect fingerprint("abc") == "ba7816bf8f01cfea414140de5dae2223b00361a396177a9cb410ff61f20015ad"
