import ./election { Bundle }

// Three candidates, and two bundles of five ballots.
fn new_count() -> Count {
  bundles = [
    Bundle { name: "east", ballots: 5, sha256: "" },
    Bundle { name: "west", ballots: 5, sha256: "" },
  ]
  Count.new(Election.new(["Ann", "Bo", "Cy"], bundles, 10))
}

fn Count.ticket_for(edit self, bundle: Size, teller: Name = "Pat") -> Ticket {
  @claim_bundle(bundle, teller) else panic("the bundle is waiting")
}

fn Count.post_votes(edit self, bundle: Size, votes: [Size]) {
  ticket = @ticket_for(bundle)
  @post(ticket, Tally { votes })
}

test "the last bundle in ends the round, and opens the next" {
  var count = new_count()
  east = count.ticket_for(0, "Pat")
  west = count.ticket_for(1, "Sam")
  count.post(west, Tally { votes: [2, 3, 0] })
  expect count.rounds.is_empty() and count.dropped.is_empty()

  count.post(east, Tally { votes: [2, 1, 2] })
  expect count.rounds[0].reconciled_by == "Pat" and count.dropped == [2]
  expect count.verdict() is none and count.slots == [:waiting, :waiting]

  count.post_votes(0, [4, 1, 0])
  count.post_votes(1, [2, 3, 0])
  expect count.verdict() == :elected(0) and count.claim_bundle(0, "Pat") is none
}

test "a bundle has one teller, and one result" {
  var count = new_count()
  ticket = count.ticket_for(0)
  expect count.claim_bundle(0, "Sam") is none
  count.post(ticket, Tally { votes: [2, 1, 2] })
  expect count.claim_bundle(0, "Sam") is none
  expect count.post(ticket, Tally { votes: [5, 0, 0] }) fails :reassigned
}

test "a result from an earlier round is refused, though its teller has that bundle again" {
  var count = new_count()
  first = count.ticket_for(0)
  count.post(first, Tally { votes: [3, 2, 0] })
  count.post_votes(1, [1, 2, 2])
  _ = count.ticket_for(0)
  expect count.post(first, Tally { votes: [3, 2, 0] }) fails :earlier_round
}

test "a tally that loses, invents or moves the wrong ballots is refused" {
  var count = new_count()
  count.post_votes(0, [2, 1, 2])
  count.post_votes(1, [2, 3, 0])
  ticket = count.ticket_for(0)
  votes: List<Size> = each([2, 2, 0], [4, 2, 0], [2, 1, 2], [1, 4, 0], [3, 2])
  expect count.post(ticket, Tally { votes }) fails :does_not_add_up
  expect count.holds(ticket)
}

test "a reassigned claim is never counted, even if the same teller gets the bundle back" {
  var count = new_count()
  lost = count.ticket_for(0, "Pat")
  expect count.release(lost, :reassigned)
  expect count.post(lost, Tally { votes: [5, 0, 0] }) fails :reassigned

  current = count.ticket_for(0, each("Pat", "Sam"))
  expect count.post(lost, Tally { votes: [5, 0, 0] }) fails :reassigned
  expect not count.release(lost, :left) and count.holds(current)
  expect count.lapsed == [LapsedClaim { ticket: lost, reason: :reassigned }]
}

test "a tie stops the count until the chair drops one of those tied" {
  var count = new_count()
  expect not count.break_tie(1)
  count.post_votes(0, [2, 1, 2])
  expect not count.break_tie(1)
  count.post_votes(1, [2, 2, 1])
  expect count.verdict() == :tied([1, 2]) and count.claim_bundle(0, "Pat") is none

  expect not count.break_tie(0)
  expect count.break_tie(1) and count.dropped == [1]
  expect not count.break_tie(2) and count.claim_bundle(0, "Pat")?.round == 2
}
