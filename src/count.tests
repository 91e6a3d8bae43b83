import ./samples { Below, Paper, election_of }
import ./tally { Ballot }

// Three candidates, and two bundles of five ballots.
fn new_count() -> Count {
  Count.new(
    election_of(["Ann", "Bo", "Cy"], [samples.bundle("east", 5), samples.bundle("west", 5)])
  )
}

fn Count.ticket_for(edit self, bundle: Size, teller: Name = "Pat") -> Ticket {
  @claim_bundle(bundle, teller) else panic("the bundle is waiting")
}

fn Count.post_votes(edit self, bundle: Size, votes: [Size]) {
  ticket = @ticket_for(bundle)
  @post(ticket, Tally { votes })
}

test "the last bundle in ends the round, and opens the next" {
  var count = new_count()
  east = count.ticket_for(0, "Pat")
  west = count.ticket_for(1, "Sam")
  count.post(west, Tally { votes: [2, 3, 0] })
  expect count.rounds.is_empty() and count.dropped.is_empty()

  count.post(east, Tally { votes: [2, 1, 2] })
  expect count.rounds[0].reconciled_by == "Pat" and count.dropped == [2]
  expect count.verdict() is none and count.slots == [:waiting, :waiting]

  count.post_votes(0, [4, 1, 0])
  count.post_votes(1, [2, 3, 0])
  expect count.verdict() == :elected(0) and count.claim_bundle(0, "Pat") is none
}

test "a bundle has one teller, and one result" {
  var count = new_count()
  ticket = count.ticket_for(0)
  expect count.claim_bundle(0, "Sam") is none
  count.post(ticket, Tally { votes: [2, 1, 2] })
  expect count.claim_bundle(0, "Sam") is none
  expect count.post(ticket, Tally { votes: [5, 0, 0] }) fails :reassigned
}

test "a result from an earlier round is refused, though its teller has that bundle again" {
  var count = new_count()
  first = count.ticket_for(0)
  count.post(first, Tally { votes: [3, 2, 0] })
  count.post_votes(1, [1, 2, 2])
  _ = count.ticket_for(0)
  expect count.post(first, Tally { votes: [3, 2, 0] }) fails :earlier_round
}

test "a tally that loses, invents or moves the wrong ballots is refused" {
  var count = new_count()
  count.post_votes(0, [2, 1, 2])
  count.post_votes(1, [2, 3, 0])
  ticket = count.ticket_for(0)
  votes: List<Size> = each([2, 2, 0], [4, 2, 0], [2, 1, 2], [1, 4, 0], [3, 2])
  expect count.post(ticket, Tally { votes }) fails :does_not_add_up
  expect count.holds(ticket)
}

test "a reassigned claim is never counted, even if the same teller gets the bundle back" {
  var count = new_count()
  lost = count.ticket_for(0, "Pat")
  expect count.release(lost, :reassigned)
  expect count.post(lost, Tally { votes: [5, 0, 0] }) fails :reassigned

  current = count.ticket_for(0, each("Pat", "Sam"))
  expect count.post(lost, Tally { votes: [5, 0, 0] }) fails :reassigned
  expect not count.release(lost, :left) and count.holds(current)
  expect count.lapsed == [LapsedClaim { ticket: lost, reason: :reassigned }]
}

test "a tie stops the count until the chair drops one of those tied" {
  var count = new_count()
  expect count.break_tie(1) fails :no_tie
  count.post_votes(0, [2, 1, 2])
  expect count.break_tie(1) fails :no_tie
  count.post_votes(1, [2, 2, 1])
  expect count.verdict() == :tied([1, 2]) and count.claim_bundle(0, "Pat") is none

  expect count.break_tie(0) fails :not_among([1, 2])
  expect count.break_tie(none) fails :no_such_candidate
  count.break_tie(1)
  expect count.dropped == [1]
  expect count.break_tie(2) fails :no_tie
  expect count.claim_bundle(0, "Pat")?.round == 2
}

// A count by hand, which shares no code with the real one: the loser's name is struck off every
// paper, and a paper counts for the first name that's left on it.
type HandCount { sheets: List<List<Size>>, standing: List<Size> = [0, 1, 2, 3] }

fn HandCount.votes(self, candidate: Size) -> Size {
  @sheets.count(sheet => sheet.first() == candidate)
}

fn HandCount.in_play(self) -> Size { @sheets.count(sheet => not sheet.is_empty()) }

fn HandCount.weakest(self) -> List<Size> {
  @standing.filter(one => @standing.all(other => @votes(one) <= @votes(other)))
}

fn HandCount.strike_off(edit self, loser: Size) {
  for edit sheet in @sheets { sheet.retain(choice => choice != loser) }
  @standing.retain(candidate => candidate != loser)
}

// `post` and `release` pick any ticket that was ever issued, counting back from the newest.
type Step = take_on(Below<3>) | post(u8) | release(u8) | rule(Below<4>)

// Plays the tellers, and keeps its own record of which tickets are good and which bundles are in.
type Meeting {
  count: Count,
  bundles: List<List<Ballot>>,
  issued: List<(Ticket, Tally)> = [],
  good: Set<Size> = Set(),
  bundles_in: Size = 0,
}

fn Meeting.step(edit self, step: Step) {
  match step {
    :take_on(bundle) => {
      ticket = @count.claim_bundle(bundle, "Pat") else return
      _ = @good.add(@issued.size)
      @issued.push((ticket, Tally.of(@bundles[bundle], 4, @count.dropped)))
    }
    :post(back) => {
      at = Size.of(@issued.size - 1 - back % 4) else return
      (ticket, counted) = copy @issued[at]
      was_counted = {
        @count.post(ticket, counted)
        true
      } catch _ {
        false
      }

      expect was_counted == @good.swap_remove(at)
      if was_counted { @bundles_in += 1 }
    }
    :release(back) => {
      at = Size.of(@issued.size - 1 - back % 4) else return
      expect @count.release(@issued[at].0, :reassigned) == @good.swap_remove(at)
    }
    :rule(loser) => @count.break_tie(loser) catch _ {}
  }

  expect @count.rounds.size == @bundles_in / 3
}

fn Meeting.finish(edit self) {
  for at in @good.keys() { expect @count.release(@issued[at].0, :left) }
  @good.clear()
  for _round in 0..4 {
    if @count.verdict() is some(:tied(group)) { @step(:rule(group[0])) }
    for bundle in 0..3 {
      @step(:take_on(bundle))
      @step(:post(0))
    }
  }
}

test "whatever the tellers do, the count agrees with one done by hand" (
  cast: List<Paper<3, 4>>,
  steps: List<Step>,
) {
  valid = cast.filter(paper => not paper.choices.is_empty())
  var hand = HandCount { sheets: valid.map(paper => paper.choices.map(choice => Size(choice))) }

  bundles = samples.bundled(cast)
  listed = List.filled_by(3, at => samples.bundle(Name("b{at}"), bundles[at].size))
  poll = election_of(["Ann", "Bo", "Cy", "Di"], listed)
  var meeting = Meeting { count: Count.new(poll), bundles }
  for step in steps { meeting.step(step) }
  meeting.finish()

  count = meeting.count
  for at, round in count.rounds {
    expect round.totals == Tally {
      votes: List.filled_by(4, candidate => hand.votes(candidate)),
      exhausted: hand.sheets.size - hand.in_play(),
      invalid: cast.size - hand.sheets.size,
    }

    winner = hand.standing.first_where(candidate => 2 * hand.votes(candidate) > hand.in_play())
    if count.dropped.get(at) is some(loser) {
      expect winner is none and hand.in_play() > 0 and hand.weakest().has(loser)
      hand.strike_off(loser)
    } else if winner is some(chosen) {
      expect count.verdict() == :elected(chosen)
    } else {
      expect count.verdict() == :no_votes and hand.in_play() == 0
    }
  }

  expect count.is_over()
}

const first_ballot = Place { bundle: 1, line: 1 }

// Bo and Cy tie in round 1, the chair drops Cy, and Ann wins round 2.
fn decided_count() -> Count {
  var count = new_count()
  count.post_votes(0, [2, 1, 2])
  count.post_votes(1, [2, 2, 1])
  count.break_tie(2)
  count.post_votes(0, [3, 2, 0])
  count.post_votes(1, [3, 2, 0])
  count
}

test "a ruling sends the count back to the first round in which its ballot changes pile" {
  was = decided_count()
  cases: List<(Ballot, Size)> = [
    (:invalid, 0),
    (:ranked([0]), 0),
    (:ranked([2, 1]), 1),
    (:ranked([2]), 1),
  ]
  for (reading, kept) in cases {
    var count = copy was
    expect count.rule(first_ballot, "Cy > Ann", :ranked([2, 0]), reading) == :went_back
    expect count.rounds == was.rounds[..kept] and count.dropped == was.dropped[..kept]
    expect count.earlier == [Attempt.new(was.rounds, was.dropped, kept, :new_reading)]
    expect count.verdict() is none and count.ticket_for(0).round == kept + 1
  }
}

test "rounds stand if the ballot stays in the piles that its latest reading put it in" {
  var count = decided_count()
  expect count.rule(first_ballot, "Cy > Ann", :ranked([2, 0]), :ranked([2, 0, 1])) == :rounds_stand
  expect count.verdict() == :elected(0)

  count = new_count()
  expect count.rule(first_ballot, "Boo", :invalid, :ranked([1])) == :rounds_stand
  count.post_votes(0, [2, 1, 2])
  count.post_votes(1, [2, 3, 0])
  expect count.rule(first_ballot, "Bo", :invalid, :ranked([1, 0])) == :rounds_stand
  expect count.rule(first_ballot, "Bo > Ann", :invalid, :invalid) == :went_back
}

test "going back sets aside every bundle's work in order, and none of it is counted" {
  var count = new_count()
  count.post_votes(0, [2, 1, 2])
  count.post_votes(1, [2, 3, 0])
  count.post_votes(1, [2, 3, 0])
  late = count.ticket_for(0, "Sam")
  expect count.rule(first_ballot, "Ann", :ranked([0]), :ranked([1])) == :went_back
  expect count.lapsed.map(entry => entry.ticket.teller) == ["Sam", "Pat"]
  expect count.slots == [:waiting, :waiting]

  count.post_votes(0, [2, 1, 2])
  count.post_votes(1, [1, 4, 0])
  expect count.ticket_for(0, "Sam").round == late.round
  expect count.post(late, Tally { votes: [4, 1, 0] }) fails :set_aside
}

test "taking back a tie ruling keeps the tied round, and counts nothing from after it" {
  var count = new_count()
  expect count.take_back() fails :no_ruling
  count.post_votes(0, [2, 1, 2])
  count.post_votes(1, [2, 2, 1])
  tied = copy count.rounds
  count.break_tie(1)
  count.post_votes(1, [2, 0, 3])
  late = count.ticket_for(0, "Sam")

  count.take_back()
  expect count.rounds == tied and count.verdict() == :tied([1, 2])
  expect count.lapsed.map(entry => entry.ticket.teller) == ["Sam", "Pat"]
  expect count.take_back() fails :no_ruling

  count.break_tie(each(1, 2))
  expect count.slots == [:waiting, :waiting]
  expect count.ticket_for(0, "Sam").round == late.round
  expect count.post(late, Tally { votes: [2, 0, 3] }) fails :set_aside
}

test "a decided count's tie ruling can only be taken back once a new reading has reopened it" {
  var count = decided_count()
  expect count.take_back() fails :count_over
  expect count == decided_count()
  expect count.rule(first_ballot, "Cy > Ann", :ranked([2, 0]), :ranked([2, 1])) == :went_back
  count.take_back()
  expect count.verdict() == :tied([1, 2])
}

test "a tie ruling that was set aside can't be taken back" {
  var count = decided_count()
  expect count.rule(first_ballot, "Cy > Ann", :ranked([2, 0]), :ranked([1])) == :went_back
  expect count.take_back() fails :no_ruling
  count.post_votes(0, [2, 1, 2])
  count.post_votes(1, [2, 3, 0])
  expect count.dropped == [2]
  expect count.take_back() fails :no_ruling
}

// An earlier version saved this, once the chair had dropped Bo at a tie in round 1, and a new
// reading had sent the count back to round 2.
const gone_back: Str = embed "golden/gone-back.json"

test "a count that an earlier version sent back still has its tie ruling to take back" {
  var count = json.decode_saved<Count>(gone_back)
  expect count.earlier[0].rounds_kept() == 1 and count.dropped == [1]
  count.take_back()
  expect count.verdict() == :tied([1, 2]) and json.decode_saved<Count>(json.encode(count)) == count
}

// An earlier version saved this, once the chair had taken back a tie ruling, and a new reading had
// then sent the count back to round 1.
const gone_back_twice: Str = embed "golden/gone-back-twice.json"

test "a count that has gone back in both ways is saved just as it always was" {
  expect json.encode(json.decode_saved<Count>(gone_back_twice)) == gone_back_twice
}
