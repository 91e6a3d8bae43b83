// The state of a count, and every change that can be made to it. It uses no files, so its rules can
// be proved.
import json { Json }
import ./election { Election, Name }
import ./minutes { Act, Minute, Place, Quotation, Stage, in_force, is_open }
import ./reconcile { Posting, Round, covers, covers_all, only_moves_from, transfers }
import ./tally { Ballot, Candidate, Tally, pile_of }
import ./verdict { Verdict, ends_count, has_majority, is_last, stops_count }

// A teller's claim on one bundle, for one round. No two tickets of a count have the same number.
// It has its attempt's number too, since a round may be counted again.
pub data Ticket { number: Size, teller: Name, round: Size, bundle: Size, attempt: Size = 0 }

// How far a bundle has got in the open round.
pub type Slot = waiting | claimed(Ticket) | posted(Posting)

// Why a claim ended without a result.
pub table Lapse | description: Str {
  left          | "left without posting"
  disputed      | "did not confirm the tally"
  reassigned    | "had the claim reassigned"
  set_aside     | "had the tally set aside"
}

// A posting doesn't keep its ticket's number, so one that's set aside is recorded with this.
const unnumbered = 0

pub data LapsedClaim { ticket: Ticket, reason: Lapse }

// Why the chair sent a count back to a round. A new reading has that round counted afresh, while
// taking back a tie ruling leaves it standing, at its tie.
pub type Cause = new_reading | taking_back

// A count's rounds and eliminations as they were when the chair sent it back to the round at
// position `back_to`. Those before that round still stood, and those after it were set aside.
pub type Attempt {
  pub readonly rounds: List<Round>,
  pub readonly dropped: List<Candidate>,
  pub readonly back_to: Size,
  to_tie: Bool = false,  // This is only how count.json saves the cause.
}

pub Attempt is Equal
pub Attempt is Json { back_to as "kept" }

fn Attempt.new(rounds: [Round], dropped: [Candidate], back_to: Size, cause: Cause) -> Attempt {
  Attempt { rounds, dropped, back_to, to_tie: cause is :taking_back }
}

pub fn Attempt.cause(self) -> Cause {
  if @to_tie { :taking_back } else { :new_reading }
}

// How many rounds the next attempt began with.
pub fn Attempt.rounds_kept(self) -> Size {
  match @cause() {
    :new_reading => @back_to
    :taking_back => @back_to + 1
  }
}

// `rounds` has the rounds that are over, and `dropped` has who went out after each. The last of
// them has nobody if it decided the count, or ended in a tie. Otherwise the next round is open.
// Both are the current attempt's, and `earlier` has the attempts that the chair sent back.
pub type Count {
  pub readonly election: Election,
  pub readonly rounds: List<Round>,
  pub readonly dropped: List<Candidate>,
  pub readonly slots: List<Slot>,
  pub readonly tickets_issued: Size,
  pub readonly lapsed: List<LapsedClaim>,
  pub readonly minutes: List<Minute> = [],
  pub readonly earlier: List<Attempt> = [],
}
  // In every round, the votes plus the exhausted and invalid ballots equal the ballots cast.
  claim every round in @rounds {
    round.totals.total() == @election.cast and round.totals.votes.size == @election.candidates.size
  }

  // Nobody goes out except after a round that has every bundle in it.
  claim every round in @rounds { covers_all(round.postings, @election) }

  // allow(slow-guard): it reads each posted number about once, and candidates are few.
  claim obeys_rules(@rounds, @dropped)

  // Rounds that were set aside kept the same rules, and the next attempt began with those before.
  // allow(slow-guard): it reads each posted number about twice.
  claim every attempt in @earlier {
    obeys_rules(attempt.rounds, attempt.dropped)
      and attempt.back_to < attempt.rounds.size
      and (attempt.cause() is :new_reading
        or is_tie_ruling(attempt.rounds, attempt.dropped, attempt.back_to))
      and every round in attempt.rounds {
        covers_all(round.postings, @election) and round.totals.total() == @election.cast
      }
  }

  claim every at, attempt in @earlier {
    match @earlier.get(at + 1) {
      some(next) => attempt.leads_to(next.rounds, next.dropped)
      none => attempt.leads_to(@rounds, @dropped)
    }
  }

  claim @slots.size == @election.bundles.size

  // allow(slow-guard): it reads each posted number about once.
  claim every bundle, slot in @slots {
    match slot {
      :waiting => true
      :claimed(ticket) => ticket.bundle == bundle
        and ticket.round == @rounds.size + 1
        and ticket.attempt == @earlier.size
        and ticket.number <= @tickets_issued
      :posted(posting) => covers(posting.tally, @election, bundle)
        and follows(posting.tally, bundle, @rounds, @dropped)
    }
  }

  // A claim that's recorded as lapsed can't be posted, and belongs to a round that was opened.
  claim every entry in @lapsed {
    gone_out = @earlier.get(entry.ticket.attempt)?.dropped.size else @dropped.size
    entry.ticket.number <= @tickets_issued
      and entry.ticket.bundle < @slots.size
      and @slots[entry.ticket.bundle] != :claimed(entry.ticket)
      and entry.ticket.attempt <= @earlier.size
      and 1 <= entry.ticket.round <= gone_out + 1
  }

  // No claim vanishes: as many were issued as have lapsed, have been posted or are still held.
  claim @tickets_issued
    == @lapsed.size
      + @rounds.size * @slots.size
      + @slots.count(slot => slot is not :waiting)
      + @earlier.sum(attempt => attempt.rounds.size - attempt.rounds_kept()) * @slots.size

  // A round doesn't stay open once its last bundle is in, and no bundle is out between rounds.
  claim any slot in @slots { slot is not :posted(_) }
  claim @rounds.size == @dropped.size or every slot in @slots { slot is :waiting }

  // Nobody has a challenged bundle, and no tally of it is in.
  // allow(slow-guard): each minute is a command that someone typed, so they're few.
  claim every at, minute in @minutes {
    minute.place.bundle < @slots.size
      and (@slots[minute.place.bundle] is :waiting or not is_open(@minutes, at))
  }

  // allow(slow-guard): it reads each choice once.
  claim every minute in @minutes {
    if minute.act is :reads(reading) { ranks_candidates(reading, @election) }
  }

  // The past doesn't change, and a ticket that has been used or lost never becomes good again.
  claim every method { @continues(old self) }

  // While a challenge is open, no round ends and nobody goes out.
  claim every method {
    if old @has_open_challenge() {
      @rounds.size <= old @rounds.size and @dropped.size <= old @dropped.size
    }
  }

  // Only a new reading, or taking back a tie ruling, undoes a round or an elimination.
  claim every method except [rule, take_back, go_back] { @earlier == old @earlier }

  // Only a new reading reopens a count that's decided.
  claim every method except [rule, go_back] {
    if old @is_over() { @rounds == old @rounds and @dropped == old @dropped }
  }

  // Counting and settling a tie change no ballot's reading, and close no challenge.
  claim every method except [challenge, let_stand, rule, record] { @minutes == old @minutes }

  // Work in hand never outlives a challenge or a ruling on its bundle.
  claim every method {
    every at, minute in @minutes {
      at < old @minutes.size or @slots[minute.place.bundle] is :waiting
    }
  }

// Whether a count could have had these rounds, and dropped these candidates after them.
spec fn obeys_rules(rounds: [Round], dropped: [Candidate]) -> Bool {
  dropped.size <= rounds.size <= dropped.size + 1
    // Whoever went out was in last place.
    and (every at, loser in dropped { is_last(loser, rounds[at].totals.votes, dropped[..at]) })
    // The count never goes on after someone has won, or when there's no vote to count.
    and (every at, round in rounds { at == dropped.size or not ends_count(round.totals.votes) })
    // Whoever has gone out never has a vote again, and only their ballots move in the next round.
    and (every at, round in rounds {
      every bundle, posting in round.postings {
        follows(posting.tally, bundle, rounds, dropped[..at])
      }
    })
    // The count never stops without a reason.
    and (rounds.size == dropped.size or stops_count(rounds[dropped.size].totals.votes, dropped))
}

// Whether the elimination at this position was the chair's choice, since another was last too.
pub spec fn is_tie_ruling(rounds: [Round], dropped: [Candidate], at: Int) -> Bool {
  (some(round), some(loser)) = (rounds.get(at), dropped.get(at)) else return false
  votes = round.totals.votes
  any other in 0..votes.size { other != loser and is_last(other, votes, dropped[..at]) }
}

spec fn Attempt.leads_to(self, rounds: [Round], dropped: [Candidate]) -> Bool {
  @back_to <= dropped.size
    and (every at in 0..@rounds_kept() { rounds.get(at) == @rounds.get(at) })
    and every at in 0..@back_to { dropped.get(at) == @dropped.get(at) }
}

fn ranks_candidates(ballot: Ballot, election: Election) -> Bool {
  :ranked(choices) = ballot else return true
  choices.all(choice => choice < election.candidates.size)
}

pub Count is Equal

// Reading a Count tests it against the claims above, so a file that breaks one is refused.
pub Count is Json { is_saved = true }

pub table Refusal | message: Str {
  earlier_round   | "the claim is from an earlier round"
  reassigned      | "the claim has been reassigned"
  set_aside       | "the tally has been set aside"
  does_not_add_up | "the tally doesn't agree with the bundle's size or its last tally"
}

pub fn Count.new(election: Election) -> Count {
  claim result.election == election and result.rounds.size == 0
  claim every slot in result.slots { slot is :waiting }

  slots = List.filled(election.bundles.size, Slot.waiting)
  Count { election, rounds: [], dropped: [], slots, tickets_issued: 0, lapsed: [] }
}

// Returns the last round's verdict, or none while a round is open.
pub fn Count.verdict(self) -> Verdict? {
  // Nobody is elected without a majority in a round that's over, and so has every bundle in it.
  claim if result is some(:elected(winner)) {
    @rounds.size > @dropped.size and has_majority(winner, @rounds[@dropped.size].totals.votes)
  }

  claim if result is some(:elected(winner)) { not @dropped.has(winner) }
  claim result is not some(:weakest(_))
  claim (result is none) == (@rounds.size == @dropped.size)

  // The count is only given up if there's no vote, and a tie offers the chair all who are last.
  claim if result is some(:no_votes) { @rounds[@dropped.size].totals.votes.sum() == 0 }
  claim if result is some(:tied(group)) {
    every candidate: Candidate {
      group.has(candidate) == is_last(candidate, @rounds[@dropped.size].totals.votes, @dropped)
    }
  }

  // Whoever has had a majority in any round is the winner.
  claim every round in @rounds {
    every leader in 0..@election.candidates.size {
      if has_majority(leader, round.totals.votes) {
        result is some(:elected(winner)) and winner == leader
      }
    }
  }

  if @has_open_round() { return none }
  Verdict.of(@rounds[@dropped.size].totals.votes, @dropped)
}

pub fn Count.has_open_round(self) -> Bool { @rounds.size == @dropped.size }

pub fn Count.is_over(self) -> Bool { @verdict() is some(:elected(_) | :no_votes) }

// The number of the open round, or of the one that would be opened next.
pub fn Count.round_number(self) -> Int { @rounds.size + 1 }

// The number of the current attempt. The first is 0, and each going back begins another.
pub fn Count.attempt_number(self) -> Size { @earlier.size }

pub fn Count.open_challenges(self) -> List<Minute> { minutes.open_challenges(@minutes) }

pub fn Count.has_open_challenge(self) -> Bool {
  claim result == any at in 0..@minutes.size { is_open(@minutes, at) }

  not @open_challenges().is_empty()
}

// Whether any of a bundle's ballots has an open challenge.
pub fn Count.awaits_chair(self, bundle: Size) -> Bool {
  claim result
    == any at, minute in @minutes { minute.place.bundle == bundle and is_open(@minutes, at) }

  not minutes.open_challenges(@minutes, bundle).is_empty()
}

pub fn Count.is_challenged(self, place: Place) -> Bool {
  claim result == any at, minute in @minutes { minute.place == place and is_open(@minutes, at) }

  @open_challenges().any(minute => minute.place == place)
}

pub fn Count.minutes_on(self, bundle: Size) -> List<Minute> {
  @minutes.filter(minute => minute.place.bundle == bundle)
}

// How often the chair has ruled on a ballot, or taken back a tie ruling.
pub fn Count.rulings_made(self) -> Size {
  @minutes.count(minute => minute.act is not :challenged(_))
    + @earlier.count(attempt => attempt.cause() is :taking_back)
}

pub fn Count.holds(self, ticket: Ticket) -> Bool {
  claim result == @is_current(ticket)

  @slots.get(ticket.bundle) is some(:claimed(current)) and current == ticket
}

pub spec fn Count.is_current(self, ticket: Ticket) -> Bool {
  ticket.bundle < @slots.size and @slots[ticket.bundle] == :claimed(ticket)
}

pub spec fn Count.is_spent(self, ticket: Ticket) -> Bool {
  ticket.number <= @tickets_issued and not @is_current(ticket)
}

// Whether this count has all that an earlier state of it had. Each round and elimination is still
// in its attempt, each claim is still held or was posted or is recorded as lapsed, each posted
// tally is still there or is recorded as set aside, and no spent ticket is good again.
pub spec fn Count.continues(self, was: Count) -> Bool {
  @election == was.election
    and was.earlier.is_prefix_of(@earlier)
    and was.rounds.is_prefix_of(@rounds_of(was.attempt_number()))
    and was.dropped.is_prefix_of(@dropped_in(was.attempt_number()))
    and was.lapsed.is_prefix_of(@lapsed)
    and was.minutes.is_prefix_of(@minutes)
    and (every ticket: Ticket {
      if was.is_spent(ticket) { @is_spent(ticket) }
    })
    and every bundle, slot in was.slots {
      kept = @posting_for(was.attempt_number(), was.rounds.size, bundle)
      match slot {
        :waiting => true
        :claimed(ticket) => @is_current(ticket)
          or kept?.teller == ticket.teller
          or @has_set_aside(was, bundle, ticket.teller)
          or any entry in @lapsed { entry.ticket == ticket }
        :posted(posting) => kept == posting or @has_set_aside(was, bundle, posting.teller)
      }
    }
}

// Whether it has been recorded, since `was`, that this teller's tally in its open round is set
// aside.
spec fn Count.has_set_aside(self, was: Count, bundle: Int, teller: Name) -> Bool {
  any at, entry in @lapsed {
    at >= was.lapsed.size
      and entry.reason is :set_aside
      and entry.ticket.teller == teller
      and entry.ticket.bundle == bundle
      and entry.ticket.attempt == was.attempt_number()
      and entry.ticket.round == was.rounds.size + 1
  }
}

pub spec fn Count.rounds_of(self, attempt: Int) -> [Round] {
  if @earlier.get(attempt) is some(past) { past.rounds } else { @rounds }
}

pub spec fn Count.dropped_in(self, attempt: Int) -> [Candidate] {
  if @earlier.get(attempt) is some(past) { past.dropped } else { @dropped }
}

pub proof fn continues_across(first: Count, second: Count, third: Count) {
  claim if second.continues(first) and third.continues(second) { third.continues(first) }
}

// `at` is a position in that attempt's rounds, or their size for the open round.
spec fn Count.posting_for(self, attempt: Int, at: Int, bundle: Int) -> Posting? {
  if @rounds_of(attempt).get(at) is some(round) { return round.postings.get(bundle) }
  if attempt == @attempt_number() and @slots.get(bundle) is some(:posted(posting)) {
    posting
  } else {
    none
  }
}

// Returns none unless the bundle is waiting to be counted, and has no open challenge.
pub fn Count.claim_bundle(edit self, bundle: Size, teller: Name) -> Ticket? {
  require bundle < @slots.size
  claim (result is not none)
    == old (@rounds.size == @dropped.size
      and @slots[bundle] is :waiting
      and not @awaits_chair(bundle))
  claim @rounds == old @rounds and @dropped == old @dropped and @lapsed == old @lapsed
  claim match result {
    some(ticket) => ticket.teller == teller
      and ticket.number > old @tickets_issued
      and @slots == (old @slots).with_item_at(bundle, :claimed(ticket))
    none => self == old self
  }

  if not @has_open_round() or @slots[bundle] is not :waiting or @awaits_chair(bundle) {
    return none
  }

  ticket = Ticket {
    number: @tickets_issued + 1,
    teller,
    round: @round_number(),
    bundle,
    attempt: @attempt_number(),
  }

  @tickets_issued = ticket.number
  @slots[bundle] = :claimed(ticket)
  ticket
}

// Puts a bundle back for another teller, and records why. Returns false if the ticket no longer
// holds it.
pub fn Count.release(edit self, ticket: Ticket, reason: Lapse) -> Bool {
  claim result == (old self).is_current(ticket)
  claim @rounds == old @rounds and @dropped == old @dropped
  claim if result {
    @is_spent(ticket)
      and @slots == (old @slots).with_item_at(ticket.bundle, :waiting)
      and @lapsed == old @lapsed + [LapsedClaim { ticket, reason }]
  } else {
    self == old self
  }

  if not @holds(ticket) { return false }
  @slots[ticket.bundle] = :waiting
  @lapsed.push(LapsedClaim { ticket, reason })
  true
}

// Records a bundle's tally. If that was the last one out, the same change reconciles the round,
// drops the weakest candidate and opens the next round.
pub fn Count.post(edit self, ticket: Ticket, tally: Tally) {
  claim succeeds == old (@is_current(ticket) and @is_possible(ticket.bundle, tally))
  claim if ticket.round != old @rounds.size + 1 or (old self).is_spent(ticket) { fails }
  claim if fails { self == old self } else { @is_spent(ticket) }
  claim @lapsed == old @lapsed

  // No claim is both counted and listed as lapsed.
  claim if any entry in old @lapsed { entry.ticket == ticket } { fails }

  // The tally goes in its own bundle's place, and the round ends just when no other is outstanding.
  claim if succeeds {
    filled =
      (old @slots).with_item_at(ticket.bundle, :posted(Posting { teller: ticket.teller, tally }))
    if every slot in filled { slot is :posted(_) } {
      @rounds.size == old @rounds.size + 1 and every bundle, slot in @slots {
        slot is :waiting and filled[bundle] == :posted(@rounds[old @rounds.size].postings[bundle])
      }
    } else {
      @slots == filled and @rounds == old @rounds and @dropped == old @dropped
    }
  }

  // Whoever posts a round's last bundle is recorded as having reconciled it.
  claim if @rounds.size > old @rounds.size {
    @rounds[old @rounds.size].reconciled_by == ticket.teller
  }

  // It drops someone just if they're last by themselves, and nobody has won.
  claim if @rounds.size > old @rounds.size {
    match Verdict.of(@rounds[old @rounds.size].totals.votes, old @dropped) {
      :weakest(loser) => @dropped == old @dropped + [loser]
      :elected(_) | :tied(_) | :no_votes => @dropped == old @dropped
    }
  }

  if @lapsed.has(LapsedClaim { ticket, reason: :set_aside }) { fail Refusal.set_aside }
  if ticket.round < @round_number() { fail Refusal.earlier_round }
  if not @holds(ticket) { fail Refusal.reassigned }
  if not @adds_up(ticket.bundle, tally) { fail Refusal.does_not_add_up }

  @slots[ticket.bundle] = :posted(Posting { teller: ticket.teller, tally })
  postings = all_postings(@slots) else return

  round = Round.new(@election, postings, ticket.teller)
  if Verdict.of(round.totals.votes, @dropped) is :weakest(loser) { @dropped.push(loser) }
  @rounds.push(round)
  @slots = List.filled(@slots.size, Slot.waiting)
}

pub type TieRefusal = challenge_open | no_such_candidate | no_tie | not_among(tied: List<Candidate>)

// Carries out the chair's ruling on a tie, and opens the next round. `named` is none if the name
// that they gave is no candidate's.
pub fn Count.break_tie(edit self, named: Candidate?) {
  claim succeeds
    == old (named is some(loser)
      and @verdict() is some(:tied(group))
      and group.has(loser)
      and not @has_open_challenge())
  claim @rounds == old @rounds and @slots == old @slots and @lapsed == old @lapsed
  claim if fails {
    self == old self
  } else {
    named is some(loser) and @dropped == old @dropped + [loser]
  }

  if @has_open_challenge() { fail TieRefusal.challenge_open }
  loser = named else fail TieRefusal.no_such_candidate
  some(:tied(tied)) = @verdict() else fail TieRefusal.no_tie
  if not tied.has(loser) { fail TieRefusal.not_among(tied) }
  @dropped.push(loser)
}

pub table TakeBackRefusal | message: Str {
  no_ruling               | "no tie ruling to take back"
  count_over              | "the count is over, so its tie rulings can't be taken back"
}

// Takes back the latest tie ruling that stands, which leaves the count at that tie.
pub fn Count.take_back(edit self) {
  claim succeeds
    == old (not @is_over() and any at in 0..@dropped.size { is_tie_ruling(@rounds, @dropped, at) })
  claim if fails { self == old self }

  // It goes back to the latest tie ruling, and keeps just the rounds and eliminations before that.
  claim if succeeds {
    at = @dropped.size
    is_tie_ruling(old @rounds, old @dropped, at)
      and (every later in at + 1..old @dropped.size {
        not is_tie_ruling(old @rounds, old @dropped, later)
      })
      and @rounds == (old @rounds)[..at + 1]
      and @dropped == (old @dropped)[..at]
  }

  claim if succeeds {
    @verdict() is some(:tied(_)) and @earlier.last()?.cause() == :taking_back
  }

  // Nothing that was counted under the ruling is left, and no claim made so far can be posted.
  claim if succeeds {
    (every slot in @slots { slot is :waiting }) and every ticket: Ticket {
      if ticket.number <= old @tickets_issued { @is_spent(ticket) }
    }
  }

  tie = @latest_tie_ruling() else fail TakeBackRefusal.no_ruling
  if @is_over() { fail TakeBackRefusal.count_over }
  @go_back(tie, :taking_back)
}

// Returns its position in `dropped`.
fn Count.latest_tie_ruling(self) -> Size? {
  for at in reverse 0..@dropped.size {
    if Verdict.of(@rounds[at].totals.votes, @dropped[..at]) is :tied(_) { return at }
  }

  none
}

// Keeps a ballot's bundle from being counted until the chair rules. Returns false if the ballot is
// already challenged.
pub fn Count.challenge(edit self, place: Place, quoted: Quotation, by: Name) -> Bool {
  require place.bundle < @slots.size
  claim result == not old @is_challenged(place)
  claim if result { @adds_only(old self, place, :challenged(by)) } else { self == old self }
  claim @is_challenged(place)

  if @is_challenged(place) { return false }
  @record(Minute { place, quoted, act: :challenged(by), stage: @stage() })
  true
}

// Closes a challenge, and leaves the ballot as it reads. Returns false unless it's challenged.
pub fn Count.let_stand(edit self, place: Place, quoted: Quotation) -> Bool {
  require place.bundle < @slots.size
  claim result == old @is_challenged(place)
  claim if result { @adds_only(old self, place, :stands) } else { self == old self }
  claim not @is_challenged(place)

  if not @is_challenged(place) { return false }
  @record(Minute { place, quoted, act: :stands, stage: @stage() })
  true
}

// What a new reading does to the rounds that are over.
pub type Effect = rounds_stand | went_back

// Gives a ballot a new reading. If that moves it to another pile in a round that's over, the count
// goes back to the earliest such round.
pub fn Count.rule(
  edit self,
  place: Place,
  quoted: Quotation,
  sealed: Ballot,
  reading: Ballot,
) -> Effect {
  require place.bundle < @slots.size, ranks_candidates(reading, @election)
  claim @adds(old self, place, :reads(reading)) and not @is_challenged(place)

  // In every round that still stands, the ballot is in the pile where its new reading belongs.
  spec former = in_force(old @minutes, place) else sealed
  claim every at in 0..@rounds.size { share_pile(former, reading, @dropped[..at]) }

  // The count only goes back to a round in which it wasn't, and every bundle is then counted
  // afresh.
  claim if result is :went_back {
    @rounds.size < old @rounds.size
      and @rounds == (old @rounds)[..@rounds.size]
      and @dropped == (old @dropped)[..@rounds.size]
      and not share_pile(former, reading, @dropped)
      and every slot in @slots { slot is :waiting }
  } else {
    @adds_only(old self, place, :reads(reading))
  }

  minute = Minute { place, quoted, act: :reads(reading), stage: @stage() }
  changed = @first_difference(minutes.reading_of(@minutes, place) else sealed, reading)
  if changed is some(at) { @go_back(at, :new_reading) }
  @record(minute)
  if changed is none { :rounds_stand } else { :went_back }
}

// Whether this count has just one minute more than `was`, which is this one.
spec fn Count.adds(self, was: Count, place: Place, act: Act) -> Bool {
  @minutes.last() is some(added)
    and @minutes == was.minutes + [added]
    and added.place == place
    and added.act == act
}

// The same, and the rounds and the other bundles are as they were.
spec fn Count.adds_only(self, was: Count, place: Place, act: Act) -> Bool {
  @adds(was, place, act)
    and @rounds == was.rounds
    and @dropped == was.dropped
    and every bundle, slot in @slots { bundle == place.bundle or was.slots.get(bundle) == slot }
}

spec fn share_pile(one: Ballot, other: Ballot, dropped: [Candidate]) -> Bool {
  pile_of(one, dropped) == pile_of(other, dropped)
}

// Returns the position of the first round that would have had these ballots in different piles.
fn Count.first_difference(self, one: Ballot, other: Ballot) -> Size? {
  for at in 0..@rounds.size {
    if pile_of(one, @dropped[..at]) != pile_of(other, @dropped[..at]) { return at }
  }

  none
}

// Sets aside all the work in hand, and goes back to the round at this position.
fn Count.go_back(edit self, back_to: Size, cause: Cause) {
  require back_to < @rounds.size
  proved require cause is :new_reading or is_tie_ruling(@rounds, @dropped, back_to)

  for bundle in 0..@slots.size { @set_aside(bundle) }
  attempt = Attempt.new(@rounds, @dropped, back_to, cause)
  @rounds.truncate(attempt.rounds_kept())
  @dropped.truncate(back_to)
  @earlier.push(attempt)
}

fn Count.stage(self) -> Stage {
  Stage { attempt: @attempt_number(), rounds: @rounds.size, dropped: @dropped.size }
}

fn Count.record(edit self, minute: Minute) {
  require minute.place.bundle < @slots.size
  require if minute.act is :reads(reading) { ranks_candidates(reading, @election) }

  @set_aside(minute.place.bundle)
  @minutes.push(minute)
}

// Voids a bundle's claim or posted tally in the open round, if it has one.
fn Count.set_aside(edit self, bundle: Size) {
  require bundle < @slots.size

  ticket = match @slots[bundle] {
    :waiting => return
    :claimed(held) => held
    :posted(posting) => Ticket {
      number: unnumbered,
      teller: posting.teller,
      round: @round_number(),
      bundle,
      attempt: @attempt_number(),
    }
  }

  @lapsed.push(LapsedClaim { ticket, reason: :set_aside })
  @slots[bundle] = :waiting
}

// Whether a bundle could have this tally in the open round.
pub spec fn Count.is_possible(self, bundle: Int, tally: Tally) -> Bool {
  covers(tally, @election, bundle) and follows(tally, bundle, @rounds, @dropped)
}

// The check on a posted tally never refuses a true one, so it can't stall an honest count.
pub proof fn true_tally_is_accepted(count: Count, bundle: Size, ballots: [Ballot], now: Tally) {
  require count.has_open_round(), bundle < count.slots.size
  require covers(now, count.election, bundle), now.is_of(ballots, count.dropped)
  require if count.rounds.last() is some(previous) {
    previous.postings[bundle].tally.is_of(ballots, count.dropped[..count.dropped.size - 1])
  }

  claim count.is_possible(bundle, now)

  if count.rounds.last() is some(previous) {
    prove every loser in count.dropped { now.votes.get(loser) == 0 }
    tally.only_the_losers_pile_shrinks(ballots, count.dropped, previous.postings[bundle].tally, now)
  }
}

// Whether a bundle's tally can come after the rounds in which these candidates were dropped.
pub spec fn follows(tally: Tally, bundle: Int, rounds: [Round], dropped: [Candidate]) -> Bool {
  last = dropped.size - 1
  if last < 0 { return true }
  before = rounds.get(last)?.postings.get(bundle) else return false
  only_moves_from(before.tally, tally, dropped[last])
    and every loser in dropped { tally.votes.get(loser) == 0 }
}

fn Count.adds_up(self, bundle: Size, tally: Tally) -> Bool {
  require bundle < @slots.size
  claim result == @is_possible(bundle, tally)

  if tally.votes.size != @election.candidates.size { return false }
  if tally.votes.sum() + tally.exhausted + tally.invalid != @election.bundles[bundle].ballots {
    return false
  }

  if @dropped.any(out => tally.votes[out] != 0) { return false }
  loser = @dropped.last() else return true
  transfers(@rounds[@dropped.size - 1].postings[bundle].tally, tally, loser) is not none
}

// Returns none while a bundle is outstanding.
fn all_postings(slots: [Slot]) -> List<Posting>? {
  claim (result is not none) == every slot in slots { slot is :posted(_) }
  claim if result is some(found) {
    found.size == slots.size and every bundle, slot in slots { slot == :posted(found[bundle]) }
  }

  var postings = List<Posting>()
  for slot in slots {
    :posted(posting) = slot else return none
    postings.push(posting)
  }

  postings
}
