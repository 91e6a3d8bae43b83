// A teller's process: claim a bundle, tally it, ask for confirmation, post the result, and repeat.
import io
import ./count { Count, Lapse, Refusal, Ticket }
import ./election { Election, Name }
import ./minutes
import ./papers
import ./problem { Problem }
import ./prompt { Answer, confirm }
import ./store { Hold, Store }
import ./tally { Tally }
import ./wording

// A tally that a teller wouldn't confirm. It's left for someone else, until the round ends or the
// chair rules on a ballot or takes back a tie ruling.
data Dispute { round: Int, bundle: Size, rulings_made: Size }

fn Dispute.new(state: Count, round: Int, bundle: Size) -> Dispute {
  Dispute { round, bundle, rulings_made: state.rulings_made() }
}

type Teller { folder: Store, name: Name, disputed: Set<Dispute> = Set() }

// Returns when the count is over, or the teller quits.
pub fn work(folder: Store, name: Name) {
  // A teller only ever saves the count that they joined.
  claim before store.Locked.save(_, now) {
    Store.load returned _ and every Store.load returned seen { seen.election == now.election }
  }

  joined = folder.load().election
  work_on(joined, folder, name) catch failure {
    store.check_same_count(folder.load(), joined)
    fail failure
  }
}

fn work_on(joined: Election, folder: Store, name: Name) {
  var teller = Teller { folder, name }, activity = folder.watch(), last_notice = ""
  loop {
    match folder.claim_bundle(joined, (edit state) => teller.claim_next(edit state)) {
      :claimed(hold) => {
        if teller.count_bundle(hold) is :quit { return }
        last_notice = ""
      }
      :idle(state) => {
        notice = idle_notice(state)
        if notice != last_notice { say(notice) }
        if state.is_over() { return }
        last_notice = notice
        activity.wait()
      }
    }
  }
}

fn idle_notice(state: Count) -> Text {
  if not state.has_open_round() { return wording.headline(state) }
  if state.has_open_challenge() { return "Waiting for the chair to rule on a challenge." }
  "Waiting for other tellers to finish round {state.round_number()}."
}

fn Teller.claim_next(self, edit state: Count) -> Ticket? {
  claim state.continues(old state)

  // Store.claim_bundle's rule on taking a claim back leaves this function out.
  claim never uses Count.release

  // A teller is only idle if they've disputed every bundle that's waiting for a teller.
  claim if result is none and state.has_open_round() {
    every bundle in 0..state.slots.size {
      state.slots[bundle] is not :waiting
        or state.awaits_chair(bundle)
        or @has_disputed(state, bundle)
    }
  }

  for bundle in 0..state.slots.size {
    if @has_disputed(state, bundle) { continue }
    if state.claim_bundle(bundle, @name) is some(ticket) { return ticket }
  }

  none
}

fn Teller.has_disputed(self, state: Count, bundle: Size) -> Bool {
  @disputed.has(Dispute.new(state, state.round_number(), bundle))
}

// The folder isn't locked meanwhile, so the teller may take as long as they like.
fn Teller.count_bundle(edit self, hold: Hold) -> Answer {
  // Each answer is carried out on the teller's own claim, and a lapse is recorded for the right
  // reason.
  claim if succeeds {
    last confirm returned given and given == result and match result {
      :yes => Count.post(ticket: hold.ticket) called
      :no => Count.release(ticket: hold.ticket, reason: :disputed) called
      :quit => Count.release(ticket: hold.ticket, reason: :left) called
    }
  }

  claim Count.post.calls.size + Count.release.calls.size <= 1

  // What that changed has been saved.
  claim if succeeds {
    (after Count.post(changed, _, _) returned _ { store.Locked.save(state: changed) returned _ })
      and after Count.release(changed, _, _) returned true {
        store.Locked.save(state: changed) returned _
      }
  }

  state = hold.state
  ticket = hold.ticket
  poll = state.election
  bundle = poll.bundles[ticket.bundle]
  sealed = papers.read(@folder.read_bundle(bundle), poll.candidates, poll.spelling)
  found = minutes.apply_all(state.minutes, ticket.bundle, sealed)
  counted = Tally.of(found.ballots, poll.candidates.size, state.dropped)

  answer = confirm(state, ticket, counted, found.invalid_lines)
  match answer {
    :yes => @post(hold, counted)
    :no => {
      now = @give_back(hold, :disputed)

      // The no is about the tally that was shown, whose round may be over by now.
      if not hold.is_out_of_date(now) {
        @disputed.add(Dispute.new(now, ticket.round, ticket.bundle))
      }
    }
    :quit => _ = @give_back(hold, :left)
  }

  answer
}

fn Teller.post(self, hold: Hold, counted: Tally) {
  ticket = hold.ticket
  after = @folder.update((edit now) => {
    hold.check_belongs_to(now)
    proof minutes.only_own_minutes_matter(ticket.bundle, now.minutes, hold.state.minutes)
    now.post(ticket, counted)
    copy now
  }) catch Refusal(reason) {
    if reason is :does_not_add_up { fail Problem { message: reason.message } }
    return say("Not counted: {reason.message}.")
  }

  say("Posted.")
  if after.rounds.size == ticket.round {
    cast = after.election.cast.with_noun("ballot")
    say("That was the last bundle of round {ticket.round}. Its totals account for the {cast} cast.")
    if after.has_open_round() { say(wording.headline(after)) }
  }
}

// Returns the count as that left it.
fn Teller.give_back(self, hold: Hold, reason: Lapse) -> Count {
  after = @folder.update((edit now) => {
    hold.check_belongs_to(now)
    _ = now.release(hold.ticket, reason)
    copy now
  })

  say("Not posted. The bundle is left for another teller.")
  after
}

fn say(line: Str) { io.write_stdout("{line}\n") }
