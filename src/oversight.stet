// The commands of whoever runs the meeting. Each returns the text to print.
import ./count { Count }
import ./problem { Problem }
import ./store { Store }
import ./wording

pub fn status(folder: Store) -> Text {
  (state, abandoned) = folder.inspect()
  headline = "{wording.headline(state)}\n"
  if not state.has_open_round() { return headline }

  var rows = List<List<Text>>()
  for at, bundle in state.election.bundles {
    progress: Text = match state.slots[at] {
      :waiting => "waiting for a teller"
      :claimed(ticket) if abandoned.has(ticket) =>
        "waiting for a teller, as {ticket.teller} has left"
      :claimed(ticket) => "being counted by {ticket.teller}"
      :posted(posting) => "posted by {posting.teller}"
    }

    rows.push([bundle.name, bundle.ballots.with_noun("ballot"), progress])
  }

  headline
    + wording.indented_table(rows, [:left, :right])
    + wording.lapsed_claims(state, state.round_number())
}

// This is for a teller who has walked away, but whose process is still there.
pub fn reassign(folder: Store, name: Str) -> Text {
  // It only takes back the bundle that was named, and if it says that it did, the record is saved.
  claim before Count.release(found, lost, _) { found.election.find_bundle(name) == lost.bundle }
  claim if succeeds {
    Count.release(reason: :reassigned) returned true
      and after Count.release(changed, _, _) returned true {
        store.Locked.save(state: changed) returned _
      }
  }

  folder.update((edit state) => {
    bundle = state.election.find_bundle(name)
      else fail Problem { message: "no bundle is named {name}" }
    :claimed(ticket) = copy state.slots[bundle]
      else fail Problem { message: "nobody is counting {name}" }
    _ = state.release(ticket, :reassigned)
    "{ticket.teller}'s claim on {name} is void. The bundle is waiting for a teller.\n"
  })
}

pub fn decide(folder: Store, name: Str) -> Text {
  // It only drops the candidate whom the chair named.
  claim before Count.break_tie(found, chosen) { found.election.find_candidate(name) == chosen }

  // If it says that someone is eliminated, the ruling is saved.
  claim if succeeds {
    Count.break_tie returned true
      and after Count.break_tie(changed, _) returned true {
        store.Locked.save(state: changed) returned _
      }
  }

  folder.update((edit state) => {
    loser = state.election.find_candidate(name)
      else fail Problem { message: "no candidate is named {name}" }
    some(:tied(tied)) = state.verdict() else fail Problem { message: "there's no tie to decide" }
    if not state.break_tie(loser) {
      fail Problem { message: "the tie is between {wording.name_list(state.election, tied)}" }
    }

    "{wording.headline(state)}\n"
  })
}
