// Asks a teller about a tally. All that's special about a terminal is here.
import io
import system
import tasks
import unix { InputMode }
import ./count { Count, Ticket }
import ./papers { InvalidLine }
import ./problem { Problem }
import ./tally { Tally }
import ./wording

pub type Answer = yes | no | quit

// Shows a tally, and asks whether to post it. The end of the input counts as quitting.
pub fn confirm(state: Count, ticket: Ticket, counted: Tally, invalid: [InvalidLine]) -> Answer {
  // It never answers for the teller.
  claim if succeeds and result is not :quit {
    last io.read_stdin_line returned some(line) and read_answer(line) == result
  }

  bundle = state.election.bundles[ticket.bundle]
  var shown = "\nRound {ticket.round}, bundle {bundle.name}: {bundle.ballots.with_noun("ballot")}\n"
  shown.add(wording.tally_table(state.election, counted, state.dropped))
  if ticket.round == 1 {
    for line in invalid { shown.add("  {line}\n") }
  }

  io.write_stdout(shown)  // This comes first, since it waits for as long as the terminal is paused.
  if discard_typed_ahead() is :ended { return :quit }
  loop {
    io.write_stdout("Post this tally? (yes, no or quit) ")
    typed = io.read_stdin_line(system.no_limit) else return :quit
    if read_answer(typed) is some(answer) { return answer }
  }
}

fn read_answer(typed: [u8]) -> Answer? {
  match typed.utf8_lossy().trim().lower_ascii() {
    "y" | "yes" => :yes
    "n" | "no" => :no
    "q" | "quit" => :quit
    else => none
  }
}

type Input = open | ended

// A "y" that was typed during a wait mustn't confirm a tally that its teller hasn't seen. Answers
// from a pipe or a file are meant for what's to come, so they're kept.
fn discard_typed_ahead() -> Input {
  if not Terminal.is_terminal(:input) { return :open }
  if discard_typed_lines() is :ended { return :ended }

  // A moment in raw mode makes the kernel give up a half-typed line, but also forget a Ctrl-D.
  usual = set_input_mode(:raw)
  _ = set_input_mode(usual)
  discard_typed_lines()
}

// The time limit is short enough that nobody notices. If a pause uses it up before the read begins,
// the read is canceled without looking at what was typed, so it has to be tried again.
fn discard_typed_lines() -> Input {
  loop {
    typed = tasks.limit_waits(50ms, () => io.read_stdin_chunk()) catch failure {
      match failure.reason {
        :busy => return :open
        :canceled if not tasks.is_canceled() => continue
        else => fail failure
      }
    }

    if typed is none { return :ended }
  }
}

// Returns the mode that the terminal had.
fn set_input_mode(mode: InputMode) -> InputMode {
  match Terminal.set_input_mode(mode) {
    :done(previous) => previous
    :failed(reason) => fail Problem { message: "can't set the terminal's mode: {reason}" }
  }
}
