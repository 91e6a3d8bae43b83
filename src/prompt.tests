import system { FakeStdin, FakeStdout }
import unix { FakeTerminal }
import ./samples { election_of }

test "an answer is a whole word or its first letter, in any case" {
  expect read_answer(each("y", "yes", " YES\r")) == :yes
  expect read_answer(each("n", "No")) == :no and read_answer(each("Q", "quit")) == :quit
  expect read_answer(each("", "yy", "yes?", "y n", "not yes")) is none
}

test "a teller is asked, and an early yes is thrown away, however many reads are paused"
    with Stdin = FakeStdin.new(""), Stdout = FakeStdout.new(), Terminal = FakeTerminal.new() {
  var state = Count.new(election_of(["Ann"], [samples.bundle("all", 1)]))
  ticket = state.claim_bundle(0, "Pat") else panic("the round is open")

  Stdin.after(0s, each("", "y\n"))
  Stdin.after(24h, "n\n")

  // The first read finds nothing if the line was only half typed.
  if each(false, true) { Stdin.read.answer_next(:timed_out) }

  // A pause that uses up a read's time before it begins cancels it, and leaves the input alone.
  for _ in 0..each(0, 1, 2, 3, 100) { Stdin.read.answer_next(:canceled) }

  expect confirm(state, ticket, Tally { votes: [1] }, []) == :no
}
