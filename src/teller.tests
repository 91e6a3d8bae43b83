test "an answer is a whole word or its first letter, in any case" {
  expect read_answer(each("y", "yes", " YES\r")) == :yes
  expect read_answer(each("n", "No")) == :no and read_answer(each("Q", "quit")) == :quit
  expect read_answer(each("", "yy", "yes?", "y n", "not yes")) is none
}
