// What the scenes share. A scene runs the real main on a simulated machine.
import io
import json
import server/scenarios {
  CommandResult, HostProcess, becomes_true, main_host, read_file, run_command, start_command,
  write_file,
}
import ../count { Count }
import ../main
import ../tally { Tally }

// Cy goes out first, and Bo then overtakes Ann.
pub const east = "Ann > Bo\nAnn\nBo > Ann\nCy > Bo\nCy > Bo > Ann\n-\n"
pub const west = "# West block\nAnn > Cy\nAnn\nAnn\nBo\nBo\nBo > Cy\nCy\n"
pub const open_command = "open count --cast 13 -c Ann -c Bo -c Cy box/east box/west"

// Runs a scene on a machine that has those two bundles, and no count yet.
pub fn with_bundles(scene: fn()) {
  scenarios.run(main.main, autostart: false, files: [("box/east", east), ("box/west", west)], scene)
}

// The same, once their count has been opened in the folder `count`.
pub fn with_count(scene: fn()) {
  with_bundles(() => {
    expect run_command(open_command).exit_code == 0
    scene()
  })
}

// A count of one bundle, in which Bo and Cy tie for last place.
pub fn with_tie(scene: fn()) {
  with_bundles(() => {
    write_file("all", "Ann\nAnn\nAnn\nBo > Cy\nBo > Cy\nCy > Ann\nCy\n")
    expect run_command("open count --cast 7 -c Ann -c Bo -c Cy all").exit_code == 0
    scene()
  })
}

// Leaves a count of `with_tie` waiting for the chair, with no teller present.
pub fn reach_tie() {
  pat = teller_at("Pat", 1, "all")
  pat.type_text("y\n")
  expect_output(pat, "tied")
  pat.signal(:kill)
  _ = pat.wait_for_exit(1s)
}

// `sealed` has the name and the text of each of the count's bundles.
pub fn with_saved_count(saved: Str, sealed: [(Str, Str)], scene: fn()) {
  with_bundles(() => {
    write_file("count/count.json", saved)
    write_file("count/claims.lock", "")
    for (name, text) in sealed { write_file("count/sealed/{name}", text) }
    scene()
  })
}

// The saved counts' copy of west has no comment.
pub const plain_west = "Ann > Cy\nAnn\nAnn\nBo\nBo\nBo > Cy\nCy\n"

// README.md's example, as an earlier version saved it once Pat had finished the count.
const finished: Str = embed "../golden/finished.json"

pub fn with_finished_count(scene: fn()) {
  with_saved_count(finished, [("east", east), ("west", plain_west)], scene)
}

// The first version saved this in round 2. It has a posted bundle, a claimed one, and a claim that
// lapsed in each way.
pub const half_done: [u8] = embed "../golden/half-done.json"

// Returns what a command prints, which has to succeed.
pub fn output_of(command: Str) -> Text {
  shown = run_command(command)
  expect shown.stderr == "" and shown.exit_code == 0
  shown.stdout
}

pub fn refusal(message: Str) -> CommandResult {
  CommandResult { exit_code: 1, stderr: "tellers: {message}\n" }
}

// Returns a command's error. It has to exit with this code, print nothing else, and leave
// count.json as it was.
pub fn error_of(command: Str, exit_code: Int = 1) -> Text {
  saved = read_file("count/count.json")
  shown = run_command(command)
  expect shown.exit_code == exit_code and shown.stdout == ""
  expect read_file("count/count.json") == saved
  shown.stderr
}

pub fn expect_refused(command: Str, message: Str) {
  expect error_of(command) == "tellers: {message}\n"
}

// The first word of each row of a command's help, leaving out -c and -h.
pub fn listed_in_help(command: Str) -> List<Text> {
  help = output_of("{command} --help")
  rows = help.lines().filter(line => line.starts_with("  "))
  rows.map(row => "{row.trim().cut(' ').0}").filter(word => word != "-c," and word != "-h,")
}

// The commands that show what a change has done.
pub const overview: List<Text> = ["sheet count", "status count"]

pub const needs_only = "put quotes around the whole ranking, or add --only if it has just one name"
pub const no_ruling = "no tie ruling to take back"
pub const too_late = "the count is over, so its tie rulings can't be taken back"

pub const always_yes = "y y y y y y"

// Runs a teller who gives these answers, which are separated by spaces, and then leaves.
pub fn tell(name: Str, answers: Str) -> CommandResult {
  run_command("tell count --as {name}", input: answers.replace(" ", "\n"))
}

pub fn start_teller(name: Str) -> HostProcess { start_command("tell count --as {name}") }

// Starts a teller, who stays at the prompt for this bundle.
pub fn teller_at(name: Str, round: Int, bundle: Str) -> HostProcess {
  process = start_teller(name)
  expect_output(process, "Round {round}, bundle {bundle}")
  process
}

pub fn expect_output(process: HostProcess, text: Str) {
  expect becomes_true(100ms, () => process.stdout().contains(text))
}

// The lines of `status` or the sheet that list the claims which ended without a result.
pub fn lapse_lines(shown: Str) -> List<Str> {
  shown.lines().filter(line => line.starts_with("  Bundle ") and line.has(':'))
}

pub fn saved_json() -> Text {
  read_file("count/count.json") else panic("the count was opened")
}

pub fn saved_count() -> Count { json.decode_saved<Count>(saved_json()) }

// Edits count.json by hand.
pub fn forge(from: Str, to: Str) {
  saved = saved_json()
  expect saved.count(from) == 1
  write_file("count/count.json", saved.replace(from, to))
}

pub fn bundles_posted(state: Count) -> Int {
  2 * state.rounds.size + state.slots.count(slot => slot is :posted(_))
}

// Expects the rounds that `east` and `west` give.
pub fn expect_right_result() {
  state = saved_count()
  expect state.rounds.map(round => round.totals) == [
    Tally { votes: [5, 4, 3], invalid: 1 },
    Tally { votes: [5, 6, 0], exhausted: 1, invalid: 1 },
  ]
  expect state.verdict() == :elected(1)
}

pub fn remove_folder() {
  main_host().run_function(() => io.remove_tree("count") catch e { panic("{e}") })
}
