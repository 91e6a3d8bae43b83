// These tests run the real main on a simulated machine.
import server/scenarios { CommandResult, HostProcess, run_command, start_command, wait, write_file }
import ./tally { Tally }
import ./scenes/helpers {
  error_of, expect_output, expect_refused, forge, listed_in_help, needs_only, no_ruling, output_of,
  reach_tie, remove_folder, saved_count, start_teller, tell, teller_at, too_late, with_bundles,
  with_count, with_finished_count, with_saved_count, with_tie,
}

test "a mistake on the command line exits with 2" with scenarios {
  with_bundles(() => {
    expect run_command(
      each("", "open count --cast 6 box/east", "open count -c Ann box/east")
    ).exit_code == 2
  })
}

const runners: List<Text> = ["Ann", "Bo", "Cy", "Di"]
const boxes: List<Text> = ["east", "west"]

// The first five papers are east's. Di goes out, and then Bo and Cy tie.
const papers_cast: List<Text> = [
  "Ann", "Ann > Bo", "Bo > Cy", "Cy > Bo > Ann", "-",
  "Ann > Di", "Bo", "Cy > Di > Ann", "Di", "-",
]

type PaperIndex = Int where 0 <= it <= 9
type Runner = Int where 0 <= it <= 3

// `stands` picks one of the open challenges, and `adds` gives a paper one more choice.
type Move =
  | yes(times: Runner)
  | challenge(PaperIndex)
  | stands(u8)
  | reads(PaperIndex, like: PaperIndex)
  | adds(PaperIndex, Runner)
  | decide(Runner)
  | undecide

// Keeps a count by hand, with Pat as its only teller, and shares no code with the real one. `story`
// has the lines that the sheet should have, apart from its tables and verdicts.
type Clerk {
  papers: List<Text> = papers_cast,
  rounds_over: Size = 0,
  out: List<Text> = [],
  out_by_ruling: List<Text> = [],
  posted: [Bool; 2] = [false; 2],
  held: Size? = none,
  is_at_prompt: Bool = false,
  challenged: List<PaperIndex> = [],
  lapses: Text = "",
  story: Text = "",
}

fn pile_by_hand(paper: Str, out: [Text]) -> Text {
  if paper == "-" { return "(invalid)" }
  paper.split_text(" > ").first_where(name => not out.has(name)) else "(exhausted)"
}

// These two are about the last round that's over.
fn Clerk.votes(self) -> List<Size> {
  runners.map(name => @papers.count(paper => pile_by_hand(paper, @out[..@rounds_over - 1]) == name))
}

// It's empty if that round decided the count.
fn Clerk.weakest(self) -> List<Text> {
  votes = @votes()
  if votes.sum() == 0 or votes.any(own => 2 * own > votes.sum()) { return [] }
  standing = [0, 1, 2, 3].filter(at => not @out.has(runners[at]))
  standing.filter(at => standing.all(other => votes[at] <= votes[other])).map(at => runners[at])
}

fn Clerk.is_counting(self) -> Bool { @rounds_over == @out.size }

fn Clerk.offer_bundle(edit self) {
  if @is_at_prompt or not @is_counting() { return }
  @held = [0, 1].find_where(box => not @posted[box] and @challenged.all(paper => paper / 5 != box))
  @is_at_prompt = @held is not none
}

fn Clerk.hear_yes(edit self) {
  @is_at_prompt = false
  box = @held.take() else return
  @posted[box] = true
  if @posted.has(false) { return }
  @posted = [false; 2]
  @rounds_over += 1
  @story.add("Round {@rounds_over}\n{replace(edit @lapses, "")}")
  if @weakest() is [loser] { @out.push(loser) }
}

fn Clerk.set_aside(edit self, box: Size) {
  if not @posted[box] and @held != box { return }
  @lapses.add("  Bundle {boxes[box]}: Pat had the tally set aside.\n")
  @posted[box] = false
  if @held == box { @held = none }
}

fn Clerk.describe(self, paper: PaperIndex) -> Text {
  "{boxes[paper / 5]} line {paper % 5 + 1}, \"{@papers[paper]}\""
}

fn Clerk.announce(edit self, command: Str, paper: PaperIndex, options: Str, printed: Str) {
  expect output_of("{command} count {boxes[paper / 5]} {paper % 5 + 1} {options}") == printed
  @story.add(printed)
  @challenged.retain(other => other != paper)
  @set_aside(paper / 5)
}

fn Clerk.rule(edit self, paper: PaperIndex, reading: Str) {
  ruling = "The chair rules that {@describe(paper)}, reads \"{reading}\".\n"
  options = "--reads '{reading}'" + if runners.has(reading) { " --only" } else { "" }
  was = replace(edit @papers[paper], reading)
  for at in 0..@rounds_over {
    if pile_by_hand(was, @out[..at]) == pile_by_hand(reading, @out[..at]) { continue }
    for box in 0..2 { @set_aside(box) }
    @announce("rule", paper, options, "{ruling}The count goes back to round {at + 1}.\n")
    @story.add(replace(edit @lapses, ""))
    @rounds_over = at
    @out.truncate(at)
    return @out_by_ruling.retain(name => @out.has(name))
  }

  @announce("rule", paper, options, ruling)
}

fn Clerk.undecide(edit self) {
  loser = copy @out_by_ruling.last() else return expect_refused("undecide count", no_ruling)
  if not @is_counting() and @weakest().is_empty() {
    return expect_refused("undecide count", too_late)
  }

  _ = @out_by_ruling.pop()
  while @out.has(loser) { _ = @out.pop() }
  @rounds_over = @out.size + 1
  for box in 0..2 { @set_aside(box) }

  tied = @weakest()
  taken_back = "The chair takes back the ruling that eliminated {loser}.\n"
  expect output_of("undecide count")
    == "{taken_back}{tied[..tied.size - 1].join(", ")} and {tied[tied.size - 1]} "
      + "are tied for last place. The chair of the meeting decides.\n"
  @story.add(taken_back + replace(edit @lapses, ""))
}

// Makes a move in the real count too.
fn Clerk.make(edit self, move: Move, pat: HostProcess) {
  match move {
    :yes(times) => for _ in 0..=times {
      if not @is_at_prompt { return }
      pat.type_text("y\n")
      wait(1s)
      @hear_yes()
      @offer_bundle()
    }
    :challenge(paper) => {
      if @challenged.has(paper) { return @rule(paper, copy @papers[9 - paper]) }
      @announce("challenge", paper, "--as Lee", "Lee challenges {@describe(paper)}.\n")
      @challenged.push(paper)
    }
    :stands(pick) => if not @challenged.is_empty() {
      paper = @challenged[Int(pick) % @challenged.size]
      @announce("rule", paper, "--stands", "The chair rules that {@describe(paper)}, stands.\n")
    }
    :reads(paper, like) => @rule(paper, papers_cast[like])
    :adds(paper, choice) => if @papers[paper] != "-"
        and not @papers[paper].contains(runners[choice]) {
      @rule(paper, "{@papers[paper]} > {runners[choice]}")
    }
    :decide(choice) => {
      loser = runners[choice]
      may = not @is_counting() and @challenged.is_empty() and @weakest().has(loser)
      expect run_command("decide count --drop {loser}").exit_code == if may { 0 } else { 1 }
      if not may { return }
      @out.push(loser)
      @out_by_ruling.push(loser)
      @story.add("  By the chair's ruling, {loser} is eliminated.\n")
    }
    :undecide => @undecide()
  }
}

fn story_of(shown: Str) -> Text {
  starts = ["Round ", "Lee ", "The ", "  By "]
  told = shown.lines()
    .filter(line => starts.any(start => line.starts_with(start)) or line.contains(": Pat "))
  told.map(line => "{line}\n").join("")
}

// Random moves seldom get this far: to the tie, past it, to a winner and back to round 3.
const opening: List<Move> = [:yes(3), :decide(1), :yes(1), :adds(6, 2)]

// Or this far: past two ties, back to the first, and on to a winner.
const second_thoughts: List<Move> = [
  :yes(3),
  :decide(1),
  :yes(1),
  :decide(0),
  :yes(0),
  :undecide,
  :undecide,
  :decide(2),
  :yes(1),
]

test "whatever is challenged and ruled, the count and its sheet agree with a clerk's" (
  head_start: u8,
  moves: [Move; 24],
) with scenarios {
  set_time_limit(120s)
  with_bundles(() => {
    for at, box in boxes { write_file(box, papers_cast[5 * at..5 * at + 5].join("\n")) }
    _ = output_of("open count --cast 10 -c Ann -c Bo -c Cy -c Di east west")
    var clerk = Clerk {}, pat = start_teller("Pat"), before = ""
    lead = each(opening, second_thoughts)
    for move in lead[..Int(head_start) % (lead.size + 1)] + moves[..] {
      if pat.wait_for_exit(100ms) is some(code) {
        expect code == 0
        pat = start_teller("Pat")
        wait(100ms)
      }

      clerk.offer_bundle()
      clerk.make(move, pat)
      wait(100ms)
      shown = output_of("sheet count")
      expect shown.starts_with(before) and story_of(shown) == clerk.story
      before = shown

      state = saved_count()
      expect state.rounds.size == clerk.rounds_over
      expect state.dropped.map(loser => runners[loser]) == clerk.out
      if state.rounds.last() is some(round) { expect round.totals.votes == clerk.votes() }
    }
  })
}

test "three ballots for YILMAZ elect Yılmaz" with scenarios {
  with_bundles(() => {
    write_file("all", "YILMAZ\nYILMAZ\nYILMAZ\nAnn\n")
    _ = output_of("open count --cast 4 -c Yılmaz -c Ann all")
    expect tell("Pat", "y").stdout.lines().last() == "Yılmaz is elected."
  })
}

test "two Windows files can be joined into one bundle" with scenarios {
  with_bundles(() => {
    write_file("all", "\u{feff}Ann\r\n" + "\u{feff}Bo\r\nBo\r\n")
    expect output_of("open count --cast 3 -c Ann -c Bo all")
      == "Sealed 3 ballots in 1 bundle. Round 1 is open.\n"
  })
}

// An earlier version saved this, once it had elected Sıla.
const old_spelling: Str = embed "golden/old-spelling.json"

fn with_old_spelling(scene: fn()) {
  ballots = "YILMAZ\nYILMAZ\n\u{feff}Yılmaz\n\u{feff}# second box\nSıla\nSıla\nSila\n"
  with_saved_count(old_spelling, [("east", ballots)], scene)
}

test "an older count's sheet stays true" with scenarios {
  with_old_spelling(() => {
    expect output_of("sheet count") == """
      Candidates: Yılmaz, Sıla, Sila
      Ballots cast: 7

        Bundle  Ballots  SHA-256
        east          7  08812c4973be3f028aba3e052ed562be24a330d9ae98a48dd515e0f4f4b4aec6

      Round 1
        Yılmaz       0
        Sıla         2
        Sila         1
        (exhausted)  0
        (invalid)    4

        Bundle  Teller  First choices
        east    Pat     Sıla 2; Sila 1; (invalid) 4

        Reconciled by Pat: 3 votes + 0 exhausted + 4 invalid = 7 cast.
        Sıla is elected, with 2 of the 3 votes in play.

      """
  })
}

test "an older count is ruled on and recounted as it was first read" with scenarios {
  with_old_spelling(() => {
    before = output_of("sheet count")
    for ranking in ["YILMAZ>Sila", "\u{feff}Yılmaz>Sila"] {
      expect_refused(
        "rule count east 1 --reads {ranking}",
        "the ranking is invalid, as it names someone who isn't a candidate",
      )
    }

    expect output_of("challenge count east 4 --as Lee")
      == "Lee challenges east line 4, \"\u{feff}# second box\".\n"
    _ = output_of("rule count east 4 --stands")
    expect output_of("rule count east 3 --reads Yılmaz>Sıla>Sila").ends_with("back to round 1.\n")
    pat = teller_at("Pat", 1, "east")
    pat.type_text("y\n")
    expect_output(pat, "Yılmaz and Sila are tied")
    expect saved_count().rounds[0].totals == Tally { votes: [1, 2, 1], invalid: 3 }

    expect_refused("decide count --drop YILMAZ", "no candidate is named YILMAZ")
    expect output_of("decide count --drop SILA") == "Sila is eliminated. Round 2 is open.\n"
    expect output_of("sheet count").starts_with(before)
  })
}

test "an older count finds its bundles as it always did" with scenarios {
  with_old_spelling(() => {
    forge(`"east"`, `"batı"`)
    expect_refused("reassign count Batı", "nobody is counting batı")
    expect_refused(
      each("reassign count BATI", "challenge count BATI 1 --as Lee", "rule count BATI 1 --reads -"),
      "no bundle is named BATI",
    )
  })
}

test "a new count reads each way of typing a name, and prints it as it was given" with scenarios {
  with_bundles(() => {
    write_file(
      "east",
      "YILMAZ\nYILMAZ > O’Neil\nyilmaz > Mary\u{a0}Lee\nAnn > ipek > Mary \t Lee\n"
        + "\u{feff}# second box\nAnn > MaryLee\n\u{feff}Yılmaz\nÁnn\nAnn\n",
    )
    candidates = `-c Ann -c Yılmaz -c "O'Neil" -c "Mary Lee" -c İpek`
    expect output_of("open count --cast 8 {candidates} east") == """
      east: line 6 is invalid, as it names someone who isn't a candidate
      east: line 8 is invalid, as it names someone who isn't a candidate
      Sealed 8 ballots in 1 bundle. Round 1 is open.

      """

    expect tell("Pat", "yes").stdout == """

      Round 1, bundle east: 8 ballots
        Ann          2
        Yılmaz       4
        O'Neil       0
        Mary Lee     0
        İpek         0
        (exhausted)  0
        (invalid)    2
        line 6 is invalid, as it names someone who isn't a candidate
        line 8 is invalid, as it names someone who isn't a candidate
      Post this tally? (yes, no or quit) Posted.
      That was the last bundle of round 1. Its totals account for the 8 ballots cast.
      Yılmaz is elected.

      """

    expect_refused("rule count east 6 --reads Ann", needs_only)
    expect output_of("rule count east 6 --reads ann --only") == """
      The chair rules that east line 6, "Ann > MaryLee", reads "Ann".
      The count goes back to round 1.

      """

    expect output_of("sheet count").contains("Yılmaz is elected, with 4 of the 6 votes in play.\n")
  })
}

test "open refuses a name that's only typed differently from another" with scenarios {
  with_bundles(() => {
    for file in ["batı", "bati"] { write_file(file, "Sila\n") }
    expect_refused("open count --cast 1 -c Sıla -c Sila batı", "two candidates are named Sila")
    expect_refused("open count --cast 2 -c Sıla batı bati", "two bundles are named bati")
    expect_refused(
      "open count --cast 1 -c (İNVALİD) batı",
      "(İNVALİD) is reserved for a row of the sheet",
    )
  })
}

test "the chair's commands take each way of typing a name" with scenarios {
  with_bundles(() => {
    write_file("batı", "Sıla\nİpek\n")
    _ = output_of("open count --cast 2 -c Sıla -c İpek batı")
    expect_refused("reassign count BATI", "nobody is counting batı")
    expect output_of("challenge count BATI 1 --as Lee") == "Lee challenges batı line 1, \"Sıla\".\n"
    expect output_of("rule count bati 1 --reads \u{feff}SILA>ipek")
      == "The chair rules that batı line 1, \"Sıla\", reads \"Sıla > İpek\".\n"
    _ = teller_at("Sam", 1, "batı")
    expect output_of("reassign count BATI").starts_with("Sam's claim on batı is void.")
    pat = teller_at("Pat", 1, "batı")
    pat.type_text("y\n")
    expect_output(pat, "tied")
    expect output_of("decide count --drop ipek") == "İpek is eliminated. Round 2 is open.\n"
  })
}

test "a ruling takes a line with a byte-order mark just as the tally did" with scenarios {
  with_bundles(() => {
    write_file("all", "Ann\n\u{feff}# box\n\u{feff}\n\u{feff} Ann\n \u{feff}Ann\n")
    _ = output_of("open count --cast 3 -c Ann -c Bo all")
    _ = tell("Pat", "y")
    for line in [2, 3] {
      expect_refused("rule count all {line} --reads -", "all line {line} isn't a ballot")
    }

    expect output_of("rule count all 4 --reads Ann>Bo")
      == "The chair rules that all line 4, \"Ann\", reads \"Ann > Bo\".\n"
    expect output_of("rule count all 5 --reads Ann>Bo").ends_with("goes back to round 1.\n")
  })
}

fn expect_repeat_is_refused(command: Str, option: Str) {
  expect error_of(command, exit_code: 2).contains("{option} was given twice")
}

test "the chair can't drop two candidates, or give two readings, in one command" with scenarios {
  with_tie(() => {
    reach_tie()
    expect_repeat_is_refused("decide count --drop Cy --drop Bo", "--drop")
    expect_repeat_is_refused("rule count all 4 --reads Cy>Bo --reads Bo>Cy", "--reads")
  })
}

// Every option but -c, each with a value and the rest of a good command line.
const single_options: List<(Text, Text, Text)> = [
  ("open other -c Ann all", "--cast", "7"),
  ("tell count", "--as", "Pat"),
  ("decide count", "--drop", "Bo"),
  ("challenge count all 1", "--as", "Lee"),
  ("rule count all 1", "--reads", "Bo>Cy"),
  ("rule count all 1 --reads Bo", "--only", ""),
  ("rule count all 1", "--stands", ""),
]

test "no option but -c can be repeated, even with the same value" with scenarios {
  with_tie(() => {
    expect listed_in_help("").flat_map(command => listed_in_help(command))
      == single_options.map(entry => entry.1)

    for (command, option, value) in single_options {
      forms: List<Text> = if value == "" {
        [option]
      } else {
        ["{option} {value}", "{option}={value}"]
      }

      for first in forms {
        for second in forms {
          expect_repeat_is_refused("{command} {first} {second}", option)
        }
      }
    }

    expect_repeat_is_refused("status -h --help", "--help")
    _ = output_of("open other --cast 7 -c Ann --candidate Bo -c Cy --candidate=Di all")
  })
}

test "a bundle that's named like an option isn't a repeat of it" with scenarios {
  with_count(() => {
    expect_refused("rule count --stands -- --stands 1", "no bundle is named --stands")
  })
}

test "a folder's path can end in /." with scenarios {
  with_finished_count(() => {
    expect run_command("status count/.") == CommandResult { stdout: "Bo is elected.\n" }
  })
}

// Every command in turn, from before the folder exists. The second `open` is refused.
const whole_meeting: List<(Text, Text)> = [
  ("status", ""),
  ("sheet", ""),
  ("open", "--cast 7 -c Ann -c Bo -c Cy all"),
  ("open", "--cast 7 -c Ann all"),
  ("challenge", "all 1 --as Lee"),
  ("rule", "all 1 --stands"),
  ("tell", "--as Pat"),
  ("decide", "--drop Bo"),
  ("reassign", "all"),
  ("undecide", ""),
  ("rule", "all 7 --reads Cy>Bo"),
  ("status", ""),
  ("sheet", ""),
]

fn hold_meeting(folder: Str) -> List<(Int?, Text, Text)> {
  var runs = List<HostProcess>()
  for (command, rest) in whole_meeting {
    process = start_command("{command} {folder} {rest}")
    process.type_text("y\n")
    wait(1s)
    runs.push(process)
  }

  shown = runs.map(process => (process.exit_code(), process.stdout(), process.stderr()))
  for process in runs { process.signal(:kill) }
  shown
}

test "every command does just the same, however many times its folder ends in /." with scenarios {
  with_tie(() => {
    expect Set.of(whole_meeting.map(step => step.0)) == Set.of(listed_in_help(""))
    folder = each("count", "./count", "count/inner", "box/../count")
    remove_folder()
    plain = hold_meeting(folder)
    expect plain.count(shown => shown.0 == 0) == 9

    remove_folder()
    expect hold_meeting(folder + each("/.", "/./.", "//.", "/.//.")) == plain
  })
}
