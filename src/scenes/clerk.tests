// Compares a count and its sheet with a clerk's, under random answers, challenges and rulings.
import server/scenarios { HostProcess, run_command, wait, write_file }
import ./helpers {
  expect_refused, no_ruling, output_of, saved_count, start_teller, too_late, with_bundles,
}

const runners: List<Text> = ["Ann", "Bo", "Cy", "Di"]
const boxes: List<Text> = ["east", "west"]

// The first five papers are east's. Di goes out, and then Bo and Cy tie.
const papers_cast: List<Text> = [
  "Ann", "Ann > Bo", "Bo > Cy", "Cy > Bo > Ann", "-",
  "Ann > Di", "Bo", "Cy > Di > Ann", "Di", "-",
]

type PaperIndex = Int where 0 <= it <= 9
type Runner = Int where 0 <= it <= 3

// `stands` picks one of the open challenges, and `adds` gives a paper one more choice.
type Move =
  | yes(times: Runner)
  | challenge(PaperIndex)
  | stands(u8)
  | reads(PaperIndex, like: PaperIndex)
  | adds(PaperIndex, Runner)
  | decide(Runner)
  | undecide

// Keeps a count by hand, with Pat as its only teller, and shares no code with the real one. `story`
// has the lines that the sheet should have, apart from its tables and verdicts.
type Clerk {
  papers: List<Text> = papers_cast,
  rounds_over: Size = 0,
  out: List<Text> = [],
  out_by_ruling: List<Text> = [],
  posted: [Bool; 2] = [false; 2],
  held: Size? = none,
  is_at_prompt: Bool = false,
  challenged: List<PaperIndex> = [],
  lapses: Text = "",
  story: Text = "",
}

fn pile_by_hand(paper: Str, out: [Text]) -> Text {
  if paper == "-" { return "(invalid)" }
  paper.split_text(" > ").first_where(name => not out.has(name)) else "(exhausted)"
}

// These two are about the last round that's over.
fn Clerk.votes(self) -> List<Size> {
  runners.map(name => @papers.count(paper => pile_by_hand(paper, @out[..@rounds_over - 1]) == name))
}

// It's empty if that round decided the count.
fn Clerk.weakest(self) -> List<Text> {
  votes = @votes()
  if votes.sum() == 0 or votes.any(own => 2 * own > votes.sum()) { return [] }
  standing = [0, 1, 2, 3].filter(at => not @out.has(runners[at]))
  standing.filter(at => standing.all(other => votes[at] <= votes[other])).map(at => runners[at])
}

fn Clerk.is_counting(self) -> Bool { @rounds_over == @out.size }

fn Clerk.offer_bundle(edit self) {
  if @is_at_prompt or not @is_counting() { return }
  @held = [0, 1].find_where(box => not @posted[box] and @challenged.all(paper => paper / 5 != box))
  @is_at_prompt = @held is not none
}

fn Clerk.hear_yes(edit self) {
  @is_at_prompt = false
  box = @held.take() else return
  @posted[box] = true
  if @posted.has(false) { return }
  @posted = [false; 2]
  @rounds_over += 1
  @story.add("Round {@rounds_over}\n{replace(edit @lapses, "")}")
  if @weakest() is [loser] { @out.push(loser) }
}

fn Clerk.set_aside(edit self, box: Size) {
  if not @posted[box] and @held != box { return }
  @lapses.add("  Bundle {boxes[box]}: Pat had the tally set aside.\n")
  @posted[box] = false
  if @held == box { @held = none }
}

fn Clerk.describe(self, paper: PaperIndex) -> Text {
  "{boxes[paper / 5]} line {paper % 5 + 1}, \"{@papers[paper]}\""
}

fn Clerk.announce(edit self, command: Str, paper: PaperIndex, options: Str, printed: Str) {
  expect output_of("{command} count {boxes[paper / 5]} {paper % 5 + 1} {options}") == printed
  @story.add(printed)
  @challenged.retain(other => other != paper)
  @set_aside(paper / 5)
}

fn Clerk.rule(edit self, paper: PaperIndex, reading: Str) {
  ruling = "The chair rules that {@describe(paper)}, reads \"{reading}\".\n"
  options = "--reads '{reading}'" + if runners.has(reading) { " --only" } else { "" }
  was = replace(edit @papers[paper], reading)
  for at in 0..@rounds_over {
    if pile_by_hand(was, @out[..at]) == pile_by_hand(reading, @out[..at]) { continue }
    for box in 0..2 { @set_aside(box) }
    @announce("rule", paper, options, "{ruling}The count goes back to round {at + 1}.\n")
    @story.add(replace(edit @lapses, ""))
    @rounds_over = at
    @out.truncate(at)
    return @out_by_ruling.retain(name => @out.has(name))
  }

  @announce("rule", paper, options, ruling)
}

fn Clerk.undecide(edit self) {
  loser = copy @out_by_ruling.last() else return expect_refused("undecide count", no_ruling)
  if not @is_counting() and @weakest().is_empty() {
    return expect_refused("undecide count", too_late)
  }

  _ = @out_by_ruling.pop()
  while @out.has(loser) { _ = @out.pop() }
  @rounds_over = @out.size + 1
  for box in 0..2 { @set_aside(box) }

  tied = @weakest()
  taken_back = "The chair takes back the ruling that eliminated {loser}.\n"
  expect output_of("undecide count")
    == "{taken_back}{tied[..tied.size - 1].join(", ")} and {tied[tied.size - 1]} "
      + "are tied for last place. The chair of the meeting decides.\n"
  @story.add(taken_back + replace(edit @lapses, ""))
}

// Makes a move in the real count too.
fn Clerk.make(edit self, move: Move, pat: HostProcess) {
  match move {
    :yes(times) => for _ in 0..=times {
      if not @is_at_prompt { return }
      pat.type_text("y\n")
      wait(1s)
      @hear_yes()
      @offer_bundle()
    }
    :challenge(paper) => {
      if @challenged.has(paper) { return @rule(paper, copy @papers[9 - paper]) }
      @announce("challenge", paper, "--as Lee", "Lee challenges {@describe(paper)}.\n")
      @challenged.push(paper)
    }
    :stands(pick) => if not @challenged.is_empty() {
      paper = @challenged[Int(pick) % @challenged.size]
      @announce("rule", paper, "--stands", "The chair rules that {@describe(paper)}, stands.\n")
    }
    :reads(paper, like) => @rule(paper, papers_cast[like])
    :adds(paper, choice) => if @papers[paper] != "-"
        and not @papers[paper].contains(runners[choice]) {
      @rule(paper, "{@papers[paper]} > {runners[choice]}")
    }
    :decide(choice) => {
      loser = runners[choice]
      may = not @is_counting() and @challenged.is_empty() and @weakest().has(loser)
      expect run_command("decide count --drop {loser}").exit_code == if may { 0 } else { 1 }
      if not may { return }
      @out.push(loser)
      @out_by_ruling.push(loser)
      @story.add("  By the chair's ruling, {loser} is eliminated.\n")
    }
    :undecide => @undecide()
  }
}

fn story_of(shown: Str) -> Text {
  starts = ["Round ", "Lee ", "The ", "  By "]
  told = shown.lines()
    .filter(line => starts.any(start => line.starts_with(start)) or line.contains(": Pat "))
  told.map(line => "{line}\n").join("")
}

// Random moves seldom get this far: to the tie, past it, to a winner and back to round 3.
const opening: List<Move> = [:yes(3), :decide(1), :yes(1), :adds(6, 2)]

// Or this far: past two ties, back to the first, and on to a winner.
const second_thoughts: List<Move> = [
  :yes(3),
  :decide(1),
  :yes(1),
  :decide(0),
  :yes(0),
  :undecide,
  :undecide,
  :decide(2),
  :yes(1),
]

test "whatever is challenged and ruled, the count and its sheet agree with a clerk's" (
  head_start: u8,
  moves: [Move; 24],
) with scenarios {
  set_time_limit(120s)
  with_bundles(() => {
    for at, box in boxes { write_file(box, papers_cast[5 * at..5 * at + 5].join("\n")) }
    _ = output_of("open count --cast 10 -c Ann -c Bo -c Cy -c Di east west")
    var clerk = Clerk {}, pat = start_teller("Pat"), before = ""
    lead = each(opening, second_thoughts)
    for move in lead[..Int(head_start) % (lead.size + 1)] + moves[..] {
      if pat.wait_for_exit(100ms) is some(code) {
        expect code == 0
        pat = start_teller("Pat")
        wait(100ms)
      }

      clerk.offer_bundle()
      clerk.make(move, pat)
      wait(100ms)
      shown = output_of("sheet count")
      expect shown.starts_with(before) and story_of(shown) == clerk.story
      before = shown

      state = saved_count()
      expect state.rounds.size == clerk.rounds_over
      expect state.dropped.map(loser => runners[loser]) == clerk.out
      if state.rounds.last() is some(round) { expect round.totals.votes == clerk.votes() }
    }
  })
}
