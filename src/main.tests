// These tests run the real main on a simulated machine.
import json
import server/scenarios {
  CommandResult, HostProcess, main_host, remove_file, run_command, start_command, wait, write_file,
}
import ./tally { Tally }
import ./scenes/helpers {
  always_yes, east, error_of, expect_output, expect_refused, expect_right_result, forge, half_done,
  listed_in_help, needs_only, no_ruling, open_command, output_of, reach_tie, refusal, remove_folder,
  saved_count, saved_json, start_teller, tell, teller_at, too_late, west, with_bundles, with_count,
  with_finished_count, with_saved_count, with_tie,
}

test "a mistake on the command line exits with 2" with scenarios {
  with_bundles(() => {
    expect run_command(
      each("", "open count --cast 6 box/east", "open count -c Ann box/east")
    ).exit_code == 2
  })
}

test "a saved count that doesn't add up is refused" with scenarios {
  with_bundles(() => {
    _ = run_command(open_command)
    saved = saved_json()
    write_file("count/count.json", each(saved.replace(`"cast":13`, `"cast":14`), copy saved[..40]))
    expect_damaged()
  })
}

test "the sheet traces every transfer to its bundle and teller" with scenarios {
  with_count(() => {
    _ = tell("Pat", "y q")
    _ = tell("Sam", "y y y")
    rounds = """

      Round 1
        Ann          5
        Bo           4
        Cy           3
        (exhausted)  0
        (invalid)    1

        Bundle  Teller  First choices
        east    Pat     Ann 2; Bo 1; Cy 2; (invalid) 1
        west    Sam     Ann 3; Bo 3; Cy 1

        Bundle west: Pat left without posting.
        Reconciled by Sam: 12 votes + 0 exhausted + 1 invalid = 13 cast.
        Cy has the fewest votes, and is eliminated.

      Round 2
                     Before  Transfer  After
        Ann               5         0      5
        Bo                4        +2      6
        Cy                3        -3      0
        (exhausted)       0        +1      1
        (invalid)         1         0      1

        Bundle  Teller  From Cy to
        east    Sam     Bo 2
        west    Sam     (exhausted) 1

        Reconciled by Sam: 11 votes + 1 exhausted + 1 invalid = 13 cast.
        Bo is elected, with 6 of the 11 votes in play.

      """
    expect run_command("sheet count").stdout.cut_text("{election.fingerprint(west)}\n").1 == rounds
  })
}

// Expects each command that reads count.json to find it damaged. That's all of them but `open`.
fn expect_damaged() {
  commands = [
    "tell count --as Lee",
    "status count",
    "reassign count east",
    "decide count --drop Bo",
    "undecide count",
    "challenge count east 1 --as Lee",
    "rule count east 1 --reads -",
    "sheet count",
  ]
  expect commands.map(command => "{command.cut(' ').0}")
    == listed_in_help("").filter(name => name != "open")
  for command in commands {
    expect error_of(command).starts_with("tellers: count/count.json is damaged")
  }
}

test "a saved count that goes on after someone has won is refused" with scenarios {
  with_count(() => {
    _ = tell("Pat", always_yes)
    forge(`"dropped":[2]`, `"dropped":[2,0]`)
    expect_damaged()
  })
}

test "a saved count that goes on with no valid ballot is refused" with scenarios {
  with_bundles(() => {
    write_file("all", "-\n")
    _ = run_command("open count --cast 1 -c Ann -c Bo all")
    _ = tell("Pat", "y")
    forge(`"dropped":[]`, `"dropped":[0]`)
    expect_damaged()
  })
}

test "a count that an earlier version saved can be finished" with scenarios {
  with_count(() => {
    write_file("count/count.json", half_done)
    expect tell("Lee", "y").stdout.ends_with("Bo is elected.\n")
    expect_right_result()
    expect saved_count().lapsed.map(entry => entry.reason) == [:disputed, :left, :reassigned, :left]
  })
}

test "a saved count is refused if a lapsed claim has been removed, hidden or revived"
    with scenarios {
  with_count(() => {
    write_file("count/count.json", half_done)
    (from, to) = each(
      (`{"ticket":{"number":1,"teller":"Pat","round":1,"bundle":0},"reason":"disputed"},`, ""),
      (`"number":1,"teller":"Pat","round":1`, `"number":1,"teller":"Pat","round":0`),
      (`"number":1,"teller":"Pat","round":1`, `"number":1,"teller":"Pat","round":3`),
      (`"claimed":{"number":7`, `"claimed":{"number":6`),
      (`"ticket":{"number":6`, `"ticket":{"number":8`),
    )
    forge(from, to)
    expect_damaged()
  })
}

test "the sheet of README.md's example elects Bo" with scenarios {
  with_finished_count(() => {
    shown = """
      Candidates: Ann, Bo, Cy
      Ballots cast: 13

        Bundle  Ballots  SHA-256
        east          6  7c4804f74bf8c5188d68af7a9a131c9f4d10d0afe17c584ef19f86fd9b0b2138
        west          7  e7bd8e37f23387813cd839d04a8486c0cb3859dba222d710ae40cad542fa25cf

      Round 1
        Ann          5
        Bo           4
        Cy           3
        (exhausted)  0
        (invalid)    1

        Bundle  Teller  First choices
        east    Pat     Ann 2; Bo 1; Cy 2; (invalid) 1
        west    Pat     Ann 3; Bo 3; Cy 1

        Reconciled by Pat: 12 votes + 0 exhausted + 1 invalid = 13 cast.
        Cy has the fewest votes, and is eliminated.

      Round 2
                     Before  Transfer  After
        Ann               5         0      5
        Bo                4        +2      6
        Cy                3        -3      0
        (exhausted)       0        +1      1
        (invalid)         1         0      1

        Bundle  Teller  From Cy to
        east    Pat     Bo 2
        west    Pat     (exhausted) 1

        Reconciled by Pat: 11 votes + 1 exhausted + 1 invalid = 13 cast.
        Bo is elected, with 6 of the 11 votes in play.

      """
    expect run_command("sheet count") == CommandResult { stdout: shown }
  })
}

fn mismatch(round: Int, bundle: Str) -> CommandResult {
  refusal("round {round}'s tally of {bundle} doesn't match its sealed ballots")
}

test "there's no sheet if two candidates' names have been swapped" with scenarios {
  with_finished_count(() => {
    forge(`"Ann","Bo"`, `"Bo","Ann"`)
    expect run_command("sheet count") == mismatch(1, "east")
  })
}

test "there's no sheet if a transfer has been forged" with scenarios {
  with_finished_count(() => {
    forge(`[3,3,0],"exhausted":1`, `[3,4,0],"exhausted":0`)
    forge(`[5,6,0],"exhausted":1`, `[5,7,0],"exhausted":0`)
    expect run_command("sheet count") == mismatch(2, "west")
  })
}

test "there's no sheet if a sealed bundle has been altered" with scenarios {
  with_finished_count(() => {
    write_file("count/sealed/west", "Ann > Bo\nAnn\nAnn\nBo\nBo\nBo > Cy\nCy\n")
    expect run_command("sheet count")
      == refusal("count/sealed/west has changed since it was sealed")
  })
}

test "the sheet needs every sealed bundle, however far the count has got" with scenarios {
  with_count(() => {
    _ = tell("Pat", each("", "y y", always_yes))
    (file, text) = each(("count/sealed/east", east), ("count/sealed/west", west))
    good = run_command("sheet count")
    expect good.exit_code == 0

    for altered in [[], concat([text, "\n"]), concat([text, [0xff]])] {
      write_file(file, altered)
      expect run_command("sheet count") == refusal("{file} has changed since it was sealed")
    }

    remove_file(file)
    expect run_command("sheet count") == refusal("{file}: no such file or folder")
    write_file(file, text)
    expect run_command("sheet count") == good
    main_host().edit_disk(disk => { disk.denied = [file] })
    expect run_command("sheet count") == refusal("{file}: access is denied")
  })
}

test "there's no sheet if a bundle hasn't its recorded number of ballots" with scenarios {
  with_count(() => {
    recorded = each(6, 8)
    forge(`"ballots":7`, `"ballots":` + "{recorded}")
    forge(`"cast":13`, `"cast":` + "{6 + recorded}")
    expect run_command("sheet count")
      == refusal("the sealed bundle west has 7 ballots, but the count records {recorded}")
  })
}

test "the sheet names a bundle whose forged name can't be a file's" with scenarios {
  with_finished_count(() => {
    name = each("..", "../claims.lock")
    forge("west", name)
    expect run_command("sheet count") == refusal("no sealed bundle can be named {name}")
  })
}

test "a missing bundle is reported before an earlier bundle's false tally" with scenarios {
  with_finished_count(() => {
    forge(`"Ann","Bo"`, `"Bo","Ann"`)
    remove_file("count/sealed/west")
    expect run_command("sheet count") == refusal("count/sealed/west: no such file or folder")
  })
}

// The true tally of each bundle in each round, in order, and one in which a ballot has gone astray.
const true_and_false: List<(Tally, Tally)> = [
  (Tally { votes: [2, 1, 2], invalid: 1 }, Tally { votes: [2, 2, 1], invalid: 1 }),
  (Tally { votes: [3, 3, 1] }, Tally { votes: [2, 3, 2] }),
  (Tally { votes: [2, 3, 0], invalid: 1 }, Tally { votes: [3, 2, 0], invalid: 1 }),
  (Tally { votes: [3, 3, 0], exhausted: 1 }, Tally { votes: [3, 4, 0] }),
]

test "the sheet names the first false tally of a round that's over, and status doesn't recount"
    with scenarios {
  with_count(() => {
    var state = saved_count(), first_false: CommandResult? = none
    for at, (honest, forged) in true_and_false {
      is_forged = each(false, true)
      if is_forged and first_false is none {
        first_false = mismatch(at / 2 + 1, ["east", "west"][at % 2])
      }

      ticket = state.claim_bundle(at % 2, "Pat") else panic("the round is open")
      state.post(ticket, if is_forged { forged } else { honest })
      _ = state.break_tie(2)  // Cy goes out, even if a forgery has made it a tie.
      before = run_command("sheet count")
      write_file("count/count.json", json.encode(state))
      shown = run_command("sheet count")
      if at % 2 == 0 {
        expect shown == before
      } else if first_false is some(refused) {
        expect shown == refused
      } else {
        expect shown.exit_code == 0
      }

      expect run_command("status count").exit_code == 0
    }
  })
}

test "a count that an earlier version opened with a reserved name can be finished" with scenarios {
  ballots = "(invalid)\n(Invalid)\nAnn\n-\n"
  saved = `{"election":{"candidates":["Ann","(invalid)"],"bundles":[{"name":"all","ballots":4,`
    + `"sha256":"HASH"}],"cast":4},"rounds":[],"dropped":[],"slots":["waiting"],`
    + `"tickets_issued":0,"lapsed":[]}`
  with_saved_count(saved.replace("HASH", election.fingerprint(ballots)), [("all", ballots)], () => {
    expect tell("Pat", "y").exit_code == 0
    expect run_command("sheet count").stdout
      .ends_with("(invalid) is elected, with 2 of the 3 votes in play.\n")
  })
}

test "there's no sheet if a round that was set aside, or a reading, has been forged"
    with scenarios {
  with_finished_count(() => {
    _ = output_of("rule count west 7 --reads Cy>Ann")
    teller_at("Pat", 2, "east").type_text("y\ny\n")
    wait(1s)
    expect output_of("sheet count").count("\nRound 2\n") == 2
    if each(true, false) {
      forge(`[3,3,0],"exhausted":1`, `[3,4,0],"exhausted":0`)
      forge(`[5,6,0],"exhausted":1`, `[5,7,0],"exhausted":0`)
    } else {
      forge(`"ranked":[2,0]`, `"ranked":[2,1]`)
    }

    expect run_command("sheet count") == mismatch(2, "west")
  })
}

test "a saved count is refused if its minutes or what was set aside break the rules"
    with scenarios {
  with_finished_count(() => {
    _ = output_of("rule count west 7 --reads Cy>Ann")
    _ = tell("Sam", "y")
    _ = output_of("challenge count west 1 --as Lee")
    (from, to) = each(
      (`"ranked":[2,0]`, `"ranked":[2,3]`),
      (`"bundle":1,"line":7`, `"bundle":2,"line":7`),
      (`"bundle":1,"line":1`, `"bundle":0,"line":1`),
      (`"quoted":"Cy"`, `"quoted":"Cy\n"`),
      (`"kept":1`, `"kept":2`),
      (`"dropped":[2],"kept"`, `"dropped":[1],"kept"`),
      (`"reconciled_by":"Pat"},`, `"reconciled_by":"Lee"},`),
    )
    forge(from, to)
    expect_damaged()
  })
}

const runners: List<Text> = ["Ann", "Bo", "Cy", "Di"]
const boxes: List<Text> = ["east", "west"]

// The first five papers are east's. Di goes out, and then Bo and Cy tie.
const papers_cast: List<Text> = [
  "Ann", "Ann > Bo", "Bo > Cy", "Cy > Bo > Ann", "-",
  "Ann > Di", "Bo", "Cy > Di > Ann", "Di", "-",
]

type PaperIndex = Int where 0 <= it <= 9
type Runner = Int where 0 <= it <= 3

// `stands` picks one of the open challenges, and `adds` gives a paper one more choice.
type Move =
  | yes(times: Runner)
  | challenge(PaperIndex)
  | stands(u8)
  | reads(PaperIndex, like: PaperIndex)
  | adds(PaperIndex, Runner)
  | decide(Runner)
  | undecide

// Keeps a count by hand, with Pat as its only teller, and shares no code with the real one. `story`
// has the lines that the sheet should have, apart from its tables and verdicts.
type Clerk {
  papers: List<Text> = papers_cast,
  rounds_over: Size = 0,
  out: List<Text> = [],
  out_by_ruling: List<Text> = [],
  posted: [Bool; 2] = [false; 2],
  held: Size? = none,
  is_at_prompt: Bool = false,
  challenged: List<PaperIndex> = [],
  lapses: Text = "",
  story: Text = "",
}

fn pile_by_hand(paper: Str, out: [Text]) -> Text {
  if paper == "-" { return "(invalid)" }
  paper.split_text(" > ").first_where(name => not out.has(name)) else "(exhausted)"
}

// These two are about the last round that's over.
fn Clerk.votes(self) -> List<Size> {
  runners.map(name => @papers.count(paper => pile_by_hand(paper, @out[..@rounds_over - 1]) == name))
}

// It's empty if that round decided the count.
fn Clerk.weakest(self) -> List<Text> {
  votes = @votes()
  if votes.sum() == 0 or votes.any(own => 2 * own > votes.sum()) { return [] }
  standing = [0, 1, 2, 3].filter(at => not @out.has(runners[at]))
  standing.filter(at => standing.all(other => votes[at] <= votes[other])).map(at => runners[at])
}

fn Clerk.is_counting(self) -> Bool { @rounds_over == @out.size }

fn Clerk.offer_bundle(edit self) {
  if @is_at_prompt or not @is_counting() { return }
  @held = [0, 1].find_where(box => not @posted[box] and @challenged.all(paper => paper / 5 != box))
  @is_at_prompt = @held is not none
}

fn Clerk.hear_yes(edit self) {
  @is_at_prompt = false
  box = @held.take() else return
  @posted[box] = true
  if @posted.has(false) { return }
  @posted = [false; 2]
  @rounds_over += 1
  @story.add("Round {@rounds_over}\n{replace(edit @lapses, "")}")
  if @weakest() is [loser] { @out.push(loser) }
}

fn Clerk.set_aside(edit self, box: Size) {
  if not @posted[box] and @held != box { return }
  @lapses.add("  Bundle {boxes[box]}: Pat had the tally set aside.\n")
  @posted[box] = false
  if @held == box { @held = none }
}

fn Clerk.describe(self, paper: PaperIndex) -> Text {
  "{boxes[paper / 5]} line {paper % 5 + 1}, \"{@papers[paper]}\""
}

fn Clerk.announce(edit self, command: Str, paper: PaperIndex, options: Str, printed: Str) {
  expect output_of("{command} count {boxes[paper / 5]} {paper % 5 + 1} {options}") == printed
  @story.add(printed)
  @challenged.retain(other => other != paper)
  @set_aside(paper / 5)
}

fn Clerk.rule(edit self, paper: PaperIndex, reading: Str) {
  ruling = "The chair rules that {@describe(paper)}, reads \"{reading}\".\n"
  options = "--reads '{reading}'" + if runners.has(reading) { " --only" } else { "" }
  was = replace(edit @papers[paper], reading)
  for at in 0..@rounds_over {
    if pile_by_hand(was, @out[..at]) == pile_by_hand(reading, @out[..at]) { continue }
    for box in 0..2 { @set_aside(box) }
    @announce("rule", paper, options, "{ruling}The count goes back to round {at + 1}.\n")
    @story.add(replace(edit @lapses, ""))
    @rounds_over = at
    @out.truncate(at)
    return @out_by_ruling.retain(name => @out.has(name))
  }

  @announce("rule", paper, options, ruling)
}

fn Clerk.undecide(edit self) {
  loser = copy @out_by_ruling.last() else return expect_refused("undecide count", no_ruling)
  if not @is_counting() and @weakest().is_empty() {
    return expect_refused("undecide count", too_late)
  }

  _ = @out_by_ruling.pop()
  while @out.has(loser) { _ = @out.pop() }
  @rounds_over = @out.size + 1
  for box in 0..2 { @set_aside(box) }

  tied = @weakest()
  taken_back = "The chair takes back the ruling that eliminated {loser}.\n"
  expect output_of("undecide count")
    == "{taken_back}{tied[..tied.size - 1].join(", ")} and {tied[tied.size - 1]} "
      + "are tied for last place. The chair of the meeting decides.\n"
  @story.add(taken_back + replace(edit @lapses, ""))
}

// Makes a move in the real count too.
fn Clerk.make(edit self, move: Move, pat: HostProcess) {
  match move {
    :yes(times) => for _ in 0..=times {
      if not @is_at_prompt { return }
      pat.type_text("y\n")
      wait(1s)
      @hear_yes()
      @offer_bundle()
    }
    :challenge(paper) => {
      if @challenged.has(paper) { return @rule(paper, copy @papers[9 - paper]) }
      @announce("challenge", paper, "--as Lee", "Lee challenges {@describe(paper)}.\n")
      @challenged.push(paper)
    }
    :stands(pick) => if not @challenged.is_empty() {
      paper = @challenged[Int(pick) % @challenged.size]
      @announce("rule", paper, "--stands", "The chair rules that {@describe(paper)}, stands.\n")
    }
    :reads(paper, like) => @rule(paper, papers_cast[like])
    :adds(paper, choice) => if @papers[paper] != "-"
        and not @papers[paper].contains(runners[choice]) {
      @rule(paper, "{@papers[paper]} > {runners[choice]}")
    }
    :decide(choice) => {
      loser = runners[choice]
      may = not @is_counting() and @challenged.is_empty() and @weakest().has(loser)
      expect run_command("decide count --drop {loser}").exit_code == if may { 0 } else { 1 }
      if not may { return }
      @out.push(loser)
      @out_by_ruling.push(loser)
      @story.add("  By the chair's ruling, {loser} is eliminated.\n")
    }
    :undecide => @undecide()
  }
}

fn story_of(shown: Str) -> Text {
  starts = ["Round ", "Lee ", "The ", "  By "]
  told = shown.lines()
    .filter(line => starts.any(start => line.starts_with(start)) or line.contains(": Pat "))
  told.map(line => "{line}\n").join("")
}

// Random moves seldom get this far: to the tie, past it, to a winner and back to round 3.
const opening: List<Move> = [:yes(3), :decide(1), :yes(1), :adds(6, 2)]

// Or this far: past two ties, back to the first, and on to a winner.
const second_thoughts: List<Move> = [
  :yes(3),
  :decide(1),
  :yes(1),
  :decide(0),
  :yes(0),
  :undecide,
  :undecide,
  :decide(2),
  :yes(1),
]

test "whatever is challenged and ruled, the count and its sheet agree with a clerk's" (
  head_start: u8,
  moves: [Move; 24],
) with scenarios {
  set_time_limit(120s)
  with_bundles(() => {
    for at, box in boxes { write_file(box, papers_cast[5 * at..5 * at + 5].join("\n")) }
    _ = output_of("open count --cast 10 -c Ann -c Bo -c Cy -c Di east west")
    var clerk = Clerk {}, pat = start_teller("Pat"), before = ""
    lead = each(opening, second_thoughts)
    for move in lead[..Int(head_start) % (lead.size + 1)] + moves[..] {
      if pat.wait_for_exit(100ms) is some(code) {
        expect code == 0
        pat = start_teller("Pat")
        wait(100ms)
      }

      clerk.offer_bundle()
      clerk.make(move, pat)
      wait(100ms)
      shown = output_of("sheet count")
      expect shown.starts_with(before) and story_of(shown) == clerk.story
      before = shown

      state = saved_count()
      expect state.rounds.size == clerk.rounds_over
      expect state.dropped.map(loser => runners[loser]) == clerk.out
      if state.rounds.last() is some(round) { expect round.totals.votes == clerk.votes() }
    }
  })
}

test "a saved count is refused if it took back an elimination that wasn't a tie ruling"
    with scenarios {
  with_count(() => {
    _ = tell("Pat", "y y")
    rounds = json.encode(saved_count().rounds)
    forged = `"earlier":[{"rounds":` + rounds + `,"dropped":[2],"kept":0,"to_tie":true}]`
    forge(`"earlier":[]`, forged)
    expect_damaged()
  })
}

test "three ballots for YILMAZ elect Yılmaz" with scenarios {
  with_bundles(() => {
    write_file("all", "YILMAZ\nYILMAZ\nYILMAZ\nAnn\n")
    _ = output_of("open count --cast 4 -c Yılmaz -c Ann all")
    expect tell("Pat", "y").stdout.lines().last() == "Yılmaz is elected."
  })
}

test "two Windows files can be joined into one bundle" with scenarios {
  with_bundles(() => {
    write_file("all", "\u{feff}Ann\r\n" + "\u{feff}Bo\r\nBo\r\n")
    expect output_of("open count --cast 3 -c Ann -c Bo all")
      == "Sealed 3 ballots in 1 bundle. Round 1 is open.\n"
  })
}

// An earlier version saved this, once it had elected Sıla.
const old_spelling: Str = embed "golden/old-spelling.json"

fn with_old_spelling(scene: fn()) {
  ballots = "YILMAZ\nYILMAZ\n\u{feff}Yılmaz\n\u{feff}# second box\nSıla\nSıla\nSila\n"
  with_saved_count(old_spelling, [("east", ballots)], scene)
}

test "an older count's sheet stays true" with scenarios {
  with_old_spelling(() => {
    expect output_of("sheet count") == """
      Candidates: Yılmaz, Sıla, Sila
      Ballots cast: 7

        Bundle  Ballots  SHA-256
        east          7  08812c4973be3f028aba3e052ed562be24a330d9ae98a48dd515e0f4f4b4aec6

      Round 1
        Yılmaz       0
        Sıla         2
        Sila         1
        (exhausted)  0
        (invalid)    4

        Bundle  Teller  First choices
        east    Pat     Sıla 2; Sila 1; (invalid) 4

        Reconciled by Pat: 3 votes + 0 exhausted + 4 invalid = 7 cast.
        Sıla is elected, with 2 of the 3 votes in play.

      """
  })
}

test "an older count is ruled on and recounted as it was first read" with scenarios {
  with_old_spelling(() => {
    before = output_of("sheet count")
    for ranking in ["YILMAZ>Sila", "\u{feff}Yılmaz>Sila"] {
      expect_refused(
        "rule count east 1 --reads {ranking}",
        "the ranking is invalid, as it names someone who isn't a candidate",
      )
    }

    expect output_of("challenge count east 4 --as Lee")
      == "Lee challenges east line 4, \"\u{feff}# second box\".\n"
    _ = output_of("rule count east 4 --stands")
    expect output_of("rule count east 3 --reads Yılmaz>Sıla>Sila").ends_with("back to round 1.\n")
    pat = teller_at("Pat", 1, "east")
    pat.type_text("y\n")
    expect_output(pat, "Yılmaz and Sila are tied")
    expect saved_count().rounds[0].totals == Tally { votes: [1, 2, 1], invalid: 3 }

    expect_refused("decide count --drop YILMAZ", "no candidate is named YILMAZ")
    expect output_of("decide count --drop SILA") == "Sila is eliminated. Round 2 is open.\n"
    expect output_of("sheet count").starts_with(before)
  })
}

test "an older count finds its bundles as it always did" with scenarios {
  with_old_spelling(() => {
    forge(`"east"`, `"batı"`)
    expect_refused("reassign count Batı", "nobody is counting batı")
    expect_refused(
      each("reassign count BATI", "challenge count BATI 1 --as Lee", "rule count BATI 1 --reads -"),
      "no bundle is named BATI",
    )
  })
}

test "a new count reads each way of typing a name, and prints it as it was given" with scenarios {
  with_bundles(() => {
    write_file(
      "east",
      "YILMAZ\nYILMAZ > O’Neil\nyilmaz > Mary\u{a0}Lee\nAnn > ipek > Mary \t Lee\n"
        + "\u{feff}# second box\nAnn > MaryLee\n\u{feff}Yılmaz\nÁnn\nAnn\n",
    )
    candidates = `-c Ann -c Yılmaz -c "O'Neil" -c "Mary Lee" -c İpek`
    expect output_of("open count --cast 8 {candidates} east") == """
      east: line 6 is invalid, as it names someone who isn't a candidate
      east: line 8 is invalid, as it names someone who isn't a candidate
      Sealed 8 ballots in 1 bundle. Round 1 is open.

      """

    expect tell("Pat", "yes").stdout == """

      Round 1, bundle east: 8 ballots
        Ann          2
        Yılmaz       4
        O'Neil       0
        Mary Lee     0
        İpek         0
        (exhausted)  0
        (invalid)    2
        line 6 is invalid, as it names someone who isn't a candidate
        line 8 is invalid, as it names someone who isn't a candidate
      Post this tally? (yes, no or quit) Posted.
      That was the last bundle of round 1. Its totals account for the 8 ballots cast.
      Yılmaz is elected.

      """

    expect_refused("rule count east 6 --reads Ann", needs_only)
    expect output_of("rule count east 6 --reads ann --only") == """
      The chair rules that east line 6, "Ann > MaryLee", reads "Ann".
      The count goes back to round 1.

      """

    expect output_of("sheet count").contains("Yılmaz is elected, with 4 of the 6 votes in play.\n")
  })
}

test "open refuses a name that's only typed differently from another" with scenarios {
  with_bundles(() => {
    for file in ["batı", "bati"] { write_file(file, "Sila\n") }
    expect_refused("open count --cast 1 -c Sıla -c Sila batı", "two candidates are named Sila")
    expect_refused("open count --cast 2 -c Sıla batı bati", "two bundles are named bati")
    expect_refused(
      "open count --cast 1 -c (İNVALİD) batı",
      "(İNVALİD) is reserved for a row of the sheet",
    )
  })
}

test "the chair's commands take each way of typing a name" with scenarios {
  with_bundles(() => {
    write_file("batı", "Sıla\nİpek\n")
    _ = output_of("open count --cast 2 -c Sıla -c İpek batı")
    expect_refused("reassign count BATI", "nobody is counting batı")
    expect output_of("challenge count BATI 1 --as Lee") == "Lee challenges batı line 1, \"Sıla\".\n"
    expect output_of("rule count bati 1 --reads \u{feff}SILA>ipek")
      == "The chair rules that batı line 1, \"Sıla\", reads \"Sıla > İpek\".\n"
    _ = teller_at("Sam", 1, "batı")
    expect output_of("reassign count BATI").starts_with("Sam's claim on batı is void.")
    pat = teller_at("Pat", 1, "batı")
    pat.type_text("y\n")
    expect_output(pat, "tied")
    expect output_of("decide count --drop ipek") == "İpek is eliminated. Round 2 is open.\n"
  })
}

test "a ruling takes a line with a byte-order mark just as the tally did" with scenarios {
  with_bundles(() => {
    write_file("all", "Ann\n\u{feff}# box\n\u{feff}\n\u{feff} Ann\n \u{feff}Ann\n")
    _ = output_of("open count --cast 3 -c Ann -c Bo all")
    _ = tell("Pat", "y")
    for line in [2, 3] {
      expect_refused("rule count all {line} --reads -", "all line {line} isn't a ballot")
    }

    expect output_of("rule count all 4 --reads Ann>Bo")
      == "The chair rules that all line 4, \"Ann\", reads \"Ann > Bo\".\n"
    expect output_of("rule count all 5 --reads Ann>Bo").ends_with("goes back to round 1.\n")
  })
}

fn expect_repeat_is_refused(command: Str, option: Str) {
  expect error_of(command, exit_code: 2).contains("{option} was given twice")
}

test "the chair can't drop two candidates, or give two readings, in one command" with scenarios {
  with_tie(() => {
    reach_tie()
    expect_repeat_is_refused("decide count --drop Cy --drop Bo", "--drop")
    expect_repeat_is_refused("rule count all 4 --reads Cy>Bo --reads Bo>Cy", "--reads")
  })
}

// Every option but -c, each with a value and the rest of a good command line.
const single_options: List<(Text, Text, Text)> = [
  ("open other -c Ann all", "--cast", "7"),
  ("tell count", "--as", "Pat"),
  ("decide count", "--drop", "Bo"),
  ("challenge count all 1", "--as", "Lee"),
  ("rule count all 1", "--reads", "Bo>Cy"),
  ("rule count all 1 --reads Bo", "--only", ""),
  ("rule count all 1", "--stands", ""),
]

test "no option but -c can be repeated, even with the same value" with scenarios {
  with_tie(() => {
    expect listed_in_help("").flat_map(command => listed_in_help(command))
      == single_options.map(entry => entry.1)

    for (command, option, value) in single_options {
      forms: List<Text> = if value == "" {
        [option]
      } else {
        ["{option} {value}", "{option}={value}"]
      }

      for first in forms {
        for second in forms {
          expect_repeat_is_refused("{command} {first} {second}", option)
        }
      }
    }

    expect_repeat_is_refused("status -h --help", "--help")
    _ = output_of("open other --cast 7 -c Ann --candidate Bo -c Cy --candidate=Di all")
  })
}

test "a bundle that's named like an option isn't a repeat of it" with scenarios {
  with_count(() => {
    expect_refused("rule count --stands -- --stands 1", "no bundle is named --stands")
  })
}

test "a folder's path can end in /." with scenarios {
  with_finished_count(() => {
    expect run_command("status count/.") == CommandResult { stdout: "Bo is elected.\n" }
  })
}

// Every command in turn, from before the folder exists. The second `open` is refused.
const whole_meeting: List<(Text, Text)> = [
  ("status", ""),
  ("sheet", ""),
  ("open", "--cast 7 -c Ann -c Bo -c Cy all"),
  ("open", "--cast 7 -c Ann all"),
  ("challenge", "all 1 --as Lee"),
  ("rule", "all 1 --stands"),
  ("tell", "--as Pat"),
  ("decide", "--drop Bo"),
  ("reassign", "all"),
  ("undecide", ""),
  ("rule", "all 7 --reads Cy>Bo"),
  ("status", ""),
  ("sheet", ""),
]

fn hold_meeting(folder: Str) -> List<(Int?, Text, Text)> {
  var runs = List<HostProcess>()
  for (command, rest) in whole_meeting {
    process = start_command("{command} {folder} {rest}")
    process.type_text("y\n")
    wait(1s)
    runs.push(process)
  }

  shown = runs.map(process => (process.exit_code(), process.stdout(), process.stderr()))
  for process in runs { process.signal(:kill) }
  shown
}

test "every command does just the same, however many times its folder ends in /." with scenarios {
  with_tie(() => {
    expect Set.of(whole_meeting.map(step => step.0)) == Set.of(listed_in_help(""))
    folder = each("count", "./count", "count/inner", "box/../count")
    remove_folder()
    plain = hold_meeting(folder)
    expect plain.count(shown => shown.0 == 0) == 9

    remove_folder()
    expect hold_meeting(folder + each("/.", "/./.", "//.", "/.//.")) == plain
  })
}
