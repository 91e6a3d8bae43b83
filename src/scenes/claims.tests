// Who has each bundle, as tellers join, leave, die or have their claims reassigned.
import tasks
import server/scenarios { CommandResult, becomes_true, run_command, wait }
import ./helpers {
  always_yes, expect_output, expect_right_result, lapse_lines, output_of, refusal, saved_count,
  saved_json, tell, teller_at, with_count, with_saved_count,
}

// An earlier version saved this while Pat was at the prompt for east.
const teller_left: Str = embed "../golden/teller-left.json"

test "tellers who are there at once get different bundles" with scenarios {
  with_count(() => {
    pat = teller_at("Pat", 1, "east")
    sam = teller_at("Sam", 1, "west")
    sam.type_text("y\n")
    expect_output(sam, "Waiting for other tellers to finish round 1.")
    expect saved_count().dropped.is_empty()
    pat.type_text("y\n")
    expect_output(pat, "That was the last bundle of round 1")
    for process in [pat, sam] { expect_output(process, "Round 2, bundle") }
    for process in [pat, sam] { process.type_text("y\n") }
    for process in [pat, sam] {
      expect process.wait_for_exit(100ms) == 0 and process.stdout().ends_with("Bo is elected.\n")
    }
  })
}

test "a teller doesn't take the bundle of another who has the same name" with scenarios {
  with_count(() => {
    _ = teller_at("Pat", 1, "east")
    _ = teller_at("Pat", 1, "west")
    expect saved_count().lapsed.is_empty()
  })
}

test "the bundle of a teller who has died goes to the next" with scenarios {
  with_count(() => {
    pat = teller_at("Pat", 1, "east")
    pat.signal(each(:kill, :int, :hup))
    expect pat.wait_for_exit(1s) is not none
    _ = teller_at(each("Sam", "Pat"), 1, "east")
    expect saved_count().lapsed.map(entry => entry.reason) == [:left]
  })
}

test "a teller who is waiting takes over from one who dies" with scenarios {
  with_count(() => {
    pat = teller_at("Pat", 1, "east")
    sam = teller_at("Sam", 1, "west")
    sam.type_text("y\n")
    wait(1h)
    expect sam.stdout().count("Waiting") == 1 and saved_count().lapsed.is_empty()
    pat.signal(:kill)
    expect becomes_true(3s, () => sam.stdout().contains("Round 1, bundle east"))
  })
}

test "status shows who has each bundle" with scenarios {
  with_count(() => {
    _ = tell("Sam", "y")
    left = "  Bundle west: Sam left without posting.\n"
    before = "Round 1 is open.\n  east  6 ballots  posted by Sam\n  west  7 ballots  "
    expect run_command("status count").stdout == "{before}waiting for a teller\n{left}"
    pat = teller_at("Pat", 1, "west")
    expect run_command("status count").stdout == "{before}being counted by Pat\n{left}"
    pat.signal(:kill)
    _ = pat.wait_for_exit(1s)
    expect run_command("status count").stdout
      == "{before}waiting for a teller, as Pat has left\n{left}"
  })
}

test "a reassigned teller's late result isn't counted, in that round or the next" with scenarios {
  with_count(() => {
    pat = teller_at("Pat", 1, "east")
    expect run_command("reassign count east") == CommandResult {
      stdout: "Pat's claim on east is void. The bundle is waiting for a teller.\n",
    }

    (answers, reason) = each(
      ("", "the claim has been reassigned"),
      ("y", "the claim has been reassigned"),
      ("y y", "the claim is from an earlier round"),
    )
    _ = tell("Sam", answers)
    pat.type_text("y\n")
    expect_output(pat, "Not counted: {reason}.\n")
    expect not saved_json().contains(`"teller":"Pat","tally"`)
    expect answers == "" or saved_json().contains(`"teller":"Sam","tally"`)
  })
}

test "a late no from an earlier round doesn't keep the teller from that bundle in the next"
    with scenarios {
  with_count(() => {
    pat = teller_at("Pat", 1, "east")
    _ = output_of("reassign count east")
    _ = tell("Sam", "y y")
    pat.type_text("n\n")
    expect_output(pat, "another teller.\n\nRound 2, bundle east")
    expect saved_count().lapsed.all(entry => entry.reason is not :disputed)
  })
}

test "the claim of a teller who has left can be reassigned, and its bundle counted again"
    with scenarios {
  sealed: List<(Str, Str)> = [
    ("east", "Ann > > Bo\nBo > bo\nAnn\nCy > Bo\n"),
    ("west", "Bo\nAnn > Bo\n"),
  ]
  with_saved_count(teller_left, sealed, () => {
    expect output_of("status count") == """
      Round 1 is open.
        east  4 ballots  waiting for a teller, as Pat has left
        west  2 ballots  waiting for a teller

      """

    expect output_of("reassign count EAST")
      == "Pat's claim on east is void. The bundle is waiting for a teller.\n"

    shown = """

      Round 1, bundle east: 4 ballots
        Ann          1
        Bo           0
        Cy           1
        (exhausted)  0
        (invalid)    2
        line 1 is invalid, as it skips a rank
        line 2 is invalid, as it ranks a candidate twice
      Post this tally? (yes, no or quit) Post this tally? (yes, no or quit) Not posted. The bundle is left for another teller.

      Round 1, bundle west: 2 ballots
        Ann          1
        Bo           1
        Cy           0
        (exhausted)  0
        (invalid)    0
      Post this tally? (yes, no or quit) Not posted. The bundle is left for another teller.

      """
    expect tell("Sam", "maybe no quit") == CommandResult { stdout: shown }
  })
}

test "only a bundle that's being counted can be reassigned" with scenarios {
  with_count(() => {
    _ = tell("Sam", "y")
    name = each("east", "west")
    expect run_command("reassign count {name}") == refusal("nobody is counting {name}")
    expect run_command("reassign count north") == refusal("no bundle is named north")
  })
}

test "tellers may work at once in any order, while their bundles are reassigned" with scenarios {
  with_count(() => {
    runs = simulate(only: [], () => {
      tasks.map_index(4, at => match at {
        0 => tell("Pat", always_yes)
        1 => tell("Sam", always_yes)
        2 => tell("Lee", always_yes)
        else => {
          _ = run_command("reassign count east")
          run_command("reassign count west")
        }
      })
    })

    expect runs[..3].all(run => run.exit_code == 0 and run.stdout.ends_with("Bo is elected.\n"))
    expect runs.sum(run => run.stdout.count("Posted.")) == 4
    expect runs.sum(run => run.stdout.count("That was the last bundle")) == 2
    expect_right_result()
  })
}

test "each lapsed claim is listed under its own round, to the end of the count" with scenarios {
  with_count(() => {
    _ = tell("Pat", "n q")
    _ = tell("Sam", "y y n q")
    _ = teller_at("Lee", 2, "east")
    _ = run_command("reassign count east")
    kim = teller_at("Kim", 2, "east")
    kim.signal(:kill)
    _ = kim.wait_for_exit(1s)
    max = teller_at("Max", 2, "east")

    first = [
      "  Bundle east: Pat did not confirm the tally.",
      "  Bundle west: Pat left without posting.",
    ]
    second = [
      "  Bundle east: Sam did not confirm the tally.",
      "  Bundle west: Sam left without posting.",
      "  Bundle east: Lee had the claim reassigned.",
      "  Bundle east: Kim left without posting.",
    ]
    expect lapse_lines(run_command("status count").stdout) == second
    expect lapse_lines(run_command("sheet count").stdout) == first

    max.type_text("y\ny\n")
    expect max.wait_for_exit(1s) == 0
    shown = run_command("sheet count").stdout
    (before, after) = shown.cut_text("\nRound 2\n")
    expect lapse_lines(before) == first and lapse_lines(after else "") == second
  })
}
