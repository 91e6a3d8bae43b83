// Opening a count: what it seals, what it refuses, and what it warns of.
import server/scenarios {
  CommandResult, check_all_or_nothing, check_concurrent, read_file, run_command, write_file,
}
import ../election
import ./helpers {
  always_yes, open_command, refusal, tell, west, with_bundles, with_finished_count,
}

// Texts that are nearly alike, each with its number of ballots. Only the first has an invalid one.
const similar_texts: List<(Text, Size)> = [
  ("-\n", 1),
  ("Ann\n", 1),
  ("Ann", 1),
  ("ann\n", 1),
  ("", 0),
  ("# none\n", 0),
]

type TextIndex = Int where 0 <= it <= 5

test "opening a count seals its bundles, and points out invalid ballots" with scenarios {
  with_bundles(() => {
    expect run_command(open_command) == CommandResult {
      stdout: "east: line 6 is invalid, as it's blank\nSealed 13 ballots in 2 bundles. Round 1 is open.\n",
    }

    expect read_file("count/sealed/west") == west
    expect run_command("sheet count").stdout
      .starts_with("Candidates: Ann, Bo, Cy\nBallots cast: 13\n")
    expect run_command("open count --cast 6 -c Ann box/east")
      == refusal("count already has a count")
  })
}

test "a count isn't opened with a bundle missing, repeated or unreadable" with scenarios {
  with_bundles(() => {
    write_file("latin", ['Z', 'o', 0xeb])
    (bundles, message) = each(
      ("box/east", "the bundles hold 6 ballots, but --cast is 13"),
      ("box/east box/east", "two bundles are named east"),
      ("box/east box/north", "box/north: no such file or folder"),
      ("latin", "latin: it isn't UTF-8 text"),
    )
    expect run_command("open count --cast 13 -c Ann {bundles}") == refusal(message)
    expect run_command("sheet count") == refusal("count has no count in it")
  })
}

test "opening a count doesn't overwrite an earlier election's sealed bundle" with scenarios {
  with_bundles(() => {
    write_file("count/sealed/east", "Di > Ed\n")
    expect run_command(open_command)
      == refusal("count/sealed/east is in the way, so no count was opened")
    expect read_file("count/sealed/east") == "Di > Ed\n"
  })
}

test "whatever fails, a count is opened whole or not at all" with scenarios {
  with_bundles(() => check_all_or_nothing(open_command, reads: ["sheet count"]))
}

test "two counts can't be opened in one folder at once" with scenarios {
  with_bundles(() => {
    check_concurrent(open_command, "open count --cast 6 -c Ann box/east", reads: ["sheet count"])
  })
}

test "open and the sheet point out a bundle that may be a copy" with scenarios {
  with_bundles(() => {
    for name in ["north", "south", "post"] { write_file(name, "Ann\nBo\n") }
    for name in ["box1", "box2"] { write_file(name, "# none\n") }
    write_file("hall", "Bo\nAnn\n")
    write_file("late", "-\n")
    opened = """
      late: line 1 is invalid, as it's blank
      south has the same text as north. Check that it isn't a copy.
      post has the same text as north. Check that it isn't a copy.
      Sealed 9 ballots in 7 bundles. Round 1 is open.

      """
    expect run_command("open count --cast 9 -c Ann -c Bo north south hall post late box1 box2")
      == CommandResult { stdout: opened }

    shown = """
      Candidates: Ann, Bo
      Ballots cast: 9

        Bundle  Ballots  SHA-256
        north         2  bed68af6e87fa98f9deccc18f4f93b881808f87b749cd12fabcb57df92d9685e
        south         2  bed68af6e87fa98f9deccc18f4f93b881808f87b749cd12fabcb57df92d9685e
        hall          2  41ae52458719151c7e564ff8072f42c3df9b39cc4621471542767e36f0c264ad
        post          2  bed68af6e87fa98f9deccc18f4f93b881808f87b749cd12fabcb57df92d9685e
        late          1  61d1954b9aba0c9aedb8d1338804e817c7262cfc36da94161dab8e3ed7a3a43a
        box1          0  a59b054e8ef7a3a30bbc7135d8060cd4fad8572b6ef2332669f9798870f86caa
        box2          0  a59b054e8ef7a3a30bbc7135d8060cd4fad8572b6ef2332669f9798870f86caa
        south has the same text as north. Check that it isn't a copy.
        post has the same text as north. Check that it isn't a copy.

      """
    expect run_command("sheet count") == CommandResult { stdout: shown }
  })
}

test "just the bundles that repeat an earlier one's ballots, byte for byte, are pointed out" (
  picks: [TextIndex; 6],
) with scenarios {
  with_bundles(() => {
    var files = "", cast = 0, invalid = "", warnings = List<Text>()
    for at, pick in picks {
      (text, ballots) = similar_texts[pick]
      write_file("b{at}", text)
      files.add(" b{at}")
      cast += ballots
      if pick == 0 { invalid.add("b{at}: line 1 is invalid, as it's blank\n") }
      if ballots > 0 and picks[..at].find(pick) is some(first) {
        warnings.push("b{at} has the same text as b{first}. Check that it isn't a copy.\n")
      }
    }

    sealed = "Sealed {cast.with_noun("ballot")} in 6 bundles. Round 1 is open.\n"
    expect run_command("open count --cast {cast} -c Ann{files}")
      == CommandResult { stdout: invalid + warnings.join("") + sealed }

    _ = tell("Pat", always_yes)
    table_end = "{election.fingerprint(similar_texts[picks[5]].0)}\n"
    indented = warnings.map(line => "  {line}").join("")
    expect run_command("sheet count").stdout.contains("{table_end}{indented}\nRound 1\n")
  })
}

test "a candidate can't be named (invalid) or (exhausted)" with scenarios {
  with_bundles(() => {
    write_file("east", "Ann\n")
    (candidates, name) =
      each(("-c Ann -c (invalid)", "(invalid)"), ("-c (Exhausted) -c Ann", "(Exhausted)"))
    expect run_command("open count --cast 1 {candidates} east")
      == refusal("{name} is reserved for a row of the sheet")
    expect run_command("sheet count") == refusal("count has no count in it")
  })
}

test "no label in a round's totals can be taken by another candidate, in any case" (
  capitals: [Bool; 12],
) with scenarios {
  with_finished_count(() => {
    (_, after) = run_command("sheet count").stdout.cut_text("Round 1\n")
    (totals, _) = (after else "").cut_text("\n\n")
    expect totals.lines().size >= 5
    for row in totals.lines() {
      var name = ""
      for at, char in row.cut_last(' ').0.trim().char_list() {
        name.push_char(if capitals[at % 12] { char.upper_ascii() } else { char })
      }

      shown = run_command("open other --cast 6 -c Ann -c Bo -c Cy -c {name} box/east")
      expect shown.exit_code == 1 and shown.stderr.contains(name)
      expect read_file("other/count.json") is none
    }
  })
}
