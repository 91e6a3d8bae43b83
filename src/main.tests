// These tests run the real main on a simulated machine.
import server/scenarios {
  CommandResult, check_all_or_nothing, check_concurrent, read_file, run_command, write_file,
}

// Cy goes out first, and Bo then overtakes Ann.
const east = "Ann > Bo\nAnn\nBo > Ann\nCy > Bo\nCy > Bo > Ann\n-\n"
const west = "# West block\nAnn > Cy\nAnn\nAnn\nBo\nBo\nBo > Cy\nCy\n"
const open_command = "open count --cast 13 -c Ann -c Bo -c Cy box/east box/west"

fn with_bundles(scene: fn()) {
  scenarios.run(main, autostart: false, files: [("box/east", east), ("box/west", west)], scene)
}

fn refusal(message: Str) -> CommandResult {
  CommandResult { exit_code: 1, stderr: "tellers: {message}\n" }
}

test "opening a count seals its bundles, and points out invalid ballots" with scenarios {
  with_bundles(() => {
    expect run_command(open_command) == CommandResult {
      stdout: "east, line 6: invalid, as it's blank\nSealed 13 ballots in 2 bundles. Round 1 is open.\n",
    }

    expect read_file("count/sealed/west") == west
    expect run_command("sheet count").stdout
      .starts_with("Candidates: Ann, Bo, Cy\nBallots cast: 13\n")
    expect run_command("open count --cast 6 -c Ann box/east")
      == refusal("count already has a count")
  })
}

test "a count isn't opened with a bundle missing, repeated or unreadable" with scenarios {
  with_bundles(() => {
    write_file("latin", ['Z', 'o', 0xeb])
    (bundles, message) = each(
      ("box/east", "the bundles hold 6 ballots, but --cast is 13"),
      ("box/east box/east", "two bundles are named east"),
      ("box/east box/north", "box/north: no such file or folder"),
      ("latin", "latin: it isn't UTF-8 text"),
    )
    expect run_command("open count --cast 13 -c Ann {bundles}") == refusal(message)
    expect run_command("sheet count") == refusal("count has no count in it")
  })
}

test "a mistake on the command line exits with 2" with scenarios {
  with_bundles(() => {
    expect run_command(
      each("", "open count --cast 6 box/east", "open count -c Ann box/east")
    ).exit_code == 2
  })
}

test "a saved count that doesn't add up is refused" with scenarios {
  with_bundles(() => {
    _ = run_command(open_command)
    saved = read_file("count/count.json") else panic("the count was opened")
    write_file("count/count.json", each(saved.replace(`"cast":13`, `"cast":14`), copy saved[..40]))
    shown = run_command("sheet count")
    expect shown.exit_code == 1 and shown.stderr.starts_with("tellers: count/count.json is damaged")
  })
}

test "whatever fails, a count is opened whole or not at all" with scenarios {
  with_bundles(() => check_all_or_nothing(open_command, reads: ["sheet count"]))
}

test "two counts can't be opened in one folder at once" with scenarios {
  with_bundles(() => {
    check_concurrent(open_command, "open count --cast 6 -c Ann box/east", reads: ["sheet count"])
  })
}
