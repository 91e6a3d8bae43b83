// The observers' sheet, and the recount that it has to pass.
import json
import server/scenarios { CommandResult, main_host, remove_file, run_command, wait, write_file }
import ../election
import ../tally { Tally }
import ./helpers {
  always_yes, east, forge, output_of, refusal, saved_count, tell, teller_at, west, with_count,
  with_finished_count,
}

fn mismatch(round: Int, bundle: Str) -> CommandResult {
  refusal("round {round}'s tally of {bundle} doesn't match its sealed ballots")
}

// The true tally of each bundle in each round, in order, and one in which a ballot has gone astray.
const true_and_false: List<(Tally, Tally)> = [
  (Tally { votes: [2, 1, 2], invalid: 1 }, Tally { votes: [2, 2, 1], invalid: 1 }),
  (Tally { votes: [3, 3, 1] }, Tally { votes: [2, 3, 2] }),
  (Tally { votes: [2, 3, 0], invalid: 1 }, Tally { votes: [3, 2, 0], invalid: 1 }),
  (Tally { votes: [3, 3, 0], exhausted: 1 }, Tally { votes: [3, 4, 0] }),
]

test "the sheet traces every transfer to its bundle and teller" with scenarios {
  with_count(() => {
    _ = tell("Pat", "y q")
    _ = tell("Sam", "y y y")
    rounds = """

      Round 1
        Ann          5
        Bo           4
        Cy           3
        (exhausted)  0
        (invalid)    1

        Bundle  Teller  First choices
        east    Pat     Ann 2; Bo 1; Cy 2; (invalid) 1
        west    Sam     Ann 3; Bo 3; Cy 1

        Bundle west: Pat left without posting.
        Reconciled by Sam: 12 votes + 0 exhausted + 1 invalid = 13 cast.
        Cy has the fewest votes, and is eliminated.

      Round 2
                     Before  Transfer  After
        Ann               5         0      5
        Bo                4        +2      6
        Cy                3        -3      0
        (exhausted)       0        +1      1
        (invalid)         1         0      1

        Bundle  Teller  From Cy to
        east    Sam     Bo 2
        west    Sam     (exhausted) 1

        Reconciled by Sam: 11 votes + 1 exhausted + 1 invalid = 13 cast.
        Bo is elected, with 6 of the 11 votes in play.

      """
    expect run_command("sheet count").stdout.cut_text("{election.fingerprint(west)}\n").1 == rounds
  })
}

test "the sheet of README.md's example elects Bo" with scenarios {
  with_finished_count(() => {
    shown = """
      Candidates: Ann, Bo, Cy
      Ballots cast: 13

        Bundle  Ballots  SHA-256
        east          6  7c4804f74bf8c5188d68af7a9a131c9f4d10d0afe17c584ef19f86fd9b0b2138
        west          7  e7bd8e37f23387813cd839d04a8486c0cb3859dba222d710ae40cad542fa25cf

      Round 1
        Ann          5
        Bo           4
        Cy           3
        (exhausted)  0
        (invalid)    1

        Bundle  Teller  First choices
        east    Pat     Ann 2; Bo 1; Cy 2; (invalid) 1
        west    Pat     Ann 3; Bo 3; Cy 1

        Reconciled by Pat: 12 votes + 0 exhausted + 1 invalid = 13 cast.
        Cy has the fewest votes, and is eliminated.

      Round 2
                     Before  Transfer  After
        Ann               5         0      5
        Bo                4        +2      6
        Cy                3        -3      0
        (exhausted)       0        +1      1
        (invalid)         1         0      1

        Bundle  Teller  From Cy to
        east    Pat     Bo 2
        west    Pat     (exhausted) 1

        Reconciled by Pat: 11 votes + 1 exhausted + 1 invalid = 13 cast.
        Bo is elected, with 6 of the 11 votes in play.

      """
    expect run_command("sheet count") == CommandResult { stdout: shown }
  })
}

test "there's no sheet if two candidates' names have been swapped" with scenarios {
  with_finished_count(() => {
    forge(`"Ann","Bo"`, `"Bo","Ann"`)
    expect run_command("sheet count") == mismatch(1, "east")
  })
}

test "there's no sheet if a transfer has been forged" with scenarios {
  with_finished_count(() => {
    forge(`[3,3,0],"exhausted":1`, `[3,4,0],"exhausted":0`)
    forge(`[5,6,0],"exhausted":1`, `[5,7,0],"exhausted":0`)
    expect run_command("sheet count") == mismatch(2, "west")
  })
}

test "there's no sheet if a sealed bundle has been altered" with scenarios {
  with_finished_count(() => {
    write_file("count/sealed/west", "Ann > Bo\nAnn\nAnn\nBo\nBo\nBo > Cy\nCy\n")
    expect run_command("sheet count")
      == refusal("count/sealed/west has changed since it was sealed")
  })
}

test "the sheet needs every sealed bundle, however far the count has got" with scenarios {
  with_count(() => {
    _ = tell("Pat", each("", "y y", always_yes))
    (file, text) = each(("count/sealed/east", east), ("count/sealed/west", west))
    good = run_command("sheet count")
    expect good.exit_code == 0

    for altered in [[], concat([text, "\n"]), concat([text, [0xff]])] {
      write_file(file, altered)
      expect run_command("sheet count") == refusal("{file} has changed since it was sealed")
    }

    remove_file(file)
    expect run_command("sheet count") == refusal("{file}: no such file or folder")
    write_file(file, text)
    expect run_command("sheet count") == good
    main_host().edit_disk(disk => { disk.denied = [file] })
    expect run_command("sheet count") == refusal("{file}: access is denied")
  })
}

test "there's no sheet if a bundle hasn't its recorded number of ballots" with scenarios {
  with_count(() => {
    recorded = each(6, 8)
    forge(`"ballots":7`, `"ballots":` + "{recorded}")
    forge(`"cast":13`, `"cast":` + "{6 + recorded}")
    expect run_command("sheet count")
      == refusal("the sealed bundle west has 7 ballots, but the count records {recorded}")
  })
}

test "the sheet names a bundle whose forged name can't be a file's" with scenarios {
  with_finished_count(() => {
    name = each("..", "../claims.lock", "inner/west")
    forge("west", name)
    expect run_command("sheet count") == refusal("no sealed bundle can be named {name}")
  })
}

test "a missing bundle is reported before an earlier bundle's false tally" with scenarios {
  with_finished_count(() => {
    forge(`"Ann","Bo"`, `"Bo","Ann"`)
    remove_file("count/sealed/west")
    expect run_command("sheet count") == refusal("count/sealed/west: no such file or folder")
  })
}

test "the sheet names the first false tally of a round that's over, and status doesn't recount"
    with scenarios {
  with_count(() => {
    var state = saved_count(), first_false: CommandResult? = none
    for at, (honest, forged) in true_and_false {
      is_forged = each(false, true)
      if is_forged and first_false is none {
        first_false = mismatch(at / 2 + 1, ["east", "west"][at % 2])
      }

      ticket = state.claim_bundle(at % 2, "Pat") else panic("the round is open")
      state.post(ticket, if is_forged { forged } else { honest })
      state.break_tie(2) catch _ {}  // Cy goes out, even if a forgery has made it a tie.
      before = run_command("sheet count")
      write_file("count/count.json", json.encode(state))
      shown = run_command("sheet count")
      if at % 2 == 0 {
        expect shown == before
      } else if first_false is some(refused) {
        expect shown == refused
      } else {
        expect shown.exit_code == 0
      }

      expect run_command("status count").exit_code == 0
    }
  })
}

test "there's no sheet if a round that was set aside, or a reading, has been forged"
    with scenarios {
  with_finished_count(() => {
    _ = output_of("rule count west 7 --reads Cy>Ann")
    teller_at("Pat", 2, "east").type_text("y\ny\n")
    wait(1s)
    expect output_of("sheet count").count("\nRound 2\n") == 2
    if each(true, false) {
      forge(`[3,3,0],"exhausted":1`, `[3,4,0],"exhausted":0`)
      forge(`[5,6,0],"exhausted":1`, `[5,7,0],"exhausted":0`)
    } else {
      forge(`"ranked":[2,0]`, `"ranked":[2,1]`)
    }

    expect run_command("sheet count") == mismatch(2, "west")
  })
}
