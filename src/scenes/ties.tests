// The chair's ruling on a tie, and taking it back.
import tasks
import server/scenarios { CommandResult, check_all_or_nothing, check_concurrent, run_command, wait }
import ./helpers {
  always_yes, expect_output, expect_refused, no_ruling, output_of, overview, reach_tie, refusal,
  tell, teller_at, too_late, with_count, with_saved_count, with_tie,
}

// An earlier version saved these: one in round 2 after the chair dropped Bo, and one in round 4
// with two tie rulings and an open challenge.
const wrong_ruling: Str = embed "../golden/wrong-ruling.json"
const two_rulings: Str = embed "../golden/two-rulings.json"

// It saved this at a tie in round 1, with line 7 challenged.
const challenged_tie: Str = embed "../golden/challenged-tie.json"

fn with_wrong_ruling(scene: fn()) {
  sealed: List<(Str, Str)> = [
    ("east", "Ann > Bo\nAnn\nBo > Cy\nCy > Bo\nCy > Bo > Ann\n-\n"),
    ("west", "Ann > Cy\nAnn\nAnn\nBo\nBo > Ann\nCy > Bo\n"),
  ]
  with_saved_count(wrong_ruling, sealed, scene)
}

test "tellers wait for the chair to break a tie" with scenarios {
  with_tie(() => {
    pat = teller_at("Pat", 1, "all")
    expect run_command("decide count --drop Bo") == refusal("there's no tie to decide")
    pat.type_text("y\ny\n")
    expect_output(pat, "Bo and Cy are tied for last place. The chair of the meeting decides.\n")
    expect pat.wait_for_exit(1h) is none

    expect run_command("decide count --drop Ann") == refusal("the tie is between Bo and Cy")
    expect run_command("decide count --drop Di") == refusal("no candidate is named Di")
    (loser, winner) = each(("Bo", "Cy"), ("Cy", "Ann"))
    expect run_command("decide count --drop {loser}")
      == CommandResult { stdout: "{loser} is eliminated. Round 2 is open.\n" }
    expect pat.wait_for_exit(1s) == 0
    expect run_command("status count").stdout == "{winner} is elected.\n"
  })
}

test "the sheet shows a tie, and then the chair's ruling" with scenarios {
  with_tie(() => {
    teller_at("Pat", 1, "all").type_text("y\n")
    wait(1s)
    tied = run_command("sheet count").stdout
    expect tied.ends_with(
      "  Bo and Cy are tied for last place. The chair of the meeting decides.\n"
    )
    _ = run_command("decide count --drop bo")
    expect run_command("sheet count").stdout == "{tied}  By the chair's ruling, Bo is eliminated.\n"
  })
}

test "an open challenge is reported before a name that's no candidate's" with scenarios {
  ballots = "Ann\nAnn\nAnn\nBo > Cy\nBo > Cy\nCy > Ann\nCy\n"
  with_saved_count(challenged_tie, [("hall", ballots)], () => {
    expect_refused(
      "decide count --drop Di",
      "a challenge is open, so the chair has to rule on that first",
    )
    expect output_of("rule count hall 7 --stands --only")
      == "The chair rules that hall line 7, \"Cy\", stands.\n"
  })
}

test "a name that's no candidate's is reported before there being no tie" with scenarios {
  with_count(() => expect_refused("decide count --drop Di", "no candidate is named Di"))
}

test "of two rulings on one tie, only one is taken" with scenarios {
  with_tie(() => {
    reach_tie()
    check_concurrent("decide count --drop Bo", "decide count --drop Cy", reads: ["sheet count"])
  })
}

test "whatever fails, a ruling is made whole or not at all" with scenarios {
  with_tie(() => {
    reach_tie()
    check_all_or_nothing("decide count --drop Bo", reads: ["sheet count"])
  })
}

test "the chair takes back a tie ruling, and drops the other candidate" with scenarios {
  with_wrong_ruling(() => {
    expect output_of("undecide count") == """
      The chair takes back the ruling that eliminated Bo.
      Bo and Cy are tied for last place. The chair of the meeting decides.

      """

    expect_refused("undecide count", no_ruling)
    expect output_of("decide count --drop Cy") == "Cy is eliminated. Round 2 is open.\n"
    expect tell("Sam", "yes yes").stdout == """

      Round 2, bundle east: 6 ballots
        Ann          2
        Bo           3
        (exhausted)  0
        (invalid)    1
      Post this tally? (yes, no or quit) Posted.

      Round 2, bundle west: 6 ballots
        Ann          3
        Bo           3
        (exhausted)  0
        (invalid)    0
      Post this tally? (yes, no or quit) Posted.
      That was the last bundle of round 2. Its totals account for the 12 ballots cast.
      Bo is elected.

      """

    expect output_of("sheet count") == """
      Candidates: Ann, Bo, Cy
      Ballots cast: 12

        Bundle  Ballots  SHA-256
        east          6  ea3146d56721a177632d778d4e8d55854f368a4d6e127d9d2b6eff6191d981f9
        west          6  5514455e89c93d6a01796ad8a9aff0ac992f428096e81e28b0d8b776c80555d3

      Round 1
        Ann          5
        Bo           3
        Cy           3
        (exhausted)  0
        (invalid)    1

        Bundle  Teller  First choices
        east    Pat     Ann 2; Bo 1; Cy 2; (invalid) 1
        west    Pat     Ann 3; Bo 2; Cy 1

        Reconciled by Pat: 11 votes + 0 exhausted + 1 invalid = 12 cast.
        Bo and Cy are tied for last place. The chair of the meeting decides.
        By the chair's ruling, Bo is eliminated.

      The chair takes back the ruling that eliminated Bo.
      Bo and Cy are tied for last place. The chair of the meeting decides.
        Bundle west: Pat left without posting.
        Bundle east: Pat had the tally set aside.
        By the chair's ruling, Cy is eliminated.

      Round 2
                     Before  Transfer  After
        Ann               5         0      5
        Bo                3        +3      6
        Cy                3        -3      0
        (exhausted)       0         0      0
        (invalid)         1         0      1

        Bundle  Teller  From Cy to
        east    Sam     Bo 2
        west    Sam     Bo 1

        Reconciled by Sam: 11 votes + 0 exhausted + 1 invalid = 12 cast.
        Bo is elected, with 6 of the 11 votes in play.

      """
  })
}

test "tie rulings are taken back latest first, past other rounds and an open challenge"
    with scenarios {
  sealed: List<(Str, Str)> = [
    ("north", "Ann\nAnn\nAnn > Bo\nBo\nBo > Cy\nCy > Bo\nDi > Cy\nFlo > Ed\n"),
    ("south", "Ann\nAnn > Di\nBo\nBo > Ann\nCy\nCy > Bo\nDi > Bo\nEd > Ann\n"),
  ]
  with_saved_count(two_rulings, sealed, () => {
    expect output_of("undecide count") == """
      The chair takes back the ruling that eliminated Ed.
      Di and Ed are tied for last place. The chair of the meeting decides.

      """

    expect output_of("undecide count") == """
      The chair takes back the ruling that eliminated Flo.
      Ed and Flo are tied for last place. The chair of the meeting decides.

      """

    expect output_of("sheet count") == """
      Candidates: Ann, Bo, Cy, Di, Ed, Flo
      Ballots cast: 16

        Bundle  Ballots  SHA-256
        north         8  05f8183db8d74b2896c7b48cd6a446967855ad6e1db807193c12b620cae0da03
        south         8  f5430d7f4c19398333bee242a509337f663dc51977b69de8d84459762ef03e2d

      Round 1
        Ann          5
        Bo           4
        Cy           3
        Di           2
        Ed           1
        Flo          1
        (exhausted)  0
        (invalid)    0

        Bundle  Teller  First choices
        north   Pat     Ann 3; Bo 2; Cy 1; Di 1; Flo 1
        south   Pat     Ann 2; Bo 2; Cy 2; Di 1; Ed 1

        Reconciled by Pat: 16 votes + 0 exhausted + 0 invalid = 16 cast.
        Ed and Flo are tied for last place. The chair of the meeting decides.
        By the chair's ruling, Flo is eliminated.

      Round 2
                     Before  Transfer  After
        Ann               5         0      5
        Bo                4         0      4
        Cy                3         0      3
        Di                2         0      2
        Ed                1        +1      2
        Flo               1        -1      0
        (exhausted)       0         0      0
        (invalid)         0         0      0

        Bundle  Teller  From Flo to
        north   Pat     Ed 1
        south   Pat     -

        Reconciled by Pat: 16 votes + 0 exhausted + 0 invalid = 16 cast.
        Di and Ed are tied for last place. The chair of the meeting decides.
        By the chair's ruling, Ed is eliminated.

      Round 3
                     Before  Transfer  After
        Ann               5        +1      6
        Bo                4         0      4
        Cy                3         0      3
        Di                2         0      2
        Ed                2        -2      0
        (exhausted)       0        +1      1
        (invalid)         0         0      0

        Bundle  Teller  From Ed to
        north   Sam     (exhausted) 1
        south   Sam     Ann 1

        Reconciled by Sam: 15 votes + 1 exhausted + 0 invalid = 16 cast.
        Di has the fewest votes, and is eliminated.

      Pat challenges south line 8, "Ed > Ann".

      The chair takes back the ruling that eliminated Ed.
      Di and Ed are tied for last place. The chair of the meeting decides.
        Bundle south: Sam left without posting.
        Bundle north: Sam had the tally set aside.

      The chair takes back the ruling that eliminated Flo.
      Ed and Flo are tied for last place. The chair of the meeting decides.

      """

    expect output_of("status count") == """
      Ed and Flo are tied for last place. The chair of the meeting decides.
        Pat challenges south line 8, "Ed > Ann".

      """
  })
}

test "an elimination that the chair didn't choose can't be taken back" with scenarios {
  with_count(() => {
    _ = tell("Pat", each("", "y y", always_yes))
    expect_refused("undecide count", no_ruling)
  })
}

test "taking back a tie ruling can't unseat a winner" with scenarios {
  with_wrong_ruling(() => {
    expect tell("Pat", "y").stdout.ends_with("Ann is elected.\n")
    expect_refused("undecide count", too_late)
  })
}

test "a tie ruling can't be taken back once it has elected the other who was tied" with scenarios {
  with_tie(() => {
    reach_tie()
    _ = output_of("decide count --drop Bo")
    expect tell("Pat", "y").stdout.ends_with("Cy is elected.\n")
    expect_refused("undecide count", too_late)
  })
}

test "tellers wait at a tie that's reopened, and a late answer counts for nothing" with scenarios {
  with_wrong_ruling(() => {
    pat = teller_at("Pat", 2, "west")
    _ = output_of("undecide count")
    (answer, reply) = each(
      ("y", "Not counted: the tally has been set aside."),
      ("n", "Not posted. The bundle is left for another teller."),
    )
    pat.type_text("{answer}\n")
    expect_output(pat, "{reply}\nBo and Cy are tied for last place.")
    _ = output_of("decide count --drop Cy")
    pat.type_text("y\ny\n")
    expect pat.wait_for_exit(1s) == 0 and pat.stdout().ends_with("Bo is elected.\n")
  })
}

test "once a tie ruling is taken back, a teller is offered what they had said no to"
    with scenarios {
  with_wrong_ruling(() => {
    pat = teller_at("Pat", 2, "west")
    pat.type_text("n\n")
    expect_output(pat, "Waiting for other tellers")
    _ = output_of("undecide count")
    (loser, winner) = each(("Bo", "Ann"), ("Cy", "Bo"))
    _ = output_of("decide count --drop {loser}")
    pat.type_text("y\ny\n")
    expect pat.wait_for_exit(1s) == 0 and pat.stdout().ends_with("{winner} is elected.\n")
  })
}

test "whatever fails, a tie ruling is taken back whole or not at all" with scenarios {
  with_tie(() => {
    reach_tie()
    _ = output_of("decide count --drop Bo")
    check_all_or_nothing("undecide count", reads: overview)
  })
}

test "taking back a tie ruling takes turns with the chair's other commands" with scenarios {
  with_wrong_ruling(() => {
    other = each("undecide count", "decide count --drop Cy", "rule count east 6 --reads Bo --only")
    check_concurrent("undecide count", other, reads: overview)
  })
}

test "tellers may work at once in any order, while a tie ruling is taken back" with scenarios {
  with_wrong_ruling(() => {
    runs = simulate(only: [], () => {
      tasks.map_index(3, at => match at {
        0 => tell("Pat", always_yes)
        1 => tell("Sam", always_yes)
        else => {
          taken_back = run_command("undecide count")
          if taken_back.exit_code == 0 { _ = output_of("decide count --drop Cy") }
          taken_back
        }
      })
    })

    winner = if runs[2] == refusal(too_late) { "Ann" } else { "Bo" }
    expect runs[..2].all(
      run => run.exit_code == 0 and run.stdout.ends_with("{winner} is elected.\n")
    )
    expect output_of("sheet count").count("is elected") == 1
  })
}
