// The chair's ruling that a ballot reads another way, which may send the count back.
import tasks
import server/scenarios { run_command }
import ./helpers {
  always_yes, expect_output, expect_refused, needs_only, output_of, plain_west, tell, teller_at,
  with_count, with_finished_count, with_saved_count,
}

// An earlier version saved these: one with Ann elected, and one in round 2 with a mistyped ballot.
const ann_elected: Str = embed "../golden/ann-elected.json"
const mistyped: Str = embed "../golden/mistyped.json"

test "a ruling reopens a count that's over, and changes its winner" with scenarios {
  sealed_east = "Ann > Bo\nAnn\nBo > Ann\nCy > Ann\nCy > Bo > Ann\n-\n"
  with_saved_count(ann_elected, [("east", sealed_east), ("west", plain_west)], () => {
    expect output_of("rule count EAST 4 --reads cy>bo") == """
      The chair rules that east line 4, "Cy > Ann", reads "Cy > Bo".
      The count goes back to round 2.

      """

    expect tell("Sam", "yes yes").stdout == """

      Round 2, bundle east: 6 ballots
        Ann          2
        Bo           3
        (exhausted)  0
        (invalid)    1
      Post this tally? (yes, no or quit) Posted.

      Round 2, bundle west: 7 ballots
        Ann          3
        Bo           3
        (exhausted)  1
        (invalid)    0
      Post this tally? (yes, no or quit) Posted.
      That was the last bundle of round 2. Its totals account for the 13 ballots cast.
      Bo is elected.

      """

    expect output_of("sheet count") == """
      Candidates: Ann, Bo, Cy
      Ballots cast: 13

        Bundle  Ballots  SHA-256
        east          6  a112142cd2cb1f24abafa2422a7dea25e6848ed350248a7a772bb2554d2bf407
        west          7  e7bd8e37f23387813cd839d04a8486c0cb3859dba222d710ae40cad542fa25cf

      Round 1
        Ann          5
        Bo           4
        Cy           3
        (exhausted)  0
        (invalid)    1

        Bundle  Teller  First choices
        east    Pat     Ann 2; Bo 1; Cy 2; (invalid) 1
        west    Pat     Ann 3; Bo 3; Cy 1

        Reconciled by Pat: 12 votes + 0 exhausted + 1 invalid = 13 cast.
        Cy has the fewest votes, and is eliminated.

      Round 2
                     Before  Transfer  After
        Ann               5        +1      6
        Bo                4        +1      5
        Cy                3        -3      0
        (exhausted)       0        +1      1
        (invalid)         1         0      1

        Bundle  Teller  From Cy to
        east    Pat     Ann 1; Bo 1
        west    Pat     (exhausted) 1

        Reconciled by Pat: 11 votes + 1 exhausted + 1 invalid = 13 cast.
        Ann is elected, with 6 of the 11 votes in play.

      The chair rules that east line 4, "Cy > Ann", reads "Cy > Bo".
      The count goes back to round 2.

      Round 2
                     Before  Transfer  After
        Ann               5         0      5
        Bo                4        +2      6
        Cy                3        -3      0
        (exhausted)       0        +1      1
        (invalid)         1         0      1

        Bundle  Teller  From Cy to
        east    Sam     Bo 2
        west    Sam     (exhausted) 1

        Reconciled by Sam: 11 votes + 1 exhausted + 1 invalid = 13 cast.
        Bo is elected, with 6 of the 11 votes in play.

      """
  })
}

test "a ruling on a mistyped ballot abandons the open round" with scenarios {
  sealed: List<(Str, Str)> = [
    ("east", "# east door\nAnn > Bo\nBo > Ann\n  Cy > Boo\nCy > Bo > Ann\nAnn\n"),
    ("west", plain_west),
    ("post", "Ann\nBo\n"),
  ]
  with_saved_count(mistyped, sealed, () => {
    expect output_of("challenge count east 4 --as Sam")
      == "Sam challenges east line 4, \"Cy > Boo\".\n"
    expect_refused(
      "rule count east 4 --reads 'Cy > Bo > cy'",
      "the ranking is invalid, as it ranks a candidate twice",
    )
    expect output_of("status count") == """
      Cy is eliminated. Round 2 is open.
        east  5 ballots  waiting for the chair
        west  7 ballots  posted by Pat
        post  2 ballots  waiting for a teller
        Bundle post: Pat left without posting.
        Bundle east: Pat had the tally set aside.
        Sam challenges east line 4, "Cy > Boo".

      """

    expect output_of("rule count east 4 --reads 'Cy > Bo'") == """
      The chair rules that east line 4, "Cy > Boo", reads "Cy > Bo".
      The count goes back to round 1.

      """

    expect output_of("sheet count") == """
      Candidates: Ann, Bo, Cy
      Ballots cast: 14

        Bundle  Ballots  SHA-256
        east          5  e7ce7c4425047b45ade9d294f4b281feb701e1fada3f752b799fd6b33cd596e7
        west          7  e7bd8e37f23387813cd839d04a8486c0cb3859dba222d710ae40cad542fa25cf
        post          2  bed68af6e87fa98f9deccc18f4f93b881808f87b749cd12fabcb57df92d9685e

      Round 1
        Ann          6
        Bo           5
        Cy           2
        (exhausted)  0
        (invalid)    1

        Bundle  Teller  First choices
        east    Pat     Ann 2; Bo 1; Cy 1; (invalid) 1
        west    Pat     Ann 3; Bo 3; Cy 1
        post    Pat     Ann 1; Bo 1

        Reconciled by Pat: 13 votes + 0 exhausted + 1 invalid = 14 cast.
        Cy has the fewest votes, and is eliminated.

      Sam challenges east line 4, "Cy > Boo".

      The chair rules that east line 4, "Cy > Boo", reads "Cy > Bo".
      The count goes back to round 1.
        Bundle post: Pat left without posting.
        Bundle east: Pat had the tally set aside.
        Bundle west: Pat had the tally set aside.

      """
  })
}

test "the prompt and later quotations follow the latest readings" with scenarios {
  with_count(() => {
    expect output_of("rule count east 2 --reads -")
      == "The chair rules that east line 2, \"Ann\", reads \"-\".\n"
    _ = output_of("rule count east 6 --reads Cy --only")
    expect output_of("rule count east 6 --reads bo>cy")
      == "The chair rules that east line 6, \"Cy\", reads \"Bo > Cy\".\n"
    expect output_of("challenge count east 2 --as Lee") == "Lee challenges east line 2, \"-\".\n"
    _ = output_of("rule count east 2 --stands")
    shown = """

      Round 1, bundle east: 6 ballots
        Ann          1
        Bo           2
        Cy           2
        (exhausted)  0
        (invalid)    1
        line 2 is invalid, as it's blank
      Post this tally?
      """
    expect tell("Pat", "q").stdout.starts_with(shown)
  })
}

test "a no from before the count went back doesn't keep a teller from the recount" with scenarios {
  with_count(() => {
    _ = tell("Sam", "y y")
    pat = teller_at("Pat", 2, "east")
    pat.type_text("n\n")
    expect_output(pat, "Round 2, bundle west")
    expect output_of("rule count east 6 --reads Bo --only").ends_with("back to round 1.\n")
    pat.type_text("n\ny\ny\ny\ny\n")
    expect pat.wait_for_exit(1s) == 0 and pat.stdout().ends_with("Bo is elected.\n")
  })
}

test "tellers may work at once in any order, while a ballot is challenged and ruled on"
    with scenarios {
  with_count(() => {
    runs = simulate(only: [], () => {
      tasks.map_index(3, at => match at {
        0 => tell("Pat", "y ".repeat(10))
        1 => tell("Sam", "y ".repeat(10))
        else => {
          _ = output_of("challenge count east 4 --as Lee")
          run_command("rule count east 4 --reads Cy>Ann")
        }
      })
    })

    expect runs.all(run => run.exit_code == 0)
    _ = tell("Kim", always_yes)  // The others may have finished before the ruling.
    expect output_of("sheet count").ends_with("Ann is elected, with 6 of the 11 votes in play.\n")
  })
}

test "a ruling needs either a valid ranking or --stands" with scenarios {
  with_count(() => {
    for options in ["", " --stands --reads Ann"] {
      expect run_command("rule count east 4{options}").exit_code == 2
    }

    (ranking, reason) = each(
      ("Cy>Boo", "it names someone who isn't a candidate"),
      ("Cy>>Bo", "it skips a rank"),
      ("", "it isn't a ballot line"),
      ("#Cy", "it isn't a ballot line"),
    )
    expect_refused("rule count east 4 --reads '{ranking}'", "the ranking is invalid, as {reason}")
  })
}

test "a ranking that the shell has cut off at its > is refused" with scenarios {
  with_finished_count(() => expect_refused("rule count east 4 --reads Cy", needs_only))
}

test "a ranking of one name needs --only, even if that's how the ballot already reads"
    with scenarios {
  with_count(() => {
    (line, quoted) = each((2, "Ann"), (4, "Cy > Bo"), (6, "-"))
    command = "rule count east {line} --reads {each("Ann", "' ANN '")}"
    expect_refused(command, needs_only)
    expect output_of("{command} --only")
      == "The chair rules that east line {line}, \"{quoted}\", reads \"Ann\".\n"
  })
}

test "a name that's no candidate's is reported before a missing --only" with scenarios {
  with_count(() => {
    expect_refused(
      "rule count east 4 --reads Di",
      "the ranking is invalid, as it names someone who isn't a candidate",
    )
  })
}

test "--only does nothing to a longer ranking, a blank paper or --stands" with scenarios {
  with_count(() => {
    _ = output_of("challenge count east 4 --as Lee")
    (option, ruling) = each(
      ("--reads Cy>Ann", `reads "Cy > Ann"`),
      ("--reads -", `reads "-"`),
      ("--stands", "stands"),
    )
    expect output_of("rule count east 4 {option} --only")
      == "The chair rules that east line 4, \"Cy > Bo\", {ruling}.\n"
  })
}
