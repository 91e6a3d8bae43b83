// Challenging a ballot, and the chair's ruling that it stands.
import server/scenarios { CommandResult, check_all_or_nothing, check_concurrent, wait, write_file }
import ./helpers {
  bundles_posted, expect_output, expect_refused, lapse_lines, output_of, overview, reach_tie,
  saved_count, tell, teller_at, with_bundles, with_count, with_finished_count, with_tie,
}

const east_challenged = "Lee challenges east line 4, \"Cy > Bo\".\n"
const east_stands = "The chair rules that east line 4, \"Cy > Bo\", stands.\n"
const waiting_for_chair = "Waiting for the chair to rule on a challenge.\n"

test "a challenged bundle waits for the chair, while the others are counted" with scenarios {
  with_count(() => {
    expect output_of("challenge count EAST 4 --as Lee") == east_challenged
    _ = output_of("challenge count east 2 --as Kim")
    pat = teller_at("Pat", 1, "west")
    pat.type_text("y\n")
    expect_output(pat, waiting_for_chair)
    expect output_of("status count") == """
      Round 1 is open.
        east  6 ballots  waiting for the chair
        west  7 ballots  posted by Pat
        Lee challenges east line 4, "Cy > Bo".
        Kim challenges east line 2, "Ann".

      """

    expect output_of("rule count east 4 --stands") == east_stands
    wait(5s)
    expect pat.stdout().ends_with("Posted.\n{waiting_for_chair}")
    _ = output_of("rule count east 2 --stands")
    expect_output(pat, "Round 1, bundle east")
  })
}

test "a ballot has one open challenge at a time, and only stands if it has one" with scenarios {
  with_count(() => {
    for _ in 0..2 {
      expect_refused("rule count east 4 --stands", "east line 4 isn't challenged")
      _ = output_of("challenge count east 4 --as Lee")
      expect_refused("challenge count East 4 --as Kim", "east line 4 is already challenged")
      expect_refused("rule count west 4 --stands", "west line 4 isn't challenged")
      _ = output_of("rule count east 4 --stands")
    }
  })
}

test "only a sealed ballot can be challenged or ruled on" with scenarios {
  with_bundles(() => {
    write_file("all", " # door\n \nAnn\n")
    _ = output_of("open count --cast 1 -c Ann all")
    (command, option) =
      each(("challenge", "--as Lee"), ("rule", "--stands"), ("rule", "--reads Ann"))
    expect_refused("{command} count north 3 {option}", "no bundle is named north")
    for line in [Int.min_value(), -1, 0, 1, 2, 4, Int.max_value()] {
      expect_refused("{command} count all {line} {option}", "all line {line} isn't a ballot")
    }

    write_file("count/sealed/all", "\n\nBo\n")
    expect_refused(
      "{command} count all 3 {option}",
      "count/sealed/all has changed since it was sealed",
    )
  })
}

test "a sealed line is quoted trimmed, with spaces for its control characters" with scenarios {
  with_bundles(() => {
    write_file("all", "\u{feff}\u{a0} zoë\t>\u{1b}[2J\r\u{202e}Bo \r\n")
    _ = output_of("open count --cast 1 -c Ann all")
    expect output_of("challenge count all 1 --as Lee")
      == "Lee challenges all line 1, \"zoë > [2J  Bo\".\n"
  })
}

test "a challenge sets aside its bundle's posted tally, so the round can't end" with scenarios {
  with_count(() => {
    pat = teller_at("Pat", 1, "east")
    pat.type_text("y\n")
    expect_output(pat, "bundle west")
    _ = output_of("challenge count east 4 --as Lee")
    pat.type_text("y\ny\n")
    expect_output(pat, waiting_for_chair)
    set_aside: List<Str> = ["  Bundle east: Pat had the tally set aside."]
    expect lapse_lines(output_of("status count")) == set_aside
    expect output_of("sheet count").ends_with("\n\n{east_challenged}")

    _ = output_of("rule count east 4 --stands")
    expect_output(pat, "That was the last bundle of round 1")
    shown = output_of("sheet count")
    expect shown.contains("\n\n{east_challenged}\n{east_stands}\nRound 1\n")
    expect lapse_lines(shown) == set_aside
  })
}

test "a late yes to a tally that was set aside isn't counted, and the teller carries on"
    with scenarios {
  with_count(() => {
    pat = teller_at("Pat", 1, "east")
    _ = output_of("challenge count east 4 --as Lee")
    _ = output_of("rule count east 4 --stands")
    (answers, round) = each(("", 1), ("y y", 2))
    posted = tell("Sam", answers).stdout.count("Posted.")
    pat.type_text("y\n")
    expect_output(pat, "Not counted: the tally has been set aside.\n\nRound {round}, bundle east")
    expect bundles_posted(saved_count()) == posted
  })
}

test "after a ruling, a teller is offered what they had said no to, but a later no holds"
    with scenarios {
  with_count(() => {
    pat = teller_at("Pat", 1, "east")
    _ = output_of("challenge count west 2 --as Lee")
    _ = output_of("rule count west 2 --stands")
    _ = output_of("challenge count west 3 --as Lee")
    pat.type_text("n\n")
    expect_output(pat, waiting_for_chair)
    _ = output_of("challenge count west 4 --as Lee")
    wait(5s)
    expect pat.stdout().count("bundle east") == 1
    _ = output_of("rule count west 3 --stands")
    expect_output(pat, "{waiting_for_chair}\nRound 1, bundle east")
  })
}

test "a late no to a tally that was set aside doesn't keep the teller from the next"
    with scenarios {
  with_count(() => {
    pat = teller_at("Pat", 1, "east")
    _ = output_of("challenge count east 4 --as Pat")
    _ = output_of("rule count east 4 --stands")
    pat.type_text("n\n")
    expect_output(pat, "another teller.\n\nRound 1, bundle east")
  })
}

test "a tie isn't decided while a challenge is open, and the sheet has them in order"
    with scenarios {
  with_tie(() => {
    reach_tie()
    (tied, headline) = (output_of("sheet count"), output_of("status count"))
    challenged = output_of("challenge count all 7 --as Lee")
    expect output_of("status count") == "{headline}  {challenged}"
    expect_refused(
      "decide count --drop Bo",
      "a challenge is open, so the chair has to rule on that first",
    )
    ruled = output_of("rule count all 7 --stands")
    _ = output_of("decide count --drop Bo")
    again = output_of("challenge count all 1 --as Lee")
    expect output_of("sheet count")
      == "{tied}\n{challenged}\n{ruled}  By the chair's ruling, Bo is eliminated.\n\n{again}"
  })
}

test "a challenge doesn't reopen a count that's over" with scenarios {
  with_finished_count(() => {
    before = output_of("sheet count")
    _ = output_of("challenge count east 4 --as Lee")
    expect output_of("status count") == "Bo is elected.\n  {east_challenged}"
    expect tell("Pat", "") == CommandResult { stdout: "Bo is elected.\n" }
    _ = output_of("rule count east 4 --stands")
    expect output_of("status count") == "Bo is elected.\n"
    expect output_of("sheet count") == "{before}\n{east_challenged}\n{east_stands}"
  })
}

test "whatever fails, a challenge or a ruling on a ballot is made whole or not at all"
    with scenarios {
  with_count(() => {
    _ = tell("Pat", "y y y")
    command = each("challenge count east 6 --as Lee", "rule count east 6 --reads Bo --only")
    check_all_or_nothing(command, reads: overview)
  })
}

test "challenges and rulings that are made at once take turns" with scenarios {
  with_tie(() => {
    reach_tie()
    other = each(
      "challenge count all 7 --as Kim",
      "rule count all 7 --reads Bo --only",
      "decide count --drop Bo",
    )
    check_concurrent("challenge count all 7 --as Lee", other, reads: overview)
  })
}
