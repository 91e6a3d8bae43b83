// A teller's work: the prompt, each answer to it, and the bundle that's counted.
import server/scenarios { CommandResult, power_loss, run_command, start_command, wait, write_file }
import ../tally { Tally }
import ./helpers {
  always_yes, bundles_posted, east, expect_output, expect_right_result, refusal, saved_count,
  start_teller, tell, teller_at, with_bundles, with_count,
}

test "a teller sees each tally, and the last bundle opens the next round" with scenarios {
  with_count(() => {
    shown = """

      Round 1, bundle east: 6 ballots
        Ann          2
        Bo           1
        Cy           2
        (exhausted)  0
        (invalid)    1
        line 6 is invalid, as it's blank
      Post this tally? (yes, no or quit) Posted.

      Round 1, bundle west: 7 ballots
        Ann          3
        Bo           3
        Cy           1
        (exhausted)  0
        (invalid)    0
      Post this tally? (yes, no or quit) Posted.
      That was the last bundle of round 1. Its totals account for the 13 ballots cast.
      Cy is eliminated. Round 2 is open.

      Round 2, bundle east: 6 ballots
        Ann          2
        Bo           3
        (exhausted)  0
        (invalid)    1
      Post this tally? (yes, no or quit) Not posted. The bundle is left for another teller.

      """
    expect tell("Pat", "y YES q") == CommandResult { stdout: shown }
    expect tell("Sam", "y y").stdout.ends_with("cast.\nBo is elected.\n")
    expect tell("Lee", "") == CommandResult { stdout: "Bo is elected.\n" }
  })
}

test "nothing but yes posts a tally" with scenarios {
  with_count(() => {
    expect tell("Pat", each("", " ", "q", "n", "yy", "ok 1 yes?")).exit_code == 0
    expect saved_count().slots == [:waiting, :waiting]
  })
}

test "a disputed bundle is left for another teller" with scenarios {
  with_count(() => {
    pat = start_teller("Pat")
    pat.type_text("n\ny\n")
    expect_output(pat, "Waiting for other tellers")
    _ = tell("Sam", "y")
    state = saved_count()
    expect state.rounds[0].postings.map(posting => posting.teller) == ["Sam", "Pat"]
    expect state.lapsed[0].ticket.teller == "Pat" and state.lapsed[0].reason is :disputed
  })
}

test "at a terminal, an answer that's typed before the tally is shown doesn't count"
    with scenarios {
  with_count(() => {
    pat = start_command("tell count --as Pat", has_terminal: true)
    wait(1s)
    pat.type_text("y\ny\n")
    wait(1s)
    expect saved_count().slots is [:posted(_), :claimed(_)]
  })
}

test "a teller can't join where there's no folder, or no count" with scenarios {
  with_bundles(() => {
    folder = each("nowhere", "box", "box/east")
    expect run_command("tell {folder} --as Pat") == refusal("{folder} has no count in it")
  })
}

test "a sealed bundle that has been altered isn't counted" with scenarios {
  with_count(() => {
    write_file("count/sealed/east", east.replace("Cy > Bo", "Ann"))
    expect tell("Pat", "y") == refusal("count/sealed/east has changed since it was sealed")
  })
}

test "a sealed bundle isn't counted in place of another of the same size" with scenarios {
  with_bundles(() => {
    write_file("east", "Ann\n")
    write_file("west", "Bo\n")
    _ = run_command("open count --cast 2 -c Bo -c Ann east west")
    write_file("count/sealed/west", "Ann\n")
    expect tell("Pat", "y y").stderr
      == "tellers: count/sealed/west has changed since it was sealed\n"

    write_file("count/sealed/west", "Bo\n")
    teller_at("Sam", 1, "west").type_text("y\n")
    wait(1s)
    expect saved_count().rounds[0].postings.map(posting => posting.tally)
      == [Tally { votes: [0, 1] }, Tally { votes: [1, 0] }]
  })
}

test "nobody is elected without a valid ballot" with scenarios {
  with_bundles(() => {
    (ballots, cast) = each(("", 0), ("-\nDi\n", 2))
    write_file("all", ballots)
    _ = run_command("open count --cast {cast} {each("-c Ann", "-c Ann -c Bo")} all")
    expect tell("Pat", "y").stdout.ends_with("No ballot is valid, so nobody is elected.\n")
    expect run_command("sheet count").stdout.ends_with("so nobody is elected.\n")
  })
}

test "a teller is shown why each ballot is invalid, even if none is valid" with scenarios {
  with_bundles(() => {
    write_file("hall", "-\nDi\n")
    _ = run_command("open count --cast 2 -c Ann -c Bo hall")
    shown = """

      Round 1, bundle hall: 2 ballots
        Ann          0
        Bo           0
        (exhausted)  0
        (invalid)    2
        line 1 is invalid, as it's blank
        line 2 is invalid, as it names someone who isn't a candidate
      Post this tally? (yes, no or quit) Posted.
      That was the last bundle of round 1. Its totals account for the 2 ballots cast.
      No ballot is valid, so nobody is elected.

      """
    expect tell("Pat", "yes") == CommandResult { stdout: shown }
  })
}

test "whatever fails, a posted tally is kept, and the next teller finishes the count"
    with scenarios {
  with_count(() => {
    first = simulate(() => tell("Pat", "y y y"))
    power_loss()
    expect bundles_posted(saved_count()) >= first.stdout.count("Posted.")
    expect tell("Sam", always_yes).exit_code == 0
    expect_right_result()
  })
}
