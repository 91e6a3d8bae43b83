// Reading a count.json that an earlier version saved, or that has been damaged.
import json
import server/scenarios { run_command, write_file }
import ../election
import ./helpers {
  always_yes, error_of, expect_right_result, forge, half_done, listed_in_help, open_command,
  output_of, saved_count, saved_json, tell, with_bundles, with_count, with_finished_count,
  with_saved_count,
}

// Expects each command that reads count.json to find it damaged. That's all of them but `open`.
fn expect_damaged() {
  commands = [
    "tell count --as Lee",
    "status count",
    "reassign count east",
    "decide count --drop Bo",
    "undecide count",
    "challenge count east 1 --as Lee",
    "rule count east 1 --reads -",
    "sheet count",
  ]
  expect commands.map(command => "{command.cut(' ').0}")
    == listed_in_help("").filter(name => name != "open")
  for command in commands {
    expect error_of(command).starts_with("tellers: count/count.json is damaged")
  }
}

test "a count that an earlier version saved can be finished" with scenarios {
  with_count(() => {
    write_file("count/count.json", half_done)
    expect tell("Lee", "y").stdout.ends_with("Bo is elected.\n")
    expect_right_result()
    expect saved_count().lapsed.map(entry => entry.reason) == [:disputed, :left, :reassigned, :left]
  })
}

test "a count that an earlier version opened with a reserved name can be finished" with scenarios {
  ballots = "(invalid)\n(Invalid)\nAnn\n-\n"
  saved = `{"election":{"candidates":["Ann","(invalid)"],"bundles":[{"name":"all","ballots":4,`
    + `"sha256":"HASH"}],"cast":4},"rounds":[],"dropped":[],"slots":["waiting"],`
    + `"tickets_issued":0,"lapsed":[]}`
  with_saved_count(saved.replace("HASH", election.fingerprint(ballots)), [("all", ballots)], () => {
    expect tell("Pat", "y").exit_code == 0
    expect run_command("sheet count").stdout
      .ends_with("(invalid) is elected, with 2 of the 3 votes in play.\n")
  })
}

test "a saved count that doesn't add up is refused" with scenarios {
  with_bundles(() => {
    _ = run_command(open_command)
    saved = saved_json()
    write_file("count/count.json", each(saved.replace(`"cast":13`, `"cast":14`), copy saved[..40]))
    expect_damaged()
  })
}

test "a saved count that goes on after someone has won is refused" with scenarios {
  with_count(() => {
    _ = tell("Pat", always_yes)
    forge(`"dropped":[2]`, `"dropped":[2,0]`)
    expect_damaged()
  })
}

test "a saved count that goes on with no valid ballot is refused" with scenarios {
  with_bundles(() => {
    write_file("all", "-\n")
    _ = run_command("open count --cast 1 -c Ann -c Bo all")
    _ = tell("Pat", "y")
    forge(`"dropped":[]`, `"dropped":[0]`)
    expect_damaged()
  })
}

test "a saved count is refused if a lapsed claim has been removed, hidden or revived"
    with scenarios {
  with_count(() => {
    write_file("count/count.json", half_done)
    (from, to) = each(
      (`{"ticket":{"number":1,"teller":"Pat","round":1,"bundle":0},"reason":"disputed"},`, ""),
      (`"number":1,"teller":"Pat","round":1`, `"number":1,"teller":"Pat","round":0`),
      (`"number":1,"teller":"Pat","round":1`, `"number":1,"teller":"Pat","round":3`),
      (`"claimed":{"number":7`, `"claimed":{"number":6`),
      (`"ticket":{"number":6`, `"ticket":{"number":8`),
    )
    forge(from, to)
    expect_damaged()
  })
}

test "a saved count is refused if its minutes or what was set aside break the rules"
    with scenarios {
  with_finished_count(() => {
    _ = output_of("rule count west 7 --reads Cy>Ann")
    _ = tell("Sam", "y")
    _ = output_of("challenge count west 1 --as Lee")
    (from, to) = each(
      (`"ranked":[2,0]`, `"ranked":[2,3]`),
      (`"bundle":1,"line":7`, `"bundle":2,"line":7`),
      (`"bundle":1,"line":1`, `"bundle":0,"line":1`),
      (`"quoted":"Cy"`, `"quoted":"Cy\n"`),
      (`"kept":1`, `"kept":2`),
      (`"dropped":[2],"kept"`, `"dropped":[1],"kept"`),
      (`"reconciled_by":"Pat"},`, `"reconciled_by":"Lee"},`),
    )
    forge(from, to)
    expect_damaged()
  })
}

test "a saved count is refused if it took back an elimination that wasn't a tie ruling"
    with scenarios {
  with_count(() => {
    _ = tell("Pat", "y y")
    rounds = json.encode(saved_count().rounds)
    forged = `"earlier":[{"rounds":` + rounds + `,"dropped":[2],"kept":0,"to_tie":true}]`
    forge(`"earlier":[]`, forged)
    expect_damaged()
  })
}
