// A teller whose count is removed, or has another put in its place.
import json
import sim
import server/scenarios {
  HostProcess, main_host, read_file, remove_file, run_command, wait, write_file,
}
import ../count { Count }
import ./helpers {
  always_yes, expect_output, forge, half_done, open_command, output_of, remove_folder, saved_count,
  saved_json, start_teller, tell, teller_at, with_bundles, with_count,
}

// Opens a count in which Ann ties with Bo and then Cy goes out, and takes Pat to the prompt for
// Cy's ballots. They go to Ann if the chair has kept her, and otherwise to Di.
fn reach_last_round(tie_loser: Str, has_id: Bool) -> HostProcess {
  write_file("east", "Cy > Ann > Di\n".repeat(3))
  write_file("west", "Ann > Bo\nBo > Ann\nDi\nDi\n".repeat(2))
  expect run_command("open count --cast 11 -c Ann -c Bo -c Cy -c Di east west").exit_code == 0
  if not has_id { forge(`,"id":` + json.encode(saved_count().election.id), "") }
  pat = start_teller("Pat")
  pat.type_text("y\n".repeat(4))
  wait(1s)
  expect run_command("decide count --drop {tie_loser}").exit_code == 0
  expect_output(pat, "Round 3, bundle east")
  pat
}

const replaced = "tellers: the folder now holds a different count, so nothing was posted\n"
const removed = "tellers: count has no count in it\n"

// Unlike `remove_folder`, this works while the machine's processes are paused.
fn move_folder(from: Path, to: Path) {
  main_host().edit_disk(disk => {
    with Fs = edit disk { expect Fs.rename(:path(from), :path(to)) is :done }
  })
}

type Removal = count_file | folder | moved_away

fn remove_count(how: Removal) {
  match how {
    :count_file => remove_file("count/count.json")
    :folder => remove_folder()
    :moved_away => move_folder("count", "old")
  }
}

// What takes the place of a count that has been removed.
type Successor = nothing | fresh | with_namesake | with_dead_teller | over

fn open_successor(kind: Successor) {
  if kind is :nothing { return }
  expect run_command(open_command).exit_code == 0
  match kind {
    :nothing | :fresh => {}
    :with_namesake => _ = teller_at("Pat", 1, "east")
    :with_dead_teller => teller_at("Pat", 1, "east").signal(:kill)
    :over => _ = tell("Lee", always_yes)
  }
}

// Starts a teller who posts east, and then waits for Sam.
fn waiting_teller() -> HostProcess {
  pat = teller_at("Pat", 1, "east")
  _ = teller_at("Sam", 1, "west")
  pat.type_text("y\n")
  expect_output(pat, "Waiting")
  pat
}

test "a tally isn't posted to another count that has taken the folder's place" with scenarios {
  with_count(() => {
    pat = teller_at("Pat", 1, "east")
    remove_file("count/count.json")
    _ = run_command(open_command.replace("-c Ann -c Bo", "-c Bo -c Ann"))
    _ = teller_at("Pat", 1, "east")
    pat.type_text("y\n")
    expect pat.wait_for_exit(1s) == 1 and pat.stderr().contains("a different count")
  })
}

test "a reassigned teller can't post in a count that was opened again" with scenarios {
  with_bundles(() => {
    open_east = "open count --cast 6 -c Ann -c Bo -c Cy box/east"
    _ = run_command(open_east)
    pat = teller_at("Pat", 1, "east")
    _ = run_command("reassign count east")
    remove_folder()
    _ = run_command(open_east)
    _ = teller_at(each("Pat", "Sam"), 1, "east")
    before = saved_count()
    pat.type_text("y\n")
    wait(1s)
    expect pat.stderr() == replaced and pat.wait_for_exit(1s) == 1
    expect saved_count() == before
  })
}

test "a count that an earlier version saved differs from one that's opened now" with scenarios {
  with_count(() => {
    write_file("count/count.json", half_done)
    pat = teller_at("Pat", 2, "west")
    remove_folder()
    _ = run_command(open_command)
    pat.type_text("y\n")
    expect pat.wait_for_exit(1s) == 1 and pat.stderr() == replaced
  })
}

test "a tally isn't posted to a recount of the same election with another ruling" with scenarios {
  with_bundles(() => {
    has_id = each(true, false)  // An earlier version gave a count none.
    stale = reach_last_round("Ann", has_id)
    remove_file("count/count.json")
    current = reach_last_round("Bo", has_id)
    stale.type_text("y\n")
    expect stale.wait_for_exit(1s) == 1 and stale.stderr().contains("a different count")
    current.type_text("y\ny\n")
    expect current.wait_for_exit(1s) == 0 and current.stdout().ends_with("Ann is elected.\n")
  })
}

test "a tally isn't posted to a copy of the count in which its ballot reads another way"
    with scenarios {
  with_count(() => {
    backup = saved_json()
    _ = output_of("rule count east 4 --reads Ann --only")
    pat = teller_at("Pat", 1, "east")
    var other = json.decode_saved<Count>(backup)
    _ = other.claim_bundle(0, "Pat")
    write_file("count/count.json", json.encode(other))
    pat.type_text("y\n")
    expect pat.wait_for_exit(1s) == 1 and pat.stderr() == replaced
  })
}

test "a teller whose count has gone stops, whether waiting or at a prompt, and changes nothing"
    with scenarios {
  with_count(() => {
    answer = each("y\n", "n\n", "q\n", "")
    pat = if answer.is_empty() { waiting_teller() } else { teller_at("Pat", 1, "east") }
    pat.signal(:stop)
    remove_count(each(Removal.all))
    successor = each(Successor.all)
    open_successor(successor)
    (saved, shown) = (read_file("count/count.json"), pat.stdout())
    pat.signal(:cont)
    pat.type_text(answer)
    wait(3s)
    expect read_file("count/count.json") == saved and pat.stdout() == shown
    expect pat.stderr() == if successor is :nothing { removed } else { replaced }
    expect pat.wait_for_exit(1s) == 1
  })
}

test "a teller leaves a new folder alone, at whatever moment it takes the place of theirs"
    with scenarios {
  with_count(() => {
    _ = tell("Sam", "y y y")
    _ = run_command(open_command.replace("open count", "open spare"))
    fresh = read_file("spare/count.json")
    is_emptied = each(false, true)
    operation = each(1..=120)
    (pat, swapped) = sim.pause_at_file_operation(
      operation,
      1m,
      () => tell("Pat", "y"),
      _ => {
        if is_emptied {
          for name in ["count.json", "claims.lock", "sealed/west"] { remove_file("count/{name}") }
        }

        move_folder("count", "old")
        move_folder("spare", "count")
      },
    )

    if operation == 120 { expect swapped is none }  // So no operation was left out.
    has_joined_new = pat.stdout.starts_with("\nRound 1") and operation == 1
    if swapped is none or has_joined_new { return }
    expect read_file("count/count.json") == fresh
    has_finished_old = pat.stdout.ends_with("Bo is elected.\n")
    expect (pat.exit_code, pat.stderr) == if has_finished_old { (0, "") } else { (1, replaced) }
  })
}

test "a waiting teller finds no count, in whatever order its files are removed" with scenarios {
  with_count(() => {
    pat = waiting_teller()
    var files: List<Text> = ["count.json", "claims.lock", "sealed/east", "sealed/west"]
    while not files.is_empty() {
      at = each(0..files.size)
      remove_file("count/{files.remove(at)}")
      wait(100ms)
    }

    expect pat.wait_for_exit(100ms) == 1 and pat.stderr() == removed
  })
}

test "a teller carries on if their folder is moved away and back" with scenarios {
  with_count(() => {
    pat = waiting_teller()
    pat.signal(:stop)
    move_folder("count", "old")
    move_folder("old", "count")
    pat.signal(:cont)
    wait(1s)
    expect pat.stderr() == ""
    _ = run_command("reassign count west")
    expect_output(pat, "Round 1, bundle west")
  })
}
