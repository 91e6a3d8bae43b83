// The command line itself. The tests of each command are in scenes/, by subject.
import server/scenarios { CommandResult, HostProcess, run_command, start_command, wait }
import ./scenes/helpers {
  error_of, expect_refused, listed_in_help, output_of, reach_tie, remove_folder, with_bundles,
  with_count, with_finished_count, with_tie,
}

fn expect_repeat_is_refused(command: Str, option: Str) {
  expect error_of(command, exit_code: 2).contains("{option} was given twice")
}

// Every option but -c, each with a value and the rest of a good command line.
const single_options: List<(Text, Text, Text)> = [
  ("open other -c Ann all", "--cast", "7"),
  ("tell count", "--as", "Pat"),
  ("decide count", "--drop", "Bo"),
  ("challenge count all 1", "--as", "Lee"),
  ("rule count all 1", "--reads", "Bo>Cy"),
  ("rule count all 1 --reads Bo", "--only", ""),
  ("rule count all 1", "--stands", ""),
]

// Every command in turn, from before the folder exists. The second `open` is refused.
const whole_meeting: List<(Text, Text)> = [
  ("status", ""),
  ("sheet", ""),
  ("open", "--cast 7 -c Ann -c Bo -c Cy all"),
  ("open", "--cast 7 -c Ann all"),
  ("challenge", "all 1 --as Lee"),
  ("rule", "all 1 --stands"),
  ("tell", "--as Pat"),
  ("decide", "--drop Bo"),
  ("reassign", "all"),
  ("undecide", ""),
  ("rule", "all 7 --reads Cy>Bo"),
  ("status", ""),
  ("sheet", ""),
]

fn hold_meeting(folder: Str) -> List<(Int?, Text, Text)> {
  var runs = List<HostProcess>()
  for (command, rest) in whole_meeting {
    process = start_command("{command} {folder} {rest}")
    process.type_text("y\n")
    wait(1s)
    runs.push(process)
  }

  shown = runs.map(process => (process.exit_code(), process.stdout(), process.stderr()))
  for process in runs { process.signal(:kill) }
  shown
}

test "a mistake on the command line exits with 2" with scenarios {
  with_bundles(() => {
    expect run_command(
      each("", "open count --cast 6 box/east", "open count -c Ann box/east")
    ).exit_code == 2
  })
}

test "the chair can't drop two candidates, or give two readings, in one command" with scenarios {
  with_tie(() => {
    reach_tie()
    expect_repeat_is_refused("decide count --drop Cy --drop Bo", "--drop")
    expect_repeat_is_refused("rule count all 4 --reads Cy>Bo --reads Bo>Cy", "--reads")
  })
}

test "no option but -c can be repeated, even with the same value" with scenarios {
  with_tie(() => {
    expect listed_in_help("").flat_map(command => listed_in_help(command))
      == single_options.map(entry => entry.1)

    for (command, option, value) in single_options {
      forms: List<Text> = if value == "" {
        [option]
      } else {
        ["{option} {value}", "{option}={value}"]
      }

      for first in forms {
        for second in forms {
          expect_repeat_is_refused("{command} {first} {second}", option)
        }
      }
    }

    expect_repeat_is_refused("status -h --help", "--help")
    _ = output_of("open other --cast 7 -c Ann --candidate Bo -c Cy --candidate=Di all")
  })
}

test "a bundle that's named like an option isn't a repeat of it" with scenarios {
  with_count(() => {
    expect_refused("rule count --stands -- --stands 1", "no bundle is named --stands")
  })
}

test "a folder's path can end in /." with scenarios {
  with_finished_count(() => {
    expect run_command("status count/.") == CommandResult { stdout: "Bo is elected.\n" }
  })
}

test "every command does just the same, however many times its folder ends in /." with scenarios {
  with_tie(() => {
    expect Set.of(whole_meeting.map(step => step.0)) == Set.of(listed_in_help(""))
    folder = each("count", "./count", "count/inner", "box/../count")
    remove_folder()
    plain = hold_meeting(folder)
    expect plain.count(shown => shown.0 == 0) == 9

    remove_folder()
    expect hold_meeting(folder + each("/.", "/./.", "//.", "/.//.")) == plain
  })
}
