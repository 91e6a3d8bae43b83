// The command line. The rules of the count are in count.stet.
import cli
import codec
import io
import system
import ./audit
import ./count { Count }
import ./election { Bundle, Election, Name, SetupError }
import ./history
import ./minutes
import ./oversight
import ./papers
import ./problem { Problem }
import ./prompt
import ./sheet
import ./spelling { for_new_counts }
import ./store { Store }
import ./teller
import ./wording

// A tally is only posted if it's the one that its teller has just been asked about, and said yes
// to.
claim before Count.post(_, ticket, counted) {
  last prompt.confirm(ticket: ticket, counted: counted) returned :yes
}

// A tally that can be counted was made from a text with the SHA-256 of its own bundle, for this
// count's candidates in their order, by its own spelling and the readings now in force, and for
// those who are standing in this round.
claim before Count.post(state, ticket, counted) {
  if state.is_current(ticket) {
    poll = state.election
    last papers.read(text, candidates, read_by) returned found
      and election.fingerprint(text) == poll.bundles[ticket.bundle].sha256
      and candidates == poll.candidates
      and read_by == poll.spelling
      and counted.votes.size == candidates.size
      and counted.is_of(minutes.as_ruled(found, ticket.bundle, state.minutes), state.dropped)
  }
}

// Every tally on a sheet is what its bundle's sealed ballots give, by the rulings above it, for
// those standing in that round.
claim before sheet.write(state) {
  every bundle in 0..state.election.bundles.size {
    audit.is_borne_out(state.election, history.of(state), bundle)
  }
}

// Only the chair's commands settle a tie, or take that back.
claim never uses Count.break_tie except [oversight.decide]
claim never uses Count.take_back except [oversight.undecide]

// Only the chair's command changes how a ballot reads, or closes a challenge.
claim never uses Count.rule except [oversight.rule]
claim never uses Count.let_stand except [oversight.let_stand]

// Whatever is saved continues the count that was read since the folder was locked, unless there was
// none. So a stale copy can't undo another teller's work.
claim before store.Locked.save(_, now) inside Store.create, Store.update, Store.claim_bundle {
  Store.lock returned _
    and after Store.lock returned _ {
      (last Store.load_locked returned was and now.continues(was))
        or last io.Folder.exists returned false
    }
}

// Nothing else writes to the folder. The rest of these only read and lock.
claim never uses files except [
  store.Locked.save,
  Store.create,
  files.read,
  io.Folder.open_to_edit,
  io.Folder.lock,
  io.Folder.open_to_write,
  system.Disk.lock,
]

// Counts ranked ballots in rounds, with any number of tellers sharing one folder.
type Command =
  | open(folder: cli.File, bundles: Files, Open)  // start a count, and seal its bundles
  | tell(folder: cli.File, Person)  // join a count as a teller
  | status(folder: cli.File)  // show who has each bundle
  | reassign(folder: cli.File, bundle: Text)  // take a bundle back from its teller
  | decide(folder: cli.File, Decide)  // give the chair's ruling on a tie
  | undecide(folder: cli.File)  // take back the latest ruling on a tie
  | challenge(folder: cli.File, bundle: Text, line: Int, Person)  // refer a ballot to the chair
  | rule(folder: cli.File, bundle: Text, line: Int, Rule)  // rule on a ballot, as the chair
  | sheet(folder: cli.File)  // print the observers' sheet

data Open {
  candidates: Names,  // once for each candidate
  cast: Size,         // how many ballots were cast, by the meeting's register
}

data Person {
  name: Name,  // your name, for the sheet
}

data Decide {
  loser: Text,  // the tied candidate who is eliminated
}

data Rule {
  reads: Text?,  // what it says, or - for a blank paper
  only: Bool,    // needed if the ranking has just one name
  stands: Bool,  // close its challenge, and leave it as it reads
} where stands == (reads is none), "give either --reads or --stands"

type Files = List<cli.File> where it.size > 0
type Names = List<Name> where it.size > 0, "is needed"

Command is cli.Cli
Open is cli.Cli { candidates as "-c --candidate NAME", cast as "--cast N" }
Person is cli.Cli { name as "--as NAME" }
Decide is cli.Cli { loser as "--drop NAME" }
Rule is cli.Cli { reads as "--reads RANKING" }

fn Command.folder(self) -> cli.File {
  match self {
    :status(folder) | :undecide(folder) | :sheet(folder) => folder
    :tell(folder, _) | :reassign(folder, _) | :decide(folder, _) => folder
    :open(folder, _, _) | :challenge(folder, _, _, _) | :rule(folder, _, _, _) => folder
  }
}

fn open_count(folder: Store, files: [cli.File], options: Open) {
  // Each count gets its own id, whatever its input.
  claim before Store.create(_, new, _) {
    last Random.bytes(16) returned drawn and new.election.id == codec.hex(drawn)
  }

  var bundles = List<Bundle>(), contents = List<Text>(), warnings = ""
  for file in files {
    text = io.read_text(file.path())
    (whole, last) = file.text().cut_last('/')
    name = Name.of(last else whole)
      else fail Problem { message: "{file}: a bundle needs a printable name, with no outer spaces" }
    found = papers.read(text, options.candidates, for_new_counts)
    for line in found.invalid_lines { warnings.add("{name}: {line}\n") }

    bundles.push(Bundle { name, ballots: found.ballots.size, sha256: election.fingerprint(text) })
    contents.push(text)
  }

  id = codec.hex(Random.bytes(16))
  poll = Election.new(options.candidates, bundles, options.cast, id)
  folder.create(Count.new(poll), contents)
  warnings.add(wording.copy_warnings(poll, indent: ""))
  io.write_stdout(
    "{warnings}Sealed {options.cast.with_noun("ballot")} in {bundles.size.with_noun("bundle")}. "
      + "Round 1 is open.\n"
  )
}

fn print_sheet(folder: Store) {
  claim never uses files except [files.read]

  state = folder.load()
  audit.check(folder, state)
  io.write_stdout(sheet.write(state))
}

fn run(command: Command) {
  claim before oversight.decide(_, name) { command is :decide(_, given) and name == given.loser }

  // A ballot is never ruled to have just one choice unless the chair says --only.
  claim before Count.rule(_, _, _, _, reading) {
    if reading is :ranked([_]) { command is :rule(_, _, _, given) and given.only }
  }

  folder = Store.new(command.folder().setting())
  match command {
    :open(_, files, options) => open_count(folder, files, options)
    :tell(_, person) => teller.work(folder, person.name)
    :status(_) => io.write_stdout(oversight.status(folder))
    :reassign(_, bundle) => io.write_stdout(oversight.reassign(folder, bundle))
    :decide(_, ruling) => io.write_stdout(oversight.decide(folder, ruling.loser))
    :undecide(_) => io.write_stdout(oversight.undecide(folder))
    :challenge(_, bundle, line, person) =>
      io.write_stdout(oversight.challenge(folder, bundle, line, person.name))
    :rule(_, bundle, line, Rule { reads: some(ranking), only, .. }) =>
      io.write_stdout(oversight.rule(folder, bundle, line, ranking, only))
    :rule(_, bundle, line, _) => io.write_stdout(oversight.let_stand(folder, bundle, line))
    :sheet(_) => print_sheet(folder)
  }
}

// Only -c, or --candidate, may be repeated. cli's own `reject_repeats` would let a flag through.
fn read_command() -> Command {
  var seen = Set<Text>()
  for word in Env.args() {
    // Until this, cli takes no word that begins with two dashes as a value or an operand.
    if word == "--" { break }
    option = if word == "-h" { "--help" } else { word.cut('=').0 }
    if option.starts_with("--") and option != "--candidate" and not seen.add(option) {
      fail cli.invalid("tellers", "{system.unquoted_line(option)} was given twice")
    }
  }

  cli.read<Command>("tellers")
}

// This is pub for the tests in scenes/.
pub fn main() -> u8 {
  command = read_command() catch e { return cli.report(e) }
  run(command) catch e {
    message: Text = match e {
      Problem(found) => found.message
      SetupError(mistake) => "{mistake}"
      io.Error(failure) => failure.unquoted()
    }

    return io.report(1, "tellers: {system.unquoted_line(message)}")
  }

  0
}
