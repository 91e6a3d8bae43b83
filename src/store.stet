// The folder that a count's processes share.
//
//     count.json   the Count, which is replaced whole, by a rename, while the folder is locked
//     claims.lock  an empty file. A teller locks byte N of it for as long as they have ticket N
//     sealed/      a copy of each bundle, which never changes
import io
import json
import system { Disk }
import ./changes { Changes }
import ./count { Count, Ticket }
import ./election { Bundle, Election }
import ./problem { Problem }

pub type Store { top: Path }

pub fn Store.new(top: Path) -> Store { Store { top } }

fn Store.count_file(self) -> Path { "{@top}/count.json" }
fn Store.claims_file(self) -> Path { "{@top}/claims.lock" }
fn Store.sealed_file(self, name: Str) -> Path { "{@top}/sealed/{name}" }

// The kernel releases the lock however this process ends, so it's never left stale.
fn Store.lock(self) -> io.Lock { io.lock("{@top}/") }

// `contents` has the text of each of the election's bundles.
pub fn Store.create(self, new: Count, contents: [Text]) {
  // It only writes a file that it found to be missing, or to have the same bytes already.
  claim before io.save(file, written, _) { loses_nothing(file, written) }
  claim never uses files except [files.read, io.lock, io.make_folders, io.save]

  io.make_folders(@top)
  _lock = @lock()
  if io.exists(@count_file()) {
    fail Problem { message: "{@top.display()} already has a count" }
  }

  bundles = new.election.bundles
  for at, bundle in bundles {
    invariant every done in 0..at {
      loses_nothing(@sealed_file(bundles[done].name), contents[done].bytes)
    }

    check_not_in_the_way(@sealed_file(bundle.name), contents[at])
  }

  check_not_in_the_way(@claims_file(), "")

  io.make_folders("{@top}/sealed")
  for at, bundle in bundles { io.save(@sealed_file(bundle.name), contents[at]) }
  io.save(@claims_file(), "")
  @save(new)  // This comes last, so that a crash leaves no count that lacks a bundle.
}

spec fn loses_nothing(file: Path, written: [u8]) -> Bool {
  io.exists(file) returned false
    or io.read(file) failed io.Error { reason: :missing, .. }
    or any io.read(path, _) returned had { path == file and had == written }
}

// A file that has the same text may be replaced, so that an `open` that crashed can be run again.
fn check_not_in_the_way(file: Path, text: Str) {
  had = io.read(file) catch io.Error { reason: :missing, .. } { return }
  if had != text.bytes {
    fail Problem { message: "{file.display()} is in the way, so no count was opened" }
  }
}

pub fn Store.load(self) -> Count {
  saved = io.read(@count_file()) catch io.Error { reason: :missing | :not_folder, .. } {
    fail Problem { message: "{@top.display()} has no count in it" }
  }

  json.decode_saved<Count>(saved) catch e {
    fail Problem { message: "{@count_file().display()} is damaged: {e}" }
  }
}

pub fn Store.watch(self) -> Changes { Changes.watch(@top) }

// Changes the count while other processes wait. If `change` fails, nothing is saved.
pub fn Store.update<R: Owned, E>(self, change: fn(edit Count) -> R fails E) -> R {
  _lock = @lock()
  was = @load()
  var now = copy was
  outcome = change(edit now)
  if now != was { @save(now) }
  outcome
}

// A ticket, and the count as it was when that was issued. While a Hold is alive, other processes
// can see that its teller is still there. The kernel ends that when it's dropped, or the process
// dies.
pub type Hold { pub readonly ticket: Ticket, pub readonly state: Count, lock: io.File }

// `idle` has the count, which has no bundle for this teller.
pub type Offer = claimed(Hold) | idle(Count)

pub const different_count = Problem {
  message: "the folder now holds a different count, so nothing was posted",
}

// Takes back the bundles of any tellers who have gone, and then lets `choose` claim one. It does
// neither unless the count is the one that the teller joined.
pub fn Store.claim_bundle(self, joined: Election, choose: fn(edit Count) -> Ticket?) -> Offer {
  // A claim is only taken back here if the kernel says that its lock is free, and is recorded as
  // left.
  claim before Count.release(_, lost, why) {
    why is :left and Disk.is_locked(at: lost.number) returned :unlocked
  } except [choose]

  _lock = @lock()
  was = @load()
  if was.election != joined { fail different_count }
  var state = copy was
  for abandoned in @abandoned_tickets(was) {
    invariant state.continues(was)

    spec earlier = state
    _ = state.release(abandoned, :left)
    proof count.continues_across(was, earlier, state)
  }

  spec cleared = state
  chosen = choose(edit state)
  proof count.continues_across(was, cleared, state)
  if state != was { @save(state) }
  ticket = chosen else return :idle(state)

  // The folder is still locked, so nobody can see the ticket before its byte is locked too.
  lock = io.open_to_write(@claims_file(), create: false)
  if Disk.lock(lock.handle, ticket.number, 1, :exclusive) is :failed(reason) {
    fail lock.error(reason)
  }

  :claimed(Hold { ticket, state, lock })
}

// Returns the count, and those of its tickets whose tellers have gone. It only has to read the
// folder.
pub fn Store.inspect(self) -> (Count, List<Ticket>) {
  _lock = io.lock("{@top}/", shared: true)
  state = @load()
  abandoned = @abandoned_tickets(state)
  (state, abandoned)
}

// The folder has to be locked, or a teller who has just posted would seem to have gone.
fn Store.abandoned_tickets(self, state: Count) -> List<Ticket> {
  claims = io.open(@claims_file())
  var abandoned = List<Ticket>()
  for slot in state.slots {
    :claimed(ticket) = slot else continue
    match Disk.is_locked(claims.handle, ticket.number, 1) {
      :locked => {}
      :unlocked => abandoned.push(ticket)
      :failed(reason) => fail claims.error(reason)
    }
  }

  abandoned
}

pub fn Store.read_bundle(self, bundle: Bundle) -> Text {
  claim if succeeds { election.fingerprint(result) == bundle.sha256 }

  file = @sealed_file(bundle.name)

  // Reading a named pipe would wait for a writer.
  if io.stat(file) is some(found) and found.kind is not :file | :folder {
    fail io.error(file, :not_file)
  }

  contents = io.read(file)
  if election.fingerprint(contents) != bundle.sha256 {
    fail Problem { message: "{file.display()} has changed since it was sealed" }
  }

  contents.into_text() else fail io.error(file, :not_utf8)
}

fn Store.save(self, state: Count) {
  claim if succeeds {
    any io.save(file, written, durable) returned _ {
      file == @count_file() and written == json.encode(state).bytes and durable
    }
  }

  io.save(@count_file(), json.encode(state))
}
