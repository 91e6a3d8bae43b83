// The folder that a count's processes share.
//
//     count.json   the Count, which is replaced whole, by a rename, while the folder is locked
//     claims.lock  an empty file. A teller locks byte N of it for as long as they have ticket N
//     sealed/      a copy of each bundle, which never changes
import io
import json
import system { Disk, Setting }
import ./changes { Changes }
import ./count { Count, Ticket }
import ./election { Bundle, Election }
import ./problem { Problem }

pub type Store { top: Path }

pub fn Store.new(top: Setting) -> Store { Store { top: "{without_final_dots(top)}" } }

// Turns chair/. into chair. In a Path, /./ has a meaning of its own, and can't come last.
fn without_final_dots(folder: Setting) -> Setting {
  if not folder.ends_with("/.") { return folder }
  parts = folder.split_settings("/")
  last = parts.find_last_where(part => part != "." and part != "") else return "{parts[0]}/"
  var kept = parts[0]
  for part in parts[1..last + 1] { kept = "{kept}/{part}" }
  kept
}

const count_file = "count.json"
const claims_file = "claims.lock"
const sealed_folder = "sealed"

fn sealed_file(bundle: Bundle) -> Text { "{sealed_folder}/{bundle.name}" }

// The path of one of the count's files, for reading it without the lock. Unlike Path.inside, this
// refuses a forged bundle name that has a slash, and a link that leads out of sealed/.
fn Store.path_of(self, file: Str) -> Path {
  (folder, some(name)) = file.cut('/') else return "{@top}/{file}"
  "{@top}/{folder}/{name}"
}

// Files are only written through the folder that was locked, since its path may lead to another by
// then. The kernel releases the lock however this process ends, so it's never left stale.
type Locked { folder: io.Folder, lock: io.Lock }

fn Store.lock(self) -> Locked {
  folder = io.Folder.open_to_edit("{@top}/")
  lock = folder.lock()
  Locked { folder, lock }
}

// `contents` has the text of each of the election's bundles.
pub fn Store.create(self, new: Count, contents: [Text]) {
  // It only writes a file that it found to be missing, or to have the same bytes already.
  claim before io.Folder.save(_, file, written, _, _) { loses_nothing(file, written) }
  claim never uses files except [
    files.read,
    io.Folder.open_to_edit,
    io.Folder.lock,
    io.make_folders,
    io.Folder.make_folders,
    io.Folder.save,
  ]

  io.make_folders(@top)
  locked = @lock()
  if locked.folder.exists(count_file) {
    fail Problem { message: "{@top.display()} already has a count" }
  }

  bundles = new.election.bundles
  for at, bundle in bundles {
    invariant every done in 0..at {
      loses_nothing(sealed_file(bundles[done]), contents[done].bytes)
    }

    locked.check_not_in_the_way(sealed_file(bundle), contents[at])
  }

  locked.check_not_in_the_way(claims_file, "")

  locked.folder.make_folders(sealed_folder)
  for at, bundle in bundles { locked.folder.save(sealed_file(bundle), contents[at]) }
  locked.folder.save(claims_file, "")
  locked.save(new)  // This comes last, so that a crash leaves no count that lacks a bundle.
}

spec fn loses_nothing(file: Str, written: [u8]) -> Bool {
  io.Folder.exists(path: file) returned false
    or io.Folder.read(path: file) failed io.Error { reason: :missing, .. }
    or any io.Folder.read(_, path, _) returned had { path == file and had == written }
}

// A file that has the same text may be replaced, so that an `open` that crashed can be run again.
fn Locked.check_not_in_the_way(self, file: Str, text: Str) {
  had = @folder.read(file) catch io.Error { reason: :missing, .. } { return }
  if had != text.bytes {
    fail Problem { message: "{@folder.name_of(file)} is in the way, so no count was opened" }
  }
}

// This takes no lock, so the count may have changed by the time it returns.
pub fn Store.load(self) -> Count { @load_by(() => io.read(@path_of(count_file))) }

fn Store.load_locked(self, locked: Locked) -> Count {
  @load_by(() => locked.folder.read(count_file))
}

fn Store.load_by(self, read_file: fn() -> List<u8> fails io.Error) -> Count {
  saved = read_file() catch io.Error { reason: :missing | :not_folder, .. } {
    fail Problem { message: "{@top.display()} has no count in it" }
  }

  json.decode_saved<Count>(saved) catch e {
    fail Problem { message: "{@top.display()}/{count_file} is damaged: {e}" }
  }
}

pub fn Store.watch(self) -> Changes { Changes.watch(@top, count_file) }

// Changes the count while other processes wait. If `change` fails, nothing is saved.
pub fn Store.update<R: Owned, E>(self, change: fn(edit Count) -> R fails E) -> R {
  locked = @lock()
  was = @load_locked(locked)
  var now = copy was
  outcome = change(edit now)
  if now != was { locked.save(now) }
  outcome
}

// A ticket, and the count as it was when that was issued. While a Hold is alive, other processes
// can see that its teller is still there. The kernel ends that when it's dropped, or the process
// dies.
pub type Hold { pub readonly ticket: Ticket, pub readonly state: Count, lock: io.File }

// Whether the tally of this claim is out of date, as the count has gone back since it was made, or
// its bundle has had a challenge or a ruling.
pub fn Hold.is_out_of_date(self, now: Count) -> Bool {
  now.attempt_number() != @ticket.attempt
    or now.minutes_on(@ticket.bundle) != @state.minutes_on(@ticket.bundle)
}

// Fails unless this claim was made in `now`. A restored copy has the same election, and may have
// issued just the same ticket. But a ruling voids a claim, so if the ticket is still good under
// other rulings, it's the copy's.
pub fn Hold.check_belongs_to(self, now: Count) {
  check_same_count(now, @state.election)
  if now.holds(@ticket) and (now.dropped != @state.dropped or @is_out_of_date(now)) {
    fail different_count
  }
}

// At any time, someone may put another count in the place of the one that a teller joined. It takes
// three checks to cover that:
// - Store.claim_bundle's keeps the teller from claiming a bundle in it.
// - Hold.check_belongs_to's keeps their answer out of it. The folder isn't locked while they're at
//   the prompt, and the other count may have just the same ticket.
// - teller.work's gives the real reason when a step that takes no lock, such as reading a bundle,
//   fails because of it.
pub fn check_same_count(now: Count, joined: Election) {
  if now.election != joined { fail different_count }
}

const different_count = Problem {
  message: "the folder now holds a different count, so nothing was posted",
}

// `idle` has the count, which has no bundle for this teller.
pub type Offer = claimed(Hold) | idle(Count)

// Takes back the bundles of any tellers who have gone, and then lets `choose` claim one. It does
// neither unless the count is the one that the teller joined.
pub fn Store.claim_bundle(self, joined: Election, choose: fn(edit Count) -> Ticket?) -> Offer {
  // A claim is only taken back here if the kernel says that its lock is free, and is recorded as
  // left.
  claim before Count.release(_, lost, why) {
    why is :left and Disk.is_locked(at: lost.number) returned :unlocked
  } except [choose]

  locked = @lock()
  was = @load_locked(locked)
  check_same_count(was, joined)

  // Each change below continues the last, so what's saved continues what was read. The prover can
  // do without the steps that say so, but they show a reader why.
  var state = copy was
  for abandoned in locked.abandoned_tickets(was) {
    invariant state.continues(was)

    spec earlier = state
    _ = state.release(abandoned, :left)
    proof count.continues_across(was, earlier, state)
  }

  spec cleared = state
  chosen = choose(edit state)
  proof count.continues_across(was, cleared, state)
  if state != was { locked.save(state) }
  ticket = chosen else return :idle(state)

  // The folder is still locked, so nobody can see the ticket before its byte is locked too.
  lock = locked.folder.open_to_write(claims_file, create: false)
  if Disk.lock(lock.handle, ticket.number, 1, :exclusive) is :failed(reason) {
    fail lock.error(reason)
  }

  :claimed(Hold { ticket, state, lock })
}

// Returns the count, and those of its tickets whose tellers have gone. It only has to read the
// folder.
pub fn Store.inspect(self) -> (Count, List<Ticket>) {
  folder = io.Folder.open_to_read("{@top}/")
  lock = folder.lock(shared: true)
  locked = Locked { folder, lock }
  state = @load_locked(locked)
  abandoned = locked.abandoned_tickets(state)
  (state, abandoned)
}

// The folder has to be locked, or a teller who has just posted would seem to have gone.
fn Locked.abandoned_tickets(self, state: Count) -> List<Ticket> {
  claims = @folder.open(claims_file)
  var abandoned = List<Ticket>()
  for slot in state.slots {
    :claimed(ticket) = slot else continue
    match Disk.is_locked(claims.handle, ticket.number, 1) {
      :locked => {}
      :unlocked => abandoned.push(ticket)
      :failed(reason) => fail claims.error(reason)
    }
  }

  abandoned
}

pub fn Store.read_bundle(self, bundle: Bundle) -> Text {
  claim if succeeds { election.fingerprint(result) == bundle.sha256 }

  file = @path_of(sealed_file(bundle))

  // Reading a named pipe would wait for a writer.
  if io.stat(file) is some(found) and found.kind is not :file | :folder {
    fail io.error(file, :not_file)
  }

  contents = io.read(file)
  if election.fingerprint(contents) != bundle.sha256 {
    fail Problem { message: "{file.display()} has changed since it was sealed" }
  }

  contents.into_text() else fail io.error(file, :not_utf8)
}

fn Locked.save(self, state: Count) {
  claim if succeeds {
    any io.Folder.save(_, file, written, _, durable) returned _ {
      file == count_file and written == json.encode(state).bytes and durable
    }
  }

  @folder.save(count_file, json.encode(state))
}
