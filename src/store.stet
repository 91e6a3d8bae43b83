// The folder that a count's processes share.
//
//     count.json   the Count, which is replaced whole, by a rename, while the folder is locked
//     sealed/      a copy of each bundle, which never changes
import io
import json
import ./count { Count }
import ./election { Bundle }
import ./problem { Problem }

pub type Store { top: Path }

pub fn Store.new(top: Path) -> Store { Store { top } }

fn Store.count_file(self) -> Path { "{@top}/count.json" }
fn Store.sealed_file(self, name: Str) -> Path { "{@top}/sealed/{name}" }

// The kernel releases the lock however this process ends, so it's never left stale.
fn Store.lock(self) -> io.Lock { io.lock("{@top}/") }

// `contents` has the text of each of the election's bundles.
pub fn Store.create(self, new: Count, contents: [Text]) {
  io.make_folders(@top)
  _lock = @lock()
  if io.exists(@count_file()) {
    fail Problem { message: "{@top.display()} already has a count" }
  }

  io.make_folders("{@top}/sealed")
  for at, bundle in new.election.bundles { io.save(@sealed_file(bundle.name), contents[at]) }
  @save(new)  // This comes last, so that a crash leaves no count that lacks a bundle.
}

pub fn Store.load(self) -> Count {
  saved = io.read(@count_file()) catch io.Error { reason: :missing, .. } {
    fail Problem { message: "{@top.display()} has no count in it" }
  }

  json.decode_saved<Count>(saved) catch e {
    fail Problem { message: "{@count_file().display()} is damaged: {e}" }
  }
}

// Changes the count while other processes wait. If `change` fails, nothing is saved.
pub fn Store.update<R: Owned, E>(self, change: fn(edit Count) -> R fails E) -> R {
  _lock = @lock()
  was = @load()
  var now = copy was
  outcome = change(edit now)
  if now != was { @save(now) }
  outcome
}

pub fn Store.read_bundle(self, bundle: Bundle) -> Text {
  claim if succeeds { election.fingerprint(result) == bundle.sha256 }

  file = @sealed_file(bundle.name)
  text = io.read_text(file)
  if election.fingerprint(text) != bundle.sha256 {
    fail Problem { message: "{file.display()} has changed since it was sealed" }
  }

  text
}

fn Store.save(self, state: Count) { io.save(@count_file(), json.encode(state)) }
