// The folder that a count's processes share.
//
//     count.json   the Count, which is replaced whole, by a rename, while the folder is locked
//     sealed/      a copy of each bundle, which never changes
import io
import json
import ./count { Count }
import ./problem { Problem }

pub type Store { top: Path }

pub fn Store.new(top: Path) -> Store { Store { top } }

fn Store.count_file(self) -> Path { "{@top}/count.json" }
fn Store.sealed_file(self, name: Str) -> Path { "{@top}/sealed/{name}" }

// The kernel releases the lock however this process ends, so it's never left stale.
fn Store.lock(self) -> io.Lock { io.lock("{@top}/") }

// `contents` has the text of each of the election's bundles.
pub fn Store.create(self, new: Count, contents: [Text]) {
  io.make_folders(@top)
  _lock = @lock()
  if io.exists(@count_file()) {
    fail Problem { message: "{@top.display()} already has a count" }
  }

  io.make_folders("{@top}/sealed")
  for at, bundle in new.election.bundles { io.save(@sealed_file(bundle.name), contents[at]) }
  @save(new)  // This comes last, so that a crash leaves no count that lacks a bundle.
}

pub fn Store.load(self) -> Count {
  saved = io.read(@count_file()) catch io.Error { reason: :missing, .. } {
    fail Problem { message: "{@top.display()} has no count in it" }
  }

  json.decode_saved<Count>(saved) catch e {
    fail Problem { message: "{@count_file().display()} is damaged: {e}" }
  }
}

fn Store.save(self, state: Count) { io.save(@count_file(), json.encode(state)) }
