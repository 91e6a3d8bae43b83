// Lets a process sleep until something happens in a count's folder.
import file_watch
import tasks
import unix { Change }

// The kernel reports that a dying teller's file has closed just before it releases their lock, so
// whoever looks at once may still find it held. They look again after this long.
const longest_wait = 2s

pub unique type Changes { folder: Path, count_file: Text, watch: file_watch.TreeWatch }

// Call this before reading the count, or a change in between would be missed.
pub fn Changes.watch(folder: Path, count_file: Str) -> Changes {
  Changes { folder, count_file, watch: file_watch.watch_tree(folder, []) }
}

// Returns once the count may have been saved or removed, or a teller may have gone.
pub fn Changes.wait(edit self) {
  batch = tasks.limit_waits(longest_wait, () => @next_news())
  if batch.any(change => change.kind is :watch_ended) {
    @watch = file_watch.watch_tree(@folder, [])
  }
}

// It's empty if the time runs out.
fn Changes.next_news(edit self) -> List<Change> {
  while @watch.next() is some(batch) {
    if batch.any(change => @is_news(change)) { return batch }
  }

  []
}

fn Changes.is_news(self, change: Change) -> Bool {
  match change.kind {
    :created | :written => false
    // Whoever woke for another file would find a count that's halfway through being removed.
    :removed => change.name == @count_file.bytes
    else => true
  }
}
