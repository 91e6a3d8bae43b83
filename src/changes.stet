// Lets a process sleep until something happens in a count's folder.
import file_watch
import tasks

// The kernel reports that a dying teller's file has closed just before it releases their lock, so
// whoever looks at once may still find it held. They look again after this long.
const longest_wait = 2s

pub unique type Changes { watch: file_watch.TreeWatch }

// Call this before reading the count, or a change in between would be missed.
pub fn Changes.watch(folder: Path) -> Changes {
  Changes { watch: file_watch.watch_tree(folder, []) }
}

// Returns once the count may have been saved, or a teller may have gone.
pub fn Changes.wait(edit self) {
  tasks.limit_waits(longest_wait, () => {
    while @watch.next() is some(batch) {
      if batch.any(change => change.kind is not :created | :written) { return }
    }
  })
}
