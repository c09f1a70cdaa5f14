// Decides when to read the folder again. A change is only a sign that it's time to look: the whole
// folder is read each time, so there's no record of it that could go stale.
import file_watch { TreeWatch }
import tasks
import unix
import ./folder { File }

// A batch of changes is over when there has been none for this long.
const quiet_time = 100ms

// How long the system gets to tell of a change that was made while the folder was being read.
const notice_time = 10ms

// Changes that never pause put off a report for about this long, and no longer.
const max_delay = 2s

// Calls `on_pass` with the folder's files now, and again after each batch of changes.
pub fn run<E>(top: Path, on_pass: fn([File]) fails E) {
  var due = Clock.monotonic() + max_delay
  while not tasks.is_canceled() {
    // The watch starts before the read, so that no change can fall between the two. It's a new one
    // each time, so lost events and a folder that was replaced need no handling of their own.
    var changes = Changes.watch(top)
    files = folder.read(top)

    // A read that overlapped a change may mix old files with new, so it's done again.
    if Clock.monotonic() >= due or not changes.arrive_within(notice_time) {
      on_pass(files)
      _ = changes.arrive_within(forever)
      due = Clock.monotonic() + max_delay
    }

    while Clock.monotonic() < due and changes.arrive_within(quiet_time) {}
  }
}

type Changes { tree: TreeWatch }

fn Changes.watch(top: Path) -> Changes { Changes { tree: file_watch.watch_tree(top, [".git"]) } }

// Waits for a change, and returns false if the time runs out first.
fn Changes.arrive_within(edit self, time: Duration) -> Bool {
  tasks.limit_waits(time, () => {
    while @tree.next() is some(batch) {
      if batch.any(change => calls_for_a_pass(change)) { return true }
    }

    false
  })
}

// Other files count only when they're closed. This program's own log may be one of them, and each
// pass would then set off the next.
fn calls_for_a_pass(change: unix.Change) -> Bool {
  change.kind is not :written or folder.is_domain_file(change.name)
}
