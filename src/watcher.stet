// Decides when to read the folder again. A change is only a sign that it's time to look: the whole
// folder is read each time, so there's no record of it that could go stale.
import file_watch { TreeWatch }
import logging
import tasks
import unix
import ./folder { File }

// A batch of changes is over when there has been none for this long.
const quiet_time = 100ms

// How long the system gets to tell of a change that was made while the folder was being read.
const notice_time = 10ms

// Changes that never pause put off a report for about this long, and no longer.
const max_delay = 2s

// How often a quiet folder is compared with what was last reported. Linux doesn't tell of a write
// through a hard link or from another machine, or that the folder's name now leads somewhere else.
// This also retries a file that couldn't be read.
const recheck_time = 5s

// Calls `on_pass` with the folder's files now, and again after each batch of changes.
pub fn run<E>(top: Path, on_pass: fn([File]) fails E) {
  var due = Clock.monotonic() + max_delay
  while not tasks.is_canceled() {
    // The watch starts before the read, so that no change can fall between the two. It's a new one
    // each time, so lost events and a folder that was replaced need no handling of their own.
    var changes = Changes.watch(top)
    files = folder.read(top)

    // A read that overlapped a change may mix old files with new, so it's done again.
    if Clock.monotonic() >= due or not changes.arrive_within(notice_time) {
      on_pass(files)
      changes.wait_until_stale(top, files)
      due = Clock.monotonic() + max_delay
    }

    while Clock.monotonic() < due and changes.arrive_within(quiet_time) {}
  }
}

// `tree` is none if the folder couldn't be watched. Then no change arrives, and only the rechecks
// notice one.
type Changes { tree: TreeWatch? }

fn Changes.watch(top: Path) -> Changes {
  tree = file_watch.watch_tree(top, [".git"]) catch e {
    logging.warn("can't watch the folder, so it's read every {recheck_time}", [("reason", "{e}")])
    return Changes { tree: none }
  }

  Changes { tree }
}

// Waits until there's a change, or the folder turns out to differ from `reported`.
fn Changes.wait_until_stale(edit self, top: Path, reported: [File]) {
  while not @arrive_within(recheck_time) {
    if tasks.is_canceled() or folder.read(top) != reported { return }
  }
}

// Waits for a change, and returns false if the time runs out first.
fn Changes.arrive_within(edit self, time: Duration) -> Bool {
  edit tree = @tree else {
    _ = tasks.sleep(time)
    return false
  }

  tasks.limit_waits(time, () => {
    while tree.next() is some(batch) {
      if batch.any(change => calls_for_a_pass(change)) { return true }
    }

    false
  }) catch e {
    // It may have missed a change, so this counts as one. The next pass starts another watch.
    logging.warn("the watch has ended", [("reason", "{e}")])
    @tree = none
    true
  }
}

// Other files count only when they're closed. This program's own log may be one of them, and each
// pass would then set off the next.
fn calls_for_a_pass(change: unix.Change) -> Bool {
  change.kind is not :written or folder.is_domain_file(change.name)
}
