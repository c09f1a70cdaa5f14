// Decides when to read the folder, and whether a read can be trusted. A change is only a sign that
// it's time to look: the whole folder is read each time, so there's no record that could go stale.
import file_watch { TreeWatch }
import logging
import tasks
import unix
import ./folder { File, Snapshot }

// A batch of changes is over when there has been none for this long.
const quiet_time = 100ms

// How long the system gets to tell of a change that was made while the folder was being read.
const notice_time = 10ms

// Changes that never pause put off a report for about this long, besides the time of a few reads.
const max_delay = 2s

// How often a quiet folder is compared with what was last reported. Linux doesn't tell of a write
// through a hard link or from another machine, or that the folder's name now leads somewhere else.
// This also retries a file that couldn't be read.
const recheck_time = 5s

// What stands in for the files when the domains didn't hold still for one whole read.
pub const kept_changing: List<File> = [File { name: ".", contents: :unreadable(:changed) }]

// Returns the folder's files as they were at one moment.
pub fn read_once(top: Path) -> List<File> { read_whole(top, Clock.monotonic() + max_delay).files }

// Calls `on_pass` with the folder's files now, and again after each batch of changes.
pub fn run<E>(top: Path, on_pass: fn([File]) fails E) {
  var due = Clock.monotonic() + max_delay
  while not tasks.is_canceled() {
    var reading = read_whole(top, due)
    on_pass(reading.files)
    if not reading.is_stale { reading.watch.wait_until_stale(top, reading.files) }
    due = Clock.monotonic() + max_delay
    reading.watch.wait_for_pause(due)
  }
}

// `watch` has run since before the read, and `is_stale` says whether it has told of any.
type Reading { files: List<File>, watch: FolderWatch, is_stale: Bool }

// A read that overlapped a change may mix old files with new, or miss one that was moved. So it's
// done again, until the report is due.
fn read_whole(top: Path, first_due: MonotonicTime) -> Reading {
  // It never gives up on domains that changed during just one try.
  claim if last FolderWatch.overlap_with returned :domains {
    FolderWatch.overlap_with.calls.count(call => call.result == :domains) >= 2
  }

  var due = first_due, have_domains_changed = false
  loop {
    invariant if have_domains_changed {
      FolderWatch.overlap_with.calls.count(call => call.result == :domains) >= 1
    }

    started = Clock.monotonic()

    // The watch starts before the read, so that no change can fall between the two. It's a new one
    // each time, so lost events and a folder that was replaced need no handling of their own.
    var watch = FolderWatch.start(top)
    snapshot = folder.read(top)
    overlap = watch.overlap_with(top, snapshot)
    is_last_try = match overlap {
      :nothing => true
      :other_files => Clock.monotonic() >= due

      // A slow try that ends after `due` says nothing of whether the changes lasted that long.
      :domains => have_domains_changed and started >= due
    }

    if is_last_try {
      return Reading {
        files: if overlap is :domains { kept_changing } else { snapshot.files },
        watch,
        is_stale: overlap is not :nothing,
      }
    }

    // This may be one save that has only just begun, so the time that the try took is given back.
    if overlap is :domains and not have_domains_changed {
      have_domains_changed = true
      due = Clock.monotonic() + max(due - started, quiet_time)
    }

    watch.wait_for_pause(due)
  }
}

// `tree` is none if the folder couldn't be watched. Then no change arrives, and only another read
// notices one.
type FolderWatch { tree: TreeWatch? }

fn FolderWatch.start(top: Path) -> FolderWatch {
  tree = file_watch.watch_tree(top, [".git"]) catch e {
    logging.warn("can't watch the folder, so only rereading finds changes", [("reason", "{e}")])
    return FolderWatch { tree: none }
  }

  FolderWatch { tree }
}

// What may have changed while `first` was being read. The second read is for the changes that Linux
// doesn't tell of.
fn FolderWatch.overlap_with(edit self, top: Path, first: Snapshot) -> Impact {
  second = folder.read(top)
  if second.files != first.files or second.file_times != first.file_times { return :domains }

  // A folder's time doesn't say what came or went, so it's used only if there's no watch to ask.
  if @tree is none and second.folder_times != first.folder_times { return :domains }
  @gather(notice_time, until: :domains)
}

// Waits until there's a change, or the folder turns out to differ from `reported`.
fn FolderWatch.wait_until_stale(edit self, top: Path, reported: [File]) {
  while not @sees_change_within(recheck_time) {
    if tasks.is_canceled() or folder.read(top).files != reported { return }
  }
}

// Waits until the batch of changes is over, or `due` has passed.
fn FolderWatch.wait_for_pause(edit self, due: MonotonicTime) {
  while Clock.monotonic() < due and @sees_change_within(quiet_time) {}
}

// Waits for a change, and returns false if the time runs out first.
fn FolderWatch.sees_change_within(edit self, time: Duration) -> Bool {
  @gather(time, until: :other_files) is not :nothing
}

// Returns the greatest impact of any change, once that reaches `until` or the time runs out.
fn FolderWatch.gather(edit self, time: Duration, until: Impact) -> Impact {
  edit tree = @tree else {
    _ = tasks.sleep(time)
    return :nothing
  }

  tasks.limit_waits(time, () => {
    var most = Impact.nothing
    while most.rank < until.rank and tree.next() is some(batch) {
      for change in batch {
        impact = Impact.of(change)
        if impact.rank > most.rank { most = impact }
      }
    }

    most
  }) catch e {
    // It may have missed any change, so this counts as one. The next pass starts another watch.
    logging.warn("the watch has ended", [("reason", "{e}")])
    @tree = none
    :domains
  }
}

// How much a change matters to a read. `domains` covers the folders too, since they may hold domain
// files, and the misnamed files.
table Impact  | rank: Int {
  nothing     | 0
  other_files | 1
  domains     | 2
}

fn Impact.of(change: unix.Change) -> Impact {
  if change.kind is :events_lost | :watch_ended { return :domains }
  if not folder.is_hidden(change.name) {
    if change.is_folder or folder.is_domain_file(change.name) { return :domains }

    // A misnamed file isn't read, so all that matters is whether it's there.
    comes_or_goes = change.kind is :created | :removed | :moved_away | :moved_here
    if comes_or_goes and folder.is_misnamed(change.name) { return :domains }
  }

  // Other files count only when they're closed. This program's own log may be one of them, and each
  // pass would then set off the next.
  if change.kind is :written { :nothing } else { :other_files }
}
