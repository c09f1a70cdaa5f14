// Decides when to read the folder, and whether a read can be trusted. A change is only a sign that
// it's time to look: the whole folder is read each time, so there's no record that could go stale.
import file_watch { TreeWatch }
import logging
import tasks
import unix
import ./file_names
import ./folder { File, Snapshot }

// A batch of changes is over when there has been none for this long.
const quiet_time = 100ms

// How long the system gets to tell of a change that was made while the folder was being read.
const notice_time = 10ms

// Changes that never pause put off a report for about this long, besides the time of a few reads.
const max_delay = 2s

// How often a quiet folder is compared with what was last reported. Linux doesn't tell of a write
// through a hard link or from another machine, or that the folder's name now leads somewhere else.
// This also retries a file that couldn't be read.
const recheck_time = 5s

// What stands in for the files when the domains didn't hold still for one whole read.
pub const kept_changing: List<File> = [File { name: ".", contents: :unreadable(:changed) }]

// Returns the folder's files as they were at one moment.
pub fn read_once(top: Path) -> List<File> { read_whole(top, Clock.monotonic() + max_delay).files }

// Calls `on_pass` with the folder's files now, and again after each batch of changes.
pub fn run<E>(top: Path, on_pass: fn([File]) fails E) {
  var due = Clock.monotonic() + max_delay
  while not tasks.is_canceled() {
    var attempt = read_whole(top, due)
    on_pass(attempt.files)
    if attempt.overlap is :nothing { attempt.watch.wait_until_stale(top, attempt.files) }
    due = Clock.monotonic() + max_delay
    attempt.wait_for_pause(due)
  }
}

// A read that overlapped a change to the domains may mix old files with new, or miss one that was
// moved, so it's done again. This gives up only when the domains change in a later try too, and
// that one began after the extended deadline. It isn't enough for a try to end after it, since a
// slow one says nothing of how long the changes lasted.
fn read_whole(top: Path, due: MonotonicTime) -> Attempt {
  // It never gives up on domains that changed during just one try.
  claim if last FolderWatch.overlap_with returned :domains {
    FolderWatch.overlap_with.calls.count(call => call.result == :domains) >= 2
  }

  first = read_past_other_files(top, due)
  if first.overlap is not :domains { return first }

  deadline = extend_for_save(due, first.started, Clock.monotonic())
  first.wait_for_pause(deadline)
  loop {
    later = read_past_other_files(top, deadline)
    if later.overlap is not :domains or later.started >= deadline { return later }
    later.wait_for_pause(deadline)
  }
}

// The first change to the domains may be one save that has only just begun, so the time of the try
// that it spoiled isn't counted. If other files have used up the time, the save still gets one
// pause in which to end. Otherwise the next try would begin at once, and see the same save again.
fn extend_for_save(
  due: MonotonicTime,
  started: MonotonicTime,
  ended: MonotonicTime,
) -> MonotonicTime {
  time_left = due - started
  ended + max(time_left, quiet_time)
}

// A change to another file may be the start of a batch that goes on to the domains, so a try that
// overlaps one is done again. But what it read is sound, so once `due` has passed it's used.
fn read_past_other_files(top: Path, due: MonotonicTime) -> Attempt {
  loop {
    attempt = Attempt.make(top)
    if attempt.overlap is not :other_files or Clock.monotonic() >= due { return attempt }
    attempt.wait_for_pause(due)
  }
}

// One try at reading the folder. `overlap` is what changed meanwhile, and `watch` is still running.
type Attempt { started: MonotonicTime, files: List<File>, overlap: Impact, watch: FolderWatch }

fn Attempt.make(top: Path) -> Attempt {
  started = Clock.monotonic()

  // The watch starts before the read, so that no change can fall between the two. It's a new one
  // each time, so lost events and a folder that was replaced need no handling of their own.
  var watch = FolderWatch.start(top)
  snapshot = folder.read(top)
  overlap = watch.overlap_with(top, snapshot)
  files = if overlap is :domains { kept_changing } else { snapshot.files }
  Attempt { started, files, overlap, watch }
}

// Waits until the batch of changes is over, or `due` has passed. This takes the attempt, so that
// its watch and its files are freed before the next one begins.
fn Attempt.wait_for_pause(take self, due: MonotonicTime) {
  while Clock.monotonic() < due and @watch.sees_change_within(quiet_time) {}
}

// `tree` is none if the folder couldn't be watched. Then no change arrives, and only another read
// notices one.
type FolderWatch { tree: TreeWatch? }

fn FolderWatch.start(top: Path) -> FolderWatch {
  tree = file_watch.watch_tree(top, [".git"]) catch e {
    logging.warn("can't watch the folder, so only rereading finds changes", [("reason", "{e}")])
    return FolderWatch { tree: none }
  }

  FolderWatch { tree }
}

// What may have changed while `first` was being read. The second read is for the changes that Linux
// doesn't tell of.
fn FolderWatch.overlap_with(edit self, top: Path, first: Snapshot) -> Impact {
  second = folder.read(top)
  if second.files != first.files or second.file_times != first.file_times { return :domains }

  // A folder's time doesn't say what came or went, so it's used only if there's no watch to ask.
  if @tree is none and second.folder_times != first.folder_times { return :domains }
  @gather(notice_time, until: :domains)
}

// Waits until there's a change, or the folder turns out to differ from `reported`.
fn FolderWatch.wait_until_stale(edit self, top: Path, reported: [File]) {
  while not @sees_change_within(recheck_time) {
    if tasks.is_canceled() or folder.read(top).files != reported { return }
  }
}

// Waits for a change, and returns false if the time runs out first.
fn FolderWatch.sees_change_within(edit self, time: Duration) -> Bool {
  @gather(time, until: :other_files) is not :nothing
}

// Returns the greatest impact of any change, once that reaches `until` or the time runs out.
fn FolderWatch.gather(edit self, time: Duration, until: Impact) -> Impact {
  edit tree = @tree else {
    _ = tasks.sleep(time)
    return :nothing
  }

  tasks.limit_waits(time, () => {
    var most = Impact.nothing
    while most.rank < until.rank and tree.next() is some(batch) {
      for change in batch {
        impact = Impact.of(change)
        if impact.rank > most.rank { most = impact }
      }
    }

    most
  }) catch e {
    // It may have missed any change, so this counts as one. The next pass starts another watch.
    logging.warn("the watch has ended", [("reason", "{e}")])
    @tree = none
    :domains
  }
}

// How much a change matters to a read. `domains` covers the folders too, since they may hold domain
// files, and the misnamed files.
table Impact  | rank: Int {
  nothing     | 0
  other_files | 1
  domains     | 2
}

fn Impact.of(change: unix.Change) -> Impact {
  if change.kind is :events_lost | :watch_ended { return :domains }
  if not file_names.is_hidden(change.name) {
    if change.is_folder or file_names.is_domain_file(change.name) { return :domains }

    // A misnamed file isn't read, so all that matters is whether it's there.
    comes_or_goes = change.kind is :created | :removed | :moved_away | :moved_here
    if comes_or_goes and file_names.is_misnamed(change.name) { return :domains }
  }

  // Other files count only when they're closed. This program's own log may be one of them, and each
  // pass would then set off the next.
  if change.kind is :written { :nothing } else { :other_files }
}
