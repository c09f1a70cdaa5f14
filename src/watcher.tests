import file_details
import io
import system { Disks, FakeDisk }
import unix { FakeWatch }
import ./report

fn impact_of(kind: unix.ChangeKind, name: Str, is_folder: Bool = false) -> Impact {
  Impact.of(unix.Change { id: 1, kind, name: name.bytes, is_folder })
}

test "a subfolder that moves may take domain files with it, unless it's hidden" {
  expect impact_of(:moved_away, "operators", is_folder: true) == :domains
  expect impact_of(:moved_away, ".cache", is_folder: true) == :other_files
}

test "a misnamed file counts with the domains when it comes or goes, but not when it's written" {
  expect impact_of(each(:created, :removed, :moved_away, :moved_here), "a/b.DOMAIN") == :domains
  expect impact_of(:created, ".b.DOMAIN") == :other_files
  expect impact_of(:closed_after_write, "b.DOMAIN") == :other_files
  expect impact_of(:written, "b.DOMAIN") == :nothing
}

test "when the watch may have missed a change, the domains count as changed" {
  expect impact_of(each(:events_lost, :watch_ended), "") == :domains
}

test "a save gets the time that was left when its try began, and one pause at least" {
  started = Clock.monotonic()
  ended = started + 5s
  expect extend_for_save(started + 2s, started, ended) == ended + 2s
  expect extend_for_save(started + each(-1s, 0s, 99ms), started, ended) == ended + 100ms
}

fn check_once() -> Text { report.validate(read_once("net")).text() }

const gave_up = ".: kept changing while it was read, so it isn't checked\nnot clean: 1 error\n"

// The moments of a read of the folder at which a test can step in.
type Step = before_list(system.At) | after_list | before_read(system.At)

port Meddler {
  meddle(step: Step) within forever -> done
}

// Wraps the disk, and gives the meddler a turn at each step.
type MeddledDisk {}

MeddledDisk is Fs {
  fn list(self, at: system.At) -> Fs.list {
    give_turn(:before_list(at))
    names = Fs.list(at)
    give_turn(:after_list)
    names
  }

  fn read(self, at: system.At, max_bytes: Int) -> Fs.read {
    give_turn(:before_read(at))
    Fs.read(at, max_bytes)
  }

  forward begin, write, list_with_stat, stat_path, prefetch, mkdir, mkdir_above, rename, remove
}

fn give_turn(step: Step) { expect Meddler.meddle(step) is :done }

fn as_operator(change: fn() fails io.Error) {
  change() catch e { panic("the operator's change failed: {e}") }
}

// An operator who keeps the file `name` out of every listing. Just before its subfolder is listed,
// they save notes.txt, and then move the file to the other subfolder.
type Dodger { name: Text }

Dodger is Meddler {
  fn meddle(self, step: Step) -> Meddler.meddle {
    if step is :before_list(at) and Fs.list(at) is :ok(names) and names.has(@name) {
      as_operator(() => dodge(@name))
    }

    :done
  }
}

fn dodge(name: Str) {
  net = io.Folder.open_to_edit("net")
  (source, target) = if net.exists("a/{name}") { ("a", "b") } else { ("b", "a") }
  io.open_to_write("net/notes.txt").close()
  net.rename("{source}/{name}", "{target}/{name}", durable: false)
}

// Tells of the changes in order, but one at a time and a millisecond apart.
type SlowWatch { untold: List<unix.Change> = [] }

SlowWatch is Watch {
  fn open(edit self) -> Watch.open {
    @untold.clear()
    Watch.open()
  }

  fn read(edit self, watcher: unix.Watcher) -> Watch.read {
    if tasks.sleep(1ms) is not :woke { return :timed_out }
    if @untold.is_empty() {
      match Watch.read(watcher) {
        :ok(changes) => @untold = changes
        other => return other
      }
    }

    :ok([@untold.remove(0)])
  }

  forward add, add_tree, remove, close
}

// The two reads agree, so only the watch can show that they're wrong.
test "a faulty file that dodges both reads isn't missed, though word of another file comes first"
    with Fs, Disk, FileInfo, FileControl, Disks = FakeDisk.new(), Watch = FakeWatch.new() {
  name = each("west.domain", "west.DOMAIN", "west.domain.txt", "west.domain ")
  Fs.files["net/a/{name}"] = copy "domain west level 8".bytes
  Fs.folders["net/b"] = true
  with Meddler = Dodger { name }, Fs = MeddledDisk {}, Watch = SlowWatch {} {
    expect folder.read("net").files.is_empty()
    expect check_once() == gave_up
  }
}

test "with no watch, a faulty file that dodges both reads isn't missed"
    with Fs, Disk, FileInfo, FileControl, Disks = FakeDisk.new(), Watch = FakeWatch.new() {
  name = each("west.domain", "west.DOMAIN")
  Fs.files["net/a/{name}"] = copy "domain west level 8".bytes
  Fs.folders["net/b"] = true
  Fs.max_watches = 0
  with Meddler = Dodger { name }, Fs = MeddledDisk {} { expect check_once() == gave_up }
}

// Gives net/a.domain and net/z.domain each a second name, outside net. The first is faulty.
fn make_linked_files() {
  io.make_folders("net")
  for (name, level) in [("a", 8), ("z", 1)] {
    io.save("./{name}", "domain {name} level {level}")
    file_details.make_hard_link("./{name}", "net/{name}.domain")
  }
}

// Makes one of those files faulty and then the other sound, through their second names.
fn pass_fault(from: Str, to: Str) {
  outside = io.Folder.open_to_edit(".")
  outside.open_to_write(to).write_at(0, "domain {to} level 8")
  outside.open_to_write(from).write_at(0, "domain {from} level 1")
}

// An operator who makes each of those files sound just before it's read.
type Mender {}

Mender is Meddler {
  fn meddle(self, step: Step) -> Meddler.meddle {
    :before_read(at) = step else return :done
    is_first = at is :below(_, name) and name == "a.domain".bytes
    as_operator(() => if is_first { pass_fault("a", "z") } else { pass_fault("z", "a") })
    :done
  }
}

test "a fault that's passed between files through hard links isn't missed"
    with Fs, Disk, FileInfo, FileControl, Disks = FakeDisk.new(), Watch = FakeWatch.new() {
  Fs.max_watches = each(none, 0)
  make_linked_files()
  with Meddler = Mender {}, Fs = MeddledDisk {} { expect check_once() == gave_up }
}

// Changes that can be undone, so that two reads may agree though neither is right.
table Trick      | moved: Str? {
  pass_fault     | none
  move_file      | "west.domain"
  move_misnamed  | "west.DOMAIN"
  move_subfolder | "west"
}

// Before and after each listing, and before each read, it does or undoes its trick if the next of
// `turns` is true.
type Juggler { trick: Trick, turns: List<Bool>, is_done: Bool = false }

Juggler is Meddler {
  fn meddle(edit self, _step: Step) -> Meddler.meddle {
    if @turns.pop() != true { return :done }

    // This is a tick of the fake disk's clock. As README.md says, changes within one leave no
    // trace.
    _ = tasks.sleep(10ms)
    @is_done = not @is_done
    (from, to) = if @is_done { ("a", "z") } else { ("z", "a") }
    if @trick.moved is some(name) {
      expect Fs.rename(:path("net/sub/{from}/{name}"), :path("net/sub/{to}/{name}")) == :done
    } else {
      as_operator(() => pass_fault(from, to))
    }

    :done
  }
}

test "whenever changes are made and undone, a folder that's always faulty isn't called clean" (
  trick: Trick,
  turns: [Bool; 64],
  can_watch: Bool,
) with Fs, Disk, FileInfo, FileControl, Disks = FakeDisk.new(), Watch = FakeWatch.new() {
  if not can_watch { Fs.max_watches = 0 }
  Fs.folders["net/sub/z"] = true
  faulty = "domain west level 8"
  match trick {
    :pass_fault => make_linked_files()
    :move_file => Fs.write_file("net/sub/a/west.domain", faulty)
    :move_misnamed => Fs.write_file("net/sub/a/west.DOMAIN", faulty)
    :move_subfolder => Fs.write_file("net/sub/a/west/a.domain", faulty)
  }

  with Meddler = Juggler { trick, turns: copy turns[..] }, Fs = MeddledDisk {} {
    expect check_once().lines().last()?.starts_with("not clean: ") == true
  }
}

// Changes that leave everything as it was but for its time, and whether a read overlaps them.
table Fidget       | name: Str         | comes_and_goes: Bool | counts: Bool | counts_with_no_watch: Bool {
  domain_file      | "sub/a.domain"    | false                | true         | true
  misnamed_file    | "b.DOMAIN"        | false                | false        | false
  other_file       | "notes.txt"       | false                | false        | false
  hidden_file      | ".cache/a.domain" | false                | false        | false
  at_top           | "scratch"         | true                 | false        | true
  in_subfolder     | "sub/.swap"       | true                 | false        | true
  in_hidden_folder | ".cache/b.domain" | true                 | false        | false
}

const sound = "domain east level 1"

// Makes its change before each file is read. A write goes through a hard link.
type Fidgeter { fidget: Fidget }

Fidgeter is Meddler {
  fn meddle(self, step: Step) -> Meddler.meddle {
    if step is :before_read(_) { as_operator(() => @fidget.make()) }
    :done
  }
}

fn Fidget.make(self) {
  here = io.Folder.open_to_edit(".")
  if @comes_and_goes {
    here.open_to_write("net/{@name}").close()
    here.remove("net/{@name}")
  } else {
    here.open_to_write("link").write_at(0, sound)
  }
}

test "a domain file's time counts, and with no watch so does a folder's, but no other"
    with Fs, Disk, FileInfo, FileControl, Disks = FakeDisk.new(), Watch = FakeWatch.new() {
  fidget = each(Fidget.all)
  can_watch = each(true, false)
  if not can_watch { Fs.max_watches = 0 }
  for name in ["sub/a.domain", "b.DOMAIN", "notes.txt", ".cache/a.domain"] {
    Fs.write_file("net/{name}", sound)
  }

  if not fidget.comes_and_goes {
    file_details.make_hard_link_in(io.Folder.open_to_edit("."), "net/{fidget.name}", "link")
  }

  counts = if can_watch { fidget.counts } else { fidget.counts_with_no_watch }
  at_rest = check_once()
  expect at_rest.starts_with("b.DOMAIN: ")
  with Meddler = Fidgeter { fidget }, Fs = MeddledDisk {} {
    expect check_once() == if counts { gave_up } else { at_rest }
  }
}

// Takes this long to read each file.
type SlowDisk { delay: Duration }

SlowDisk is Meddler {
  fn meddle(self, step: Step) -> Meddler.meddle {
    if step is :before_read(_) { _ = tasks.sleep(@delay) }
    :done
  }
}

// Adds comments to a file, one every 50 ms, so that it's sound throughout.
fn add_comments(name: Str, count: Int) {
  file = io.Folder.open_to_edit(".").open_to_write(name)
  for _ in 0..count {
    file.add("#\n")
    _ = tasks.sleep(50ms)
  }
}

// The milliseconds that a file takes to read.
type Delay = Int where 0 <= it <= 5000
type Percent = Int where 0 <= it <= 100
type Writes = Int where 1 <= it <= 30

const one_domain = "clean: 1 domain, 0 associations, 0 services, 0 endpoints\n"

// A try reads the file twice, and the save begins at some point of the first try.
test "however slow the disk, and whenever one save comes, a sound folder is called clean" (
  delay: Delay,
  start: Percent,
  writes: Writes,
  is_through_link: Bool,
  can_watch: Bool,
  is_once: Bool,
) with Fs, Disk, FileInfo, FileControl, Disks = FakeDisk.new(), Watch = FakeWatch.new() {
  if not can_watch { Fs.max_watches = 0 }
  Fs.write_file("net/a.domain", "{sound}\n")
  file_details.make_hard_link("net/a.domain", "link")
  with Meddler = SlowDisk { delay: Duration.from_ms(delay) }, Fs = MeddledDisk {} {
    (first_report, _) = tasks.all(
      () => if is_once { check_once() } else { first_report_of_watcher() },
      () => {
        _ = tasks.sleep(Duration.from_ms(2 * delay * start / 100))
        add_comments(if is_through_link { "link" } else { "net/a.domain" }, writes)
      },
    )

    expect first_report == one_domain
  }
}

test "however slow the disk, changes that never pause end in a report"
    with Fs, Disk, FileInfo, FileControl, Disks = FakeDisk.new(), Watch = FakeWatch.new() {
  delay = each(60ms, 700ms, 5s)  // No read fits between two of the writes.
  Fs.max_watches = each(none, 0)
  Fs.write_file("net/a.domain", "{sound}\n")
  with Meddler = SlowDisk { delay }, Fs = MeddledDisk {} {
    start = Clock.monotonic()
    (took, _) = tasks.all(
      () => {
        expect check_once() == gave_up
        Clock.monotonic() - start
      },
      () => add_comments("net/a.domain", 700),
    )

    expect took < 2.5s + delay * 6  // That's three tries, of two reads each.
  }
}

type Printed { text: Text }

fn first_report_of_watcher() -> Text {
  run("net", files => fail Printed { text: report.validate(files).text() }) catch e {
    return e.text
  }

  panic("the watcher stopped by itself")
}
