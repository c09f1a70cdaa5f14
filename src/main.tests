// Runs the real main on a simulated machine. The tests here are of the command as a whole. Those in
// scenarios/ have a file for each subject, and share the helpers below.
import file_details
import io
import sim
import tasks
import server/scenarios {
  CommandResult, HostProcess, main_host, remove_file, run_command, start_command, wait, write_file,
}
import ./model
import ./scenarios/edits { Edit, Slot, apply }

pub const provider = """
  domain provider level 4
  association gold service vlan-100
    endpoint 1
    endpoint 2
  """

pub const east = """
  domain east level 2
  association gold service vlan-100 inside provider
    endpoint 1
  association silver service vlan-200
    endpoint 1
    endpoint 8191
  """

pub const repeats_an_id =
  "domain east level 2\nassociation gold service s\n  endpoint 1\n  endpoint 1\n"

pub const clean = "clean: 2 domains, 3 associations, 2 services, 5 endpoints\n"

pub const id_is_zero = "provider.domain:5: endpoint ID 0 is outside 1 to 8191\nnot clean: 1 error\n"

pub const provider_is_gone = "operators/east.domain:2: no file that parses has a domain provider that monitors service vlan-100"

pub const misnamed = "isn't checked, since its name doesn't end in `.domain`"

pub const denied = "can't be read: access is denied"

pub const link_error = "symbolic links aren't followed, so what this leads to isn't checked"

// Runs a scene on a machine whose folder net has just these files, each a name and its text.
pub fn with_files(files: [(Str, Str)], scene: fn()) {
  paths = files.map(((name, _)) => "net/{name}")
  on_disk = List.filled_by(files.size, at => (paths[at][..], files[at].1.bytes))
  scenarios.run(main, autostart: false, files: on_disk, scene)
}

// Runs a scene on a machine whose folder net is clean.
pub fn with_folder(scene: fn()) {
  with_files([("provider.domain", provider), ("operators/east.domain", east)], scene)
}

// Runs one command on a machine whose folder net has just these files.
pub fn run_on(arguments: Str, files: [(Str, Str)]) -> CommandResult {
  var outcome = CommandResult {}
  with_files(files, () => { outcome = run_command(arguments) })
  outcome
}

pub fn check_once() -> CommandResult { run_command("--once net") }

// Makes file calls on the simulated machine, as another program there would.
pub fn as_operator(work: fn() fails io.Error) {
  main_host().run_function(() => work() catch e { panic("the operator's change failed: {e}") })
}

// Makes these entries of net fail when they're looked up, as a mount that has dropped does.
pub fn deny(names: [Str]) {
  main_host().edit_disk(disk => { disk.denied = names.map(name => "net/{name}") })
}

pub fn start_watching() -> HostProcess {
  process = start_command("net")
  wait(1s)
  process
}

// Returns what the watcher prints during a change, and in the second after it.
pub fn printed_after(process: HostProcess, change: fn()) -> Text {
  before = process.stdout().size
  change()
  wait(1s)
  copy process.stdout()[before..]
}

test "a clean folder gets a summary, and the pass is logged" with scenarios {
  with_folder(() => {
    expect check_once()
      == CommandResult { stdout: clean, stderr: "info: validated files=2 errors=0\n" }
  })
}

test "errors are printed in order of file and line, and counted" with scenarios {
  with_folder(() => {
    write_file("net/west.domain", "domain west level 8\n\nendpoint")
    write_file("net/operators/new.domain", "")
    expect check_once() == CommandResult {
      exit_code: 1,
      stdout: """
        operators/new.domain:1: the file must begin with `domain NAME level LEVEL`
        west.domain:1: the level must be a number from 0 to 7
        west.domain:3: expected `endpoint ID [at POINT]`
        not clean: 3 errors

        """,
      stderr: "warn: validated files=4 errors=3\n",
    }
  })
}

test "a file that doesn't parse gets only its parse errors" with scenarios {
  with_folder(() => {
    write_file("net/provider.domain", "{provider}\nendpoint 01\nendpoint 0")
    expect check_once().stdout == """
      provider.domain:5: endpoint ID 1 is already used in this association, on line 3
      provider.domain:6: endpoint ID 0 is outside 1 to 8191
      not clean: 2 errors

      """

    write_file("net/operators/east.domain", "{east}\nendpoint 1\nendpoint 0\nendpoint")
    write_file("net/provider.domain", provider)
    expect check_once().stdout
      == "operators/east.domain:9: expected `endpoint ID [at POINT]`\nnot clean: 1 error\n"
  })
}

test "a folder that isn't there is refused" with scenarios {
  with_folder(() => {
    expect run_command("nte")
      == CommandResult { exit_code: 2, stderr: "mawatch: \"nte\": no such file or folder\n" }
    expect run_command("net/provider.domain").exit_code == 2
    expect run_command("").exit_code == 2
  })
}

test "a report that can't be printed ends the program" with scenarios {
  with_folder(() => {
    process = start_command("net")
    process.close_output()
    expect process.wait_for_exit(1m) == 2
  })
}

test "each change gets one report and one log line, and a quiet folder gets none" with scenarios {
  with_folder(() => {
    process = start_watching()
    expect process.stdout() == clean
    expect printed_after(process, () => remove_file("net/provider.domain"))
      == "{provider_is_gone}\nnot clean: 1 error\n"
    expect printed_after(process, () => write_file("net/new/deep/p.domain", provider)) == clean
    expect printed_after(process, () => write_file("net/README", "hello")) == clean
    expect printed_after(process, () => wait(1m)) == ""
    expect process.stderr().lines() == [
      "info: validated files=2 errors=0",
      "warn: validated files=1 errors=1",
      "info: validated files=2 errors=0",
      "info: validated files=2 errors=0",
    ]
  })
}

test "what a broken file said earlier doesn't help another to pass" with scenarios {
  with_folder(() => {
    process = start_watching()
    expect printed_after(process, () => write_file("net/provider.domain", "{provider}\nendpoint"))
      == "{provider_is_gone}\nprovider.domain:5: expected `endpoint ID [at POINT]`\nnot clean: 2 errors\n"
    expect printed_after(process, () => write_file("net/provider.domain", provider)) == clean
  })
}

test "a tie is clean only while the file with its path parses" with scenarios {
  path = "domain paths level 7\npath s a b c\n"
  with_folder(() => {
    write_file(
      "net/a.domain",
      "domain a level 1\nassociation m service s\nendpoint 1 at a\nendpoint 2 at b",
    )
    write_file(
      "net/b.domain",
      "domain b level 1\nassociation m service s\nendpoint 1 at b\nendpoint 2 at c",
    )
    write_file("net/paths.domain", path)
    process = start_watching()
    summary = "clean: 5 domains, 5 associations, 3 services, 9 endpoints\n"
    expect process.stdout() == summary
    expect printed_after(process, () => write_file("net/paths.domain", "{path}path")) == """
      a.domain:2: no file that parses has a path for service s
      b.domain:2: no file that parses has a path for service s
      b.domain:2: service s is already monitored at level 1, by a.domain:2
      paths.domain:3: expected `path SERVICE POINT POINT...`
      not clean: 4 errors

      """

    expect printed_after(process, () => write_file("net/paths.domain", path)) == summary
  })
}

test "a file that's misnamed helps no other to pass, until its name is mended" with scenarios {
  name = each("provider.domain.txt", "provider.DOMAIN", "provider.domain ")
  with_folder(() => {
    process = start_watching()
    expect printed_after(
      process,
      () => as_operator(() => io.rename("net/provider.domain", "net/{name}")),
    ) == "{provider_is_gone}\n{name}: {misnamed}\nnot clean: 2 errors\n"
    expect printed_after(
      process,
      () => as_operator(() => io.rename("net/{name}", "net/provider.domain")),
    ) == clean
  })
}

test "a file that's too large helps no other to pass, until it's cut down" with scenarios {
  with_folder(() => {
    process = start_watching()
    write_file("large", "{provider} #")
    expect printed_after(process, () => as_operator(() => {
      io.open_to_write("large").resize(16_777_217)
      io.rename("large", "net/provider.domain")
    })) == """
      {provider_is_gone}
      provider.domain: isn't checked, since it's larger than 16 MiB
      not clean: 2 errors

      """

    expect printed_after(process, () => write_file("net/provider.domain", provider)) == clean
  })
}

test "a batch of changes gets one report, with none of its passing errors" with scenarios {
  with_folder(() => {
    expect printed_after(start_watching(), () => {
      remove_file("net/provider.domain")
      wait(50ms)
      write_file("net/provider.domain", "domain prov")
      wait(50ms)
      write_file("net/provider.domain", provider)
    }) == clean
  })
}

test "a read that a change may have overlapped isn't reported" with scenarios {
  with_folder(() => {
    expect printed_after(start_watching(), () => {
      remove_file("net/provider.domain")
      wait(105ms)  // The folder has just been read, without the provider.
      write_file("net/provider.domain", provider)
    }) == clean
  })
}

test "a change in a subfolder starts a pass, and one in .git doesn't" with scenarios {
  with_folder(() => {
    write_file("net/.git/index", "old")
    process = start_watching()
    expect printed_after(process, () => write_file("net/.git/index", "new")) == ""
    expect printed_after(process, () => write_file("net/operators/east.domain", east)) == clean
  })
}

test "a write to an open file counts only if that's a domain file" with scenarios {
  log_name = each("log", ".log.domain")
  with_folder(() => {
    write_file("net/{log_name}", "")
    process = start_watching()
    expect printed_after(process, () => as_operator(() => {
      log = io.open_to_write("net/{log_name}")
      domain = io.open_to_write("net/provider.domain")
      log.add("one\n")
      _ = tasks.sleep(1s)
      expect process.stdout() == clean

      // The write that counts comes between two that don't.
      log.add("two\n")
      domain.add("\nendpoint 0")
      log.add("three\n")
      _ = tasks.sleep(1s)
      expect process.stdout() == "{clean}{id_is_zero}"
      log.close()
      domain.close()
    })) == id_is_zero.repeat(2)  // Closing the files starts another pass.
  })
}

test "changes that never pause don't hold back the report for long" with scenarios {
  with_folder(() => {
    process = start_watching()
    remove_file("net/provider.domain")
    for count in 0..60 {
      write_file("net/busy", "{count}")
      wait(50ms)
    }

    expect process.stdout() == "{clean}{provider_is_gone}\nnot clean: 1 error\n"
  })
}

test "domains that never stop changing get a report about every 2 seconds" with scenarios {
  with_folder(() => {
    process = start_watching()
    for _ in 0..1400 {
      write_file("net/provider.domain", provider)
      wait(5ms)
    }

    expect process.stdout()
      == "{clean}{".: kept changing while it was read, so it isn't checked\nnot clean: 1 error\n".repeat(3)}"
  })
}

test "one save isn't taken for endless changes, though other files have used up the time"
    with scenarios {
  moment = each(390..=410)  // It comes at around the time when a report is due.
  with_folder(() => {
    process = start_watching()
    for count in 0..450 {
      write_file(if count == moment { "net/provider.domain" } else { "net/busy" }, provider)
      wait(5ms)
    }

    expect process.stdout() == clean.repeat(2)
  })
}

test "a folder that's removed is an error until it comes back, and is then watched" with scenarios {
  with_folder(() => {
    process = start_watching()
    expect printed_after(process, () => as_operator(() => io.remove_tree("net")))
      == ".: can't be read: no such file or folder\nnot clean: 1 error\n"
    expect printed_after(process, () => wait(1m)) == ""
    expect printed_after(process, () => {
      write_file("net/operators/east.domain", east)
      wait(5s)
    }) == "{provider_is_gone}\nnot clean: 1 error\n"

    expect printed_after(process, () => write_file("net/provider.domain", provider)) == clean
  })
}

test "a folder that takes the old one's place is validated, and then watched" with scenarios {
  with_folder(() => {
    process = start_watching()
    write_file("next/operators/east.domain", east)
    expect printed_after(process, () => as_operator(() => {
      io.rename("net", "old")
      io.rename("next", "net")
    })) == "{provider_is_gone}\nnot clean: 1 error\n"

    expect printed_after(process, () => write_file("net/provider.domain", provider)) == clean
  })
}

test "when the system has no watches left, it warns and still notices a change" with scenarios {
  with_folder(() => {
    main_host().edit_disk(disk => { disk.max_watches = 0 })
    process = start_watching()
    expect process.stdout() == clean and process.stderr().contains("can't watch the folder")
    expect printed_after(process, () => {
      remove_file("net/provider.domain")
      wait(5s)
    }) == "{provider_is_gone}\nnot clean: 1 error\n"
  })
}

test "a recheck reports nothing if only times have changed" with scenarios {
  with_folder(() => {
    main_host().edit_disk(disk => { disk.max_watches = 0 })
    process = start_watching()
    expect printed_after(process, () => {
      write_file("net/provider.domain", provider)
      write_file("net/notes.txt", "")
      wait(1m)
    }) == ""
  })
}

test "a read that failed is tried again, though nothing has changed" with scenarios {
  with_folder(() => {
    deny(["provider.domain"])
    process = start_watching()
    expect process.stdout()
      == "{provider_is_gone}\nprovider.domain: {denied}\nnot clean: 2 errors\n"
    expect printed_after(process, () => {
      deny([])
      wait(5s)
    }) == clean
  })
}

// The pauses are around the time at which the watcher reads, so an edit often lands in a pass.
type Pause = Int where 0 <= it <= 130
type Batch = List<(Edit, Pause)> where it.size <= 4
type Batches = List<Batch> where it.size <= 4

test "after any batch, the errors are those of the folder as it stands" (batches: Batches)
    with scenarios {
  with_files([("README", "")], () => {
    process = start_watching()
    var drafts = Map<Text, model.Draft>()
    for batch in batches {
      for (change, pause) in batch {
        apply(change, edit drafts)
        wait(Duration.from_ms(pause))
      }

      wait(1s)  // This is too short for a recheck to make up for a change that was missed.
      expect model.ends_with_report_on(process.stdout(), drafts)
    }
  })
}

test "no change is missed, at whatever moment of a pass it comes" with scenarios {
  delay = Duration.from_ms(each(95..130))
  with_folder(() => {
    process = start_watching()
    write_file("net/provider.domain", provider)
    wait(delay)
    remove_file("net/provider.domain")
    wait(1s)
    expect process.stdout().ends_with("{provider_is_gone}\nnot clean: 1 error\n")
  })
}

test "operators who save at the same time all get into the report" with scenarios {
  with_folder(() => {
    process = start_watching()
    simulate(only: [], () => {
      sim.set_max_delay(5ms)  // Longer ones would hold the watcher up past the second below.
      _ = tasks.map([1, 2, 3], number => {
        _ = tasks.sleep(Duration.from_ms(Sim.below(250)))
        write_file("net/team{number}/a.domain", "domain team{number} level 1")
      })
    })

    wait(1s)
    expect process.stdout().ends_with("clean: 5 domains, 3 associations, 2 services, 5 endpoints\n")
  })
}

test "--once doesn't miss a faulty file that's moved while it reads" with scenarios {
  operation = each(1..=60)
  with_folder(() => {
    write_file("net/operators/west.domain", "domain west level 8")
    (checked, move) = sim.pause_at_file_operation(
      operation,
      1m,
      () => check_once(),
      _ => as_operator(() => io.rename("net/operators/west.domain", "net/west.domain")),
    )

    if operation == 60 { expect move is none }  // So no operation was left out.
    expect checked.exit_code == 1
    expect checked.stdout.trim_prefix("operators/")
      == "west.domain:1: the level must be a number from 0 to 7\nnot clean: 1 error\n"
  })
}

test "one save doesn't fail a folder that's slow to read" with scenarios {
  operation = each(1..=60)
  with_folder(() => {
    (checked, save) = sim.pause_at_file_operation(
      operation,
      1m,
      () => check_once(),
      _ => {
        write_file("net/provider.domain", "{provider} # saved")
        wait(3s)  // The disk takes this long over one operation.
      },
    )

    if operation == 60 { expect save is none }  // So no operation was left out.
    expect (checked.exit_code, checked.stdout) == (0, clean)
  })
}

// Whatever changed meanwhile, the verdict has to be true of a folder that really existed.
test "--once reports the folder before an edit or after it, and never a mix" (
  start: [model.Draft; 4],
  change: Edit,
  has_misnamed: Bool,
  can_watch: Bool,
) with scenarios {
  set_time_limit(120s)
  with_files([("README", "")], () => {
    if not can_watch {
      main_host().edit_disk(disk => { disk.max_watches = 0 })
    }

    // The edit comes before each of the program's file operations in turn.
    var operation = 1
    loop {
      var before = Map<Text, model.Draft>()
      for at, slot in Slot.all { apply(:write(slot, start[at]), edit before) }
      if not has_misnamed { apply(:remove(:misnamed), edit before) }
      (checked, edited) = sim.pause_at_file_operation(
        operation,
        1m,
        () => check_once(),
        _ => {
          var drafts = copy before
          apply(change, edit drafts)
          drafts
        },
      )

      after = edited else break
      expect [before, after].any(drafts => model.ends_with_report_on(checked.stdout, drafts))
      operation += 1
    }
  })
}

test "a faulty file that never stops moving is never called clean" with scenarios {
  arguments = each("net", "--once net")
  pause = Duration.from_ms(each(1..=12))
  with_folder(() => {
    write_file("net/west.domain", "domain west level 8")
    process = start_command(arguments)
    as_operator(() => {
      end = Clock.monotonic() + 7s
      while Clock.monotonic() < end {
        io.rename("net/west.domain", "net/operators/west.domain", durable: false)
        _ = tasks.sleep(pause)
        io.rename("net/operators/west.domain", "net/west.domain", durable: false)
        _ = tasks.sleep(pause)
      }
    })

    expect process.stdout().ends_with("not clean: 1 error\n")
    expect not process.stdout().lines().any(line => line.starts_with("clean: "))
  })
}

test "--once gives up only if it's the domains that never stop changing" with scenarios {
  name = each("busy", ".#east.domain", ".cache/a.domain", "provider.domain")
  with_folder(() => {
    process = start_command("--once net")
    for _ in 0..600 {
      write_file("net/other", "")  // This mustn't hide the change that follows it.
      wait(2ms)
      write_file("net/{name}", provider)
      wait(3ms)
    }

    expect (process.exit_code(), process.stdout())
      == if name == "provider.domain" {
        (1, ".: kept changing while it was read, so it isn't checked\nnot clean: 1 error\n")
      } else {
        (0, clean)
      }
  })
}

test "when changes that never paused do stop, the report follows at once" with scenarios {
  set_time_limit(120s)
  name = each("busy", "provider.domain")
  count = each(390..=440)  // They stop at around the time when a report is due.
  with_folder(() => {
    process = start_watching()
    for _ in 0..count {
      write_file("net/{name}", provider)
      wait(5ms)
    }

    if each(true, false) {
      remove_file("net/provider.domain")
      wait(1s)
      expect process.stdout().ends_with("{provider_is_gone}\nnot clean: 1 error\n")
    } else {
      as_operator(() => file_details.make_symlink("operators", "net/more"))
      wait(1s)
      expect process.stdout().ends_with("isn't checked\nnot clean: 1 error\n")
      expect process.stdout().contains("more: ")
    }
  })
}
