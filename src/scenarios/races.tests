// Changes that come while the folder is being read, or that never pause.
import file_details
import io
import sim
import tasks
import server/scenarios { main_host, remove_file, start_command, wait, write_file }
import ../main {
  as_operator, check_once, clean, printed_after, provider, provider_is_gone, start_watching,
  with_files, with_folder,
}
import ../model
import ./edits { Edit, Slot, apply }

const gave_up = ".: kept changing while it was read, so it isn't checked\nnot clean: 1 error\n"

// The pauses are around the time at which the watcher reads, so an edit often lands in a pass.
type Pause = Int where 0 <= it <= 130
type Batch = List<(Edit, Pause)> where it.size <= 4
type Batches = List<Batch> where it.size <= 4

test "a read that a change may have overlapped isn't reported" with scenarios {
  with_folder(() => {
    expect printed_after(start_watching(), () => {
      remove_file("net/provider.domain")
      wait(105ms)  // The folder has just been read, without the provider.
      write_file("net/provider.domain", provider)
    }) == clean
  })
}

test "no change is missed, at whatever moment of a pass it comes" with scenarios {
  delay = Duration.from_ms(each(95..130))
  with_folder(() => {
    process = start_watching()
    write_file("net/provider.domain", provider)
    wait(delay)
    remove_file("net/provider.domain")
    wait(1s)
    expect process.stdout().ends_with("{provider_is_gone}\nnot clean: 1 error\n")
  })
}

test "operators who save at the same time all get into the report" with scenarios {
  with_folder(() => {
    process = start_watching()
    simulate(only: [], () => {
      sim.set_max_delay(5ms)  // Longer ones would hold the watcher up past the second below.
      _ = tasks.map([1, 2, 3], number => {
        _ = tasks.sleep(Duration.from_ms(Sim.below(250)))
        write_file("net/team{number}/a.domain", "domain team{number} level 1")
      })
    })

    wait(1s)
    expect process.stdout().ends_with("clean: 5 domains, 3 associations, 2 services, 5 endpoints\n")
  })
}

test "--once doesn't miss a faulty file that's moved while it reads" with scenarios {
  operation = each(1..=60)
  with_folder(() => {
    write_file("net/operators/west.domain", "domain west level 8")
    (checked, move) = sim.pause_at_file_operation(
      operation,
      1m,
      () => check_once(),
      _ => as_operator(() => io.rename("net/operators/west.domain", "net/west.domain")),
    )

    if operation == 60 { expect move is none }  // So no operation was left out.
    expect checked.exit_code == 1
    expect checked.stdout.trim_prefix("operators/")
      == "west.domain:1: the level must be a number from 0 to 7\nnot clean: 1 error\n"
  })
}

test "one save doesn't fail a folder that's slow to read" with scenarios {
  operation = each(1..=60)
  with_folder(() => {
    (checked, save) = sim.pause_at_file_operation(
      operation,
      1m,
      () => check_once(),
      _ => {
        write_file("net/provider.domain", "{provider} # saved")
        wait(3s)  // The disk takes this long over one operation.
      },
    )

    if operation == 60 { expect save is none }  // So no operation was left out.
    expect (checked.exit_code, checked.stdout) == (0, clean)
  })
}

// Whatever changed meanwhile, the verdict has to be true of a folder that really existed.
test "--once reports the folder before an edit or after it, and never a mix" (
  start: [model.Draft; 4],
  change: Edit,
  has_misnamed: Bool,
  can_watch: Bool,
) with scenarios {
  set_time_limit(120s)
  with_files([("README", "")], () => {
    if not can_watch {
      main_host().edit_disk(disk => { disk.max_watches = 0 })
    }

    // The edit comes before each of the program's file operations in turn.
    var operation = 1
    loop {
      var before = Map<Text, model.Draft>()
      for at, slot in Slot.all { apply(:write(slot, start[at]), edit before) }
      if not has_misnamed { apply(:remove(:misnamed), edit before) }
      (checked, edited) = sim.pause_at_file_operation(
        operation,
        1m,
        () => check_once(),
        _ => {
          var drafts = copy before
          apply(change, edit drafts)
          drafts
        },
      )

      after = edited else break
      expect [before, after].any(drafts => model.ends_with_report_on(checked.stdout, drafts))
      operation += 1
    }
  })
}

test "a faulty file that never stops moving is never called clean" with scenarios {
  arguments = each("net", "--once net")
  pause = Duration.from_ms(each(1..=12))
  with_folder(() => {
    write_file("net/west.domain", "domain west level 8")
    process = start_command(arguments)
    as_operator(() => {
      end = Clock.monotonic() + 7s
      while Clock.monotonic() < end {
        io.rename("net/west.domain", "net/operators/west.domain", durable: false)
        _ = tasks.sleep(pause)
        io.rename("net/operators/west.domain", "net/west.domain", durable: false)
        _ = tasks.sleep(pause)
      }
    })

    expect process.stdout().ends_with("not clean: 1 error\n")
    expect not process.stdout().lines().any(line => line.starts_with("clean: "))
  })
}

test "--once gives up only if it's the domains that never stop changing" with scenarios {
  name = each("busy", ".#east.domain", ".cache/a.domain", "provider.domain")
  with_folder(() => {
    process = start_command("--once net")
    for _ in 0..600 {
      write_file("net/other", "")  // This mustn't hide the change that follows it.
      wait(2ms)
      write_file("net/{name}", provider)
      wait(3ms)
    }

    expect (process.exit_code(), process.stdout())
      == if name == "provider.domain" { (1, gave_up) } else { (0, clean) }
  })
}

test "when changes that never paused do stop, the report follows at once" with scenarios {
  set_time_limit(120s)
  name = each("busy", "provider.domain")
  count = each(390..=440)  // They stop at around the time when a report is due.
  with_folder(() => {
    process = start_watching()
    for _ in 0..count {
      write_file("net/{name}", provider)
      wait(5ms)
    }

    if each(true, false) {
      remove_file("net/provider.domain")
      wait(1s)
      expect process.stdout().ends_with("{provider_is_gone}\nnot clean: 1 error\n")
    } else {
      as_operator(() => file_details.make_symlink("operators", "net/more"))
      wait(1s)
      expect process.stdout().ends_with("isn't checked\nnot clean: 1 error\n")
      expect process.stdout().contains("more: ")
    }
  })
}

test "changes that never pause don't hold back the report for long" with scenarios {
  with_folder(() => {
    process = start_watching()
    remove_file("net/provider.domain")
    for count in 0..60 {
      write_file("net/busy", "{count}")
      wait(50ms)
    }

    expect process.stdout() == "{clean}{provider_is_gone}\nnot clean: 1 error\n"
  })
}

test "domains that never stop changing get a report about every 2 seconds" with scenarios {
  with_folder(() => {
    process = start_watching()
    for _ in 0..1400 {
      write_file("net/provider.domain", provider)
      wait(5ms)
    }

    expect process.stdout() == "{clean}{gave_up.repeat(3)}"
  })
}

test "one save isn't taken for endless changes, though other files have used up the time"
    with scenarios {
  moment = each(390..=410)  // It comes at around the time when a report is due.
  with_folder(() => {
    process = start_watching()
    for count in 0..450 {
      write_file(if count == moment { "net/provider.domain" } else { "net/busy" }, provider)
      wait(5ms)
    }

    expect process.stdout() == clean.repeat(2)
  })
}

test "after any batch, the errors are those of the folder as it stands" (batches: Batches)
    with scenarios {
  with_files([("README", "")], () => {
    process = start_watching()
    var drafts = Map<Text, model.Draft>()
    for batch in batches {
      for (change, pause) in batch {
        apply(change, edit drafts)
        wait(Duration.from_ms(pause))
      }

      wait(1s)  // This is too short for a recheck to make up for a change that was missed.
      expect model.ends_with_report_on(process.stdout(), drafts)
    }
  })
}
