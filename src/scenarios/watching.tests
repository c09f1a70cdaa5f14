// Which changes get a report while the folder is watched, and what that report says.
import io
import tasks
import server/scenarios { main_host, remove_file, wait, write_file }
import ../main {
  as_operator, clean, denied, deny, east, id_is_zero, misnamed, printed_after, provider,
  provider_is_gone, start_watching, with_folder,
}

test "each change gets one report and one log line, and a quiet folder gets none" with scenarios {
  with_folder(() => {
    process = start_watching()
    expect process.stdout() == clean
    expect printed_after(process, () => remove_file("net/provider.domain"))
      == "{provider_is_gone}\nnot clean: 1 error\n"
    expect printed_after(process, () => write_file("net/new/deep/p.domain", provider)) == clean
    expect printed_after(process, () => write_file("net/README", "hello")) == clean
    expect printed_after(process, () => wait(1m)) == ""
    expect process.stderr().lines() == [
      "info: validated files=2 errors=0",
      "warn: validated files=1 errors=1",
      "info: validated files=2 errors=0",
      "info: validated files=2 errors=0",
    ]
  })
}

test "what a broken file said earlier doesn't help another to pass" with scenarios {
  with_folder(() => {
    process = start_watching()
    expect printed_after(process, () => write_file("net/provider.domain", "{provider}\nendpoint"))
      == "{provider_is_gone}\nprovider.domain:5: expected `endpoint ID [at POINT]`\nnot clean: 2 errors\n"
    expect printed_after(process, () => write_file("net/provider.domain", provider)) == clean
  })
}

test "a tie is clean only while the file with its path parses" with scenarios {
  path = "domain paths level 7\npath s a b c\n"
  with_folder(() => {
    write_file(
      "net/a.domain",
      "domain a level 1\nassociation m service s\nendpoint 1 at a\nendpoint 2 at b",
    )
    write_file(
      "net/b.domain",
      "domain b level 1\nassociation m service s\nendpoint 1 at b\nendpoint 2 at c",
    )
    write_file("net/paths.domain", path)
    process = start_watching()
    summary = "clean: 5 domains, 5 associations, 3 services, 9 endpoints\n"
    expect process.stdout() == summary
    expect printed_after(process, () => write_file("net/paths.domain", "{path}path")) == """
      a.domain:2: no file that parses has a path for service s
      b.domain:2: no file that parses has a path for service s
      b.domain:2: service s is already monitored at level 1, by a.domain:2
      paths.domain:3: expected `path SERVICE POINT POINT...`
      not clean: 4 errors

      """

    expect printed_after(process, () => write_file("net/paths.domain", path)) == summary
  })
}

test "a file that's misnamed helps no other to pass, until its name is mended" with scenarios {
  name = each("provider.domain.txt", "provider.DOMAIN", "provider.domain ")
  with_folder(() => {
    process = start_watching()
    expect printed_after(
      process,
      () => as_operator(() => io.rename("net/provider.domain", "net/{name}")),
    ) == "{provider_is_gone}\n{name}: {misnamed}\nnot clean: 2 errors\n"
    expect printed_after(
      process,
      () => as_operator(() => io.rename("net/{name}", "net/provider.domain")),
    ) == clean
  })
}

test "a file that's too large helps no other to pass, until it's cut down" with scenarios {
  with_folder(() => {
    process = start_watching()
    write_file("large", "{provider} #")
    expect printed_after(process, () => as_operator(() => {
      io.open_to_write("large").resize(16_777_217)
      io.rename("large", "net/provider.domain")
    })) == """
      {provider_is_gone}
      provider.domain: isn't checked, since it's larger than 16 MiB
      not clean: 2 errors

      """

    expect printed_after(process, () => write_file("net/provider.domain", provider)) == clean
  })
}

test "a batch of changes gets one report, with none of its passing errors" with scenarios {
  with_folder(() => {
    expect printed_after(start_watching(), () => {
      remove_file("net/provider.domain")
      wait(50ms)
      write_file("net/provider.domain", "domain prov")
      wait(50ms)
      write_file("net/provider.domain", provider)
    }) == clean
  })
}

test "a change in a subfolder starts a pass, and one in .git doesn't" with scenarios {
  with_folder(() => {
    write_file("net/.git/index", "old")
    process = start_watching()
    expect printed_after(process, () => write_file("net/.git/index", "new")) == ""
    expect printed_after(process, () => write_file("net/operators/east.domain", east)) == clean
  })
}

test "a write to an open file counts only if that's a domain file" with scenarios {
  log_name = each("log", ".log.domain")
  with_folder(() => {
    write_file("net/{log_name}", "")
    process = start_watching()
    expect printed_after(process, () => as_operator(() => {
      log = io.open_to_write("net/{log_name}")
      domain = io.open_to_write("net/provider.domain")
      log.add("one\n")
      _ = tasks.sleep(1s)
      expect process.stdout() == clean

      // The write that counts comes between two that don't.
      log.add("two\n")
      domain.add("\nendpoint 0")
      log.add("three\n")
      _ = tasks.sleep(1s)
      expect process.stdout() == "{clean}{id_is_zero}"
      log.close()
      domain.close()
    })) == id_is_zero.repeat(2)  // Closing the files starts another pass.
  })
}

test "a folder that's removed is an error until it comes back, and is then watched" with scenarios {
  with_folder(() => {
    process = start_watching()
    expect printed_after(process, () => as_operator(() => io.remove_tree("net")))
      == ".: can't be read: no such file or folder\nnot clean: 1 error\n"
    expect printed_after(process, () => wait(1m)) == ""
    expect printed_after(process, () => {
      write_file("net/operators/east.domain", east)
      wait(5s)
    }) == "{provider_is_gone}\nnot clean: 1 error\n"

    expect printed_after(process, () => write_file("net/provider.domain", provider)) == clean
  })
}

test "a folder that takes the old one's place is validated, and then watched" with scenarios {
  with_folder(() => {
    process = start_watching()
    write_file("next/operators/east.domain", east)
    expect printed_after(process, () => as_operator(() => {
      io.rename("net", "old")
      io.rename("next", "net")
    })) == "{provider_is_gone}\nnot clean: 1 error\n"

    expect printed_after(process, () => write_file("net/provider.domain", provider)) == clean
  })
}

test "when the system has no watches left, it warns and still notices a change" with scenarios {
  with_folder(() => {
    main_host().edit_disk(disk => { disk.max_watches = 0 })
    process = start_watching()
    expect process.stdout() == clean and process.stderr().contains("can't watch the folder")
    expect printed_after(process, () => {
      remove_file("net/provider.domain")
      wait(5s)
    }) == "{provider_is_gone}\nnot clean: 1 error\n"
  })
}

test "a recheck reports nothing if only times have changed" with scenarios {
  with_folder(() => {
    main_host().edit_disk(disk => { disk.max_watches = 0 })
    process = start_watching()
    expect printed_after(process, () => {
      write_file("net/provider.domain", provider)
      write_file("net/notes.txt", "")
      wait(1m)
    }) == ""
  })
}

test "a read that failed is tried again, though nothing has changed" with scenarios {
  with_folder(() => {
    deny(["provider.domain"])
    process = start_watching()
    expect process.stdout()
      == "{provider_is_gone}\nprovider.domain: {denied}\nnot clean: 2 errors\n"
    expect printed_after(process, () => {
      deny([])
      wait(5s)
    }) == clean
  })
}
