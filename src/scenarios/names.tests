// Which files are checked, refused or left out for their names, and how names are printed.
import file_details
import io
import server/scenarios { CommandResult, write_file }
import ../main {
  as_operator, check_once, clean, east, link_error, misnamed, provider, repeats_an_id, run_on,
  with_folder,
}

test "other files and hidden ones are left out" with scenarios {
  with_folder(() => {
    for name in ["README", "a.domain~", ".a.domain", ".git/a.domain", "operators/.#a.domain"] {
      write_file("net/{name}", "nonsense")
    }

    expect check_once().stdout == clean
  })
}

test "a file with a nearly right name gets one error, in the usual order" with scenarios {
  with_folder(() => {
    write_file("net/east.DOMAIN", east)
    write_file("net/north.Domain.TXT", "")
    write_file("net/sub/west.domain.txt", "not a domain\n")
    write_file("net/r.domain", "domain r level 1\nassociation a service t\n  endpoint 0\n")
    as_operator(() => file_details.chmod("net/east.DOMAIN", 0))  // It isn't read.
    expect check_once() == CommandResult {
      exit_code: 1,
      stdout: """
        east.DOMAIN: {misnamed}
        north.Domain.TXT: {misnamed}
        r.domain:3: endpoint ID 0 is outside 1 to 8191
        sub/west.domain.txt: {misnamed}
        not clean: 4 errors

        """,
      stderr: "warn: validated files=6 errors=4\n",
    }
  })
}

test "other endings, hidden names and subfolders aren't nearly right" with scenarios {
  with_folder(() => {
    as_operator(() => io.rename("net/operators", "net/old.DOMAIN"))
    for name in [
      "old.DOMAIN/notes.txt", "provider.domain.bak", "provider.domain~", ".provider.DOMAIN",
      ".drafts/a.domain.txt", "domain.txt", "a.domain.txt.txt", "a.domain.txt.d/b", "a.DOMAİN",
    ] {
      write_file("net/{name}", provider)
    }

    expect check_once().stdout == clean
  })
}

test "a space at the end of a name doesn't hide the file" with scenarios {
  expect run_on("--once net", [("east.domain ", repeats_an_id), ("provider.domain", provider)])
    == CommandResult {
      exit_code: 1,
      stdout: "east.domain : {misnamed}\nnot clean: 1 error\n",
      stderr: "warn: validated files=2 errors=1\n",
    }
}

test "nor do tabs and line breaks, even after a name that's only nearly right" with scenarios {
  names = ["a.domain\r", "b.domain\t", "c.domain \r\n", "d.DOMAIN  ", "sub/e.Domain.txt "]
  expect run_on("--once net", names.map(name => (name, repeats_an_id))).stdout == """
    a.domain\u{fffd}: {misnamed}
    b.domain\u{fffd}: {misnamed}
    c.domain \u{fffd}\u{fffd}: {misnamed}
    d.DOMAIN  : {misnamed}
    sub/e.Domain.txt : {misnamed}
    not clean: 5 errors

    """
}

test "a space changes nothing for other files, hidden names and subfolders" with scenarios {
  with_folder(() => {
    as_operator(() => {
      io.rename("net/operators", "net/old.domain ")
      io.rename("net/provider.domain", "net/the provider .domain")
    })

    for name in [
      "east.domain.bak ", ".east.domain ", ".old/east.domain ", "east.domain 2", "east.domain .txt",
      "notes.txt ",
    ] {
      write_file("net/{name}", repeats_an_id)
    }

    expect check_once().stdout == clean
  })
}

test "a link with a nearly right name gets only the error for a link" with scenarios {
  with_folder(() => {
    as_operator(() => file_details.make_symlink("provider.domain", "net/more.DOMAIN"))
    expect check_once().stdout == """
      more.DOMAIN: {link_error}
      not clean: 1 error

      """
  })
}

test "a domain file is found however deep it is, and whatever its folder is called" with scenarios {
  name = each("a/b/c/d/e/f/g/h.domain", "v1.2/a.domain", "old.domain/a.domain", "my site/é.domain")
  with_folder(() => {
    write_file("net/{name}", "domain west level 1\nassociation gold service s\nendpoint 0")
    expect check_once().stdout
      == "{name}:3: endpoint ID 0 is outside 1 to 8191\nnot clean: 1 error\n"
  })
}

test "a file's name can't forge a line of the report" with scenarios {
  with_folder(() => {
    write_file("net/a\nclean.domain", "")
    expect check_once().stdout.lines().size == 2
  })
}

test "an error on something that's called clean doesn't pass for the summary" with scenarios {
  with_folder(() => {
    as_operator(() => file_details.make_symlink("operators", "net/clean"))
    expect check_once().stdout == """
      ./clean: {link_error}
      not clean: 1 error

      """
  })
}
