// Files, subfolders and links that can't be read or examined.
import file_details
import server/scenarios { run_command, write_file }
import ../main {
  as_operator, check_once, clean, denied, deny, id_is_zero, link_error, misnamed, provider,
  with_folder,
}

// An entry of each kind, in the order of a report. `error` is what it gets if it can be examined.
table Entry     | path: Str           | error: Str? {
  hidden_file   | ".a.domain"         | none
  hidden_folder | ".remote"           | none
  domain        | "a.domain"          | ":1: the level must be a number from 0 to 7"
  misnamed      | "b.domain "         | ": {misnamed}"
  link          | "more"              | ": {link_error}"
  other         | "notes.txt"         | none
  subfolder     | "sub"               | none
  nested_hidden | "sub/.c.domain.swp" | none
  nested_domain | "sub/c.domain"      | ":1: the level must be a number from 0 to 7"
  nested_folder | "sub/deep"          | none
  deep_misnamed | "sub/deep/d.DOMAIN" | ": {misnamed}"
  last_domain   | "z.domain"          | ":1: the level must be a number from 0 to 7"
}

test "a hidden folder or link isn't an error, even if it can't be read" with scenarios {
  with_folder(() => {
    write_file("net/.private/a.domain", "nonsense")
    as_operator(() => {
      file_details.chmod("net/.private", 0)
      file_details.make_symlink("nowhere", "net/.#provider.domain")
    })

    expect check_once().stdout == clean
  })
}

test "a file or a subfolder that can't be read is an error, and so is a link" with scenarios {
  with_folder(() => {
    write_file("net/secret.domain", "domain secret level 1")
    write_file("net/private/a.domain", "domain private level 1")
    as_operator(() => {
      file_details.chmod("net/secret.domain", 0)
      file_details.chmod("net/private", 0)
      file_details.make_symlink("operators", "net/more")
    })

    expect check_once().stdout == """
      more: {link_error}
      private: can't be read: access is denied
      secret.domain: can't be read: access is denied
      not clean: 3 errors

      """
  })
}

test "a hidden entry that can't be examined hides no error, and isn't one" with scenarios {
  name = each(".remote", "operators/.remote")
  with_folder(() => {
    write_file("net/{name}/a.domain", "nonsense")
    write_file("net/provider.domain", "{provider}\nendpoint 0")
    deny([name])
    expect check_once().stdout == id_is_zero
    write_file("net/provider.domain", provider)
    expect check_once().stdout == clean
  })
}

test "any other entry that can't be examined is an error of its own, for everyone" with scenarios {
  options = each("", "--only provider.domain")
  with_folder(() => {
    write_file("net/notes.txt", "")
    write_file("net/provider.domain", "{provider}\nendpoint 0")
    deny(["notes.txt"])
    expect run_command("--once {options} net").stdout == """
      notes.txt: {denied}
      provider.domain:5: endpoint ID 0 is outside 1 to 8191
      not clean: 2 errors

      """
  })
}

test "whichever entries can't be examined, all the others are checked" (failing: List<Entry>)
    with scenarios {
  var expected = List<Text>()
  for entry in Entry.all {
    is_below_failing = failing.any(above => entry.path.starts_with("{above.path}/"))
    if is_below_failing or entry is :hidden_file | :hidden_folder | :nested_hidden { continue }
    error = if failing.has(entry) { ": {denied}" } else { entry.error else continue }
    expected.push("{entry.path}{error}\n")
  }

  with_folder(() => {
    for entry in Entry.all {
      match entry {
        :link => as_operator(() => file_details.make_symlink("sub", "net/{entry.path}"))
        :hidden_folder | :subfolder | :nested_folder => write_file("net/{entry.path}/README", "")
        else => write_file("net/{entry.path}", "domain faulty level 8")
      }
    }

    deny(failing.map(entry => entry.path))
    expect check_once().stdout == "{expected.join("")}not clean: {expected.size} errors\n"
  })
}
