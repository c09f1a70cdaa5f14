// What --only prints and leaves out.
import file_details
import io
import server/scenarios { CommandResult, remove_file, run_command, start_command, wait, write_file }
import ../main {
  as_operator, clean, denied, east, link_error, misnamed, printed_after, provider, repeats_an_id,
  run_on, with_files, with_folder,
}
import ../model
import ./edits { Edit, Slot, apply }

// A domain that monitors service s from one point to another.
fn operator(name: Str, level: Int, inside: Str, first: Str, second: Str) -> Text {
  "domain {name} level {level}\nassociation gold service s {inside}\nendpoint {first}\nendpoint {second}"
}

fn with_id_zero(name: Str) -> Text {
  "domain {name} level 1\nassociation m service {name}\nendpoint 0"
}

const provider_with_path = """
  domain provider level 4
  path s ce1 a1 a2 b1 b2 ce2
  association gold service s
    endpoint 1 at a1
    endpoint 2 at b2
  """

const east_on_path = operator("east", 2, "inside provider", "1 at a1", "2 at a2")
const west_on_path = operator("west", 2, "", "1 at b1", "2 at b2")

table Only    | path: Str {
  file        | "a.domain"
  subfolder   | "sub"
  with_slash  | "sub/"
  nested_file | "sub/c.domain"
  half_a_name | "b"
}

type Onlys = List<Only> where 1 <= it.size <= 3

test "--only leaves out what a typo causes elsewhere, but the log counts it" with scenarios {
  expect run_on("--once --only provider.domain net", [
    ("provider.domain", provider_with_path.replace("endpoint 2", "endpont 2")),
    ("east.domain", east_on_path),
    ("west.domain", west_on_path),
  ])
    == CommandResult {
      exit_code: 1,
      stdout: """
        provider.domain:5: expected `domain`, `path`, `association` or `endpoint`
        not clean: 1 error

        """,
      stderr: "warn: validated files=3 errors=5\n",
    }
}

test "a picked file is checked against the others, and its errors may name them" with scenarios {
  expect run_on("--once --only west.domain net", [
    ("provider.domain", provider_with_path),
    ("east.domain", operator("east", 5, "inside provider", "1 at a1", "1 at a2")),
    ("west.domain", operator("west", 5, "inside provider", "7 at b1", "8192 at b2")),
  ])
    == CommandResult {
      exit_code: 1,
      stdout: """
        west.domain:2: level 5 must be below level 4 of the outer association, at provider.domain:3
        west.domain:4: endpoint ID 8192 is outside 1 to 8191
        not clean: 2 errors

        """,
      stderr: "warn: validated files=3 errors=4\n",
    }
}

test "--only compares whole names, and prints each error once and in order" with scenarios {
  (options, picked) = each(
    ("--only east", "east/a.domain east/deep/b.domain"),
    (
      "--only west/ --only east/deep/b.domain --only east/deep --only east.domain --only east/a --only later.domain",
      "east.domain east/deep/b.domain west/east/a.domain",
    ),
    ("--only=-east --only east.domain/ --only east.domain", "-east/a.domain east.domain"),
  )

  names = [
    "east/a.domain", "east/deep/b.domain", "east.domain", "eastern/a.domain", "East/a.domain",
    "west/east/a.domain", "-east/a.domain",
  ]

  texts = names.map(name => with_id_zero(name))
  files = List.filled_by(names.size, at => (names[at][..], texts[at][..]))
  errors = picked.words().map(name => "{name}:3: endpoint ID 0 is outside 1 to 8191\n")
  expect run_on("--once {options} net", files) == CommandResult {
    exit_code: 1,
    stdout: "{errors.join("")}not clean: {errors.size} errors\n",
    stderr: "warn: validated files=7 errors=7\n",
  }
}

test "a misnamed file in a picked subfolder is reported" with scenarios {
  expect run_on("--once --only east/ net", [
    ("provider.domain", provider_with_path),
    ("east/a.domain", operator("east", 2, "inside provider", "3 at a1", "3 at a2")),
    ("east/b.DOMAIN", west_on_path),
    ("north.domain", with_id_zero("north")),
  ])
    == CommandResult {
      exit_code: 1,
      stdout: """
        east/a.domain:4: endpoint ID 3 is already used in this association, on line 3
        east/b.DOMAIN: {misnamed}
        not clean: 2 errors

        """,
      stderr: "warn: validated files=4 errors=3\n",
    }
}

test "a name that ends in a space is reported, though it isn't picked" with scenarios {
  expect run_on("--once --only provider.domain net", [
    ("provider.domain", provider),
    ("east.domain", repeats_an_id),
    ("west.domain ", "domain west level 1\n"),
  ]).stdout == "west.domain : {misnamed}\nnot clean: 1 error\n"
}

test "a PATH may begin with a dash, and an error that isn't picked can't pass for the summary"
    with scenarios {
  checked = run_on("--once --only=-east net", [
    ("-east/a.domain", "domain a level 9\n"),
    ("clean: b.DOMAIN", ""),
    ("west.domain", "domain w level 9\n"),
  ])
  expect checked.exit_code == 1
  expect checked.stdout == """
    -east/a.domain:1: the level must be a number from 0 to 7
    ./clean: b.DOMAIN: isn't checked, since its name doesn't end in `.domain`
    not clean: 2 errors

    """
}

test "with --only, the summary still counts the whole folder" with scenarios {
  expect run_on("--once --only east.domain --only north net", [
    ("provider.domain", provider_with_path),
    ("east.domain", east_on_path),
    ("west.domain", west_on_path),
  ])
    == CommandResult {
      stdout: "clean: 3 domains, 3 associations, 1 service, 6 endpoints\n",
      stderr: "info: validated files=3 errors=0\n",
    }
}

test "a PATH that isn't written plainly from the top is a wrong command line" with scenarios {
  options = each("--once", "--once --only east.domain", "")
  path = each("east/../west.domain", "/east.domain", "''", "/", "./east", "a//b", "a//", "a/.")
  with_folder(() => {
    checked = run_command("{options} --only {path} net")
    expect checked.exit_code == 2 and checked.stdout == ""
    expect checked.stderr.contains("can't be empty, begin with `/`")
  })
}

test "a folder isn't called clean just because its errors are left out" with scenarios {
  mistake = each("endpoint 0", "endpoint 1", "association tie service vlan-200", "endpoint 2#")
  path = each("provider.domain", "mistyped")
  with_folder(() => {
    write_file("net/operators/east.domain", "{east}\n{mistake}")
    expect run_command("--once --only {path} net") == CommandResult {
      exit_code: 1,
      stdout: "not clean: 0 errors\n",
      stderr: "warn: validated files=2 errors=1\n",
    }
  })
}

test "an error that a picked file causes in another is left out" with scenarios {
  with_folder(() => {
    write_file("net/provider.domain", provider.replace("level 4", "level 1"))
    checked = run_command("--once --only provider.domain net")
    expect (checked.exit_code, checked.stdout) == (1, "not clean: 0 errors\n")
  })
}

test "--only hides nothing that couldn't be checked, picked or not" with scenarios {
  path = each("provider.domain", "private/a.domain", "more/east.domain")
  with_folder(() => {
    write_file("net/secret.domain", "domain secret level 1")
    write_file("net/private/a.domain", "domain private level 1")
    write_file("net/west.DOMAIN", "")
    write_file("net/west.domain", with_id_zero("west"))
    as_operator(() => {
      file_details.chmod("net/secret.domain", 0)
      file_details.chmod("net/private", 0)
      file_details.make_symlink("operators", "net/more")
      io.open_to_write("net/large.domain").resize(16_777_217)
    })

    expect run_command("--once --only {path} net").stdout == """
      large.domain: isn't checked, since it's larger than 16 MiB
      more: {link_error}
      private: can't be read: access is denied
      secret.domain: can't be read: access is denied
      west.DOMAIN: {misnamed}
      not clean: 5 errors

      """
  })
}

test "while watching, a file is picked as soon as it appears" with scenarios {
  path = each("west", "west/a.domain")
  with_folder(() => {
    process = start_command("--only {path} net")
    wait(1s)
    expect process.stdout() == clean
    expect printed_after(process, () => remove_file("net/provider.domain"))
      == "not clean: 0 errors\n"
    expect printed_after(process, () => write_file("net/west/a.domain", with_id_zero("west")))
      == "west/a.domain:3: endpoint ID 0 is outside 1 to 8191\nnot clean: 1 error\n"
    expect printed_after(process, () => as_operator(() => io.remove_tree("net")))
      == ".: can't be read: no such file or folder\nnot clean: 1 error\n"
  })
}

test "with --only, the errors are the model's after any edit" (
  start: [model.Draft; 3],
  change: Edit,
  only: Onlys,
) with scenarios {
  set_time_limit(120s)
  paths = only.map(each => each.path)
  with_files([("README", "")], () => {
    var drafts = Map<Text, model.Draft>()
    for at, draft in start { apply(:write(Slot.all[at], draft), edit drafts) }
    process = start_command("--only {paths.join(" --only ")} net")
    wait(1s)
    expect model.ends_with_report_on(process.stdout(), drafts, paths)
    apply(change, edit drafts)
    wait(1s)
    expect model.ends_with_report_on(process.stdout(), drafts, paths)
  })
}
