// Runs the real main on a simulated machine. The tests here are of the command as a whole. Those in
// scenarios/ have a file for each subject, and share the helpers below.
import io
import server/scenarios {
  CommandResult, HostProcess, main_host, run_command, start_command, wait, write_file,
}

pub const provider = """
  domain provider level 4
  association gold service vlan-100
    endpoint 1
    endpoint 2
  """

pub const east = """
  domain east level 2
  association gold service vlan-100 inside provider
    endpoint 1
  association silver service vlan-200
    endpoint 1
    endpoint 8191
  """

pub const repeats_an_id =
  "domain east level 2\nassociation gold service s\n  endpoint 1\n  endpoint 1\n"

pub const clean = "clean: 2 domains, 3 associations, 2 services, 5 endpoints\n"

pub const id_is_zero = "provider.domain:5: endpoint ID 0 is outside 1 to 8191\nnot clean: 1 error\n"

pub const provider_is_gone = "operators/east.domain:2: no file that parses has a domain provider that monitors service vlan-100"

pub const misnamed = "isn't checked, since its name doesn't end in `.domain`"

pub const denied = "can't be read: access is denied"

pub const link_error = "symbolic links aren't followed, so what this leads to isn't checked"

// Runs a scene on a machine whose folder net has just these files, each a name and its text.
pub fn with_files(files: [(Str, Str)], scene: fn()) {
  paths = files.map(((name, _)) => "net/{name}")
  on_disk = List.filled_by(files.size, at => (paths[at][..], files[at].1.bytes))
  scenarios.run(main, autostart: false, files: on_disk, scene)
}

// Runs a scene on a machine whose folder net is clean.
pub fn with_folder(scene: fn()) {
  with_files([("provider.domain", provider), ("operators/east.domain", east)], scene)
}

// Runs one command on a machine whose folder net has just these files.
pub fn run_on(arguments: Str, files: [(Str, Str)]) -> CommandResult {
  var outcome = CommandResult {}
  with_files(files, () => { outcome = run_command(arguments) })
  outcome
}

pub fn check_once() -> CommandResult { run_command("--once net") }

// Makes file calls on the simulated machine, as another program there would.
pub fn as_operator(work: fn() fails io.Error) {
  main_host().run_function(() => work() catch e { panic("the operator's change failed: {e}") })
}

// Makes these entries of net fail when they're looked up, as a mount that has dropped does.
pub fn deny(names: [Str]) {
  main_host().edit_disk(disk => { disk.denied = names.map(name => "net/{name}") })
}

pub fn start_watching() -> HostProcess {
  process = start_command("net")
  wait(1s)
  process
}

// Returns what the watcher prints during a change, and in the second after it.
pub fn printed_after(process: HostProcess, change: fn()) -> Text {
  before = process.stdout().size
  change()
  wait(1s)
  copy process.stdout()[before..]
}

test "a clean folder gets a summary, and the pass is logged" with scenarios {
  with_folder(() => {
    expect check_once()
      == CommandResult { stdout: clean, stderr: "info: validated files=2 errors=0\n" }
  })
}

test "errors are printed in order of file and line, and counted" with scenarios {
  with_folder(() => {
    write_file("net/west.domain", "domain west level 8\n\nendpoint")
    write_file("net/operators/new.domain", "")
    expect check_once() == CommandResult {
      exit_code: 1,
      stdout: """
        operators/new.domain:1: the file must begin with `domain NAME level LEVEL`
        west.domain:1: the level must be a number from 0 to 7
        west.domain:3: expected `endpoint ID [at POINT]`
        not clean: 3 errors

        """,
      stderr: "warn: validated files=4 errors=3\n",
    }
  })
}

test "a file that doesn't parse gets only its parse errors" with scenarios {
  with_folder(() => {
    write_file("net/provider.domain", "{provider}\nendpoint 01\nendpoint 0")
    expect check_once().stdout == """
      provider.domain:5: endpoint ID 1 is already used in this association, on line 3
      provider.domain:6: endpoint ID 0 is outside 1 to 8191
      not clean: 2 errors

      """

    write_file("net/operators/east.domain", "{east}\nendpoint 1\nendpoint 0\nendpoint")
    write_file("net/provider.domain", provider)
    expect check_once().stdout
      == "operators/east.domain:9: expected `endpoint ID [at POINT]`\nnot clean: 1 error\n"
  })
}

test "a folder that isn't there is refused" with scenarios {
  with_folder(() => {
    expect run_command(each("nte", "--once nte"))
      == CommandResult { exit_code: 2, stderr: "mawatch: \"nte\": no such file or folder\n" }
    expect run_command("net/provider.domain").exit_code == 2
    expect run_command("").exit_code == 2
  })
}

test "a report that can't be printed ends the program" with scenarios {
  with_folder(() => {
    process = start_command("net")
    process.close_output()
    expect process.wait_for_exit(1m) == 2
  })
}
