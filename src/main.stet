// mawatch [--once] FOLDER
//
// Validates the maintenance domain files in a folder, and again whenever they change.
must only panic explicitly

import cli
import io
import logging
import ./folder { File }
import ./report
import ./watcher

// Validates a folder of maintenance domain files, and again whenever one changes.
data Options {
  folder: cli.File,
  once: Bool,  // validate once, and exit with 1 if there are errors
}

Options is cli.Cli { folder as "FOLDER" }

// Prints the report on these files and logs the pass. Returns whether they're clean.
fn run_pass(files: [File]) -> Bool {
  found = report.validate(files)
  io.write_stdout(found.text())
  logging.log(if found.is_clean() { :info } else { :warn }, "validated", numbers: [
    ("files", files.size),
    ("errors", found.problems.size),
  ])

  found.is_clean()
}

fn run(options: Options) -> u8 {
  top = options.folder.path()
  _ = io.Folder.open_to_read(top)  // A mistyped name is refused at once.
  if options.once {
    return if run_pass(folder.read(top)) { 0 } else { 1 }
  }

  watcher.run(top, files => { _ = run_pass(files) })
  0
}

fn main() -> u8 {
  options = cli.read<Options>("mawatch") catch e { return cli.report(e) }
  run(options) catch e { io.report(2, "mawatch: {e}") }
}
