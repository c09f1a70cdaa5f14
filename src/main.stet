// mawatch [--once] [--only PATH]... FOLDER
//
// Validates the maintenance domain files in a folder, and again whenever they change.
must only panic explicitly

import cli
import io
import logging
import ./folder { File }
import ./report
import ./selection { Pick }
import ./watcher

// Validates a folder of maintenance domain files, and again whenever one changes.
data Options {
  folder: cli.File,
  once: Bool,        // validate once, and exit with 1 if there are errors
  only: List<Pick>,  // leave out the errors on lines outside this file or subfolder of FOLDER
}

Options is cli.Cli { folder as "FOLDER", only as "--only PATH" }

// Prints the report on these files and logs the pass. Returns whether they're clean.
fn run_pass(files: [File], only: [Pick]) -> Bool {
  claim if succeeds {
    io.printed() == report.validate(files).text(only).bytes
      and result == report.validate(files).is_clean()
  }

  // The pass is logged once, with the counts of the whole folder.
  claim if succeeds { logging.log.calls.size == 1 }
  claim before logging.log(numbers: counts) {
    counts.size == 2
      and counts[0].1 == files.size
      and counts[1].1 == report.validate(files).problems.size
  }

  found = report.validate(files)
  io.write_stdout(found.text(only))
  logging.log(if found.is_clean() { :info } else { :warn }, "validated", numbers: [
    ("files", files.size),
    ("errors", found.problems.size),
  ])

  found.is_clean()
}

fn run(options: Options) -> u8 {
  // Each report is on the latest read of the whole folder, so nothing older can get into it. If the
  // domains were seen to change during that read, the report says just that.
  claim before run_pass(files, _) {
    last watcher.FolderWatch.overlap_with(_, _, checked) returned overlap
      and if overlap is :domains {
        files == watcher.kept_changing
      } else {
        last folder.read(from) returned latest
          and from == options.folder.path()
          and latest.files == files
          and checked.files == files
      }
  }

  // Every pass gets the paths from the command line.
  claim before run_pass(_, only) { only == options.only }

  // With --once, the exit code is 0 exactly when the report that was printed is clean.
  claim if succeeds and options.once {
    last run_pass(files, _) returned _
      and result == if report.validate(files).is_clean() { 0 } else { 1 }
  }

  top = options.folder.path()
  _ = io.Folder.open_to_read(top)  // A mistyped name is refused at once.
  if options.once {
    return if run_pass(watcher.read_once(top), options.only) { 0 } else { 1 }
  }

  watcher.run(top, files => { _ = run_pass(files, options.only) })
  0
}

fn main() -> u8 {
  // A valid command line is always run, and a run that fails never passes for a verdict.
  claim cli.read<Options> failed or run called
  claim before run(given) { last cli.read<Options> returned parsed and parsed == given }
  claim every run(_) returned code { result == code }
  claim every run(_) failed _ { result == 2 }

  options = cli.read<Options>("mawatch") catch e { return cli.report(e) }
  run(options) catch e { io.report(2, "mawatch: {e}") }
}
