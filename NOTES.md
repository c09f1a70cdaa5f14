# Notes

## Open questions about the spec
- With `--only`, what if all the errors are in files that aren't picked? The ticket doesn't say.
  Rules 1, 2 and 9 forbid calling that folder clean, so the report is `not clean: 0 errors`, and
  `--once` exits with 1. Should an operator be able to push while only others' files have errors?
- Should `--only` leave out an error that has no line, if its file isn't picked? The ticket leaves
  out only "errors on the lines of other files", and rule 6 forbids silence about a file that
  couldn't be read. So every error on a whole file, a subfolder or `.` is printed for everyone, even
  that of another operator's misnamed file.

## Rules that must always hold
1. A folder is never called clean if an association lists an endpoint ID twice, or has one outside
   1 to 8191.
2. A folder is never called clean unless, on each service, the levels strictly increase from the
   innermost association to the outermost. In a clean folder, whenever two associations on a service
   share a hop, their levels differ and the higher covers the lower.
3. A folder with no mistake is called clean, and each mistake is printed with its file and line.
   `--only` leaves out just those on the lines of files that it doesn't pick.
4. A file that doesn't parse gets only its parse errors. Nothing that it says, or said earlier,
   helps another file to pass.
5. Once the changes stop, the last report is exactly that of the folder as it now stands.
6. A domain file that couldn't be read is an error, and is never passed over in silence.
7. A report never mixes two states of the folder, so one that's faulty at every moment is never
   called clean, but for the limits in README.md.
8. The watcher never changes the operators' files.
9. A folder is never called clean while it has a nearly right file name, a domain file over 16 MiB,
   or a `#` inside a word outside a comment.
10. Nothing in a file that's refused for its name or its size helps another file to pass.
11. A tie is called clean only where the path, in a file that parses now, shows that the two
    associations share no hop.
12. A folder with no `path` and no `at` is judged by its levels and `inside` alone, and is no slower
    for the rules on paths.
13. Every error in a picked file is printed, just as it is without `--only`.
14. `--only` changes which errors are printed and their count in the closing line, and never the
    verdict, the exit code or the log. Without it, every error is printed.
15. Unless it's hidden, a nearly right name or an entry that can't be examined is always an error.
16. A sound folder that holds still after one save is called clean, however slow it is to read.

## Other rules that a user would notice
- A batch of changes ends after 100 ms without one. Changes that never pause still get a report
  about every 2 seconds, plus the time of up to three tries if the folder is slow to read.
- A read that overlaps a change is done again, with `--once` too. If a domain file or a subfolder
  changes again during a later try that begins after 2 seconds, the report is one error on `.` that
  says so. The time of the first try that it changed in isn't counted. The same goes for a file with
  a nearly right name that keeps coming, going or moving, but not for one that's only written to. A
  domain file over 16 MiB counts as any other does, so a long copy into the folder gets that error
  until it ends.
- A change to any file starts a pass, even if the report stays the same, except in `.git`. A write
  to a file that isn't a domain file counts only when it's closed, so the log may be in the folder.
- A quiet folder is read again every 5 seconds, and reported only if it differs in more than its
  times. That finds changes which Linux doesn't tell of, such as those on a network disk. If the
  folder can't be watched, a warning is logged and these reads carry on.
- If the folder disappears while it's watched, that's an error on `.` until it comes back. If
  the working folder was removed too, as with `mawatch .`, a relative name never leads to the new
  one, so give the whole path.
- A symbolic link in the folder is an error whatever it leads to, unless its name begins with a dot.
  The folder itself may be a link.
- An entry that can't be examined gets only `can't be read`, even if its name is nearly right. One
  that's listed, but that Linux then says isn't there, counts as removed. A subfolder that can't be
  examined, even a hidden one, may keep the folder from being watched.
- An error about a whole file or subfolder, such as one that can't be read, has no line.
- An error that would begin as a closing line does, such as one on a subfolder called `clean`, has
  `./` before its path.
- A level outside 0 to 7 is a parse error. An endpoint ID that's out of range isn't, unless it's too
  large for 64 bits. Numbers are decimal, and `01` is the same as `1`.
- A line ends with LF or CR LF. A CR between two words is a parse error, even in a comment, since an
  editor may show it as a line break.
- A line gets one parse error at most. A stray CR comes first, then a character that isn't printable
  ASCII, then a `#` inside a word, and then all the others.
- Lines that are out of place, such as an endpoint above every association, are reported only once
  each line of the file can be read.
- A repeat is blamed on the later use, in order of file and then line, and names the first. So is a
  crossing, or a tie on a shared hop. A level that's too high is blamed on the inner association,
  and names the first that covers it with more hops and a lower level.
- An association gets each kind of error once at most. If `inside` gives it a `must be below` error,
  its hops add no second one.
- Errors on one line come in this order: placing, a crossing, a tie, a level that's too high, the
  other errors of `inside`, and then a repeated name or a wrong ID.
- An association with an endpoint that's off the path isn't also told that it needs two points.
- An association that says it's `inside` its own domain counts as covering itself, so it gets only
  the `must be below` error. If two domains share a name, `inside` means the associations of both.
- A point may be called anything, even `at` or its service's name, and belongs to one path: another
  service may have the same points in another order.
- An empty folder is clean, and so is a domain with no associations or an association with no
  endpoints on a service with no path. An empty domain file is a parse error.
- A PATH for `--only` is compared with a file's real name, and not with how that's printed. One that
  begins with a dash has to be joined to the option, as in `--only=-east`.
- While watching with `--only`, a change to a file that isn't picked still gets a report.
