# Notes

## Rules that must always hold
1. A folder is never called clean if an association lists an endpoint ID twice, or has one outside
   1 to 8191.
2. A folder is never called clean unless, on each service, the levels strictly increase from the
   innermost association to the outermost. Two that share a hop have different levels, and the
   higher covers the lower. A tie is clean only where the path, in a file that parses now, shows
   that the two share no hop. With no `path` and no `at`, levels and `inside` alone decide.
3. A folder with no mistake is called clean, however slow it is to read, if it holds still after
   one save. Each mistake is printed with its file and line.
4. A file that doesn't parse gets only its parse errors. Nothing that it says, or said earlier,
   helps another file to pass, and nor does anything in a file that's refused for its name or size.
5. Once the changes stop, the last report is exactly that of the folder as it now stands.
6. Nothing that might hide a mistake is passed over in silence. Unless it's hidden, each of these is
   always an error: a domain file that can't be read, is over 16 MiB or has a `#` inside a word
   outside a comment, a nearly right name, and an entry that can't be examined.
7. A report never mixes two states of the folder, so one that's faulty at every moment is never
   called clean, but for the limits in README.md.
8. The watcher never changes the operators' files.
9. `--only` leaves out just the errors on the lines of files that it doesn't pick, and the closing
   line counts the rest. It never changes those, the verdict, the exit code or the log.

## Other rules that a user would notice
- A batch of changes ends after 100 ms without one. Changes that never pause still get a report
  about every 2 seconds, plus the time of up to three tries if the folder is slow to read.
- If a domain file or a subfolder changes during one try at reading the folder, and again during a
  later try that begins after 2 seconds, the report is one `kept changing` error on `.`, with
  `--once` too. The time of the first of those tries isn't counted. The same goes for a file with a
  nearly right name that keeps coming, going or moving, but not for one that's only written to. A
  domain file over 16 MiB counts as any other does, so a long copy into the folder gets that error
  until it ends.
- A change to any file outside `.git` gets a report, even if that stays the same or `--only` doesn't
  pick the file. A write to a file that isn't a domain file counts only when it's closed, so a log
  that stays open may be in the folder.
- A quiet folder is read again every 5 seconds, and reported only if it differs in more than its
  times. That finds changes which Linux doesn't tell of, such as those on a network disk. If the
  folder can't be watched, a warning is logged and these reads carry on.
- If the folder disappears while it's watched, that's an error on `.` until it comes back. If
  the working folder was removed too, as with `mawatch .`, a relative name never leads to the new
  one, so give the whole path.
- An entry that can't be examined gets only `can't be read`, even if its name is nearly right. One
  that's listed, but that Linux then says isn't there, counts as removed. A subfolder that can't be
  examined, even a hidden one, may keep the folder from being watched.
- An error that would begin as a closing line does, such as one on a subfolder called `clean`, has
  `./` before its path.
- A level outside 0 to 7 is a parse error. An endpoint ID that's out of range isn't, unless it's too
  large for 64 bits. Numbers are decimal, and `01` is the same as `1`.
- A line ends with LF or CR LF. A CR between two words is a parse error, even in a comment, since an
  editor may show it as a line break.
- A line gets one parse error at most. A stray CR comes first, then a character that isn't printable
  ASCII, then a `#` inside a word, and then all the others.
- Lines that are out of place, such as an endpoint above every association, are reported only once
  each line of the file can be read.
- A repeat is blamed on the later use, in order of file and then line, and names the first. So is a
  crossing, or a tie on a shared hop. A level that's too high is blamed on the inner association,
  and names the first that covers it with more hops and a lower level.
- An association gets each kind of error once at most. If `inside` gives it a `must be below` error,
  its hops add no second one.
- Errors on one line come in this order: placing, a crossing, a tie, a level that's too high, the
  other errors of `inside`, and then a repeated name or a wrong ID.
- An association with an endpoint that's off the path isn't also told that it needs two points.
- An association that says it's `inside` its own domain counts as covering itself, so it gets only
  the `must be below` error. If two domains share a name, `inside` means the associations of both.
- A point may be called anything, even `at` or its service's name, and belongs to one path: another
  service may have the same points in another order.
- An empty folder is clean, and so is a domain with no associations or an association with no
  endpoints on a service with no path. An empty domain file is a parse error.
- A PATH for `--only` is compared with a file's real name, and not with how that's printed. One that
  begins with a dash has to be joined to the option, as in `--only=-east`.
