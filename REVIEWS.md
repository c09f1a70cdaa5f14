# Reviews

## 2027-01-07, at 305b495
All of this was tried on the program that `stet build` makes.

### Bugs, worst first
**1. With no watch, a folder with a faulty file that's being moved is called clean.**
- Input: net/a and net/z each hold 1,000 sound files, such as `domain d1 level 1`. net/a/w.domain
  is one more domain, whose association lists `endpoint 1` twice. While
  `while :; do mv net/a/w.domain net/z; mv net/z/w.domain net/a; done` runs, run
  `(ulimit -n 8; mawatch --once net)`. The low limit makes the watch fail, and not the reads.
- Right answer: exit code 1, with the repeated ID or `.: kept changing…`. The faulty file is in the
  folder at every moment. Rules 1 and 7 of NOTES.md forbid anything else: their one exception is a
  moving link, and a folder that can't be watched is meant to be served by rereading.
- What it did: in 19 of 30 runs it logged `can't watch the folder`, printed
  `clean: 2,000 domains, …` and exited with 0. It did so in 16 of 30 when strace gave it the error
  of a machine that has run out of inotify watches (`-e inject=inotify_add_watch:error=ENOSPC`).
  With a working watch, all 30 runs exited with 1.
- It's rare, since it takes both a failed watch and moves in quick succession. Moves made from
  another machine on a network disk may do the same with no warning, but that wasn't tried.

**2. Heavy writing to other files makes a large, unchanging, clean folder fail.**
- Input: 10,000 sound domain files that nobody touches. Another process holds net/0.log and
  net/1.log open, and writes two bytes to each in turn as fast as it can, about 750,000 times a
  second. Run `mawatch --once net`.
- Right answer: `clean: 10,000 domains, …` and exit code 0, by rule 3. NOTES.md keeps `kept
  changing` for a domain file, a subfolder or a nearly right name that changes, and says that a
  write to another file counts only when it's closed.
- What it did: in 4 of 5 runs it printed `.: kept changing while it was read, so it isn't checked`
  and `not clean: 1 error`. With 50,000 domain files it did so in 5 of 5, and also with the logs in
  net/.cache, and once during a `cp -r` of 20,000 subfolders to a hidden net/.backupN.
- It's minor: it errs on the safe side, and wasn't seen with 2,000 files or at 30,000 writes a
  second.

### Known gaps, for the owner to decide
- **The moving link** in README.md's limits is real. With a link moved between two subfolders every
  millisecond, 2 of 21 runs of `--once` called the folder clean.
- **A mistyped PATH looks like "my files are fine".** `--only net/east net` and `--only east,west`
  pick nothing, and print `not clean: 0 errors` while east/a.domain has an error. The ticket allows
  a PATH that doesn't exist, and the exit code is still 1. Should such a PATH get a warning?
- **Memory can be far more than the files' size.** A 16 MiB file of `x` lines takes 3 GB, even if
  `--only` hides its errors. A clean 7 MB file of 200,000 associations takes 1.8 GB when its path
  below the folder is 3,800 bytes long.
- **A log in the folder has to stay open.** With
  `mawatch net | while read l; do echo "$l" >> net/log; done`, each report sets off the next, about
  eight a second, without end. `| tee net/log` is fine.

### Tried, with nothing wrong
- 5,000 random folders against a separate model, with and without `--only`: paths, crossings, ties,
  `inside`, repeated names and the edges of IDs. Every report, log count and exit code matched.
- Odd text (signs, leading zeros, CR, NUL, byte-order marks, keywords as names, two domains in a
  file), odd command lines, and file names that resemble a closing line.
- Files of 16 MiB and a byte more, 50,000 files, 20,000 subfolders, 1,500 levels of them, a path of
  2 million points, and 800,000 associations on a service. The slowest took 6 seconds.
- While watching with `--only`: files that appear, move, are hidden, misnamed or cut short, links
  and pipes, the folder removed or replaced, and a slow reader.
- Files and subfolders that may not be read, too few file descriptors, a full or closed output, and
  signals during `--once`.
