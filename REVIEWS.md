# Reviews

## 2027-01-07, at 305b495
All of this was tried on the program that `stet build` makes.

### Bugs, worst first
**1. With no watch, a folder with a faulty file that's being moved is called clean.**
- Input: net/a and net/z each hold 1,000 sound files, such as `domain d1 level 1`. net/a/w.domain
  is one more domain, whose association lists `endpoint 1` twice. While
  `while :; do mv net/a/w.domain net/z; mv net/z/w.domain net/a; done` runs, run
  `(ulimit -n 8; mawatch --once net)`. The low limit makes the watch fail, and not the reads.
- Right answer: exit code 1, with the repeated ID or `.: kept changing…`. The faulty file is in the
  folder at every moment. Rules 1 and 7 of NOTES.md forbid anything else: their one exception is a
  moving link, and a folder that can't be watched is meant to be served by rereading.
- What it did: in 19 of 30 runs it logged `can't watch the folder`, printed
  `clean: 2,000 domains, …` and exited with 0. It did so in 16 of 30 when strace gave it the error
  of a machine that has run out of inotify watches (`-e inject=inotify_add_watch:error=ENOSPC`).
  With a working watch, all 30 runs exited with 1.
- It's rare, since it takes both a failed watch and moves in quick succession. Moves made from
  another machine on a network disk may do the same with no warning, but that wasn't tried.

**2. Heavy writing to other files makes a large, unchanging, clean folder fail.**
- Input: 10,000 sound domain files that nobody touches. Another process holds net/0.log and
  net/1.log open, and writes two bytes to each in turn as fast as it can, about 750,000 times a
  second. Run `mawatch --once net`.
- Right answer: `clean: 10,000 domains, …` and exit code 0, by rule 3. NOTES.md keeps `kept
  changing` for a domain file, a subfolder or a nearly right name that changes, and says that a
  write to another file counts only when it's closed.
- What it did: in 4 of 5 runs it printed `.: kept changing while it was read, so it isn't checked`
  and `not clean: 1 error`. With 50,000 domain files it did so in 5 of 5, and also with the logs in
  net/.cache, and once during a `cp -r` of 20,000 subfolders to a hidden net/.backupN.
- It's minor: it errs on the safe side, and wasn't seen with 2,000 files or at 30,000 writes a
  second.

### Known gaps, for the owner to decide
- **The moving link** in README.md's limits is real. With a link moved between two subfolders every
  millisecond, 2 of 21 runs of `--once` called the folder clean.
- **A mistyped PATH looks like "my files are fine".** `--only net/east net` and `--only east,west`
  pick nothing, and print `not clean: 0 errors` while east/a.domain has an error. The ticket allows
  a PATH that doesn't exist, and the exit code is still 1. Should such a PATH get a warning?
- **Memory can be far more than the files' size.** A 16 MiB file of `x` lines takes 3 GB, even if
  `--only` hides its errors. A clean 7 MB file of 200,000 associations takes 1.8 GB when its path
  below the folder is 3,800 bytes long.
- **A log in the folder has to stay open.** With
  `mawatch net | while read l; do echo "$l" >> net/log; done`, each report sets off the next, about
  eight a second, without end. `| tee net/log` is fine.

### Tried, with nothing wrong
- 5,000 random folders against a separate model, with and without `--only`: paths, crossings, ties,
  `inside`, repeated names and the edges of IDs. Every report, log count and exit code matched.
- Odd text (signs, leading zeros, CR, NUL, byte-order marks, keywords as names, two domains in a
  file), odd command lines, and file names that resemble a closing line.
- Files of 16 MiB and a byte more, 50,000 files, 20,000 subfolders, 1,500 levels of them, a path of
  2 million points, and 800,000 associations on a service. The slowest took 6 seconds.
- While watching with `--only`: files that appear, move, are hidden, misnamed or cut short, links
  and pipes, the folder removed or replaced, and a slow reader.
- Files and subfolders that may not be read, too few file descriptors, a full or closed output, and
  signals during `--once`.

## 2027-01-07, second review, at 344040c
This looked where the review above didn't, on the program that `stet build` makes. The code hasn't
changed since, so that review's bugs and gaps still stand. The numbers carry on from it.

### Bugs, worst first
**3. A folder that's never clean is called clean, if its files are written through hard links.**
- Input: net holds 2,000 sound files in subfolders, and a.domain and z.domain, each with an
  association that lists `endpoint 1` and then a second ID. Both have a hard link outside net.
  Through those links, a process changes the second IDs in place, over and over: z's to 1, a's to 2,
  a pause of 20 ms, a's to 1, z's to 2, and another pause. Run `mawatch --once net`.
- Right answer: exit code 1, with a repeated ID or `.: kept changing…`. At every moment, one of the
  two lists ID 1 twice, so rules 1 and 7 of NOTES.md forbid `clean`.
- What it did: in 5 of 30 runs it printed `clean: 2,002 domains, …` and exited with 0. With pauses
  of 1 ms it did so in 8 of 30, and with those writes made through `mmap`, in 5 of 30. The same
  writes through the files' names in net gave `kept changing` in all 60 runs.
- It's akin to bug 1, but the watch works and no warning is logged. It's very rare, since it takes
  edits that Linux doesn't tell of, and that are undone and redone within one pass.

**4. One save gets `kept changing`, with no second try, if reading the folder takes 2 seconds.**
- Input: 150,000 sound files, such as `domain d1 level 1`. Start `mawatch --once net`, and 0.3
  seconds later save one of them, still sound. Nothing changes after that.
- Right answer: `clean: 150,000 domains, …` and exit code 0. NOTES.md says that a read that overlaps
  a change is done again, and keeps this error for what's "still changing … after 2 seconds".
- What it did: in 5 of 5 runs it printed `.: kept changing while it was read, so it isn't checked`
  and exited with 1. Without the save it was clean, and with 50,000 files it was clean either way.
- A smaller folder will do on a slow disk: 1,000 files failed in 5 of 5 when strace added 1 ms to
  each open (`-e inject=openat,openat2:delay_enter=1000`). So did a single domain file beside a
  hidden net/.snapshot of 150,000 subfolders, in 3 of 3. It errs on the safe side.

**5. A hidden or unrelated entry that can't be examined stops its whole folder from being checked.**
- Input: a sound net/east/a.domain, and a hidden subfolder net/.remote whose `stat` fails, as that
  of a dropped sshfs mount does. No real mount was tried. The failure came from
  `strace -f -P .remote -e inject=newfstatat:error=ENOTCONN mawatch --once net`.
- Right answer: `clean: 1 domain, …` and exit code 0, by rule 3, since README.md leaves out names
  that begin with a dot. With an ID repeated in east/a.domain, it's that error, with its line.
- What it did: both times it printed just `.: can't be read: the system reported an error` and
  `not clean: 1 error`. That doesn't name the entry, and the repeated ID isn't shown. EACCES on
  .remote and EIO on net/notes.txt also gave one error on `.`, and ESTALE on net/east/.a.domain.swp
  gave one on `east`. It errs on the safe side.

### Known gaps, for the owner to decide
- **`--only` can hide an error that the operator has just caused.** In example/, lower the provider
  to level 1, and `--only provider.domain` prints `not clean: 0 errors`, as it does when the fault
  is all someone else's. The one error is in east.domain, and names provider.domain:3. A tie with a
  file later in the alphabet is hidden likewise. Should an error that names a picked file be shown?
- **`mawatch .` stays with a folder that's moved aside.** After `mv net net.old`, and a new net with
  a faulty file, it logs that the watch has ended, prints a fresh `clean` for net.old, and never
  reports the new one. NOTES.md warns only of a working folder that's removed, which gives an error.
- **A comment hides what follows a Unicode line break.** `# spare`, U+2028 and a repeated
  `endpoint 1` is clean, though some editors show two lines, which is why a lone CR is refused. The
  same goes for U+2029, U+0085, a form feed and a vertical tab.
- **A space at the end of a name hides the file.** A faulty `east.domain ` is left out in silence,
  and the folder is clean. Should that count as a nearly right name?
- **A file that's still being written can pass.** With a writer paused after a sound first part, and
  the file still open, `--once` exits with 0. The watcher corrects itself when the rest arrives.

### Tried, with nothing wrong
- While watching: the folder's parent removed or renamed, a link on the way repointed, and the
  folder coming back as a link, a file, a pipe or a loop. Folders given as `..`, through `link/..`,
  inside `.git` or with shell characters, and a `.git` renamed to a visible name.
- `--once` while temporary files, hidden subfolders and editors' lock links come and go, during
  `cp -al`, beside another `--once`, stopped and continued, and on a file with a lease or a lock.
- Six kinds of I/O error on each call that lists, opens or reads. None made a faulty folder clean.
- SIGINT, SIGTERM and SIGHUP during a watcher's pass. None left a false or partial report.
- 400 saves, and a report of a million errors, with no leak of memory or descriptors.
- Twelve layouts of 200,000 to 350,000 associations on one path, chosen to slow the search, 30,000
  domains of one name, and numbers of 15 MiB. The slowest took under 3 seconds.
- Paths of 10,000 bytes, 2,100 levels of subfolders, a non-blocking output, a reader that stalls
  for 70 seconds, and a full or closed standard error.
