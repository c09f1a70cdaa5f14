# mawatch

mawatch finds mistakes in an Ethernet fault-monitoring setup before you push it to your switches,
where a mistake would show up only as monitoring that has silently stopped. You describe the setup
in a folder of text files. mawatch checks all of them whenever one changes, and prints each error
with its file and line, or a summary if the folder is clean. It runs on Linux.

The files use these terms:
- A **domain** is the part of the network that one party looks after, such as a provider, or an
  operator that carries some of the provider's traffic. Each file describes one domain.
- An **association** is a domain's monitoring of one **service**, such as a VLAN. Its **endpoints**
  send test messages to each other, and are told apart by their IDs.
- A domain's **level**, from 0 to 7, keeps its messages apart from those of other domains on the
  same service. An endpoint lets only messages of a higher level through, so an inner association
  needs a lower level than the one around it.

## Running it
Build the program with Stet, and then have it watch the folder example/ until you press Ctrl-C:

    stet release -o out/mawatch
    out/mawatch example

It begins by printing:

    clean: 2 domains, 2 associations, 1 service, 4 endpoints

In example/east.domain, change the level to 5 and the last ID to 1. When you save, it prints:

    east.domain:4: level 5 must be below level 4 of the outer association, at provider.domain:3
    east.domain:6: endpoint ID 1 is already used in this association, on line 5
    not clean: 2 errors

Undo that with `git checkout example`, and the folder is clean again. Each report is complete, and
replaces those before it. Each pass is also logged to standard error, as in
`warn: validated files=2 errors=2`.

To check the folder just once, as before a push, run:

    out/mawatch --once example

That exits with 0 if the folder is clean and 1 if it isn't. With or without `--once`, the exit code
is 2 for a wrong command line, a folder that can't be opened at the start, or a report that can't be
printed.

## Domain files
Every file whose name ends in `.domain` holds one domain, and may be in a subfolder. This is
example/east.domain:

    # The eastern operator's part of the provider's network.
    domain east level 2

    association gold service vlan-100 inside provider
      endpoint 1
      endpoint 2

`inside DOMAIN` is optional, and says that this association is nested in that domain's association
on the same service. A name is one word of printable ASCII, and case matters. Indentation doesn't. A
word that begins with `#` starts a comment, which may hold more of them. A `#` inside any word
before the comment, as in `service s#old`, is a parse error.

## Paths
`path SERVICE POINT POINT...` lists in order the two or more switches or ports that a service runs
through, each once. Points are names. The line may come anywhere below `domain`, doesn't end an
association, and serves the whole folder. An endpoint then says where it is with `at POINT`, and the
nesting is worked out from that. Here two operators are side by side at one level, in a clean
folder:

    # provider.domain
    domain provider level 4
    path vlan-100 ce1 a1 a2 b1 b2 ce2
    association gold service vlan-100
      endpoint 1 at a1
      endpoint 2 at b2

    # east.domain
    domain east level 2
    association gold service vlan-100
      endpoint 1 at a1
      endpoint 2 at a2

    # west.domain
    domain west level 2
    association gold service vlan-100
      endpoint 1 at b1
      endpoint 2 at b2

A *hop* joins two neighboring points. An association is *placed* if its endpoints are all on the
path, at two or more different points. It then has all the hops between its two farthest endpoints,
and *covers* another if it has all of that one's hops.

A path is a single line of points, so a service that branches can't have one. Leave out `path` and
`at` for it, and use `inside`.

## The rules
- Endpoint IDs are from 1 to 8191, and none appears twice in an association.
- On a service with no path, no two associations have the same level, and no endpoint has `at`.
- An association that's `inside` another has the lower level, and the other has to exist.
- No two domains share a name, and nor do two associations of a domain.
- A service has one path at most. A path that nothing monitors is no error.

On a service with a path:
- Every association has to be placed. The rules below compare only those that are.
- If two associations share a hop, even within one domain, their levels differ and the higher covers
  the lower. Two that share no hop may have any levels, even if they meet at a point.
- An association that's `inside` a domain is covered by one of that domain's associations. That's
  checked once all of them on the service are placed.

A file that doesn't parse gets only its parse errors, and the rules treat it as absent.

## Only your own files
`--only PATH` leaves out the errors on the lines of other files, with `--once` or while watching.
Start from the unchanged example/, and misspell the last `endpoint` in provider.domain. That causes
an error in east.domain too, but `out/mawatch --once --only provider.domain example` prints just:

    provider.domain:5: expected `domain`, `path`, `association` or `endpoint`
    not clean: 1 error

The whole folder is still checked, and the summary, the log and the exit code are about all of it.
`not clean` counts the errors that were printed, so a count of 0 means that they're all in files
that you didn't pick. A picked file may still be their cause. To see that, undo the misspelling with
`git checkout example`, and lower the provider to level 1. The one error is then in east.domain, so
the same command exits with 1 and prints:

    not clean: 0 errors

PATH is written from the folder's top, as in `east/a.domain`, and needn't exist yet. It picks the
file of that name, or everything below that subfolder. Whole names are compared and case matters, so
`east` picks neither `east.domain` nor `eastern/a.domain`. One `/` at its end is ignored. A PATH
that's empty, begins with `/`, or has an empty, `.` or `..` part is a wrong command line. To pick
more, give the option several times.

## Files that aren't checked
A file with another ending, such as `east.domain.bak`, is left out, and so is anything whose name
begins with a dot. A subfolder is entered whatever its ending.

An error about a whole file or subfolder means that something wasn't checked, and the rules treat
that as absent. Such an error has no line, and is printed even if `--only` doesn't pick it. These
get one:
- A domain file or a subfolder that can't be read.
- A domain file of more than 16 MiB (16,777,216 bytes).
- A file whose name is nearly right. That's one that doesn't end in `.domain`, but ends in `.domain`
  or `.domain.txt` when ASCII case is ignored, such as `east.DOMAIN`. Spaces, tabs, CRs and LFs
  after that ending are ignored too, so `east.domain` with a space after it is nearly right.
- A symbolic link, whatever it leads to. The folder itself may be a link.
- An entry that can't be examined, as when a mount has dropped, since it may be a subfolder. It gets
  a `can't be read` error of its own, and the rest is still checked.

## What's proved, and what's tested
Run `stet prove` to check the proofs, and `stet test --scripts` to run the tests. To read the
proofs, start with src/clean.stet, which states what a clean report guarantees.

The following is proved, for any contents of the files:
- **Parsing.** A file is rejected exactly when it breaks the format, which src/grammar.stet states
  in full. Otherwise its domain has just what its lines say, so no path, association or endpoint
  is dropped, added, changed, or put under the wrong parent or line.
- **Clean means clean.** A report is clean exactly when every file that was found could be read and
  parsed, and the rules above hold. Only the files that parse take part in those rules. No file in a
  clean folder has a `#` inside a word outside a comment.
- **Nesting.** In a clean folder, whenever two associations on a service share a hop, their levels
  differ and the higher covers the lower. Two have the same level only where the path, in a file
  that parses, shows that they share no hop. An association has a lower level than the one that it
  says it's `inside`. src/hops.stet says what hops and covering are.
- **Blame.** In a file that parses, a line has an error exactly when its domain, path,
  association or endpoint is at fault (src/blame.stet). Each rule that it breaks is reported, but a
  level that's too high for both `inside` and the path gets just one error. Each error has the right
  ID, name or level, and the right place of whatever it clashes with. That its message shows those
  correctly is only tested.
- **Broken files.** A file that doesn't parse gets all of its parse errors and no other error. One
  that was refused or couldn't be read gets only the reason.
- **Refused files.** A file that's found with a nearly right name isn't read and keeps the folder
  from being clean, and no other file is refused for its name. Each read is limited to exactly
  16 MiB, and the rules never see more than that of a file. That a larger file is refused, and not
  cut short, is only tested.
- **Printing.** Without `--only`, a pass prints a line for each error, in order of file and line.
  With it, it prints exactly those that are in a picked file or have no line, in the same words and
  order. An error that has a line begins with its file and line. The closing line begins with
  `clean: ` exactly when the whole folder has no error, and no error begins as a closing line does.
  The pass is logged with the whole folder's counts, and `--once` exits with 0 or 1 by whether the
  folder was clean.
- **No stale contents.** Each report is made from the latest read of the folder and nothing else.
  If the domains seemed to change during that read, none of it is used. That the report then says
  `kept changing`, and isn't clean, is only tested. A read is never given up unless the domains
  seemed to change during at least two tries.
- **Nothing skipped.** A read lists the folder and every subfolder that it finds. It takes in every
  domain file, nearly right name and link there, unless it's hidden or has gone meanwhile. With the
  same exceptions, an entry that can't be examined, or a subfolder that can't be listed, is an error
  under its own name. If the top folder can't be listed, that's an error too.

The proofs of blame and of broken files assume that the listing names no file twice. None of the
proofs says that a pass finishes, or that the files fit in memory.

The following is only tested:
- That hidden files are left out, that an entry which can't be examined hides no other, and that
  each file's bytes are read whole.
- The watching: that a change leads to a new read, so that the last report follows the folder.
- That a change to the domains during a read is seen, even if it's undone, and that a change to
  another file isn't taken for one, unless it changes a folder's time and there's no watch.
- That a sound folder is called clean after one save, however slow it is to read, and that changes
  which never pause end in a report.
- That a wrong PATH for `--only` is refused, and a right one isn't.
- The wording of the errors, the numbers in the closing line, the order of errors on one line, and
  that no error is printed twice.
- That a long domain name, or many associations on one service, doesn't make time and memory grow
  out of proportion to the files, and that a file over the limit costs no more for being larger.

The tests compare the reports with a plain model while generated edits race the watcher. Scripts try
the built program with real watches, and on a folder of 950,000 endpoints, which takes about half
a second. 4,000 services, each with 20 points and ten associations, have to take under a second.

As it runs, Stet lets the program read only the folder that it's given, and write no file.

## Limits
- A mistyped PATH for `--only` picks nothing, and there's no warning. The verdict is still on the
  whole folder.
- A half-written file that's sound so far passes `--once`. The watcher reports again when the rest
  arrives.
- A log in the folder has to stay open, as with `| tee net/log`. One that's reopened for each line
  sets off passes without end.
- `mawatch .` stays with a folder that's moved aside, and never sees the one that takes its place.
  Give the folder's whole path instead.
- Very heavy writing to other files in a large folder can give it the error `kept changing`, though
  no domain file changed.
- A comment runs past U+2028, U+2029, U+0085, a form feed and a vertical tab, though an editor may
  show one as a line break.
- Memory can far exceed the files' size. It takes 3 GB for 16 MiB of bad lines, and 1.8 GB for a
  file of 7 MB whose path below the folder has 3,800 bytes.

### Changes during a read
A read of the folder is done again if it overlaps a change. That's seen by the watch, by reading
twice, and by the modification times of the domain files. If the folder can't be watched, its own
time counts too, and so do those of its subfolders that aren't hidden, whatever changed them.

Changes that leave no such trace can be missed if they're undone during the read, and a faulty
folder can then be called clean. Unless a watch tells of them within 10 ms of the read's end, those
are:
- Writes through `mmap`, which needn't change the file's time.
- Changes after which the time is put back, as by `touch -r` or `cp -p`.
- Changes within one tick of the disk's clock, which is a few milliseconds, or 2 seconds on FAT, and
  those on a network disk that goes on showing the old time.
- Moves in a folder that's watched, where the folders' times aren't used. The watch tells of none
  that are made from another machine.

Linux doesn't say that what moved is a link. So a symbolic link with a name such as `more`, which
moves between subfolders during every read for 2 seconds, can be missed in a folder that's watched.
So can a file that moves likewise, and whose only fault is that it can't be examined.
