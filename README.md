# mawatch

Watches a folder of Ethernet maintenance domain files on Linux, and validates all of them whenever
one changes. It prints each error with its file and line, or a summary if the folder is clean.

    stet release -o out/mawatch    # builds it
    out/mawatch example            # watches the folder until Ctrl-C
    out/mawatch --once example     # validates it once, as before a push

Both begin by printing:

    clean: 2 domains, 2 associations, 1 service, 4 endpoints

In example/east.domain, change the level to 5 and the last ID to 1, and the watcher prints:

    east.domain:4: level 5 must be below level 4 of the outer association, at provider.domain:3
    east.domain:6: endpoint ID 1 is already used in this association, on line 5
    not clean: 2 errors

Each report is complete, and replaces those before it. Each pass is also logged to standard error,
as in `warn: validated files=2 errors=2`. `--once` exits with 0 if the folder is clean and 1 if it
isn't. The exit code is 2 for a wrong command line, a folder that can't be opened at the start, or
a report that can't be printed.

## Domain files
Every file whose name ends in `.domain` holds one domain, and may be in a subfolder. Other files,
and names that begin with a dot, are left out.

    # The eastern operator's part of the provider's network.
    domain east level 2

    association gold service vlan-100 inside provider
      endpoint 1
      endpoint 2

A level is from 0 to 7. `inside DOMAIN` is optional, and says that this association is nested in
that domain's association on the same service. A name is one word of printable ASCII, and case
matters. Indentation doesn't. A word that begins with `#` starts a comment.

## The rules
- Endpoint IDs are from 1 to 8191, and none appears twice in an association.
- No two associations on a service have the same level.
- An association that's `inside` another has the lower level, and the other has to exist.
- No two domains share a name, and nor do two associations of a domain.

A file that doesn't parse gets only its parse errors, and the rules treat it as absent.

## What's proved, and what's tested
**Proved:** a report counts as clean exactly when every file that was found could be read and
parsed, and the parsed domains keep all four rules. Only the files that parse, as they were just
read, take part in those rules. The endpoint check finds every faulty endpoint, at its line, and
blames no other.

**Only tested:** finding and parsing the files, the wording, order and places of the printed errors,
and that the last report follows the folder as it changes. The tests compare the reports with a
plain model while generated edits race the watcher, and scripts try the built program with real
watches, and on a folder of 950,000 endpoints, which takes about a second.

**Enforced as it runs:** the program can read only the folder that it's given, and can write no file.
