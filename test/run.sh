#!/bin/sh
# Tests the built program, $PROGRAM, on real files. It runs in an empty folder.
set -eu

mkdir net
echo 'domain east level 2' > net/east.domain
"$PROGRAM" --once net > out
echo 'clean: 1 domain, 0 associations, 0 services, 0 endpoints' | diff - out

# A named pipe is reported without being opened, which would block.
mkfifo net/pipe.domain
code=0
"$PROGRAM" --once net > out || code=$?
test "$code" = 1
grep -q "^pipe.domain: can't be read" out
