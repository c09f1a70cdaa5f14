#!/bin/sh
# Tests the built program, $PROGRAM, on real files. It runs in an empty folder.
set -eu
. "$(dirname "$0")/helpers.sh"

mkdir net
echo 'domain east level 2' > net/east.domain
"$PROGRAM" --once net > out
echo 'clean: 1 domain, 0 associations, 0 services, 0 endpoints' | diff - out

# A named pipe is reported without being opened, which would block.
mkfifo net/pipe.domain
expect_exit 1 "$PROGRAM" --once net > out
grep -q "^pipe.domain: can't be read" out

# A name that isn't UTF-8 hides neither a file nor a folder, and two that print alike stay apart.
rm net/pipe.domain
mkdir "$(printf 'net/caf\351')"
echo 'domain west level 8' > "$(printf 'net/caf\351/\350.domain')"
echo 'domain west level 1' > "$(printf 'net/caf\351/\351.domain')"
expect_exit 1 "$PROGRAM" --once net > out 2> log
printf 'caf\357\277\275/\357\277\275.domain:1: %s\nnot clean: 1 error\n' \
  'the level must be a number from 0 to 7' | diff - out
echo 'warn: validated files=3 errors=1' | diff - log

# --only tells those two apart as well, before the folder or after it.
expect_exit 1 "$PROGRAM" --once --only "$(printf 'caf\351/\350.domain')" net > picked 2> log
diff out picked
expect_exit 1 "$PROGRAM" --once net --only "$(printf 'caf\351/\351.domain')" > picked 2> log
echo 'not clean: 0 errors' | diff - picked
