#!/bin/sh
# Tests the built program, $PROGRAM, with the real kernel's watches. It runs in an empty folder.
set -eu

mkdir first second
ln -s first net
printf 'domain east level 2\nassociation gold service s\nendpoint 1\n' > net/east.domain
clean='clean: 1 domain, 1 association, 1 service, 1 endpoint'

# The log is in the watched folder on purpose.
timeout 150 "$PROGRAM" net > out 2> net/log &
watcher=$!
writer=
trap 'kill $watcher $writer 2> /dev/null || true' EXIT

# expect_report SECONDS LINE...: waits until the output ends with these lines.
expect_report() {
  tries=$(($1 * 10))
  shift
  printf '%s\n' "$@" > expected
  for _ in $(seq $tries); do
    if tail -n $# out | cmp -s - expected; then return; fi
    sleep 0.1
  done
  echo "expected the output to end with:"; cat expected
  echo "but it is:"; cat out
  exit 1
}

expect_report 20 "$clean"

# Writing the log doesn't set off another pass.
sleep 1
test "$(cat net/log)" = 'info: validated files=1 errors=0'

# A write counts while its file is still open. Four seconds is too soon for a recheck to find it.
exec 3>> net/east.domain
echo 'endpoint 1' >&3
expect_report 4 'east.domain:4: endpoint ID 1 is already used in this association, on line 3' \
  'not clean: 1 error'
exec 3>&-

# sed saves as many editors do, by renaming a new file over the old one.
sed -i '$d' net/east.domain
expect_report 4 "$clean"

mkdir -p net/a/b
printf 'domain west level 2\nassociation gold service s\n' > net/a/b/west.domain
expect_report 4 'east.domain:2: service s is already monitored at level 2, by a/b/west.domain:2' \
  'not clean: 1 error'
mv net/a moved-away
expect_report 4 "$clean"

# A 3 GB file is one error for as long as it's there. It's sparse, so it takes no room on the disk.
truncate -s 3G big.domain
mv big.domain net
expect_report 4 "big.domain: isn't checked, since it's larger than 16 MiB" 'not clean: 1 error'
rm net/big.domain
expect_report 4 "$clean"

# Linux tells of neither of these: a write through a hard link, and a link that's repointed.
ln net/east.domain other-name
sleep 1
echo 'endpoint 0' >> other-name
expect_report 20 'east.domain:4: endpoint ID 0 is outside 1 to 8191' 'not clean: 1 error'
ln -sfn second net
expect_report 20 'clean: 0 domains, 0 associations, 0 services, 0 endpoints'

# Writes that start no pass don't put off the recheck, even if they never pause. Their file stays
# open until the report has come.
printf 'domain east level 2\nassociation gold service s\nendpoint 1\n' > net/east.domain
ln -f net/east.domain other-name
exec 3>> net/busy
expect_report 4 "$clean"
timeout 30 sh -c 'while :; do echo; sleep 0.01; done' >&3 &
writer=$!
sleep 1
echo 'endpoint 0' >> other-name
expect_report 20 'east.domain:4: endpoint ID 0 is outside 1 to 8191' 'not clean: 1 error'
kill $writer
exec 3>&-
