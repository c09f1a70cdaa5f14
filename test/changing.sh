#!/bin/sh
# Runs the built program, $PROGRAM, on folders that are faulty at every moment, and that change
# while they're read. It runs in an empty folder.
set -eu
. "$(dirname "$0")/helpers.sh"

mkdir -p net/a net/z
for number in $(seq 1000); do
  echo "domain a$number level 1" > "net/a/$number.domain"
  echo "domain z$number level 1" > "net/z/$number.domain"
done

operator=
trap 'kill $operator 2> /dev/null || true' EXIT

# check FILES: validates net with at most this many open files. Eight are too few for a watch.
check() {
  (ulimit -n "$1"; exec "$PROGRAM" --once net) > out 2> log
}

# expect_faulty FILES: checks net for five seconds, while the operator changes it.
expect_faulty() {
  end=$(($(date +%s) + 5))
  while [ "$(date +%s)" -lt "$end" ]; do
    expect_exit 1 check "$1" || { cat out; exit 1; }
  done
  kill $operator
  wait $operator || true
}

# A folder that holds still is checked without a watch.
check 8
grep -q "can't watch the folder" log
echo 'clean: 2,000 domains, 0 associations, 0 services, 0 endpoints' | diff - out

# A fault is passed between two files through hard links. Each write changes one byte, in place.
printf 'domain a level 8\n' > net/a.domain
printf 'domain z level 1\n' > net/z.domain
ln net/a.domain a
ln net/z.domain z
timeout 60 sh -c 'while :; do
  printf "domain z level 8" 1<> z; printf "domain a level 1" 1<> a; sleep 0.02
  printf "domain a level 8" 1<> a; printf "domain z level 1" 1<> z; sleep 0.02
done' &
operator=$!
expect_faulty 100
rm net/a.domain net/z.domain

# With no watch, a faulty file keeps moving between the subfolders.
echo 'domain w level 8' > net/a/w.domain
timeout 60 sh -c 'while mv net/a/w.domain net/z && mv net/z/w.domain net/a; do :; done' &
operator=$!
expect_faulty 8

# With a watch too, a faulty file that's moved during the read never lets a run pass.
mkdir -p moving/sub
for number in $(seq 1000); do echo "domain d$number level 1" > "moving/$number.domain"; done
echo 'domain west level 8' > moving/west.domain
timeout 3 sh -c 'cd moving; while mv west.domain sub && mv sub/west.domain .; do :; done' &
for _ in $(seq 20); do
  expect_exit 1 "$PROGRAM" --once moving > out 2> log
done
wait
