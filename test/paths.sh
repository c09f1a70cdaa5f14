#!/bin/sh
# Runs the built program, $PROGRAM, on large folders with paths. It runs in an empty folder.
set -eu
. "$(dirname "$0")/helpers.sh"

# 4,000 services, each with 20 points, a provider, and nine operators side by side.
mkdir net
awk 'BEGIN {
  print "domain provider level 4" > "net/provider.domain"
  for (part = 0; part < 9; part++) { print "domain op" part " level 2" > ("net/op" part ".domain") }
  for (service = 1; service <= 4000; service++) {
    path = "path vlan-" service
    for (point = 0; point < 20; point++) { path = path " switch-" point }
    head = "association a" service " service vlan-" service
    print path "\n" head "\nendpoint 1 at switch-0\nendpoint 2 at switch-19" > "net/provider.domain"
    for (part = 0; part < 9; part++) {
      ends = "endpoint 1 at switch-" 2 * part "\nendpoint 2 at switch-" 2 * part + 2
      print head " inside provider\n" ends > ("net/op" part ".domain")
    }
  }
}'

# That has to take under a second. The best of five runs counts, since other tests may be running.
for _ in 1 2 3 4 5; do
  if timeout 1 "$PROGRAM" --once net > out; then break; fi
done
echo 'clean: 10 domains, 40,000 associations, 4,000 services, 80,000 endpoints' | diff - out

# One service has 200,000 associations side by side, out of order, inside 100,000 others. Comparing
# every pair would take many minutes.
mkdir one
awk 'function association(name, inside, start, end) {
  return "association " name " service s" inside "\nendpoint 1 at " start "\nendpoint 2 at " end
}

BEGIN {
  printf "domain outer level 4\npath s" > "one/outer.domain"
  for (point = 0; point <= 200000; point++) { printf " %d", point > "one/outer.domain" }
  print "" > "one/outer.domain"
  print "domain inner level 2" > "one/inner.domain"
  for (count = 0; count < 200000; count++) {
    hop = count * 7919 % 200000
    print association(hop, " inside outer", hop, hop + 1) > "one/inner.domain"
    if (hop % 2 == 0) { print association(hop, "", hop, hop + 2) > "one/outer.domain" }
  }
}'

timeout 60 "$PROGRAM" --once one > out
echo 'clean: 2 domains, 300,000 associations, 1 service, 600,000 endpoints' | diff - out

# Each inner association now runs from the path's start, so it ties with the first.
rm one/outer.domain
sed -i 's/ inside outer//; s/^endpoint 1 at .*/endpoint 1 at 0/' one/inner.domain
printf 'domain paths level 0\npath s %s\n' "$(seq -s ' ' 0 200000)" > one/paths.domain
expect_exit 1 timeout 60 "$PROGRAM" --once one > out
test "$(grep -c 'already monitored at level 2, by inner.domain:2$' out)" = 199999
test "$(tail -n 1 out)" = 'not clean: 199,999 errors'

# A domain's name is 6 MB long, and mustn't be gone through again for each of its associations.
mkdir long
{
  printf 'domain '
  head -c 6000000 /dev/zero | tr '\0' n
  echo ' level 1'
  seq 100000 | sed 's/.*/association & service & inside outer\nendpoint 1 at a\nendpoint 2 at b/'
} > long/a.domain
{
  echo 'domain outer level 2'
  seq 100000 | sed 's/.*/path & a b\nassociation & service &\nendpoint 1 at a\nendpoint 2 at b/'
} > long/b.domain
timeout 20 "$PROGRAM" --once long > out
echo 'clean: 2 domains, 200,000 associations, 100,000 services, 400,000 endpoints' | diff - out
