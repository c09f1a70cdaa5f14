#!/bin/sh
# Runs the built program, $PROGRAM, on a large folder: 4,094 services, each nested through all eight
# levels, and 100 associations that use every endpoint ID. It runs in an empty folder.
set -eu
. "$(dirname "$0")/helpers.sh"

mkdir net
awk 'BEGIN {
  for (service = 1; service <= 4094; service++) {
    region = int(service / 8)
    for (level = 0; level <= 7; level++) {
      file = "net/r" region "-" level ".domain"
      if (!(file in started)) { print "domain r" region "-" level " level " level > file }
      started[file] = 1
      inside = level < 7 ? " inside r" region "-" (level + 1) : ""
      print "association a" service " service vlan-" service inside >> file
      for (id = 1; id <= 4; id++) { print "endpoint " id >> file }
      close(file)
    }
  }

  print "domain wide level 3" > "net/wide.domain"
  for (service = 1; service <= 100; service++) {
    print "association w" service " service wide-" service > "net/wide.domain"
    for (id = 1; id <= 8191; id++) { print "endpoint " id > "net/wide.domain" }
  }
}'

timeout 60 "$PROGRAM" --once net > out
echo 'clean: 4,097 domains, 32,852 associations, 4,194 services, 950,108 endpoints' | diff - out

# Every endpoint of the wide domain but one in each association is now an error.
sed -i 's/^endpoint .*/endpoint 1/' net/wide.domain
expect_exit 1 timeout 60 "$PROGRAM" --once net > out
test "$(wc -l < out)" = 819001
test "$(tail -n 1 out)" = 'not clean: 819,000 errors'

# 20,000 paths for --only mustn't be gone through for each of those errors.
others=$(seq -f '--only w%.0f.domain' 10001 30000)
expect_exit 1 timeout 20 "$PROGRAM" --once $others --only wide.domain net > picked
cmp out picked
expect_exit 1 timeout 20 "$PROGRAM" --once $others net > picked
echo 'not clean: 0 errors' | diff - picked

# A domain's name is 8 MB long, and mustn't be gone through again for each of its associations.
mkdir long
{
  printf 'domain '
  head -c 8000000 /dev/zero | tr '\0' n
  echo ' level 1'
  seq 200000 | sed 's/.*/association a& service s&/'
} > long/a.domain
timeout 20 "$PROGRAM" --once long > out
echo 'clean: 1 domain, 200,000 associations, 200,000 services, 0 endpoints' | diff - out

# A domain file may have 16 MiB, and not a byte more.
mkdir big
{
  printf 'domain big level 1\n#'
  head -c 16777216 /dev/zero | tr '\0' x
} | head -c 16777216 > big/big.domain
timeout 20 "$PROGRAM" --once big > out
echo 'clean: 1 domain, 0 associations, 0 services, 0 endpoints' | diff - out

# The larger file is sparse. There isn't the time to read it, or the memory to hold it.
for size in 16777217 1T; do
  truncate -s "$size" big/big.domain
  expect_exit 1 timeout 20 "$PROGRAM" --once big > out
  printf '%s\n' "big.domain: isn't checked, since it's larger than 16 MiB" 'not clean: 1 error' |
    diff - out
done

# One save during the read of 150,000 files doesn't fail them.
mkdir many
awk 'BEGIN {
  for (number = 1; number <= 150000; number++) {
    file = "many/" number ".domain"
    print "domain d" number " level 1" > file
    close(file)
  }
}'
(sleep 0.3; echo '# saved' >> many/1.domain) &
timeout 60 "$PROGRAM" --once many > out
wait
echo 'clean: 150,000 domains, 0 associations, 0 services, 0 endpoints' | diff - out
