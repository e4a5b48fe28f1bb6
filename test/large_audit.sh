#!/bin/sh
# Audits 30,000 batches, in the shapes that would make a simple search take minutes.
set -eu

# Runs an audit, and checks its exit code and its totals.
expect_audit() {
  code=0
  timeout 30 "$PROGRAM" audit catalog history installs --on 2400-01-01 > out || code=$?
  if [ "$code $(head -n 1 out)" != "$1 Audit on 2400-01-01: $2" ]; then
    echo "expected $1 and '$2', but got $code and '$(head -n 1 out)'"
    exit 1
  fi
}

# Each of 300 versions has 100 batches. Twice as much of the lowest is installed, and none of the
# highest, so every seat but the lowest has to step down.
awk 'BEGIN {
  for (v = 0; v < 300; v++) print "release P v" v, 2000 + v "-06-01"
  print "downgrade P 1 version"
}' > catalog

awk 'BEGIN {
  for (b = 0; b < 30000; b++) print "2399-01-01 A" b, "purchase 1000000 P v" b % 300, "for H"
}' > history

awk 'BEGIN { for (v = -1; v < 299; v++) print "100000000 P v" (v < 0 ? 0 : v), "for H" }' > installs
expect_audit 0 '30,000,000,000 installed, 0 short'
test "$(grep -c ' by downgrade, ' out)" = 29900

# Now any seat may step down all the way, and the lowest seats cover the lowest version.
sed 's/1 version/any/' catalog > changed
mv changed catalog
printf '15000000000 P v0 for H\n100000001 P v299 for H\n' > installs
expect_audit 4 '15,100,000,001 installed, 1 short'
test "$(grep -c '^  H, P v' out)" = 14900
test "$(tail -n 1 out)" = '  H, P v150: 1,000,000 of A29850'

# Each batch is split from the one before, and keeps one seat.
awk 'BEGIN {
  print "2001-01-01 T0 purchase 30000 P v0 for H"
  for (b = 1; b < 30000; b++) print "2001-01-01 T" b, "transfer", 30000 - b, "of T" b - 1, "to H"
}' > history

echo '30000 P v0 for H' > installs
expect_audit 0 '30,000 installed, 0 short'
test "$(grep -c ', from T0$' out)" = 30000

# 30,000 batches are pooled from the end of a chain of 30,000 pooled trade-ins.
printf 'release Q v0 2000-01-01\npath P v0 to Q v0\npath Q v0 to P v0\n' >> catalog
awk 'BEGIN {
  print "2001-01-01 T0 purchase 1 P v0 for H"
  print "2001-01-01 X0 purchase 45001 P v0 for H"
  print "2001-01-01 X1 purchase 15000 Q v0 for H"
  for (b = 1; b <= 30000; b++) {
    print "2001-01-01 T" b, "trade-in", b, "of T" b - 1, "and 1 of X" (b - 1) % 2,
      "to", b + 1, (b % 2 ? "Q" : "P"), "v0"
  }

  for (b = 0; b <= 30000; b++) print "2002-01-01 U" b, "trade-in 1 of T30000 and 1 of X0 to 2 Q v0"
}' > history

echo '60002 Q v0 for H' > installs
expect_audit 0 '60,002 installed, 0 short'
test "$(grep -c ', from T0, X0, X1$' out)" = 30001
