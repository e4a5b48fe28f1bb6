#!/bin/sh
# Replays fifteen years of a very large company: 5,000 orders, each renewed yearly for one seat
# fewer, which makes 80,000 records. Then it follows one seat through 100,000 transfers.
set -eu

awk 'BEGIN {
  for (product = 0; product < 50; product++) {
    for (year = 2010; year <= 2025; year++) print "release P" product, "v" year, year "-06-01"
    print "path P" product, "v2020 to P" product, "v2025 at 2:1"
    print "reinstate P" product, "within 730 days"
  }
}' > catalog

awk 'BEGIN {
  for (order = 0; order < 5000; order++) {
    print "2010-07-01 R" order "-2010 purchase 20 P" order % 50, "v2010 for H" order % 7
    for (year = 2011; year <= 2025; year++) {
      print year "-01-01 R" order "-" year, "maintain", 2030 - year, "of R" order "-" year - 1,
        "until", year "-12-31"
    }
  }
}' > history

"$PROGRAM" seats catalog history --on 2025-12-31 > out
totals=$(awk '/^H[0-9]/ { seats += $4; maintained += $5 } END { print seats, maintained }' out)
test "$totals" = "100000 25000"

"$PROGRAM" proof catalog history --on 2025-12-31 > out
test "$(grep -c ' holds ' out)" = 80000

# For each of 7 holders and 50 products, some seats lapsed in each of 14 years.
"$PROGRAM" options catalog history --on 2025-12-31 > out
test "$(grep -c ' holds ' out)" = 4900

awk 'BEGIN {
  print "2010-07-01 T0 purchase 1 P0 v2010 for H0"
  for (step = 1; step <= 100000; step++) print "2011-01-01 T" step, "transfer 1 of T" step - 1, "to H" step
}' > history

"$PROGRAM" proof catalog history --on 2025-12-31 > out
test "$(grep -c ' transfer 1 of ' out)" = 100000
grep -q 'licensed by T0$' out

# Each of 40,000 upgrades gives up paid days and a higher version, and 1,200 sales are misdated.
awk 'BEGIN {
  print "2010-07-01 A purchase 40000 P0 v2010 for H0"
  print "2010-07-01 M maintain 40000 of A until 2026-12-31"
  for (step = 1; step <= 40000; step++) print "2020-01-01 U" step, "upgrade 1 of M to 1 P0 v2011"
  for (step = 1; step <= 1200; step++) print "2205-01-01 T" step, "transfer 1 of U" step, "to H1"
}' > history
echo 'path P0 v2010 to P0 v2011' >> catalog

"$PROGRAM" seats catalog history --on 2025-12-31 > out
test "$(grep -c '^Note: U' out)" = 80000
test "$(tail -n 1 out)" = \
  'Note: left out 1,200 records dated after 2025-12-31; the latest is T1200, dated 2205-01-01'

# 40,000 contracts are pooled, and their maintenance is then kept through 100,000 trade-ins.
awk 'BEGIN {
  print "2010-07-01 A purchase 40000 P0 v2010 for H0"
  for (step = 1; step <= 40000; step++) print "2010-07-01 M" step, "maintain 1 of A until 2024-12-31"
  printf "2011-01-01 T0 trade-in 1 of M1"
  for (step = 2; step <= 40000; step++) printf " and 1 of M%d", step
  print " to 40000 P1 v2010 with maintenance"
  for (step = 1; step <= 100000; step++) {
    print "2011-01-01 T" step, "trade-in 40000 of T" step - 1, "to 40000 P" (step + 1) % 2,
      "v2010 with maintenance"
  }
}' > history
printf 'path P0 v2010 to P1 v2010\npath P1 v2010 to P0 v2010\n' >> catalog

"$PROGRAM" proof catalog history --on 2025-12-31 > out
grep -q '^T100000: H0 holds 40,000 seats of P1 v2024$' out
test "$(grep -c '^  May run .* under M1, ' out)" = 14
contracts=$(seq -f 'M%.0f' -s ', ' 40000)
test "$(sed -n 's/^  May run .* under //p' out | sort -u)" = "$contracts"
test "$(grep -c ', with maintenance until 2024-12-31$' out)" = 100001
test "$(grep -c '^Note: ' out)" = 0
