#!/bin/sh
# Runs `seats` on histories in which thousands of rows share one long past.
set -eu

cat "$(dirname "$0")/../example/catalog.txt" > catalog

# Checks that the report is quick, and that it has $1 rows, each of which matches $2.
expect_rows() {
  timeout 20 "$PROGRAM" seats catalog history --on 2025-06-01 > out \
    || { echo "$shape: seats failed, or took over 20 seconds"; exit 1; }
  rows="$(tail -n +4 out | grep -c '') $(tail -n +4 out | tr -s ' ' | grep -cx "$2")"
  test "$rows" = "$1 $1" || { echo "$shape: expected $1 rows of '$2', but got $rows"; exit 1; }
}

shape='10,000 stores are renewed for years, upgraded together and handed their seats again'
awk -v n=10000 'BEGIN {
  print "2010-04-01 PO purchase", n, "Draw 1 for HQ"
  for (i = 1; i <= n; i++) print "2010-05-01 T" i, "transfer 1 of PO to S" i
  printf "2011-01-01 M2011 maintain 1 of T1"
  for (i = 2; i <= n; i++) printf " and 1 of T%d", i
  print " until 2011-12-31"
  for (y = 2012; y <= 2023; y++) print y "-01-01 M" y, "maintain", n, "of M" y - 1, "until", y "-12-31"
  print "2025-01-01 BACK transfer", n, "of M2023 to HQ"
  print "2025-01-01 UP upgrade", n, "of BACK to", n, "Draw 5"
  for (i = 1; i <= n; i++) print "2025-01-02 V" i, "transfer 1 of UP to S" i
}' > history
expect_rows 10000 'S[0-9]* Draw 5 1 0 PO'

shape='each of 30,000 holders keeps one seat and passes on the rest'
awk -v n=30000 'BEGIN {
  print "2010-04-01 T0 purchase", n, "Draw 1 for S0"
  for (i = 1; i < n; i++) print "2012-01-01 T" i, "transfer", n - i, "of T" i - 1, "to S" i
}' > history
expect_rows 30000 'S[0-9]* Draw 1 1 0 T0'
