#!/bin/sh
# Runs `seats` on histories in which thousands of rows share one long past.
set -eu

cat "$(dirname "$0")/../example/catalog.txt" > catalog

# Checks that the report is quick, and that it has $1 rows, each of which matches $2.
expect_rows() {
  timeout 20 "$PROGRAM" seats catalog history --on 2025-06-01 > out \
    || { echo "$shape: seats failed, or took over 20 seconds"; exit 1; }
  rows="$(tail -n +4 out | grep -c '') $(tail -n +4 out | tr -s ' ' | grep -cx "$2")"
  test "$rows" = "$1 $1" || { echo "$shape: expected $1 rows of '$2', but got $rows"; exit 1; }
}

shape='10,000 stores are renewed for years, upgraded together and handed their seats again'
awk -v n=10000 'BEGIN {
  print "2010-04-01 PO purchase", n, "Draw 1 for HQ"
  for (i = 1; i <= n; i++) print "2010-05-01 T" i, "transfer 1 of PO to S" i
  printf "2011-01-01 M2011 maintain 1 of T1"
  for (i = 2; i <= n; i++) printf " and 1 of T%d", i
  print " until 2011-12-31"
  for (y = 2012; y <= 2023; y++) print y "-01-01 M" y, "maintain", n, "of M" y - 1, "until", y "-12-31"
  print "2025-01-01 BACK transfer", n, "of M2023 to HQ"
  print "2025-01-01 UP upgrade", n, "of BACK to", n, "Draw 5"
  for (i = 1; i <= n; i++) print "2025-01-02 V" i, "transfer 1 of UP to S" i
}' > history
expect_rows 10000 'S[0-9]* Draw 5 1 0 PO'

shape='each of 30,000 holders keeps one seat and passes on the rest'
awk -v n=30000 'BEGIN {
  print "2010-04-01 T0 purchase", n, "Draw 1 for S0"
  for (i = 1; i < n; i++) print "2012-01-01 T" i, "transfer", n - i, "of T" i - 1, "to S" i
}' > history
expect_rows 30000 'S[0-9]* Draw 1 1 0 T0'

# Each kind of long past, which ends in a record END of 30,000 seats, is then shared out in each way.
printf 'release A 1 2000-01-01\nrelease B 1 2000-01-01\npath A 1 to B 1\npath B 1 to A 1\n' > catalog
for past in transfers parts pools_in_a_chain pools_side_by_side; do
  for sharing in one_by_one down_a_chain in_pools; do
    shape="$past, $sharing"
    awk -v n=30000 -v past=$past -v sharing=$sharing '
      function record(text) { print "2001-01-01", text }
      function gather(count, each) {
        printf "2001-01-01 END trade-in %d of R1", each
        for (i = 2; i <= count; i++) printf " and %d of R%d", each, i
        print " to", n, "B 1"
      }
      BEGIN {
        record("X purchase " n / 2 " A 1 for H")
        record("Y purchase " n / 2 " A 1 for H")
        if (past == "transfers") {
          record("R0 trade-in " n / 2 " of X and " n / 2 " of Y to " n " B 1")
          for (i = 1; i <= n; i++) record((i < n ? "R" i : "END") " transfer " n " of R" i - 1 " to H")
        } else if (past == "parts") {
          for (i = 1; i <= n; i++) record("R" i " transfer 1 of " (i % 2 ? "X" : "Y") " to H")
          gather(n, 1)
        } else if (past == "pools_in_a_chain") {
          record("R1 trade-in 1 of X and 1 of Y to 2 B 1")
          for (i = 2; i <= n / 2; i++) {
            record("S" i " trade-in " 2 * i - 2 " of R" i - 1 " to " 2 * i - 2 " A 1")
            record((i < n / 2 ? "R" i : "END") " trade-in " 2 * i - 2 " of S" i \
              " and 1 of X and 1 of Y to " 2 * i " B 1")
          }
        } else {
          for (i = 1; i <= n / 2; i++) {
            record("S" i " trade-in 1 of X and 1 of Y to 2 B 1")
            record("R" i " trade-in 2 of S" i " to 2 A 1")
          }
          gather(n / 2, 2)
        }

        for (i = 1; i <= n; i++) {
          if (sharing == "one_by_one") {
            record("V" i " transfer 1 of END to H" i)
          } else if (sharing == "down_a_chain") {
            record("V" i " transfer " n - i + 1 " of " (i > 1 ? "V" i - 1 : "END") " to H" i)
          } else {
            record("Z" i " purchase 1 B 1 for H")
            record("W" i " trade-in 1 of END and 1 of Z" i " to 2 A 1")
            record("V" i " transfer 2 of W" i " to H" i)
          }
        }
      }' > history
    if [ $sharing = in_pools ]; then
      expect_rows 30000 'H\([0-9]*\) A 1 2 0 X, Y, Z\1'
    else
      expect_rows 30000 'H[0-9]* B 1 1 0 X, Y'
    fi
  done
done

# Listing the purchases of each batch, or of each pool, would be as slow where the rows are few.
shape='two rows have a seat from each of 30,000 pools, and each pool adds a purchase'
awk -v n=30000 'BEGIN {
  print "2001-01-01 R0 purchase 1 A 1 for H"
  for (i = 1; i <= n; i++) {
    print "2001-01-01 P" i, "purchase 2 A 1 for H"
    print "2001-01-01 S" i, "trade-in 1 of R" i - 1, "and 2 of P" i, "to 3 B 1"
    print "2001-01-01 R" i, "trade-in 1 of S" i, "to 1 A 1"
    print "2001-01-01 V" i, "transfer 1 of S" i, "to G"
  }
  print "2001-01-01 END trade-in 1 of R" n, "to 1 B 1"
}' > history
expect_rows 2 '[GH] B 1 30,00[01] 0 R0, P1, P2, .*, P30000'
