# Reviews

## 2027-01-08, at 2554dbf
One bug, which is about speed. No report was found that breaks a rule in README.md or NOTES.md.

**Tried.** 20,000 random catalogs and histories, through all four reports of the built program,
against a model written for this review. They had ties, backports, pooled conversions, kept
maintenance and downgrades, and all agreed. By hand: the edges of dates, counts and reinstatement
windows; odd names and encodings; files that were doubled, swapped, cut short, linked or piped in;
README.md's library sample; and histories with thousands of holders.

### Bugs
**1. `seats` takes minutes when a pooled upgrade is shared out among many holders.** A chain buys
5,000 seats, gives one to each store, and renews them all with one contract a year. In 2025 it calls
them in, upgrades them in one order, and hands them out again. That's 10,016 records, in 500 KB.

    awk -v n=5000 'BEGIN {
      print "2010-04-01 PO purchase", n, "Draw 1 for HQ"
      for (i = 1; i <= n; i++) print "2010-05-01 T" i, "transfer 1 of PO to S" i
      printf "2011-01-01 M2011 maintain 1 of T1"
      for (i = 2; i <= n; i++) printf " and 1 of T%d", i
      print " until 2011-12-31"
      for (y = 2012; y <= 2023; y++)
        print y "-01-01 M" y, "maintain", n, "of M" y - 1, "until", y "-12-31"
      print "2025-01-01 BACK transfer", n, "of M2023 to HQ"
      print "2025-01-01 UP upgrade", n, "of BACK to", n, "Draw 5"
      for (i = 1; i <= n; i++) print "2025-01-02 V" i, "transfer 1 of UP to S" i
    }' > tmp/history.txt
    tmp/main seats example/catalog.txt tmp/history.txt --on 2025-06-01

- Right answer: 5,000 rows such as `S1  Draw  5  1  0  PO`, in seconds at most. The report is only
  240 KB, and `audit` cites the purchase for the same 5,000 seats in 0.08 s.
- What it did: it printed them after 100 s, in each of two runs. With `n=2000` it took 6 s. With
  `n=10000` it had printed nothing when it was stopped at five minutes, where `audit` took 0.2 s.

### For the owner to decide
Each of these follows README.md or NOTES.md, but could hurt a user. They were run on the example's
catalog with `path Draw 3 to Draw 4` added. Draw 5 came out on 2024-10-01.

1. **One short contract ends a whole pool's cover** (open in NOTES.md). 99 seats paid until 2026 and
   1 paid until 2023-12-31 are upgraded together on 2023-03-01, `with maintenance`. The audit is 100
   short of Draw 5, with a note, though 99 were paid for. The ticket's "last day that was paid for
   on its base seats" could mean 2026.
2. **One uncovered seat gets the pool refused** (open in NOTES.md). If that 1 seat has no contract,
   the record is refused. The ticket asks for that only when no base seat is covered.
3. **A lapse on the day of an upgrade `with maintenance` hides the seats from `options`.** Seats
   covered since 2022 are upgraded on 2023-03-01, and 9 are lapsed that day. On 2024-12-01, `options`
   says "No lapsed maintenance", and a reinstatement is refused: "was never under maintenance". If
   they're lapsed a day later, they're offered Draw 5 by reinstatement.
4. **`proof` can credit 100 seats' version to a contract for one.** After `upgrade 1 of MA-2 and 99
   of MA-1 to 100 Draw 4 with maintenance`, all 100 may run Draw 5 "under MA-2". The ticket allows
   any one, and MA-1 is in the rows below, but an auditor would need both.
5. **A misplaced backport can still pass for the highest version.** A catalog of Draw 3 (2015),
   Draw 2.5 (2020, `backport`) and Draw 4 (2019), in that order, is accepted. Seats of Draw 3 that
   gain 2.5 by maintenance are then reported as Draw 2.5.
6. **An empty or doubled scan passes without a word.** An empty file of installs gives "0 installed,
   0 short". The example's, pasted twice, gives 80 installed.

These were settled by earlier tickets, and still give no warning:
- A renewal entered as `maintain` on 2024-10-02, after cover until 2024-09-30, loses Draw 5 for
  good, and `options` says that nothing has lapsed.
- A `lapse` of a short contract also ends an overlapping one that was paid until 2026.
- Two pairs of Draw 3 seats that lapsed on different days aren't offered the 4:3 upgrade.
- `Café` typed with a combining accent is a second holder, so `--holder Café` showed 5 of 12 seats.
  Curly quotes or a zero-width space also make one. `Store # 12` and `Store # 13` are one holder.
- `proof` repeats a pool's whole history for each batch. With `n=500` above, it prints 280 MB.
