# Reviews

## 2027-01-08, at 2554dbf
One bug, which is about speed. No report was found that breaks a rule in README.md or NOTES.md.

**Tried.** 20,000 random catalogs and histories, through all four reports of the built program,
against a model written for this review. They had ties, backports, pooled conversions, kept
maintenance and downgrades, and all agreed. By hand: the edges of dates, counts and reinstatement
windows; odd names and encodings; files that were doubled, swapped, cut short, linked or piped in;
README.md's library sample; and histories with thousands of holders.

### Bugs
**1. `seats` takes minutes when a pooled upgrade is shared out among many holders.** A chain buys
5,000 seats, gives one to each store, and renews them all with one contract a year. In 2025 it calls
them in, upgrades them in one order, and hands them out again. That's 10,016 records, in 500 KB.

    awk -v n=5000 'BEGIN {
      print "2010-04-01 PO purchase", n, "Draw 1 for HQ"
      for (i = 1; i <= n; i++) print "2010-05-01 T" i, "transfer 1 of PO to S" i
      printf "2011-01-01 M2011 maintain 1 of T1"
      for (i = 2; i <= n; i++) printf " and 1 of T%d", i
      print " until 2011-12-31"
      for (y = 2012; y <= 2023; y++)
        print y "-01-01 M" y, "maintain", n, "of M" y - 1, "until", y "-12-31"
      print "2025-01-01 BACK transfer", n, "of M2023 to HQ"
      print "2025-01-01 UP upgrade", n, "of BACK to", n, "Draw 5"
      for (i = 1; i <= n; i++) print "2025-01-02 V" i, "transfer 1 of UP to S" i
    }' > tmp/history.txt
    tmp/main seats example/catalog.txt tmp/history.txt --on 2025-06-01

- Right answer: 5,000 rows such as `S1  Draw  5  1  0  PO`, in seconds at most. The report is only
  240 KB, and `audit` cites the purchase for the same 5,000 seats in 0.08 s.
- What it did: it printed them after 100 s, in each of two runs. With `n=2000` it took 6 s. With
  `n=10000` it had printed nothing when it was stopped at five minutes, where `audit` took 0.2 s.

### For the owner to decide
Each of these follows README.md or NOTES.md, but could hurt a user. They were run on the example's
catalog with `path Draw 3 to Draw 4` added. Draw 5 came out on 2024-10-01.

1. **One short contract ends a whole pool's cover** (open in NOTES.md). 99 seats paid until 2026 and
   1 paid until 2023-12-31 are upgraded together on 2023-03-01, `with maintenance`. The audit is 100
   short of Draw 5, with a note, though 99 were paid for. The ticket's "last day that was paid for
   on its base seats" could mean 2026.
2. **One uncovered seat gets the pool refused** (open in NOTES.md). If that 1 seat has no contract,
   the record is refused. The ticket asks for that only when no base seat is covered.
3. **A lapse on the day of an upgrade `with maintenance` hides the seats from `options`.** Seats
   covered since 2022 are upgraded on 2023-03-01, and 9 are lapsed that day. On 2024-12-01, `options`
   says "No lapsed maintenance", and a reinstatement is refused: "was never under maintenance". If
   they're lapsed a day later, they're offered Draw 5 by reinstatement.
4. **`proof` can credit 100 seats' version to a contract for one.** After `upgrade 1 of MA-2 and 99
   of MA-1 to 100 Draw 4 with maintenance`, all 100 may run Draw 5 "under MA-2". The ticket allows
   any one, and MA-1 is in the rows below, but an auditor would need both.
5. **A misplaced backport can still pass for the highest version.** A catalog of Draw 3 (2015),
   Draw 2.5 (2020, `backport`) and Draw 4 (2019), in that order, is accepted. Seats of Draw 3 that
   gain 2.5 by maintenance are then reported as Draw 2.5.
6. **An empty or doubled scan passes without a word.** An empty file of installs gives "0 installed,
   0 short". The example's, pasted twice, gives 80 installed.

These were settled by earlier tickets, and still give no warning:
- A renewal entered as `maintain` on 2024-10-02, after cover until 2024-09-30, loses Draw 5 for
  good, and `options` says that nothing has lapsed.
- A `lapse` of a short contract also ends an overlapping one that was paid until 2026.
- Two pairs of Draw 3 seats that lapsed on different days aren't offered the 4:3 upgrade.
- `Café` typed with a combining accent is a second holder, so `--holder Café` showed 5 of 12 seats.
  Curly quotes or a zero-width space also make one. `Store # 12` and `Store # 13` are one holder.
- `proof` repeats a pool's whole history for each batch. With `n=500` above, it prints 280 MB.

## 2027-01-08, at df1fd14
No new bug. The code is the same as at the review above, so its bug is still open.

**Tried,** where that review didn't look:
- Taking what `options` offers. For 1,000 random histories, each of 28,508 options was entered as a
  record. All were accepted, and each reinstatement, conversion and purchase gave the seats and the
  version promised. Each "by" date held, and a reinstatement a day later was refused.
- 3,000 audits of up to 300 batches and 50 versions, with gaps in their cover, against a matching
  written for this review. They agreed on the versions covered and the batches used, and the order
  of the installs' lines changed nothing. 240 random audits of 30,000 live batches and up to 780
  versions each took under 3 s, and none panicked.
- 3 million lines of installs, 20,000 products, and 200,000 refused records: each about 3 s or less.
- By hand: repeated and empty options, a full or closed output, control characters, slips in the
  catalog, and what-ifs through the library.

**A second input for the bug above,** with no pool. `seats` takes 31 s on it, and 8 s at half the
size. `audit` cites the purchase for the same seats in 0.2 s.

    awk -v n=30000 'BEGIN {
      print "2010-04-01 T0 purchase", n, "Draw 1 for S0"
      for (i = 1; i < n; i++) print "2012-01-01 T" i, "transfer", n - i, "of T" i - 1, "to S" i
    }' > tmp/history.txt

### For the owner to decide
An owner could have meant each of these, but they could hurt a user. Unless it says otherwise, each
was run on the example's files, with `--on 2025-06-01`.

1. **A second `--holder` or `--product` silently replaces the first.** An audit with `--holder Acme
   --holder "Acme Labs"` says "0 installed, 0 short", and exits with 0. In the other order, it's 10
   short.
2. **A slip in the catalog changes the answer without a word.** Adding `release DRAW 6 2025-03-01`
   makes a second product, so the 30 maintained seats don't gain Draw 6. Nor do they if its year is
   typed as 2205. The history has a guard against each kind of slip. Adding `release Draw 4.1
   2025-03-01` at the end, without `backport`, shows those seats of Draw 5 as Draw 4.1, and `options`
   says to buy 4.1.
3. **The library misreads `Installs` that are reused after the catalog is corrected.** Add 10 copies
   of Draw 3 for a ledger whose 10 seats reach only Draw 2, and they're 10 short. Replay with a
   forgotten Draw 0 listed first, and give `audits.of` the same `Installs`: it says "Draw 2: 10
   installed, 0 short". README.md doesn't say that they have to be built again.
4. **An upgrade gives up lower versions with no note, even `with maintenance`.** 10 seats of Draw 1,
   covered from 2010 to 2026, cover 10 installs of Draw 4. After an upgrade to Draw 5 `with
   maintenance` on 2025-01-01, the audit is 10 short, and nothing says why.
5. **A transfer can sell another holder's seats.** MA-1 maintains 10 seats of Acme's and then 10 of
   Labs'. `transfer 12 of MA-1 to Buyer` is accepted, and leaves Labs with 8. That's so even if Labs'
   are of another product. A conversion of two holders' seats is refused.
6. **An audit of pooled purchases can need 12 GB.** 15,000 purchases of one seat are upgraded in one
   record, and then each seat gets its own contract. That's 30,001 batches, about the size that the
   audit's ticket names. Every line cites every purchase, so the report is 1.6 GB. It takes 10 s.
7. **`options` doesn't pool seats that differ only in their older versions.** 10 seats reached Draw 3
   by maintenance, 2 were bought as Draw 3, and all lapsed on 2017-01-01. It offers to turn 8 into 6
   of Draw 5, where the 4:3 path would turn all 12 into 9.
8. **A contract lapsed on its first day reopens the gap before it.** Cover ends on 2023-12-31, and a
   new contract is entered and lapsed on 2025-01-01. A reinstatement on 2025-02-01 then gains Draw 5.
   NOTES.md says that such a gap "can never be paid for", but also that such a contract never ran.
9. **`Α.Σ. Χ` and `α.σ. χ` are two holders,** though they differ only in case. NOTES.md warns of the
   like in German and Turkish.
10. **Taking seats one at a time from a record with very many parts is slow.** One contract covers
    100,000 purchases, and `transfer 1 of M` hands out each. `seats` and `audit` take over 30 s. With
    the parts named, the same audit takes 0.6 s. At 30,000 purchases, `seats` takes 3 s.
