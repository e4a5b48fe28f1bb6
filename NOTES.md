# Notes

## Open questions
None.

## Rules that must always hold
1. No seat is counted twice. An upgrade or a trade-in uses up its base seats, so they can't also be
   run, transferred or upgraded again.
2. No seat is lost. When only some of a batch is renewed, transferred or upgraded, the rest stay as
   they were.
3. Every seat that is reported traces back to a full purchase, through conversions in whole numbers.
4. Maintenance grants the versions released while it ran. They are kept after it lapses, and none
   that is released afterwards is added.
5. Seats are converted only along a path that the vendor offered on that day, at its ratio.
6. A record that can't be true is refused, and changes nothing.
7. Every option offered for lapsed seats can really be taken, and gives what it says.
8. No history file that's accepted has two holders that look alike.
9. Every conversion that gives up paid days or a higher version is noted, and no other.
10. Notes change no seat, version, proof or option.
11. Downgrade rights open no path, and change no highest version, option or note.
12. In an audit, no seat covers two installs, another holder's install, or a version that it may not
    run.
13. An audit is never short by more than it must be: no other pairing covers more installs.
14. In an audit, each live seat is either used or spare, and each install either covered or short.
15. Keeping maintenance changes neither the seats that a conversion uses up, nor the path that it
    needs, nor how many seats it makes.
16. Seats that keep maintenance gain no version that was released before their conversion's day.
17. The program never guesses whose seats, or which product's, a record takes.
18. Installs that are audited against another replay get the answer or the refusal that entering
    them afresh would get.
19. A version gained by maintenance is credited to records that between them paid for its release
    day on every seat, and to none that didn't pay for it.

## Other rules that a user would notice
- Records are replayed by date, and those of one day in the file's order.
- Ids, products, versions and `--holder` are compared exactly, including case. An order with several
  lines needs an id for each.
- Only case and white space make holders look alike. So there are still two holders if `é` is also
  typed as `e` and a combining accent, or if one has a zero-width character. Lower case is Unicode's
  default, so `STRASSE` isn't `Straße`, and the Turkish `İPEK` isn't `ipek`.
- A name is read just as it's written, or refused. There are no escapes, so `ACME\Sales` keeps its
  backslash. Quotes go around a whole name, and single ones will do, as in `'12" Records'`. A `#`
  inside a word, as in `C#`, doesn't begin a comment.
- Lines end with LF, CR LF or CR. Any other break, such as U+2028, is refused, even in a comment.
- Seats acquired from another company need that company's purchase in the history, and then a
  transfer. Seats that were sold stay in the reports under their new holder.
- A record that asks for more seats than remain is refused for that, and isn't told to name a part.
- A `backport` is refused unless the catalog has a higher version that came out by its day.
- A version can't be bought or converted to before its release date.
- A license includes older versions only by a `downgrade` line. A contract doesn't grant the version
  that was already current when it began.
- A downgrade's N versions are counted from each version that the seat was given, and those that it
  may run anyway count among them. A backport is such a version too, so with
  `downgrade Draw 1 version`, a license for the backport Draw 2.5 may also run Draw 2.
- A path within one product has to lead to a higher version. Paths aren't chained in one record.
- Upgrades and trade-ins use the same paths. One record's base seats need one holder and one ratio.
- A ratio isn't reduced, so 4:2 converts only in fours.
- Without `with maintenance`, maintenance ends with the base seats of an upgrade or a trade-in. The
  new seats need a contract of their own, and `options` doesn't list them as lapsed.
- Maintenance that was kept is reinstated on the new product's terms. If it's lapsed on the
  conversion's own day, the new seats were never covered, as with a contract lapsed on its first.
- A version that comes out on the day of a conversion `with maintenance` is gained, and so isn't
  noted as given up. The note names the highest that the new seats can't run, if there is one.
- Contracts may overlap, and a lapse ends them all. A lapse for seats that have already lapsed is
  accepted, but one for seats that were never covered is refused.
- A reinstatement pays for the latest gap, and grants the versions released in it. A new contract
  may start without that, but then the gap can never be paid for, even under `anytime`.
- Options are given in seats and days, with no prices. A "by" date comes from the paths that are
  open on the report's day, even if the same offer reopens the day after it closes.
- Options are listed only for seats that were once covered. Seats are pooled for a conversion if
  they have the same holder, versions and lapse date, and a path that needs more isn't listed.
- A proof cites whole documents. If an upgrade pooled two purchases, each of its seats cites both.
  So 2,000 pooled purchases that are then split 2,000 ways make a `proof` report of over 300 MB.
- A `--holder` or `--product` that matches no record up to the report's day, and in an audit no
  install either, is an error, and so has no notes. Given both, one record or install has to match
  both.
- The installs are only read once the catalog and the history are accepted. Their holders are
  compared with all of the history's, even those of records that are left out.
- An install's line is refused if it would take the whole file's total past the limit on seats. A
  refused line adds nothing to that total.
- An audit lists spare seats on a line for each batch. With nothing installed, it still has its
  first line and its spare seats.
- An audit's rules settle how many of each version are covered, and how many of each batch are used.
  Within that, it doesn't look for the pairing with the fewest downgrades.
- Notes on conversions come in replay order, with their batches in the order taken. Of several
  records left out on the latest day, the note names the last in the file.
- Seat counts, and their total, have to fit in a signed 64-bit number. An option that would break
  that limit isn't listed.
- The library's callers have to be in this project, since another can't `stet add` it.
