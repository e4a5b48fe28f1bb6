# Notes

## Open questions
- **Should more holders count as looking alike?** Assumed not, since the rule names only case and
  white space. So there are still two holders if `é` is also typed as `e` and a combining accent, or
  if one has a zero-width character, such as U+200B or U+FEFF. Lower case is Unicode's default, so
  `STRASSE` isn't `Straße`, and the Turkish `İPEK` isn't `ipek`.

## Rules that must always hold
1. No seat is counted twice. An upgrade or a trade-in uses up its base seats, so they can't also be
   run, transferred or upgraded again.
2. No seat is lost. When only some of a batch is renewed, transferred or upgraded, the rest stay as
   they were.
3. Every seat that is reported traces back to a full purchase, through conversions in whole numbers.
4. Maintenance grants the versions released while it ran. They are kept after it lapses, and none
   that is released afterwards is added.
5. Seats are converted only along a path that the vendor offered on that day, at its ratio.
6. A record that can't be true is refused, and changes nothing.
7. Every option offered for lapsed seats can really be taken, and gives what it says.
8. No history file that's accepted has two holders that look alike.
9. Every conversion that gives up paid days or a higher version is noted, and no other.
10. Notes change no seat, version, proof or option.

## Other rules that a user would notice
- Records are replayed by date, and those of one day in the file's order.
- Ids, products, versions and `--holder` are compared exactly, including case. An order with several
  lines needs an id for each.
- A name is read just as it's written, or refused. There are no escapes, so `ACME\Sales` keeps its
  backslash. Quotes go around a whole name, and single ones will do, as in `'12" Records'`. A `#`
  inside a word, as in `C#`, doesn't begin a comment.
- Lines end with LF, CR LF or CR. Any other break, such as U+2028, is refused, even in a comment.
- Seats acquired from another company need that company's purchase in the history, and then a
  transfer. Seats that were sold stay in the reports under their new holder.
- A `backport` is refused unless the catalog has a higher version that came out by its day.
- A version can't be bought or converted to before its release date.
- A license doesn't include older versions. A contract doesn't grant the version that was already
  current when it began.
- A path within one product has to lead to a higher version. Paths aren't chained in one record.
- Upgrades and trade-ins use the same paths. One record's base seats need one holder and one ratio.
- A ratio isn't reduced, so 4:2 converts only in fours.
- Maintenance ends with the base seats of an upgrade or a trade-in. The new seats need a contract of
  their own, and `options` doesn't list them as lapsed.
- Contracts may overlap, and a lapse ends them all. A lapse for seats that have already lapsed is
  accepted, but one for seats that were never covered is refused.
- A reinstatement pays for the latest gap, and grants the versions released in it. A new contract
  may start without that, but then the gap can never be paid for, even under `anytime`.
- Options are given in seats and days, with no prices. A "by" date comes from the paths that are
  open on the report's day, even if the same offer reopens the day after it closes.
- Options are listed only for seats that were once covered. Seats are pooled for a conversion if
  they have the same holder, versions and lapse date, and a path that needs more isn't listed.
- A proof cites whole documents. If an upgrade pooled two purchases, each of its seats cites both.
  So 2,000 pooled purchases that are then split 2,000 ways make a `proof` report of over 300 MB.
- A `--holder` or `--product` that matches no record up to the report's day is an error, and so
  has no notes.
- Notes on conversions come in replay order, with their batches in the order taken. Of several
  records left out on the latest day, the note names the last in the file.
- Seat counts, and their total, have to fit in a signed 64-bit number. An option that would break
  that limit isn't listed.
- The library's callers have to be in this project, since another can't `stet add` it.
