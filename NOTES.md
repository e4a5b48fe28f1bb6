# Notes

## Rules that must always hold
1. No seat is lost or counted twice. An upgrade or a trade-in uses up its base seats, and the seats
   that a record doesn't take stay as they were.
2. Every seat that is reported traces back to a full purchase. Each conversion on the way is in
   whole numbers, along a path that the vendor offered on that day, at its ratio.
3. Maintenance grants just the versions released while it ran, which are kept after it lapses. If
   it's kept through a conversion, it runs for the new seats from that conversion's day.
4. A version gained by maintenance is credited to records that between them paid for its release
   day on every seat, and to none that didn't pay for it.
5. A record that can't be true is refused, and changes nothing.
6. The program never guesses whose seats, or which product's, a record takes.
7. No history file that's accepted has two spellings of one holder.
8. Every option offered for lapsed seats can really be taken, and gives what it says.
9. Every conversion that gives up paid days or a higher version is noted, and no other.
10. In an audit, each live seat is either spare or covers one install, which is its own holder's and
    of a version that it may run. Every other install is short, and no other pairing covers more.
11. Installs that are audited against another replay get the answer or the refusal that entering
    them afresh would get.

## Other rules that a user would notice

### Names and lines
- Ids, products, versions and `--holder` are compared exactly, including case. An order with several
  lines needs an id for each.
- There are still two holders if `é` is also typed as `e` and a combining accent, or if one has a
  zero-width character. Lower case is Unicode's default, so `STRASSE` isn't `Straße`, and the
  Turkish `İPEK` isn't `ipek`.
- A name is read just as it's written, or refused. There are no escapes, so `ACME\Sales` keeps its
  backslash. Quotes go around a whole name, and single ones will do, as in `'12" Records'`. A `#`
  inside a word, as in `C#`, doesn't begin a comment.
- Lines end with LF, CR LF or CR. Any other break, such as U+2028, is refused, even in a comment.
- Each count, the total of the seats and the total of the installs have to fit in a signed 64-bit
  number. A line that would break that limit is refused and adds nothing to its total, and an option
  that would isn't listed.

### Versions
- A `backport` is refused unless the catalog has a higher version that came out by its day.
- A version can't be bought or converted to before its release date.
- A downgrade's N versions include any that the seat may run anyway. They're counted from a backport
  too, so with `downgrade Draw 1 version`, a license for the backport Draw 2.5 may also run Draw 2.

### Records
- The records of one day are replayed in the file's order.
- Seats acquired from another company need that company's purchase in the history, and then a
  transfer. Seats that were sold stay in the reports under their new holder.
- A record that asks for more seats than remain is refused for that, and isn't told to name a part.
- Upgrades and trade-ins use the same paths, which aren't chained in one record. A path within one
  product has to lead to a higher version.
- A conversion's base seats need one holder and one ratio. A ratio isn't reduced, so 4:2 converts
  only in fours.

### Maintenance
- Contracts may overlap, and a lapse ends them all. A lapse for seats that have already lapsed is
  accepted.
- Seats that were never covered can't be lapsed or reinstated, and `options` doesn't list them. The
  new seats of a conversion without `with maintenance` are such seats.
- A reinstatement pays for the latest gap alone, even under `anytime`, so once a new contract has
  run, the gap before it is out of reach. Maintenance that was kept is reinstated on the new
  product's terms.
- Maintenance that's lapsed on its first day never ran. That goes for a contract, and for
  maintenance that was kept and is lapsed on the conversion's own day.

### Reports
- A `--holder` or `--product` that matches no record up to the report's day, and in an audit no
  install either, is an error, and so has no notes. Given both, one record or install has to match
  both.
- Reports cite whole documents. If an upgrade pooled two purchases, each of its seats cites both.
- Options are given in seats and days, with no prices. A "by" date comes from the paths that are
  open on the report's day, even if the same offer reopens the day after it closes.
- `options` pools seats that have the same holder, versions and lapse date, and doesn't list a path
  that needs more seats than that.
- The installs are only read once the catalog and the history are accepted. Their holders are
  compared with all of the history's, even those of records that are left out.
- An audit lists spare seats on a line for each batch. With nothing installed, it still has its
  first line and its spare seats.
- An audit's rules settle how many of each version are covered, and how many of each batch are used.
  Within that, it doesn't look for the pairing with the fewest downgrades.
- Notes on conversions come in replay order, with their batches in the order taken.

### The library
- Its callers have to be in this project, since another can't `stet add` it.
