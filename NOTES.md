# Notes

## Open questions
SPEC.md is a short brief, so these were decided without the owner. Where it was a choice between
claiming more rights and claiming fewer, the program claims fewer.

- **Does a license include older versions (downgrade rights)?** Assumed not. A seat may run the
  version that it was licensed for, and those released while it was under maintenance.
- **Does a contract grant the version that was already current when it began?** Assumed not, since
  the spec grants "versions released while they run".
- **Does maintenance survive an upgrade or a trade-in?** Assumed not. It ends with the base seats,
  and the new seats need a contract of their own. It does follow seats that are transferred.
- **What does reinstating mean?** Assumed to be paying for the gap, within a window that the vendor
  sets, which then grants the versions released in the gap. The spec has no prices, so options are
  given in seats and days.
- **May a new contract start after a gap, without paying for it?** Assumed so. It grants nothing
  that was released in the gap.

## Rules that must always hold
1. No seat is counted twice. An upgrade or a trade-in uses up its base seats, so they can't also be
   run, transferred or upgraded again.
2. No seat is lost. When only some of a batch is renewed, transferred or upgraded, the rest stay as
   they were.
3. Every seat that is reported traces back to a full purchase, through conversions in whole numbers.
4. Maintenance grants the versions released while it ran. They are kept after it lapses, and none
   that is released afterwards is added.
5. Seats are converted only along a path that the vendor offered on that day, at its ratio.
6. A record that can't be true is refused, and changes nothing.
7. Every option offered for lapsed seats can really be taken, and gives what it says.
