// Finds the seats whose maintenance has lapsed, and the ways to get them covered again.
import ./batches { BatchId, Ratio, Seats }
import ./catalog { Version }
import ./conversions
import ./days { Day }
import ./ledger { Ledger }
import ./maintenance
import ./rights { Rights }

// One holder's seats that lapsed on the same day with the same versions. They have the same
// options, and can be pooled for a conversion.
pub data Lapse {
  day: Day,
  seats: Seats,
  batches: List<BatchId>,
  highest: Version,
  // the last day to pay for the gap, which may have passed, if the vendor allows it
  deadline: Day?,
  options: List<Option>,
}

// After `convert` or `buy`, the new seats still need a contract.
pub type Option =
  | pay_gap(Gap)
  | convert(Exchange)
  | buy(Version)
  | new_contract  // grants only what's released from now on

// Paying for this many past days raises the highest version to `reaches`.
pub data Gap { days: Int, reaches: Version }

// `base` seats become `seats` of `to`, if that's done by `last_day`. Any others stay as they are.
pub data Exchange { base: Seats, seats: Seats, to: Version, ratio: Ratio, last_day: Day }

// Returns the lapses as of the ledger's day, from the most recent. Seats that were never under
// maintenance haven't lapsed.
pub fn list(ledger: Ledger) -> List<Lapse> {
  var groups = Map<(Day, Text, List<Version>), List<BatchId>>()
  for id, seats in ledger.batches.live {
    if seats == 0 { continue }
    entitlement = ledger.entitlement(id)
    day = maintenance.lapsed_on(entitlement.rights.coverage, ledger.day) else continue
    groups.get_or_insert((day, entitlement.holder, ledger.versions(id)), []).push(id)
  }

  groups.map((key, ids) => describe(ledger, key.0, ids)).sorted_by(lapse => -lapse.day)
}

fn describe(ledger: Ledger, day: Day, ids: [BatchId]) -> Lapse {
  rights = ledger.entitlement(ids[0]).rights
  seats = ids.sum(id => ledger.batches.live[id])
  highest = ledger.highest_version(ids[0])
  deadline =
    maintenance.reinstatement_deadline(ledger.vendors.product(highest.product).reinstatement, day)

  var options = List<Option>()
  if deadline is some(last_day) and ledger.day <= last_day {
    // Paying for the gap adds whatever came out in it, up to and including today.
    reaches = highest_since(ledger, highest, day)
    options.push(:pay_gap(Gap { days: ledger.day - day, reaches }))
  }

  for exchange in exchanges(ledger, rights, highest, seats) { options.push(:convert(exchange)) }
  newest = highest_since(ledger, highest, days.all_time.first)
  if newest != highest and seats <= ledger.batches.room() { options.push(:buy(newest)) }
  options.push(:new_contract)
  Lapse { day, seats, batches: ids, highest, deadline, options }
}

// Returns the highest version released from `first` to the ledger's day, or `owned` if it's higher.
fn highest_since(ledger: Ledger, owned: Version, first: Day) -> Version {
  var highest = owned
  for rank, release in ledger.vendors.releases(owned) {
    if rank > owned.rank and first <= release.day <= ledger.day { highest.rank = rank }
  }

  highest
}

// Returns the conversions that lead to a higher version or another product, in whole blocks.
fn exchanges(ledger: Ledger, rights: Rights, highest: Version, owned: Seats) -> List<Exchange> {
  var found = Map<(Version, Ratio), Exchange>()
  for offer in conversions.offers(rights, ledger.vendors.releases(highest), ledger.day) {
    is_gain = offer.to.product != highest.product or offer.to.rank > highest.rank
    if not is_gain or ledger.vendors.release(offer.to).day > ledger.day { continue }
    base = owned - owned % offer.ratio.takes
    seats = offer.ratio.convert(base) else continue
    if seats - base > ledger.batches.room() { continue }

    // Paths from several of the seats' versions may offer the same, until different days.
    exchange = Exchange { base, seats, to: offer.to, ratio: offer.ratio, last_day: offer.last_day }
    edit best = found.get_or_insert((offer.to, offer.ratio), exchange)
    best.last_day = max(best.last_day, offer.last_day)
  }

  found.values()
}
