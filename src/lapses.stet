// Finds the seats whose maintenance has lapsed, and the ways to get them covered again.
import ./batches { BatchId, Ratio, Seats }
import ./catalog { Version }
import ./conversions { Offer, is_offered }
import ./days { Day }
import ./ledger { Ledger }
import ./maintenance
import ./rights { Rights }

// One holder's seats that lapsed on the same day with the same versions. They have the same
// options, and can be pooled for a conversion.
pub data Lapse {
  day: Day,
  seats: Seats,
  batches: List<BatchId>,
  highest: Version,
  // the last day to pay for the gap, which may have passed, if the vendor allows it
  deadline: Day?,
  options: List<Option>,
}

// After `convert` or `buy`, the new seats still need a contract.
pub type Option =
  | pay_gap(Gap)
  | convert(Exchange)
  | buy(Version)
  | new_contract  // grants only what's released from now on

// Paying for this many past days raises the highest version to `reaches`.
pub data Gap { days: Int, reaches: Version }

// `base` seats become `seats` of `to`, if that's done by `last_day`. Any others stay as they are.
pub data Exchange { base: Seats, seats: Seats, to: Version, ratio: Ratio, last_day: Day }

// Returns the lapses as of the ledger's day, from the most recent. Seats that were never under
// maintenance haven't lapsed.
pub fn list(ledger: Ledger) -> List<Lapse> {
  var groups = Map<(Day, Text, List<Version>), List<BatchId>>()
  for id, seats in ledger.batches.live {
    if seats == 0 { continue }
    entitlement = ledger.entitlement(id)
    day = maintenance.lapsed_on(entitlement.rights.coverage, ledger.day) else continue
    groups.get_or_insert((day, entitlement.holder, ledger.versions(id)), []).push(id)
  }

  groups.map((key, ids) => describe(ledger, key.0, ids)).sorted_by(lapse => -lapse.day)
}

fn describe(ledger: Ledger, day: Day, ids: [BatchId]) -> Lapse {
  spec held = ledger.entitlement(ids[0]).rights
  spec terms = ledger.vendors.terms(held.license)

  // The conversions are those that `exchanges` is proved to find, for the whole pool.
  claim result.seats == ids.sum(id => ledger.batches.live[id])
  claim ledger.is_highest(ids[0], result.highest)
  claim every exchange: Exchange {
    result.options.has(:convert(exchange))
      == exchanges(ledger, held, result.highest, result.seats).has(exchange)
  }

  // Paying for the gap is offered just while the vendor's terms allow it, up to the deadline.
  claim result.options.any(option => option is :pay_gap(_))
    == maintenance.reaches_back(terms, ledger.day, day)
  claim every on: Day {
    (result.deadline is some(last) and on <= last) == maintenance.reaches_back(terms, on, day)
  }

  rights = ledger.entitlement(ids[0]).rights
  seats = ids.sum(id => ledger.batches.live[id])
  highest = ledger.highest_version(ids[0])
  deadline =
    maintenance.reinstatement_deadline(ledger.vendors.product(highest.product).reinstatement, day)

  var options = List<Option>()
  if deadline is some(last_day) and ledger.day <= last_day {
    // Paying for the gap adds whatever came out in it, up to and including today.
    reaches = highest_since(ledger, highest, day)
    options.push(:pay_gap(Gap { days: ledger.day - day, reaches }))
  }

  for exchange in exchanges(ledger, rights, highest, seats) { options.push(:convert(exchange)) }
  newest = highest_since(ledger, highest, days.all_time.first)
  if newest != highest and seats <= ledger.batches.room() { options.push(:buy(newest)) }
  options.push(:new_contract)
  Lapse { day, seats, batches: ids, highest, deadline, options }
}

// Returns the highest version released from `first` to the ledger's day, or `owned` if it's higher.
fn highest_since(ledger: Ledger, owned: Version, first: Day) -> Version {
  claim result == owned or (result.rank > owned.rank and came_out_since(ledger, result, first))
  claim result.product == owned.product
  claim every other: Version {
    if other.product == owned.product and came_out_since(ledger, other, first) {
      other.rank <= result.rank
    }
  }

  var highest = owned
  for rank, release in ledger.vendors.releases(owned) {
    invariant every lower, earlier in ledger.vendors.releases(owned)[..rank] {
      if first <= earlier.day <= ledger.day { lower <= highest.rank }
    }

    if rank > owned.rank and first <= release.day <= ledger.day { highest.rank = rank }
  }

  highest
}

spec fn came_out_since(ledger: Ledger, version: Version, first: Day) -> Bool {
  ledger.vendors.has(version) and first <= ledger.vendors.release_day(version) <= ledger.day
}

// Whether an offer gains something, and a block of the `owned` seats could take it today.
spec fn is_worth_listing(ledger: Ledger, offer: Offer, highest: Version, owned: Int) -> Bool {
  blocks = owned / offer.ratio.takes
  added = blocks * offer.ratio.gives - blocks * offer.ratio.takes
  (offer.to.product != highest.product or highest.rank < offer.to.rank)
    and came_out_since(ledger, offer.to, days.all_time.first)
    and 0 < blocks * offer.ratio.gives <= Int.max_value()
    and ledger.batches.total_live + added <= Int.max_value()
}

// Whether an exchange is this offer, for as many whole blocks as are owned.
spec fn Exchange.takes_up(self, offer: Offer, owned: Int) -> Bool {
  blocks = owned / offer.ratio.takes
  @to == offer.to
    and @ratio == offer.ratio
    and @base == blocks * offer.ratio.takes
    and @seats == blocks * offer.ratio.gives
}

// Returns the conversions that lead to a higher version or another product, in whole blocks.
fn exchanges(ledger: Ledger, rights: Rights, highest: Version, owned: Seats) -> List<Exchange> {
  spec releases = ledger.vendors.releases(highest)

  // Each is a path that's open to the seats from today until its last day.
  claim every exchange in result {
    any offer: Offer {
      is_offered(rights, releases, offer, ledger.day)
        and is_worth_listing(ledger, offer, highest, owned)
        and exchange.takes_up(offer, owned)
        and exchange.last_day == offer.last_day
    }
  }

  // No such path is left out, or said to close sooner than it does.
  claim every offer: Offer {
    if is_offered(rights, releases, offer, ledger.day)
        and is_worth_listing(ledger, offer, highest, owned) {
      any exchange in result {
        exchange.takes_up(offer, owned) and exchange.last_day >= offer.last_day
      }
    }
  }

  var found = Map<(Version, Ratio), Exchange>()
  offers = conversions.offers(rights, ledger.vendors.releases(highest), ledger.day)
  for done, offer in offers {
    invariant every key, exchange in found {
      key == (exchange.to, exchange.ratio) and any earlier in offers {
        is_worth_listing(ledger, earlier, highest, owned)
          and exchange.takes_up(earlier, owned)
          and exchange.last_day == earlier.last_day
      }
    }

    invariant every earlier in offers[..done] {
      if is_worth_listing(ledger, earlier, highest, owned) {
        found.get((earlier.to, earlier.ratio)) is some(exchange)
          and exchange.last_day >= earlier.last_day
      }
    }

    is_gain = offer.to.product != highest.product or offer.to.rank > highest.rank
    if not is_gain or ledger.vendors.release(offer.to).day > ledger.day { continue }
    base = owned - owned % offer.ratio.takes
    seats = offer.ratio.convert(base) else continue
    if seats - base > ledger.batches.room() { continue }

    // Paths from several of the seats' versions may offer the same, until different days.
    exchange = Exchange { base, seats, to: offer.to, ratio: offer.ratio, last_day: offer.last_day }
    edit best = found.get_or_insert((offer.to, offer.ratio), exchange)
    best.last_day = max(best.last_day, offer.last_day)
  }

  found.values()
}
