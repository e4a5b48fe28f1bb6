// Finds what upgrades and trade-ins gave up with their base seats.
import ./batches { BatchId, Seats }
import ./catalog { Catalog, Version }
import ./days { Day }
import ./ledger { Entitlement, Ledger }
import ./rights { Rights }

// The conversion that made the batch `made` took `seats` from `base`, and they lost `what`.
pub data Loss { made: BatchId, base: BatchId, seats: Seats, what: Lost }

pub type Lost = maintenance(paid_until: Day) | higher_version(Version)

// Returns the losses in replay order, and each conversion's in the order that it took its batches.
pub fn list(ledger: Ledger) -> List<Loss> {
  // Every conversion that gives up paid days or a higher version is listed, and no other.
  claim every loss: Loss { result.has(loss) == happened(ledger, loss) }

  var found = List<Loss>()
  for made, batch in ledger.batches.all {
    if batch.origin is not :conversion(_) { continue }
    for base, seats in batch.taken {
      invariant every loss: Loss {
        found.has(loss)
          == (happened(ledger, loss)
            and (loss.made < made or (loss.made == made and not _rest.has(loss.base))))
      }

      lost = given_up(ledger.entitlement(base).rights, batch.details, ledger.vendors)
      found += lost.map(what => Loss { made, base, seats, what })
    }
  }

  found
}

fn given_up(base: Rights, made: Entitlement, vendors: Catalog) -> List<Lost> {
  claim every what: Lost { result.has(what) == is_given_up(what, base, made, vendors) }

  var lost = List<Lost>()
  kept = made.rights.coverage
  if base.coverage.last_day() is some(last) and last > made.since and not kept.covers(last) {
    lost.push(:maintenance(last))
  }

  got = made.rights.license
  if got.product != base.license.product { return lost }

  // Maintenance that's kept grants again a version that came out that very day.
  releases = vendors.releases(got)
  left_behind = base.ranks(releases, made.since)
    .last_where(rank => not made.rights.grants(releases[rank], made.since))
  if left_behind is some(rank) and rank > got.rank {
    lost.push(:higher_version(Version { product: got.product, rank }))
  }

  lost
}

pub spec fn happened(ledger: Ledger, loss: Loss) -> Bool {
  made = ledger.batches.all.get(loss.made) else return false
  base = ledger.batches.all.get(loss.base) else return false
  made.origin is :conversion(_)
    and made.taken.get(loss.base) == loss.seats
    and is_given_up(loss.what, base.details.rights, made.details, ledger.vendors)
}

spec fn is_given_up(what: Lost, base: Rights, made: Entitlement, vendors: Catalog) -> Bool {
  periods = base.coverage.periods
  got = made.rights.license
  match what {
    :maintenance(until) => until > made.since
      and (any period in periods { period.last == until })
      and (every period in periods { period.last <= until })
      and every period in made.rights.coverage.periods { not period.first <= until <= period.last }
    :higher_version(had) => had.product == got.product
      and had.rank > got.rank
      and is_left_behind(had, base, made, vendors)
      and every other: Version {
        if is_left_behind(other, base, made, vendors) { other.rank <= had.rank }
      }
  }
}

spec fn is_left_behind(
  version: Version,
  base: Rights,
  made: Entitlement,
  vendors: Catalog,
) -> Bool {
  could_run(base, version, made.since, vendors)
    and not could_run(made.rights, version, made.since, vendors)
}

spec fn could_run(rights: Rights, version: Version, day: Day, vendors: Catalog) -> Bool {
  if not vendors.has(version) or version.product != rights.license.product { return false }
  released = vendors.release_day(version)
  version == rights.license
    or (released <= day
      and any period in rights.coverage.periods { period.first <= released <= period.last })
}
