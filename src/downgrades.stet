// Which older versions a seat may run, beyond those that its license or maintenance gives it.
import ./batches { BatchId }
import ./catalog { Release, Version, VersionCount }
import ./ledger { Ledger }

// Returns the versions that a batch's seats may run only by downgrade, from the lowest.
pub fn of(ledger: Ledger, id: BatchId) -> List<Version> {
  claim every version: Version {
    result.has(version) == (allows(ledger, id, version) and not ledger.may_run(id, version))
  }

  // A downgrade never leads up, or to another product.
  claim every version in result {
    any own: Version {
      ledger.may_run(id, own) and own.product == version.product and version.rank < own.rank
    }
  }

  rights = ledger.entitlement(id).rights
  product = ledger.vendors.product(rights.license.product)
  terms = product.downgrade else return []
  if terms.while_maintained and not rights.coverage.covers(ledger.day) { return [] }

  var is_given = List.filled(product.releases.size, false)
  given = ledger.versions(id)
  for done, version in given {
    invariant every rank, is_set in is_given {
      is_set == given[..done].has(Version { product: rights.license.product, rank })
    }

    is_given[version.rank] = true
  }

  prove every rank, is_set in is_given {
    is_set == ledger.may_run(id, Version { product: rights.license.product, rank })
  }

  ranks_below(is_given, product.releases, terms.depth)
    .map(rank => Version { product: rights.license.product, rank })
}

fn ranks_below(is_given: [Bool], releases: [Release], depth: VersionCount?) -> List<Int> {
  require is_given.size == releases.size

  claim every rank: Int {
    result.has(rank) == is_gained(is_given, releases, rank, depth)
  }

  // `steps` counts down from the nearest given version, once there has been one.
  var ranks = List<Int>(), steps: Int? = none
  spec var nearest = releases.size
  for rank, release in reverse releases {
    invariant rank <= nearest <= releases.size and every at in rank..nearest { not is_given[at] }
    invariant (steps is none) == (nearest == releases.size)
    invariant if steps is some(taken) {
      is_given[nearest] and taken == releases[rank..nearest].count(other => not other.is_backport)
    }

    invariant every at: Int {
      ranks.has(at) == (at >= rank and is_gained(is_given, releases, at, depth))
    }

    if is_given[rank] {
      steps = 0
      spec nearest = rank
    } else if steps is some(taken) and not release.is_backport {
      steps = taken + 1
      if depth is not some(limit) or taken < limit { ranks.push(rank) }
    }
  }

  ranks.reversed()
}

spec fn is_gained(is_given: [Bool], releases: [Release], rank: Int, depth: VersionCount?) -> Bool {
  is_given.get(rank) == false
    and any own, is_own in is_given { is_own and is_within(releases, rank, own, depth) }
}

// Whether the vendor's downgrade rights let a batch's seats run a version on the ledger's day.
pub spec fn allows(ledger: Ledger, id: BatchId, version: Version) -> Bool {
  batch = ledger.batches.all.get(id) else return false
  if not ledger.vendors.has(version) { return false }
  product = ledger.vendors.product(version.product)
  terms = product.downgrade else return false
  periods = batch.details.rights.coverage.periods
  (not terms.while_maintained
      or any period in periods { period.first <= ledger.day <= period.last })
    and any own in 0..product.releases.size {
      ledger.may_run(id, Version { product: version.product, rank: own })
        and is_within(product.releases, version.rank, own, terms.depth)
    }
}

// Whether `rank` is among the `depth` versions listed just below `own`, leaving out backports.
spec fn is_within(releases: [Release], rank: Int, own: Int, depth: VersionCount?) -> Bool {
  0 <= rank < own < releases.size
    and not releases[rank].is_backport
    and (depth is not some(limit)
      or releases[rank..own].count(release => not release.is_backport) <= limit)
}
