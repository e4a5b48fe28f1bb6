// Which upgrades and trade-ins the vendors offer for a seat.
import ./batches { Ratio }
import ./catalog { Release, UpgradePath, Version }
import ./days { Day }
import ./rights { Rights }

// A path that's open to a seat because it may run the version of rank `from_rank`.
pub data Offer { from_rank: Int, to: Version, ratio: Ratio, last_day: Day }

// Whether the seat could run some version that day, from which the vendor had such a path open.
pub spec fn may_convert(
  rights: Rights,
  releases: [Release],
  to: Version,
  ratio: Ratio,
  day: Day,
) -> Bool {
  any rank, base in releases {
    (rank == rights.license.rank or (base.day <= day and rights.coverage.covers(base.day)))
      and any path in base.paths {
        path.to == to and path.ratio == ratio and path.open.first <= day <= path.open.last
      }
  }
}

pub spec fn is_offered(rights: Rights, releases: [Release], offer: Offer, day: Day) -> Bool {
  releases.get(offer.from_rank) is some(base)
    and (offer.from_rank == rights.license.rank
      or (base.day <= day and rights.coverage.covers(base.day)))
    and any path in base.paths {
      path.to == offer.to
        and path.ratio == offer.ratio
        and path.open.first <= day <= path.open.last
        and path.open.last == offer.last_day
    }
}

// A version granted by maintenance qualifies as well as the licensed one. `releases` are those of
// the licensed product.
pub fn offers(rights: Rights, releases: [Release], day: Day) -> List<Offer> {
  claim every offer in result { may_convert(rights, releases, offer.to, offer.ratio, day) }

  // The offers are exactly the open paths from the versions that the seat may run.
  claim every offer in result { is_offered(rights, releases, offer, day) }
  claim every offer: Offer {
    if is_offered(rights, releases, offer, day) { result.has(offer) }
  }

  var found = List<Offer>()
  ranks = rights.ranks(releases, day)
  for done, from_rank in ranks {
    invariant every rank in ranks[..done] { has_open_paths(found, rank, releases[rank].paths, day) }

    for path in releases[from_rank].paths {
      if path.open.has(day) {
        found.push(Offer { from_rank, to: path.to, ratio: path.ratio, last_day: path.open.last })
      }
    }
  }

  found
}

spec fn has_open_paths(found: [Offer], from_rank: Int, paths: [UpgradePath], day: Day) -> Bool {
  every path in paths {
    if path.open.first <= day <= path.open.last {
      any offer in found {
        offer.from_rank == from_rank
          and offer.to == path.to
          and offer.ratio == path.ratio
          and offer.last_day == path.open.last
      }
    }
  }
}
