// Which upgrades and trade-ins the vendors offer for a seat.
import ./batches { Ratio }
import ./catalog { Release, Version }
import ./days { Day }
import ./rights { Rights }

// A path that's open to a seat because it may run the version of rank `from_rank`.
pub data Offer { from_rank: Int, to: Version, ratio: Ratio, last_day: Day }

// Whether the seat could run some version that day, from which the vendor had such a path open.
pub spec fn may_convert(
  rights: Rights,
  releases: [Release],
  to: Version,
  ratio: Ratio,
  day: Day,
) -> Bool {
  any rank, base in releases {
    (rank == rights.license.rank or (base.day <= day and rights.coverage.covers(base.day)))
      and any path in base.paths {
        path.to == to and path.ratio == ratio and path.open.first <= day <= path.open.last
      }
  }
}

// A version granted by maintenance qualifies as well as the licensed one. `releases` are those of
// the licensed product.
pub fn offers(rights: Rights, releases: [Release], day: Day) -> List<Offer> {
  claim every offer in result { may_convert(rights, releases, offer.to, offer.ratio, day) }

  var found = List<Offer>()
  for from_rank in rights.ranks(releases, day) {
    for path in releases[from_rank].paths {
      if path.open.has(day) {
        found.push(Offer { from_rank, to: path.to, ratio: path.ratio, last_day: path.open.last })
      }
    }
  }

  found
}
