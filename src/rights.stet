// Which versions a seat may run.
import ./catalog { Release, Version }
import ./coverage { Coverage }
import ./days { Day }

pub data Rights { license: Version, coverage: Coverage }

// The rights of a seat that has just been bought, or converted without its maintenance.
pub fn Rights.new(license: Version) -> Rights { Rights { license, coverage: Coverage.new() } }

// Whether maintenance has granted a release of the licensed product by a day.
pub fn Rights.grants(self, release: Release, on: Day) -> Bool {
  release.day <= on and @coverage.covers(release.day)
}

// Returns the ranks of the versions that may be run on a day, from the lowest to the highest.
// `releases` are those of the licensed product.
pub fn Rights.ranks(self, releases: [Release], on: Day) -> List<Int> {
  claim every rank in result { 0 <= rank < releases.size }
  claim every rank, release in releases {
    result.has(rank)
      == (rank == @license.rank or (release.day <= on and @coverage.covers(release.day)))
  }

  claim result.is_sorted()

  var ranks = List<Int>()
  for rank, release in releases {
    if rank == @license.rank or @grants(release, on) { ranks.push(rank) }
  }

  ranks
}

// Once maintenance is over, waiting neither takes a version away nor adds one.
pub proof fn lapsed_rights_stay_the_same(rights: Rights, releases: [Release], on: Day, later: Day) {
  require every period in rights.coverage.periods { period.last <= on }
  require on <= later

  claim every rank in 0..releases.size {
    rights.ranks(releases, later).has(rank) == rights.ranks(releases, on).has(rank)
  }
}

// Whatever the contracts say, no version is taken away as time goes by.
pub proof fn time_takes_nothing_away(rights: Rights, releases: [Release], on: Day, later: Day) {
  require on <= later

  claim every rank in rights.ranks(releases, on) { rights.ranks(releases, later).has(rank) }
}
