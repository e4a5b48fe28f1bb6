// The copies that are installed, added up by holder and version.
import ./batches { Seats }
import ./catalog { Version, VersionName }
import ./ledger { Ledger }
import ./records { Refusal }

pub data Install { holder: Text, version: Version }

pub type Installs { pub readonly counts: Map<Install, Seats> = Map(), total: Int = 0 }
  claim @total == @counts.values().sum()

pub fn Installs.new() -> Installs { Installs {} }

// Adds copies of a version, which has to be out on the ledger's day. The holder needn't have seats.
pub fn Installs.add(edit self, ledger: Ledger, holder: Str, name: VersionName, count: Seats)
    fails Refusal {
  claim if fails { identical(self, old self) }
  claim succeeds
    == (ledger.vendors.find(name) is some(version)
      and ledger.vendors.release_day(version) <= ledger.day
      and (old @counts).values().sum() + count <= Int.max_value())

  claim if succeeds {
    every install: Install {
      @count(install)
        == (old self).count(install)
          + if install.holder == holder and ledger.vendors.find(name) == install.version {
            count
          } else {
            0
          }
    }
  }

  version = ledger.released_version(name, ledger.day)
  @total = @total.checked_add(count) else fail Refusal.too_many_seats
  install = Install { holder, version }
  @counts[install] = (@counts.get(install) else 0) + count
}

pub spec fn Installs.count(self, install: Install) -> Int {
  if @counts.get(install) is some(count) { count } else { 0 }
}
