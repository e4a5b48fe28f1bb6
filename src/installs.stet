// The copies that are installed, added up by holder and version.
import ./batches { Seats }
import ./catalog { Version, VersionName }
import ./holders { Spellings }
import ./ledger { Ledger }
import ./records { Refusal }

// What was entered. It keeps the version's name, which means the same in any catalog.
pub data NamedInstall { holder: Text, version: VersionName }

// The same, as one ledger's catalog knows it.
pub data Install { holder: Text, version: Version }

pub type Installs {
  pub readonly counts: Map<NamedInstall, Seats> = Map(),
  total: Int = 0,
  spellings: Spellings? = none,  // the holders, for installs that were read from a file
}
  claim @total == @counts.values().sum()

pub fn Installs.new() -> Installs { Installs {} }

// Keeps a file's spellings, to compare with those of each history that it's audited against.
pub fn Installs.with_spellings(take self, take spellings: Spellings) -> Installs {
  Installs { ..self, spellings }
}

// Adds copies of a version, which has to be out on the ledger's day. The holder needn't have seats.
pub fn Installs.add(edit self, ledger: Ledger, holder: Str, name: VersionName, count: Seats)
    fails Refusal {
  claim if fails { identical(self, old self) }
  claim succeeds
    == (is_out(ledger, name) and (old @counts).values().sum() + count <= Int.max_value())

  claim if succeeds {
    every named: NamedInstall {
      @count(named)
        == (old self).count(named)
          + if named.holder == holder and named.version == name { count } else { 0 }
    }
  }

  _ = ledger.released_version(name, ledger.day)
  @total = @total.checked_add(count) else fail Refusal.too_many_seats
  named = NamedInstall { holder, version: name }
  @counts[named] = (@counts.get(named) else 0) + count
  if edit @spellings is some(own) { own.add_by_hand(holder) }
}

// Returns the counts by a ledger's versions. It needn't be the ledger that they were entered for,
// so this fails if that one would have refused them.
pub fn Installs.counts_for(self, ledger: Ledger) -> Map<Install, Seats> {
  claim succeeds == @suit(ledger)
  claim if succeeds { result.size == @counts.size }
  claim if succeeds {
    every at in 0..result.size {
      result.key_at(at) == @counts.key_at(at).located(ledger)
        and result.value_at(at) == @counts.value_at(at)
    }
  }

  var found = Map<Install, Seats>()
  for at in 0..@counts.size {
    invariant found.size == at
    invariant every done in 0..at {
      is_out(ledger, @counts.key_at(done).version)
        and found.key_at(done) == @counts.key_at(done).located(ledger)
        and found.value_at(done) == @counts.value_at(done)
    }

    named = @counts.key_at(at)
    version = ledger.released_version(named.version, ledger.day)
    found[Install { holder: named.holder, version }] = @counts.value_at(at)
  }

  if @spellings is some(own) { own.check_against(ledger.spellings.value) }
  found
}

pub spec fn Installs.count(self, named: NamedInstall) -> Int {
  if @counts.get(named) is some(count) { count } else { 0 }
}

// Whether a ledger has all of these versions out, and no other spelling of a file's holders.
pub spec fn Installs.suit(self, ledger: Ledger) -> Bool {
  (every named, _ in @counts { is_out(ledger, named.version) })
    and (@spellings is not some(own) or own.follows(ledger.spellings.value))
}

spec fn is_out(ledger: Ledger, name: VersionName) -> Bool {
  ledger.vendors.find(name) is some(version) and ledger.vendors.release_day(version) <= ledger.day
}

pub spec fn NamedInstall.located(self, ledger: Ledger) -> Install? {
  version = ledger.vendors.find(@version) else return none
  Install { holder: @holder, version }
}
