// Says which seats cover what's installed, what's short, and which seats are spare.
import ./batches { BatchId, Picks, Seats, seats_from }
import ./catalog { Version }
import ./downgrades
import ./holdings
import ./installs { Install, Installs }
import ./ledger { Ledger }
import ./pairings { Need, Pool, covered, used }

// One holder's installs of one version.
pub data Section {
  install: Install,
  installed: Seats,
  covered_by: Picks,
  by_downgrade: Set<BatchId>,  // those batches that may run the version only by downgrade
  short: Int,
}

// The sections are ordered as holdings are, and batches as they are in the list of holdings.
pub data Audit { sections: List<Section>, spare: Picks }

// The installs may have been entered for another replay. They fail as they would if entered afresh.
pub fn of(ledger: Ledger, installed: Installs) -> Audit {
  claim succeeds == installed.suit(ledger)

  // Each install is either covered or short, under the version that was named.
  claim if succeeds { result.sections.size == installed.counts.size }
  claim if succeeds {
    every named, count in installed.counts {
      any section in result.sections {
        section.install.holder == named.holder
          and ledger.vendors.is_named(section.install.version, named.version)
          and section.installed == count
      }
    }
  }

  claim if succeeds {
    every section in result.sections {
      section.short >= 0 and section.covered_by.values().sum() + section.short == section.installed
    }
  }

  // No seat covers another holder's install, or a version that it may not run.
  claim if succeeds {
    every section in result.sections {
      every id, _ in section.covered_by {
        may_cover(ledger, id, section.install)
          and section.by_downgrade.has(id) == not ledger.may_run(id, section.install.version)
      }
    }
  }

  // Each live seat is either used once or spare.
  claim if succeeds {
    every id, live in ledger.batches.live {
      result.sections.sum(section => seats_from(section.covered_by, id))
          + seats_from(result.spare, id)
        == live
    }
  }

  claim if succeeds {
    every id, _ in result.spare { 0 <= id < ledger.batches.live.size }
  }

  // No other pairing covers more.
  claim if succeeds {
    every other: List<Picks> {
      if is_possible(other, ledger, installed) {
        covered(other) <= result.sections.sum(section => section.covered_by.values().sum())
      }
    }
  }

  counts = installed.counts_for(ledger)
  pools = List.filled_by(ledger.batches.live.size, id => pool(ledger, id, counts))
  needs = counts.map((install, count) => Need { count, rank: install.version.rank })
  pairing = pairings.best(pools, needs)
  sections = List.filled_by(needs.size, at => {
    section(ledger, counts.key_at(at), needs[at].count, pairing.covered_by[at])
  })

  spec unordered = sections
  ordered = sections.sorted_by(section => {
    version = section.install.version
    (section.install.holder, ledger.vendors.name(version).product, -version.rank)
  })

  proof same_sums(ordered, unordered, pairing.covered_by)

  // So `in_order` lists every spare seat.
  prove every id, live in ledger.batches.live { 0 <= pairing.spare[id] <= live }

  Audit { sections: ordered, spare: in_order(ledger, pairing.spare) }
}

proof fn same_sums(ordered: [Section], sections: [Section], covered_by: [Picks]) {
  require is_permutation(ordered, sections) and sections.size == covered_by.size
  require every at, section in sections { identical(section.covered_by, covered_by[at]) }

  claim ordered.sum(section => section.covered_by.values().sum()) == covered(covered_by)
  claim every id: BatchId {
    ordered.sum(section => seats_from(section.covered_by, id)) == used(covered_by, id)
  }
}

fn pool(ledger: Ledger, id: BatchId, counts: Map<Install, Seats>) -> Pool {
  claim result.seats == ledger.batches.live[id]
  claim every at: Int {
    result.choices.has(at) == (0 <= at < counts.size and may_cover(ledger, id, counts.key_at(at)))
  }

  seats = ledger.batches.live[id]
  if seats == 0 { return Pool { seats, highest: 0, choices: [] } }

  // The search tries choices in order, so those that need a downgrade come last.
  versions = (downgrades.of(ledger, id) + ledger.versions(id)).reversed()
  holder = ledger.entitlement(id).holder
  choices = versions.filter_map(version => counts.position(Install { holder, version }))
  prove every at in 0..counts.size {
    install = counts.key_at(at)
    if may_cover(ledger, id, install) {
      versions.has(install.version)
        and counts.position(Install { holder, version: install.version }) == at
        and choices.has(at)
    }
  }

  Pool { seats, highest: ledger.highest_version(id).rank, choices }
}

fn section(ledger: Ledger, install: Install, installed: Seats, covered_by: Picks) -> Section {
  claim result.install == install and result.installed == installed
  claim identical(result.covered_by, covered_by)
  claim result.short == installed - covered_by.values().sum()
  claim every id, _ in covered_by {
    result.by_downgrade.has(id) == not ledger.may_run(id, install.version)
  }

  by_downgrade =
    Set.of(covered_by.keys().filter(id => not ledger.versions(id).has(install.version)))
  Section {
    install,
    installed,
    covered_by,
    by_downgrade,
    short: installed - covered_by.values().sum(),
  }
}

// Lists the batches that have spare seats, given each batch's number.
fn in_order(ledger: Ledger, spare: [Int]) -> Picks {
  require spare.size == ledger.batches.live.size

  claim every id, seats in spare {
    if 0 <= seats <= ledger.batches.live[id] { seats_from(result, id) == seats }
  }

  claim every id, _ in result { 0 <= id < spare.size }

  var picks = Picks()
  order = holdings.list(ledger).flat_map(holding => copy holding.batches)
  prove every id, live in ledger.batches.live { live == 0 or order.has(id) }
  for done, id in order {
    invariant every listed, seats in picks { spare.get(listed) == seats }
    invariant every listed in order[..done] {
      spare.get(listed) is not some(seats) or seats <= 0 or picks.has(listed)
    }

    if spare[id] > 0 { picks[id] = spare[id] }
  }

  picks
}

// Whether a batch has live seats of an install's holder that may run its version.
pub spec fn may_cover(ledger: Ledger, id: BatchId, install: Install) -> Bool {
  ledger.batches.live.get(id) is some(seats)
    and seats > 0
    and ledger.batches.all.get(id) is some(batch)
    and batch.details.holder == install.holder
    and (ledger.may_run(id, install.version) or downgrades.allows(ledger, id, install.version))
}

// Whether the installs could be covered by these seats, which are listed in the order of `counts`.
pub spec fn is_possible(covered_by: [Picks], ledger: Ledger, installed: Installs) -> Bool {
  covered_by.size == installed.counts.size
    and (every at, picks in covered_by {
      picks.values().sum() <= installed.counts.value_at(at) and every id, _ in picks {
        installed.counts.key_at(at).located(ledger) is some(install)
          and may_cover(ledger, id, install)
      }
    })
    and every id, live in ledger.batches.live { used(covered_by, id) <= live }
}
