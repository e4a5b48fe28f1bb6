// Pairs seats with installs, in numbers alone. A search proposes the pairing, and a check that's
// proved confirms that it's sound and that none covers more.
part pairings_bound

import ./batches { Picks, Seats, seats_from, use_up }
import ./rationing

// A batch's live seats, the rank of their highest version, and the needs that they may meet.
pub data Pool { seats: Int, highest: Int, choices: List<Int> } where seats >= 0

// One holder's installs of the version with this rank.
pub data Need { count: Seats, rank: Int }

pub data Pairing {
  covered_by: List<Picks>,  // for each need, its seats from each pool, with the highest pool first
  spare: List<Int>,         // for each pool
}

// Covers the most installs, and of those the highest versions, with the lowest and earliest seats.
pub fn best(pools: [Pool], needs: [Need]) -> Pairing {
  claim is_pairing(result.covered_by, pools, needs)
  claim is_left_over(result.spare, result.covered_by, pools)
  claim every other: List<Picks> {
    if is_pairing(other, pools, needs) { covered(other) <= covered(result.covered_by) }
  }

  (covered_by, is_stuck) = propose(pools, needs)
  spare = spare_if_best(covered_by, is_stuck, pools, needs) else panic("the search finds the best")
  Pairing { covered_by, spare }
}

fn propose(pools: [Pool], needs: [Need]) -> (List<Picks>, List<Bool>) {
  var pools_of = List.filled(needs.size, List<Int>())
  for id, pool in pools {
    for at in pool.choices { pools_of[at].push(id) }
  }

  // First the versions take turns, from the highest, which settles the installs that are covered.
  seats = pools.map(pool => pool.seats)
  by_version = List.filled_by(needs.size, at => at).sorted_by(at => -needs[at].rank)
  first = rationing.share(seats, needs.map(need => need.count), pools_of, by_version)

  // Then the pools take turns at just those installs, from the lowest and the earliest.
  by_pool = List.filled_by(pools.size, id => id).sorted_by(id => pools[id].highest)
  second = rationing.share(first.got, seats, pools.map(pool => copy pool.choices), by_pool)

  covered_by = second.held.map(held => {
    var picks = Picks()
    for id in held.keys().sorted_by(id => (-pools[id].highest, id)) {
      if held[id] != 0 { picks[id] = held[id] }
    }

    picks
  })

  (covered_by, first.is_stuck)
}

// Returns each pool's spare seats, or none unless this is a pairing that reaches `upper_bound`.
fn spare_if_best(
  covered_by: [Picks],
  is_stuck: [Bool],
  pools: [Pool],
  needs: [Need],
) -> List<Int>? {
  claim if result is some(spare) {
    is_pairing(covered_by, pools, needs) and is_left_over(spare, covered_by, pools)
  }

  claim if result is not none {
    every other: List<Picks> {
      if is_pairing(other, pools, needs) { covered(other) <= covered(covered_by) }
    }
  }

  if covered_by.size != needs.size or is_stuck.size != needs.size { return none }
  var spare = pools.map(pool => pool.seats), total = 0
  for at, picks in covered_by {
    invariant is_left_over(spare, covered_by[..at], pools) and total == covered(covered_by[..at])
    invariant every left in spare { left >= 0 }
    invariant every done in 0..at { suits(covered_by[done], done, pools, needs) }

    count = picks.values().sum()
    if count > needs[at].count { return none }
    if not picks.all((id, _) => pools.get(id) is some(pool) and pool.choices.has(at)) {
      return none
    }

    if picks.any((id, seats) => seats > spare[id]) { return none }
    use_up(edit spare, picks)
    total += count
  }

  if total != upper_bound(is_stuck, pools, needs) { return none }
  spare
}

pub spec fn covered(covered_by: [Picks]) -> Int { covered_by.sum(picks => picks.values().sum()) }

pub spec fn used(covered_by: [Picks], id: Int) -> Int {
  covered_by.sum(picks => seats_from(picks, id))
}

// Whether each need has only seats that may meet it, and no seat is used twice.
pub spec fn is_pairing(covered_by: [Picks], pools: [Pool], needs: [Need]) -> Bool {
  covered_by.size == needs.size
    and (every at, picks in covered_by { suits(picks, at, pools, needs) })
    and every id, pool in pools { used(covered_by, id) <= pool.seats }
}

spec fn suits(picks: Picks, at: Int, pools: [Pool], needs: [Need]) -> Bool {
  needs.get(at) is some(need)
    and picks.values().sum() <= need.count
    and every id, _ in picks { pools.get(id) is some(pool) and pool.choices.has(at) }
}

pub spec fn is_left_over(spare: [Int], covered_by: [Picks], pools: [Pool]) -> Bool {
  spare.size == pools.size
    and every id, pool in pools { spare[id] + used(covered_by, id) == pool.seats }
}
