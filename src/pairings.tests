import random
import ./samples { picked }

fn pool(seats: Int, highest: Int, choices: [Int]) -> Pool { Pool { seats, highest, choices } }
fn need(count: Seats, rank: Int) -> Need { Need { count, rank } }

test "the highest version is covered first, wherever it's listed" {
  expect best([pool(3, 5, [0, 1])], [need(2, 1), need(2, 5)]).covered_by
    == [picked([(0, 1)]), picked([(0, 2)])]
}

test "the lowest seats are used first, and among equals the earliest" {
  expect best([pool(2, 5, [0]), pool(2, 4, [0]), pool(2, 4, [0])], [need(3, 1)]).spare == [2, 0, 1]
}

test "the check refuses a pairing that's unsound, or isn't the largest" {
  pools = [pool(2, 1, [0, 1]), pool(1, 0, [0])]
  needs = [need(2, 0), need(2, 1)]
  good = [picked([(1, 1)]), picked([(0, 2)])]
  expect spare_if_best(good, [true, true], pools, needs) == [0, 0]

  bad = each<List<Picks>>(
    [picked([(0, 1)]), picked([(0, 2)])],    // a seat is used twice
    [picked([(0, 2)]), picked([(1, 1)])],    // a seat may not run it
    [picked([(0, 2), (1, 1)]), picked([])],  // an install is covered twice
    [picked([(0, 2)]), picked([])],          // more could be covered
  )
  expect spare_if_best(bad, [each(false, true), each(false, true)], pools, needs) is none
}

// Returns what's covered of each need and used of each pool, in every way to place each seat.
fn outcomes(pools: [Pool], needs: [Need]) -> List<(List<Int>, List<Int>)> {
  var all = Set.of([(List.filled(needs.size, 0), List.filled(pools.size, 0))])
  for id, one in pools {
    for _ in 0..one.seats {
      for outcome in all.keys() {
        for at in one.choices {
          var next = copy outcome
          next.0[at] += 1
          next.1[id] += 1
          if next.0[at] <= needs[at].count { all.add(next) }
        }
      }
    }
  }

  all.keys()
}

test "it's the best of all pairings, by the audit's rules in their order" (seed: u64) {
  var rng = random.new(seed)
  ranks = rng.sample([0, 1, 2, 3], rng.below(5))
  needs = ranks.map(rank => need(rng.between(1, 3), rank))
  positions = List.filled_by(needs.size, at => at)
  pools = List.filled_by(rng.below(6), _ => {
    pool(rng.below(3), rng.below(3), rng.sample(positions, rng.between(0, needs.size)))
  })

  by_version = positions.sorted_by(at => -ranks[at])
  by_pool = List.filled_by(pools.size, id => (pools[id].highest, id)).sorted()
  expected = outcomes(pools, needs).max_by(((covers, uses)) => {
    (covers.sum(), by_version.map(at => covers[at]), by_pool.map(((_, id)) => uses[id]))
  }) else panic("nothing need be paired")

  found = best(pools, needs)
  expect found.covered_by.map(picks => picks.values().sum()) == expected.0
  expect found.spare == List.filled_by(pools.size, id => pools[id].seats - expected.1[id])
}
