// How many installs any pairing can cover, and the proof of that.
part of pairings

// Whichever needs are called stuck, they get at most the seats that may meet one of them, and the
// others get at most what they need.
fn upper_bound(is_stuck: [Bool], pools: [Pool], needs: [Need]) -> Int {
  require is_stuck.size == needs.size

  claim every other: List<Picks> {
    if is_pairing(other, pools, needs) { covered(other) <= result }
  }

  var free = 0
  for at, need in needs {
    if not is_stuck[at] { free += need.count }
  }

  reached = pools.sum(pool => if pool.is_reached(is_stuck) { pool.seats } else { 0 })
  prove every other: List<Picks> {
    if is_pairing(other, pools, needs) { covered(other) <= free + reached }
  } by {
    bounds_every_pairing(other, is_stuck, pools, needs)
  }

  free + reached
}

fn Pool.is_reached(self, is_stuck: [Bool]) -> Bool { @choices.any(at => is_stuck.get(at) == true) }

// Adds up those of the first `count` needs that aren't stuck.
spec fn free_needs(is_stuck: [Bool], needs: [Need], count: Int) -> Int {
  decreases max(count, 0)

  need = needs.get(count - 1) else return 0
  free_needs(is_stuck, needs, count - 1)
    + if is_stuck.get(count - 1) == true { 0 } else { need.count }
}

spec fn is_in_reach(is_stuck: [Bool], pool: Pool) -> Bool {
  any at in pool.choices { is_stuck.get(at) == true }
}

// Adds up the seats that are used of those of the first `count` pools that a stuck need may take.
spec fn used_in_reach(covered_by: [Picks], is_stuck: [Bool], pools: [Pool], count: Int) -> Int {
  decreases max(count, 0)

  pool = pools.get(count - 1) else return 0
  used_in_reach(covered_by, is_stuck, pools, count - 1)
    + if is_in_reach(is_stuck, pool) { used(covered_by, count - 1) } else { 0 }
}

spec fn seats_below(picks: Picks, count: Int) -> Int {
  picks.entry_list().sum(pick => if 0 <= pick.key < count { pick.value } else { 0 })
}

proof fn bounds_every_pairing(other: [Picks], is_stuck: [Bool], pools: [Pool], needs: [Need]) {
  require is_pairing(other, pools, needs)

  claim covered(other)
    <= free_needs(is_stuck, needs, needs.size)
      + pools.sum(pool => if is_in_reach(is_stuck, pool) { pool.seats } else { 0 })

  each_need_is_free_or_stuck(other, is_stuck, pools, needs)
  prove every count in 0..=pools.size {
    used_in_reach(other, is_stuck, pools, count)
      <= pools[..count].sum(pool => if is_in_reach(is_stuck, pool) { pool.seats } else { 0 })
  }
}

proof fn each_need_is_free_or_stuck(
  other: [Picks],
  is_stuck: [Bool],
  pools: [Pool],
  needs: [Need],
) {
  require every at, picks in other { suits(picks, at, pools, needs) }

  claim covered(other)
    <= free_needs(is_stuck, needs, other.size) + used_in_reach(other, is_stuck, pools, pools.size)
  decreases other.size

  if other.last() is some(last) {
    each_need_is_free_or_stuck(other[..other.size - 1], is_stuck, pools, needs)
    last_need_adds_its_seats(other, is_stuck, pools, pools.size)
  }
}

proof fn last_need_adds_its_seats(other: [Picks], is_stuck: [Bool], pools: [Pool], count: Int) {
  require other.size > 0 and 0 <= count <= pools.size
  require every id, _ in other[other.size - 1] {
    pools.get(id) is some(pool) and pool.choices.has(other.size - 1)
  }

  claim used_in_reach(other, is_stuck, pools, count)
    >= used_in_reach(other[..other.size - 1], is_stuck, pools, count)
      + if is_stuck.get(other.size - 1) == true {
        seats_below(other[other.size - 1], count)
      } else {
        0
      }

  decreases count

  if count > 0 {
    last_need_adds_its_seats(other, is_stuck, pools, count - 1)
    one_more_pool(other[other.size - 1], count - 1)
  }
}

proof fn one_more_pool(picks: Picks, id: Int) {
  require id >= 0

  claim seats_below(picks, id + 1) == seats_below(picks, id) + seats_from(picks, id)
}
