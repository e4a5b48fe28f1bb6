// The bookkeeping of seats: which batches exist, where each one's seats came from, and how many are
// still in it. This module knows nothing of products or dates, which a batch carries as its `T`.

pub type Seats = Int where it >= 1

// A batch's position in the order that batches were made.
pub type BatchId = Int

// How many seats to take from each of several batches.
pub type Picks = Map<BatchId, Seats>

// Each `takes` base seats become `gives` new ones. It isn't reduced: 4:2 converts only in fours.
pub data Ratio { takes: Seats, gives: Seats }

Ratio is Shown {
  fn text(self) -> Text { "{@takes}:{@gives}" }
}

pub type Origin = purchase | split | conversion(Ratio)

pub data Batch<T> {
  seats: Seats,  // how many it began with
  origin: Origin,
  taken: Picks,  // the seats of earlier batches that were used up to make it
  details: T,
}

// The live seats would add up to more than an Int can hold.
pub data TooManySeats {}

pub type Batches<T> {
  pub readonly all: List<Batch<T>> = [],
  pub readonly live: List<Int> = [],  // how many seats are still in each batch
  pub readonly total_live: Int = 0,
}
  claim @live.size == @all.size and @total_live == @live.sum()

  // Each of a batch's seats is either still in it, or went to exactly one later batch.
  claim every id in 0..@all.size {
    @live[id] >= 0 and @live[id] + @all.sum(later => seats_from(later.taken, id)) == @all[id].seats
  }

  // A batch is a purchase, or was made out of earlier batches in whole numbers.
  claim every id, batch in @all {
    is_accounted_for(batch.seats, batch.origin, batch.taken)
      and every source, _ in batch.taken { 0 <= source < id }
  }

pub spec fn seats_from(picks: Picks, id: Int) -> Int {
  if picks.get(id) is some(seats) { seats } else { 0 }
}

pub spec fn is_accounted_for(seats: Int, origin: Origin, taken: Picks) -> Bool {
  base = taken.values().sum()
  match origin {
    :purchase => taken.size == 0
    :split => taken.size == 1 and base == seats
    :conversion(ratio) =>
      taken.size > 0 and base % ratio.takes == 0 and seats == base / ratio.takes * ratio.gives
  }
}

pub spec fn are_live(picks: Picks, live: [Int]) -> Bool {
  every id, seats in picks { 0 <= id < live.size and seats <= live[id] }
}

// Returns how many seats `base` seats become. Returns none if they don't convert without a
// remainder, or if the answer is too large for an Int.
pub fn Ratio.convert(self, base: Int) -> Seats? {
  claim if result is some(seats) {
    base % @takes == 0 and seats == base / @takes * @gives and seats * @takes == base * @gives
  }

  claim if base > 0 and base % @takes == 0 and base / @takes * @gives <= Int.max_value() {
    result is not none
  }

  if base % @takes != 0 { return none }
  Seats.of(try (base / @takes).checked_mul(@gives))
}

pub fn Batches.new() -> Batches<T> { Batches {} }

// Returns how many more live seats could be counted.
pub fn Batches.room(self) -> Int { Int.max_value() - @total_live }

pub fn Batches.purchase(edit self, seats: Seats, take details: T) {
  claim fails == (old @total_live + seats > Int.max_value())
  claim if fails { identical(self, old self) }
  claim if succeeds { @live == old @live + [seats] }

  @total_live = @total_live.checked_add(seats) else fail TooManySeats {}
  @all.push(Batch { seats, origin: :purchase, taken: Map(), details })
  @live.push(seats)
}

// Moves some of a batch's seats to a new batch, and leaves the rest where they are.
pub fn Batches.split(edit self, source: BatchId, seats: Seats, take details: T) {
  proved require 0 <= source < @live.size and seats <= @live[source]

  claim @total_live == old @total_live
  claim @live.size == (old @live).size + 1 and @live[@live.size - 1] == seats
  claim every id, before in old @live {
    @live[id] == before - if id == source { seats } else { 0 }
  }

  var taken = Picks()
  taken[source] = seats
  @live[source] -= seats
  @all.push(Batch { seats, origin: :split, taken, details })
  @live.push(seats)
}

// Some of a batch's seats, and the details that they'll have once they're split off.
pub data Part<T> { source: BatchId, seats: Seats, details: T }

// Makes a batch of each part, in order. Each has to come from a different batch.
pub fn Batches.split_each(edit self, take parts: List<Part<T>>) {
  proved require every part in parts {
    0 <= part.source < @live.size and part.seats <= @live[part.source]
  }

  proved require every at, part in parts {
    every earlier in 0..at { parts[earlier].source != part.source }
  }

  claim @extends(old self) and @total_live == old @total_live
  claim @all.size == (old @all).size + (old parts).size
  claim every id in (old @all).size..@all.size {
    @all[id].is_split_for((old parts)[id - (old @all).size])
  }

  claim every part in old parts { @live[part.source] == (old @live)[part.source] - part.seats }
  claim every id, had in old @live {
    @live[id] == had or any part in old parts { part.source == id }
  }

  for at, part in take parts {
    invariant every id, had in old @live {
      @live[id] == had or any done in (old parts)[..at] { done.source == id }
    }

    invariant @all.size == (old @all).size + at
    invariant every id in (old @all).size..@all.size {
      @all[id].is_split_for((old parts)[id - (old @all).size])
    }

    @split(part.source, part.seats, part.details)
  }
}

pub spec fn Batch.is_split_for(self, part: Part<T>) -> Bool {
  @origin is :split
    and @seats == part.seats
    and identical(@details, part.details)
    and every source, _ in @taken { source == part.source }
}

// Whether all the batches of `before` are still here, as they were made.
pub spec fn Batches.extends(self, before: Batches<T>) -> Bool {
  before.all.size <= @all.size
    and every id in 0..before.all.size { identical(@all[id], before.all[id]) }
}

// Whether the batches of `before` have lost just the picked seats.
pub spec fn Batches.has_given_up(self, before: Batches<T>, picks: Picks) -> Bool {
  before.live.size <= @live.size
    and every id, had in before.live { @live[id] == had - seats_from(picks, id) }
}

// Uses up the base seats, and makes one new batch of the `seats` that they convert to.
pub fn Batches.convert(edit self, base: Picks, ratio: Ratio, seats: Seats, take details: T) {
  proved require are_live(base, @live) and is_accounted_for(seats, :conversion(ratio), base)

  claim fails == (old @total_live - base.values().sum() + seats > Int.max_value())
  claim if fails { identical(self, old self) }
  claim if succeeds {
    @live.size == (old @live).size + 1 and @live[@live.size - 1] == seats
  }

  claim if succeeds {
    every id, before in old @live { @live[id] == before - seats_from(base, id) }
  }

  @total_live = (@total_live - base.values().sum()).checked_add(seats) else fail TooManySeats {}
  use_up(edit @live, base)
  @all.push(Batch { seats, origin: :conversion(ratio), taken: base, details })
  @live.push(seats)
}

pub fn use_up(edit live: List<Int>, picks: Picks) {
  proved require are_live(picks, live)

  claim live.size == (old live).size and live.sum() == (old live).sum() - picks.values().sum()
  claim every id, before in old live { live[id] == before - seats_from(picks, id) }

  for source, seats in picks {
    invariant every id, before in old live {
      live[id] == before - if _rest.has(id) { 0 } else { seats_from(picks, id) }
    }

    live[source] -= seats
  }
}

// Returns these batches and all those that their seats came from, in the order they were made.
pub fn Batches.lineage(self, ids: [BatchId]) -> List<BatchId> {
  require every id in ids { 0 <= id < @all.size }

  claim every id in ids { result.has(id) }
  claim @is_complete(result)

  // It cites nothing that the seats didn't come from.
  claim every cited in result {
    any id in ids { @comes_from(id, cited) }
  }

  var found = Set.of(ids), pending = copy ids
  while pending.pop() is some(next) {
    invariant every id in ids { found.has(id) }
    invariant every id in pending { found.has(id) }
    invariant every cited in found {
      any id in ids { @comes_from(id, cited) }
    }

    invariant every id in found {
      0 <= id < @all.size and (pending.has(id) or @has_sources(found, id))
    }

    sources = @all[next].taken.keys()
    for at, source in sources {
      invariant every id in ids { found.has(id) }
      invariant every id in pending { found.has(id) }
      invariant every cited in found {
        any id in ids { @comes_from(id, cited) }
      }

      invariant every id in sources[..at] { found.has(id) }
      invariant every id in found {
        0 <= id < @all.size and (id == next or pending.has(id) or @has_sources(found, id))
      }

      if not found.has(source) {
        found.add(source)
        pending.push(source)
      }
    }
  }

  found.keys().sorted()
}

spec fn Batches.has_sources(self, found: Set<BatchId>, id: BatchId) -> Bool {
  @all.get(id) is some(batch) and every source, _ in batch.taken { found.has(source) }
}

// Whether a list of batches includes every batch that one of them took seats from.
pub spec fn Batches.is_complete(self, ids: [BatchId]) -> Bool {
  every id in ids {
    0 <= id < @all.size and every source, _ in @all[id].taken { ids.has(source) }
  }
}

// Whether a batch is `id` or one of its ancestors, so that no complete lineage could leave it out.
pub spec fn Batches.comes_from(self, id: BatchId, ancestor: BatchId) -> Bool {
  every ids: List<BatchId> {
    if @is_complete(ids) and ids.has(id) { ids.has(ancestor) }
  }
}

// Whether every way back from a batch ends at a purchase, and all the batches on the way are in
// `ids`.
pub spec fn Batches.is_proved_by(self, id: BatchId, ids: [BatchId]) -> Bool {
  decreases max(id, 0)

  batch = @all.get(id) else return false
  ids.has(id)
    and (batch.origin is :purchase or batch.taken.size > 0)
    and every source, _ in batch.taken { 0 <= source < id and @is_proved_by(source, ids) }
}

// So a lineage traces each of its seats back to a full purchase.
pub proof fn complete_lineage_reaches_purchases<T>(
  batches: Batches<T>,
  ids: [BatchId],
  id: BatchId,
) {
  require batches.is_complete(ids) and ids.has(id)

  claim batches.is_proved_by(id, ids)
  decreases id

  prove every source, _ in batches.all[id].taken { batches.is_proved_by(source, ids) } by {
    complete_lineage_reaches_purchases(batches, ids, source)
  }
}
