// Chooses the batches that a record's seats come from.
//
// Seats are *uniform* if they have one holder and one product, and *mixed* if they don't. Taking
// only some of a record's mixed seats would be a guess, so that's refused unless a part is named.
part of ledger

const takers_to_name = 5

// The batches `first..end` that one source names: all of a record's parts, or just one.
type Parts { first: BatchId, end: BatchId, is_known_uniform: Bool }

// Decides which batches the seats that a record names will come from.
fn Ledger.pick(self, sources: [Source]) -> Picks {
  claim if sources.size == 0 { succeeds }
  claim if succeeds {
    are_live(result, @batches.live) and (result.size > 0) == (sources.size > 0)
  }

  claim if succeeds { @are_named(result, sources) }
  claim if succeeds {
    @guesses_nothing(result, sources) and @leaves_uniform(result, sources)
  }

  var picks = Picks()
  for done, source in sources {
    invariant are_live(picks, @batches.live) and @are_named(picks, sources[..done])

    // No source so far has brought a guess.
    invariant @guesses_nothing(picks, sources[..done]) and @leaves_uniform(picks, sources[..done])

    parts = @find_parts(source.from)
    was_mixed = @is_mixed(parts, picks)
    spec before = picks
    @take_in_order(edit picks, parts, source)
    if was_mixed and @first_remaining(parts, picks) is not none {
      fail Refusal.part_needed(source.from.record)
    }

    proof one_more_source(self, picks, before, sources, done, parts)
  }

  picks
}

fn Ledger.find_parts(self, name: BatchName) -> Parts {
  claim if succeeds { @are_parts_of(result, name) and result.is_true_to(@batches) }

  entry = @entries.get(name.record) else fail Refusal.unknown_record(name.record)
  first = entry.first_batch
  all = Parts { first, end: first + entry.parts, is_known_uniform: entry.is_known_uniform }
  number = name.part else return all
  if not 1 <= number <= entry.parts { fail Refusal.unknown_part(name) }
  Parts { ..all, first: first + number - 1, end: first + number }
}

// Adds a source's seats to the picks, from the first of its parts that have any left.
fn Ledger.take_in_order(self, edit picks: Picks, parts: Parts, source: Source) {
  proved require @are_parts_of(parts, source.from) and are_live(picks, @batches.live)

  claim are_live(picks, @batches.live)
  claim if succeeds { @has_more_of(picks, old picks, source.from, source.seats) }
  claim if succeeds {
    is_topped_up(picks, old picks, parts.first, parts.end, source.seats)
  }

  var needed: Int = source.seats
  for id in parts.first..parts.end {
    invariant 0 < needed <= source.seats
    invariant @has_more_of(picks, old picks, source.from, source.seats - needed)
    invariant is_topped_up(picks, old picks, parts.first, id, source.seats - needed)

    live = @batches.live[id]
    if live == 0 { continue }      // There may be thousands of these, so they're skipped cheaply.
    picked = picks.get(id) else 0  // A record may name the same batch twice.
    more = min(needed, live - picked)
    if more > 0 {
      picks[id] = picked + more
      needed -= more
      if needed == 0 { return }
    }
  }

  taken_by = copy @entries[source.from.record].taken_by.last_items(takers_to_name)
  fail Refusal.too_few_seats(Shortage { wanted: source, left: source.seats - needed, taken_by })
}

// Whether the seats that are live and not yet picked are mixed.
fn Ledger.is_mixed(self, parts: Parts, picks: Picks) -> Bool {
  proved require parts.is_true_to(@batches)

  claim result == not are_uniform(@batches, picks, parts.first, parts.end)

  if parts.is_known_uniform or parts.end == parts.first + 1 { return false }
  earliest = @first_remaining(parts, picks) else return false
  one = @entitlement(earliest)
  for id in earliest + 1..parts.end {
    invariant every done in parts.first..id {
      not remains(@batches, picks, done) or share_holder_and_product(@batches.all, earliest, done)
    }

    other = @entitlement(id)
    is_same =
      one.holder == other.holder and one.rights.license.product == other.rights.license.product
    if not is_same and @has_remaining(picks, id) { return true }
  }

  false
}

fn Ledger.first_remaining(self, parts: Parts, picks: Picks) -> BatchId? {
  claim if result is some(id) {
    parts.first <= id < parts.end and remains(@batches, picks, id)
  }

  claim every id in parts.first..(result else parts.end) { not remains(@batches, picks, id) }

  for id in parts.first..parts.end {
    if @has_remaining(picks, id) { return id }
  }

  none
}

// Whether a batch has live seats that aren't picked.
fn Ledger.has_remaining(self, picks: Picks, id: BatchId) -> Bool {
  @batches.live[id] > (picks.get(id) else 0)
}

// Keeps what the next `pick` from these sources will want to know. The taker is named if seats run
// short, and knowing that they're uniform saves comparing thousands of parts for each one taken.
fn Ledger.note_taken(edit self, sources: [Source], taker: Text) {
  proved require @leaves_uniform(Picks(), sources)

  claim identical(self, Ledger { ..old self, entries: @entries })
  claim has_same_records(@entries, old @entries)

  for source in sources {
    invariant has_same_records(@entries, old @entries)
    invariant every id, entry in @entries {
      not entry.is_known_uniform or is_left_uniform(@batches, Picks(), id)
    }

    edit entry = @entries[source.from.record]
    is_listed = entry.taken_by.last() is some(latest) and latest == taker
    if not is_listed { entry.taken_by.push(taker) }
    if source.from.part is none { entry.is_known_uniform = true }
  }
}
