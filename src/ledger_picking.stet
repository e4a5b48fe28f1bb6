// Chooses the batches that a record's seats come from.
//
// Seats are *uniform* if they have one holder and one product, and *mixed* if they don't. Taking
// only some of a record's mixed seats would be a guess, so that's refused unless a part is named.
part of ledger

const takers_to_name = 5

// Decides which batches the seats that a record names will come from.
fn Ledger.pick(self, sources: [Source]) -> Picks {
  claim if sources.size == 0 { succeeds }
  claim if succeeds {
    are_live(result, @batches.live) and (result.size > 0) == (sources.size > 0)
  }

  claim if succeeds { @are_named(result, sources) }
  claim if succeeds {
    @guesses_nothing(result, sources) and @leaves_uniform(result, sources)
  }

  var picks = Picks()
  for done, source in sources {
    invariant are_live(picks, @batches.live) and @are_named(picks, sources[..done])
    invariant @guesses_nothing(picks, sources[..done])
    invariant @leaves_uniform(picks, sources[..done])

    entry = @entries.get(source.from.record) else fail Refusal.unknown_record(source.from.record)
    (first, end) = entry.batch_range(source.from.part) else fail Refusal.unknown_part(source.from)
    is_mixed = not entry.is_known_uniform and @is_mixed(picks, first, end)
    spec before = picks
    prove is_mixed or are_uniform(@batches, before, first, end)
    var needed: Int = source.seats
    for id in first..end {
      invariant 0 <= needed <= source.seats
      invariant picks.values().sum()
        == sources[..done].sum(earlier => earlier.seats) + source.seats - needed
      invariant every name: BatchName {
        @picked(picks, name)
          >= asked(sources[..done], name)
            + if is_within(source.from, name) { source.seats - needed } else { 0 }
      }

      invariant is_topped_up(picks, before, first, id, source.seats - needed)

      picked = picks.get(id) else 0  // A record may name the same batch twice.
      more = min(needed, @batches.live[id] - picked)
      if more > 0 {
        picks[id] = picked + more
        needed -= more
        if needed == 0 { break }
      }
    }

    if needed > 0 {
      taken_by = copy entry.taken_by.last_items(takers_to_name)
      fail Refusal.too_few_seats(Shortage { wanted: source, left: source.seats - needed, taken_by })
    }

    if is_mixed and @first_remaining(picks, first, end) is not none {
      fail Refusal.part_needed(source.from.record)
    }

    proof one_more_source(self, picks, before, sources, done, first, end)
  }

  picks
}

// Whether the seats that remain in `first..end` have more than one holder or product.
fn Ledger.is_mixed(self, picks: Picks, first: BatchId, end: BatchId) -> Bool {
  claim result == not are_uniform(@batches, picks, first, end)

  earliest = @first_remaining(picks, first, end) else return false
  one = @entitlement(earliest)
  for id in earliest + 1..end {
    invariant every done in first..id {
      not remains(@batches, picks, done) or share_holder_and_product(@batches.all, earliest, done)
    }

    other = @entitlement(id)
    is_same =
      one.holder == other.holder and one.rights.license.product == other.rights.license.product
    if not is_same and @has_remaining(picks, id) { return true }
  }

  false
}

fn Ledger.first_remaining(self, picks: Picks, first: BatchId, end: BatchId) -> BatchId? {
  claim if result is some(id) { first <= id < end and remains(@batches, picks, id) }
  claim every id in first..(result else end) { not remains(@batches, picks, id) }

  for id in first..end {
    if @has_remaining(picks, id) { return id }
  }

  none
}

// Whether a batch has live seats that aren't picked.
fn Ledger.has_remaining(self, picks: Picks, id: BatchId) -> Bool {
  @batches.live[id] > (picks.get(id) else 0)
}

fn Entry.batch_range(self, part: Int?) -> (BatchId, BatchId)? {
  number = part else return (@first_batch, @first_batch + @parts)
  if 1 <= number <= @parts { (@first_batch + number - 1, @first_batch + number) } else { none }
}

// Keeps what the next `pick` from these sources will want to know. The taker is named if seats run
// short, and knowing that they're uniform saves comparing thousands of parts for each one taken.
fn Ledger.note_taken(edit self, sources: [Source], taker: Text) {
  proved require @leaves_uniform(Picks(), sources)

  claim identical(self, Ledger { ..old self, entries: @entries })
  claim has_same_records(@entries, old @entries)

  for source in sources {
    invariant has_same_records(@entries, old @entries)
    invariant every _, entry in @entries {
      not entry.is_known_uniform or entry.is_left_uniform(@batches, Picks())
    }

    edit entry = @entries[source.from.record]
    if entry.taken_by.last() != taker { entry.taken_by.push(taker) }
    if source.from.part is none { entry.is_known_uniform = true }
  }
}
