// Says what it is to take just the seats that a record names, with no guess, and has the lemmas by
// which ledger_picking.stet is proved to do so.
part of ledger

// Whether the live seats are those of `before`, but for just what a record buys or names.
spec fn Ledger.took_as_named(self, before: Ledger, record: Record) -> Bool {
  match record.action {
    :purchase(purchase) => @batches.live == before.batches.live + [purchase.seats]
    :convert(sources, _) | :change(sources, _) => any picks: Picks {
      before.are_named(picks, sources)
        and before.guesses_nothing(picks, sources)
        and @batches.has_given_up(before.batches, picks)
    }
  }
}

// Whether a name, such as "MA-1" or "MA-1 part 2", takes in a batch.
spec fn Ledger.goes_by(self, id: BatchId, name: BatchName) -> Bool {
  @entries.get(name.record) is some(entry)
    and entry.first_batch <= id < entry.first_batch + entry.parts
    and (name.part is not some(part) or id == entry.first_batch + part - 1)
}

// Whether these are just the batches that a name takes in.
spec fn Ledger.are_parts_of(self, parts: Parts, name: BatchName) -> Bool {
  entry = @entries.get(name.record) else return false
  if name.part is some(part) {
    1 <= part <= entry.parts
      and parts.first == entry.first_batch + part - 1
      and parts.end == parts.first + 1
  } else {
    parts.first == entry.first_batch and parts.end == parts.first + entry.parts
  }
}

spec fn Ledger.picked(self, picks: Picks, name: BatchName) -> Int {
  picks.entry_list().sum(pick => if @goes_by(pick.key, name) { pick.value } else { 0 })
}

spec fn asked(sources: [Source], name: BatchName) -> Int {
  sources.sum(source => if is_within(source.from, name) { source.seats } else { 0 })
}

spec fn is_within(inner: BatchName, outer: BatchName) -> Bool {
  inner.record == outer.record and (outer.part is none or inner.part == outer.part)
}

// Whether the picks have all the seats that were asked of each record and each part, and no more.
spec fn Ledger.are_named(self, picks: Picks, sources: [Source]) -> Bool {
  picks.values().sum() == sources.sum(source => source.seats)
    and every name: BatchName { @picked(picks, name) >= asked(sources, name) }
}

// Whether `picks` has `count` more seats than `before`, which all go by the name `from`.
spec fn Ledger.has_more_of(self, picks: Picks, before: Picks, from: BatchName, count: Int) -> Bool {
  picks.values().sum() == before.values().sum() + count and every name: BatchName {
    @picked(picks, name) >= @picked(before, name) + if is_within(from, name) { count } else { 0 }
  }
}

// How many of a batch's seats were asked for by their part.
spec fn Ledger.asked_by_part(self, sources: [Source], id: BatchId) -> Int {
  sources.sum(source => {
    if source.from.part is not none and @goes_by(id, source.from) { source.seats } else { 0 }
  })
}

spec fn remains(batches: Batches<Entitlement>, picks: Picks, id: BatchId) -> Bool {
  batches.live.get(id) is some(live) and live > seats_from(picks, id)
}

// Whether two batches have the same holder and product.
spec fn share_holder_and_product(all: [Batch<Entitlement>], one: BatchId, other: BatchId) -> Bool {
  all.get(one) is some(a)
    and all.get(other) is some(b)
    and a.details.holder == b.details.holder
    and a.details.rights.license.product == b.details.rights.license.product
}

// Whether the seats of `first..end` that are live and not picked have one holder and one product.
spec fn are_uniform(batches: Batches<Entitlement>, picks: Picks, first: Int, end: Int) -> Bool {
  every one in first..end {
    every other in first..end {
      if remains(batches, picks, one) and remains(batches, picks, other) {
        share_holder_and_product(batches.all, one, other)
      }
    }
  }
}

// Whether they're only marked as uniform if they are.
spec fn Parts.is_true_to(self, batches: Batches<Entitlement>) -> Bool {
  not @is_known_uniform or are_uniform(batches, Picks(), @first, @end)
}

// Whether the seats that go by a record's id, and are live and not picked, are uniform.
spec fn is_left_uniform(batches: Batches<Entitlement>, picks: Picks, record: Text) -> Bool {
  opaque

  every one, a in batches.all {
    every other, b in batches.all {
      if a.details.name.record == record
          and b.details.name.record == record
          and remains(batches, picks, one)
          and remains(batches, picks, other) {
        share_holder_and_product(batches.all, one, other)
      }
    }
  }
}

// Whether each record that's named without a part is left with uniform seats.
spec fn Ledger.leaves_uniform(self, picks: Picks, sources: [Source]) -> Bool {
  every source in sources {
    @entries.has(source.from.record)
      and (source.from.part is not none or is_left_uniform(@batches, picks, source.from.record))
  }
}

// Whether no seat that's picked without naming its part could have been another holder's, or
// another product's: any that are left behind in the same record have the same of both.
spec fn Ledger.guesses_nothing(self, picks: Picks, sources: [Source]) -> Bool {
  opaque

  every picked, one in @batches.all {
    every left, other in @batches.all {
      if one.details.name.record == other.details.name.record
          and seats_from(picks, picked) > @asked_by_part(sources, picked)
          and remains(@batches, picks, left) {
        share_holder_and_product(@batches.all, picked, left)
      }
    }
  }
}

// Whether `picks` is `before`, with up to `most` more seats of each batch in `first..end`.
spec fn is_topped_up(picks: Picks, before: Picks, first: Int, end: Int, most: Int) -> Bool {
  every id: BatchId {
    0 <= seats_from(picks, id) - seats_from(before, id) <= if first <= id < end { most } else { 0 }
  }
}

// A source brings no guess if its seats were uniform, or if it leaves none behind.
proof fn one_more_source(
  ledger: Ledger,
  picks: Picks,
  before: Picks,
  sources: [Source],
  done: Int,
  parts: Parts,
) {
  require 0 <= done < sources.size
  require ledger.guesses_nothing(before, sources[..done])
  require ledger.leaves_uniform(before, sources[..done])
  require ledger.are_parts_of(parts, sources[done].from)
  require is_topped_up(picks, before, parts.first, parts.end, sources[done].seats)
  require are_uniform(ledger.batches, before, parts.first, parts.end)
    or every id in parts.first..parts.end { not remains(ledger.batches, picks, id) }
  require are_live(picks, ledger.batches.live)

  claim ledger.guesses_nothing(picks, sources[..done + 1])
  claim ledger.leaves_uniform(picks, sources[..done + 1])

  source = sources[done]
  prove every id: BatchId {
    if remains(ledger.batches, picks, id) { remains(ledger.batches, before, id) }
  }

  prove every id: BatchId {
    ledger.asked_by_part(sources[..done + 1], id)
      == ledger.asked_by_part(sources[..done], id)
        + if source.from.part is not none and id == parts.first { source.seats } else { 0 }
  }

  prove every id, batch in ledger.batches.all {
    if source.from.part is none {
      (batch.details.name.record == source.from.record) == (parts.first <= id < parts.end)
    }
  }
}

// Taking seats away can't make those that are left differ.
proof fn fewer_stay_uniform(now: Batches<Entitlement>, before: Batches<Entitlement>, taker: Text) {
  require now.extends(before) and every id, had in before.live { now.live[id] <= had }
  require every id in before.all.size..now.all.size { now.all[id].details.name.record == taker }

  claim every record: Text {
    if record != taker and is_left_uniform(before, Picks(), record) {
      is_left_uniform(now, Picks(), record)
    }
  }
}

proof fn still_uniform(
  now: Ledger,
  before: Ledger,
  record: Record,
  picks: Picks,
  sources: [Source],
) {
  require now.adds(before, record) and now.batches.has_given_up(before.batches, picks)
  require before.leaves_uniform(picks, sources)

  claim now.leaves_uniform(Picks(), sources)

  prove every id in 0..before.batches.all.size {
    remains(now.batches, Picks(), id) == remains(before.batches, picks, id)
  }
}

spec fn has_same_records(now: Map<Text, Entry>, before: Map<Text, Entry>) -> Bool {
  every id: Text {
    if now.get(id) is some(entry) {
      before.get(id) is some(was)
        and entry.record == was.record
        and entry.first_batch == was.first_batch
        and entry.parts == was.parts
    } else {
      not before.has(id)
    }
  }
}
