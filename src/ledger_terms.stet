// The terms that the ledger's claims are written in.
part of ledger

// A record makes at least one batch, and a purchase or a conversion makes just one.
spec fn Entry.has_batches(self, all: [Batch<Entitlement>]) -> Bool {
  0 <= @first_batch < @first_batch + @parts <= all.size
    and (@parts == 1 or @record.action is :change(_, _))
    and every id in @first_batch..@first_batch + @parts {
      all[id].details.name.record == @record.id
    }
}

// Returns the accepted record that has this id.
pub spec fn Ledger.accepted(self, id: Text) -> Record? {
  if @entries.get(id) is some(entry) { entry.record } else { none }
}

// Whether this is the ledger `before` with one more record, and no new batches but that record's.
pub spec fn Ledger.adds(self, before: Ledger, record: Record) -> Bool {
  identical(@vendors, before.vendors)
    and @day == before.day
    and before.accepted(record.id) is none
    and @accepted(record.id) == record
    and (every id: Text { id == record.id or @accepted(id) == before.accepted(id) })
    and @batches.extends(before.batches)
    and every id in before.batches.all.size..@batches.all.size {
      @batches.all[id].details.name.record == record.id
    }
}

// Whether a batch's seats may run a version on the ledger's day.
pub spec fn Ledger.may_run(self, id: BatchId, version: Version) -> Bool {
  batch = @batches.all.get(id) else return false
  rights = batch.details.rights
  if not @vendors.has(version) or version.product != rights.license.product { return false }
  released = @vendors.release_day(version)
  version == rights.license
    or (released <= @day
      and any period in rights.coverage.periods { period.first <= released <= period.last })
}

pub spec fn Ledger.is_highest(self, id: BatchId, version: Version) -> Bool {
  @may_run(id, version) and every other: Version {
    if @may_run(id, other) { other.rank <= version.rank }
  }
}

spec fn Ledger.may_be_next(self, record: Record) -> Bool {
  not @entries.has(record.id)
    and record.day <= @day
    and (@batches.all.last() is not some(latest) or latest.details.since <= record.day)
}

spec fn Ledger.may_buy(self, purchase: Purchase, day: Day) -> Bool {
  @vendors.find(purchase.version) is some(version)
    and @vendors.has(version)
    and @vendors.release_day(version) <= day
    and @batches.total_live + purchase.seats <= Int.max_value()
}

// Whether a name, such as "MA-1" or "MA-1 part 2", takes in a batch.
spec fn Ledger.goes_by(self, id: BatchId, name: BatchName) -> Bool {
  @entries.get(name.record) is some(entry)
    and entry.first_batch <= id < entry.first_batch + entry.parts
    and (name.part is not some(part) or id == entry.first_batch + part - 1)
}

spec fn Ledger.picked(self, picks: Picks, name: BatchName) -> Int {
  picks.entry_list().sum(pick => if @goes_by(pick.key, name) { pick.value } else { 0 })
}

spec fn asked(sources: [Source], name: BatchName) -> Int {
  sources.sum(source => if is_within(source.from, name) { source.seats } else { 0 })
}

spec fn is_within(inner: BatchName, outer: BatchName) -> Bool {
  inner.record == outer.record and (outer.part is none or inner.part == outer.part)
}

// Whether the picks have all the seats that were asked of each record and each part, and no more.
spec fn Ledger.are_named(self, picks: Picks, sources: [Source]) -> Bool {
  picks.values().sum() == sources.sum(source => source.seats)
    and every name: BatchName { @picked(picks, name) >= asked(sources, name) }
}

// How many of a batch's seats were asked for by their part.
spec fn Ledger.asked_by_part(self, sources: [Source], id: BatchId) -> Int {
  sources.sum(source => {
    if source.from.part is not none and @goes_by(id, source.from) { source.seats } else { 0 }
  })
}

spec fn remains(batches: Batches<Entitlement>, picks: Picks, id: BatchId) -> Bool {
  batches.live.get(id) is some(live) and live > seats_from(picks, id)
}

// Whether two batches have the same holder and product.
spec fn are_alike(all: [Batch<Entitlement>], one: BatchId, other: BatchId) -> Bool {
  all.get(one) is some(a)
    and all.get(other) is some(b)
    and a.details.holder == b.details.holder
    and a.details.rights.license.product == b.details.rights.license.product
}

// Whether the seats of `first..end` that are live and not picked have one holder and one product.
spec fn are_all_alike(batches: Batches<Entitlement>, picks: Picks, first: Int, end: Int) -> Bool {
  every one in first..end {
    every other in first..end {
      if remains(batches, picks, one) and remains(batches, picks, other) {
        are_alike(batches.all, one, other)
      }
    }
  }
}

spec fn Entry.is_left_alike(self, batches: Batches<Entitlement>, picks: Picks) -> Bool {
  opaque

  are_all_alike(batches, picks, @first_batch, @first_batch + @parts)
}

// Whether each record that's named without a part is left with just alike seats.
spec fn Ledger.leaves_alike(self, picks: Picks, sources: [Source]) -> Bool {
  every source in sources {
    @entries.get(source.from.record) is some(entry)
      and (source.from.part is not none or entry.is_left_alike(@batches, picks))
  }
}

// Whether no seat that's picked without naming its part could have been another holder's, or
// another product's: any that are left behind in the same record have the same of both.
spec fn Ledger.guesses_nothing(self, picks: Picks, sources: [Source]) -> Bool {
  opaque

  every picked, one in @batches.all {
    every left, other in @batches.all {
      if one.details.name.record == other.details.name.record
          and seats_from(picks, picked) > @asked_by_part(sources, picked)
          and remains(@batches, picks, left) {
        are_alike(@batches.all, picked, left)
      }
    }
  }
}

// Whether `picks` is `before`, with up to `most` more seats of each batch in `first..end`.
spec fn is_topped_up(picks: Picks, before: Picks, first: Int, end: Int, most: Int) -> Bool {
  every id: BatchId {
    0 <= seats_from(picks, id) - seats_from(before, id) <= if first <= id < end { most } else { 0 }
  }
}

// A source brings no guess if its seats were alike, or if it leaves none behind.
proof fn one_more_source(
  ledger: Ledger,
  picks: Picks,
  before: Picks,
  sources: [Source],
  done: Int,
  first: BatchId,
  end: BatchId,
) {
  require 0 <= done < sources.size
  require ledger.guesses_nothing(before, sources[..done])
  require ledger.leaves_alike(before, sources[..done])
  require ledger.entries.get(sources[done].from.record) is some(entry)
    and if sources[done].from.part is some(part) {
      1 <= part <= entry.parts and first == entry.first_batch + part - 1 and end == first + 1
    } else {
      first == entry.first_batch and end == first + entry.parts
    }

  require is_topped_up(picks, before, first, end, sources[done].seats)
  require are_all_alike(ledger.batches, before, first, end)
    or every id in first..end { not remains(ledger.batches, picks, id) }
  require are_live(picks, ledger.batches.live)

  claim ledger.guesses_nothing(picks, sources[..done + 1])
  claim ledger.leaves_alike(picks, sources[..done + 1])

  source = sources[done]
  prove every id: BatchId {
    if remains(ledger.batches, picks, id) { remains(ledger.batches, before, id) }
  }

  prove every id: BatchId {
    ledger.asked_by_part(sources[..done + 1], id)
      == ledger.asked_by_part(sources[..done], id)
        + if source.from.part is not none and id == first { source.seats } else { 0 }
  }

  prove every id, batch in ledger.batches.all {
    if source.from.part is none {
      (batch.details.name.record == source.from.record) == (first <= id < end)
    }
  }
}

// Taking seats away can't make those that are left differ.
proof fn fewer_stay_alike(now: Batches<Entitlement>, before: Batches<Entitlement>, picks: Picks) {
  require now.extends(before) and now.has_given_up(before, picks)

  claim every entry: Entry {
    if entry.first_batch + entry.parts <= before.all.size and entry.is_left_alike(before, Picks()) {
      entry.is_left_alike(now, Picks())
    }
  }
}

proof fn still_alike(now: Ledger, before: Ledger, record: Record, picks: Picks, sources: [Source]) {
  require now.adds(before, record) and now.batches.has_given_up(before.batches, picks)
  require before.leaves_alike(picks, sources)
  require every id, was in before.entries { now.entries.get(id) == was }

  claim now.leaves_alike(Picks(), sources)

  prove every id in 0..before.batches.all.size {
    remains(now.batches, Picks(), id) == remains(before.batches, picks, id)
  }
}

spec fn has_same_records(now: Map<Text, Entry>, before: Map<Text, Entry>) -> Bool {
  every id: Text {
    if now.get(id) is some(entry) {
      before.get(id) is some(was)
        and entry.record == was.record
        and entry.first_batch == was.first_batch
        and entry.parts == was.parts
    } else {
      not before.has(id)
    }
  }
}
