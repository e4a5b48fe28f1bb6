// The terms that the ledger's claims are written in.
part of ledger

// A record makes at least one batch, and a purchase or a conversion makes just one.
spec fn Entry.has_batches(self, all: [Batch<Entitlement>]) -> Bool {
  0 <= @first_batch < @first_batch + @parts <= all.size
    and (@parts == 1 or @record.action is :change(_, _))
    and every id in @first_batch..@first_batch + @parts {
      all[id].details.name.record == @record.id
    }
}

// Returns the accepted record that has this id.
pub spec fn Ledger.accepted(self, id: Text) -> Record? {
  if @entries.get(id) is some(entry) { entry.record } else { none }
}

// Whether this is the ledger `before` with one more record, and no new batches but that record's.
pub spec fn Ledger.adds(self, before: Ledger, record: Record) -> Bool {
  identical(@vendors, before.vendors)
    and @day == before.day
    and before.accepted(record.id) is none
    and @accepted(record.id) == record
    and (every id: Text { id == record.id or @accepted(id) == before.accepted(id) })
    and @batches.extends(before.batches)
    and every id in before.batches.all.size..@batches.all.size {
      @batches.all[id].details.name.record == record.id
    }
}

// Whether a batch's seats may run a version on the ledger's day.
pub spec fn Ledger.may_run(self, id: BatchId, version: Version) -> Bool {
  batch = @batches.all.get(id) else return false
  rights = batch.details.rights
  if not @vendors.has(version) or version.product != rights.license.product { return false }
  released = @vendors.release_day(version)
  version == rights.license
    or (released <= @day
      and any period in rights.coverage.periods { period.first <= released <= period.last })
}

pub spec fn Ledger.is_highest(self, id: BatchId, version: Version) -> Bool {
  @may_run(id, version) and every other: Version {
    if @may_run(id, other) { other.rank <= version.rank }
  }
}

spec fn Ledger.may_be_next(self, record: Record) -> Bool {
  not @entries.has(record.id)
    and record.day <= @day
    and (@batches.all.last() is not some(latest) or latest.details.since <= record.day)
}

spec fn Ledger.may_buy(self, purchase: Purchase, day: Day) -> Bool {
  @vendors.find(purchase.version) is some(version)
    and @vendors.has(version)
    and @vendors.release_day(version) <= day
    and @batches.total_live + purchase.seats <= Int.max_value()
}

// Whether a name, such as "MA-1" or "MA-1 part 2", takes in a batch.
spec fn Ledger.goes_by(self, id: BatchId, name: BatchName) -> Bool {
  @entries.get(name.record) is some(entry)
    and entry.first_batch <= id < entry.first_batch + entry.parts
    and (name.part is not some(part) or id == entry.first_batch + part - 1)
}

spec fn Ledger.picked(self, picks: Picks, name: BatchName) -> Int {
  picks.entry_list().sum(pick => if @goes_by(pick.key, name) { pick.value } else { 0 })
}

spec fn asked(sources: [Source], name: BatchName) -> Int {
  sources.sum(source => if is_within(source.from, name) { source.seats } else { 0 })
}

spec fn is_within(inner: BatchName, outer: BatchName) -> Bool {
  inner.record == outer.record and (outer.part is none or inner.part == outer.part)
}

// Whether the picks have all the seats that were asked of each record and each part, and no more.
spec fn Ledger.are_named(self, picks: Picks, sources: [Source]) -> Bool {
  picks.values().sum() == sources.sum(source => source.seats)
    and every name: BatchName { @picked(picks, name) >= asked(sources, name) }
}

// How many of a batch's seats were asked for by their part.
spec fn Ledger.asked_by_part(self, sources: [Source], id: BatchId) -> Int {
  sources.sum(source => {
    if source.from.part is not none and @goes_by(id, source.from) { source.seats } else { 0 }
  })
}

// Whether no seat that's picked without naming its part could have been another holder's, or
// another product's: any that are left behind in the same record have the same of both.
spec fn Ledger.guesses_nothing(self, picks: Picks, sources: [Source]) -> Bool {
  every picked, one in @batches.all {
    every left, other in @batches.all {
      if one.details.name.record == other.details.name.record
          and seats_from(picks, picked) > @asked_by_part(sources, picked)
          and seats_from(picks, left) < @batches.live[left] {
        one.details.holder == other.details.holder
          and one.details.rights.license.product == other.details.rights.license.product
      }
    }
  }
}

spec fn has_same_records(now: Map<Text, Entry>, before: Map<Text, Entry>) -> Bool {
  every id: Text {
    if now.get(id) is some(entry) {
      before.get(id) is some(was)
        and entry.record == was.record
        and entry.first_batch == was.first_batch
        and entry.parts == was.parts
    } else {
      not before.has(id)
    }
  }
}
