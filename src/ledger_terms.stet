// The terms that the ledger's claims are written in. Those on choosing seats are with their proofs,
// in ledger_picking_proofs.stet.
part of ledger

// A record makes at least one batch, and a purchase or a conversion makes just one.
spec fn Entry.has_batches(self, all: [Batch<Entitlement>]) -> Bool {
  0 <= @first_batch < @first_batch + @parts <= all.size
    and (@parts == 1 or @record.action is :change(_, _))
    and every id in @first_batch..@first_batch + @parts {
      all[id].details.name.record == @record.id
    }
}

// Returns the accepted record that has this id.
pub spec fn Ledger.accepted(self, id: Text) -> Record? {
  if @entries.get(id) is some(entry) { entry.record } else { none }
}

// Whether this is the ledger `before` with one more record, and no new batches but that record's.
pub spec fn Ledger.adds(self, before: Ledger, record: Record) -> Bool {
  identical(@vendors, before.vendors)
    and @day == before.day
    and before.accepted(record.id) is none
    and @accepted(record.id) == record
    and (every id: Text { id == record.id or @accepted(id) == before.accepted(id) })
    and @batches.extends(before.batches)
    and every id in before.batches.all.size..@batches.all.size {
      @batches.all[id].details.name.record == record.id
    }
}

// Whether a batch's seats may run a version on the ledger's day.
pub spec fn Ledger.may_run(self, id: BatchId, version: Version) -> Bool {
  batch = @batches.all.get(id) else return false
  rights = batch.details.rights
  if not @vendors.has(version) or version.product != rights.license.product { return false }
  released = @vendors.release_day(version)
  version == rights.license
    or (released <= @day
      and any period in rights.coverage.periods { period.first <= released <= period.last })
}

pub spec fn Ledger.is_highest(self, id: BatchId, version: Version) -> Bool {
  @may_run(id, version) and every other: Version {
    if @may_run(id, other) { other.rank <= version.rank }
  }
}

spec fn Ledger.may_be_next(self, record: Record) -> Bool {
  not @entries.has(record.id)
    and record.day <= @day
    and (@batches.all.last() is not some(latest) or latest.details.since <= record.day)
}

spec fn Ledger.may_buy(self, purchase: Purchase, day: Day) -> Bool {
  @vendors.find(purchase.version) is some(version)
    and @vendors.has(version)
    and @vendors.release_day(version) <= day
    and @batches.total_live + purchase.seats <= Int.max_value()
}
