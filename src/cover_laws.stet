// Two things that are proved of the days on which any ledger's seats are covered.
import ./batches { BatchId }
import ./ledger { Ledger }
import ./payments

// Whether a batch's seats went through a contract or a reinstatement that paid for `day`, and since
// then through no lapse on or before that day. Any conversion since then kept maintenance, is dated
// by that day, and took only seats that it was paid for. This reads only the records, and none of
// the coverage that the ledger worked out.
pub spec fn is_covered_on_paper(ledger: Ledger, id: BatchId, day: Int) -> Bool {
  decreases max(id, 0)

  batch = ledger.batches.all.get(id) else return false
  record = ledger.accepted(batch.details.name.record) else return false
  if record.action is :convert(_, conversion) {
    return conversion.keeps_maintenance
      and record.day <= day
      and batch.taken.size > 0
      and every source, _ in batch.taken {
        0 <= source < id and is_covered_on_paper(ledger, source, day)
      }
  }

  :change(_, change) = record.action else return false
  if change is :maintenance(:lapse) and record.day <= day { return false }
  payments.could_have_paid(record, day, ledger.vendors.terms(batch.details.rights.license))
    or any source, _ in batch.taken {
      0 <= source < id and is_covered_on_paper(ledger, source, day)
    }
}

// No seat is covered on a day that nobody paid for.
pub proof fn covered_days_were_paid_for(ledger: Ledger, id: BatchId, day: Int) {
  require 0 <= id < ledger.batches.all.size
  require ledger.batches.all[id].details.rights.coverage.covers(day)

  claim is_covered_on_paper(ledger, id, day)
  decreases id

  prove every source, _ in ledger.batches.all[id].taken {
    if ledger.batches.all[source].details.rights.coverage.covers(day) {
      is_covered_on_paper(ledger, source, day)
    }
  } by {
    covered_days_were_paid_for(ledger, source, day)
  }
}

// Returns the day of the purchase or the conversion that gave a batch its license.
pub spec fn licensed_on(ledger: Ledger, id: BatchId) -> Int {
  decreases max(id, 0)

  batch = ledger.batches.all.get(id) else return 0
  if batch.origin is :split and batch.taken.size > 0 and 0 <= batch.taken.key_at(0) < id {
    licensed_on(ledger, batch.taken.key_at(0))
  } else {
    batch.details.since
  }
}

// Whatever is kept or reinstated, maintenance grants nothing that came out before the license.
pub proof fn cover_begins_with_the_license(ledger: Ledger, id: BatchId, day: Int) {
  require 0 <= id < ledger.batches.all.size

  claim licensed_on(ledger, id) <= ledger.batches.all[id].details.since
  claim if ledger.batches.all[id].details.rights.coverage.covers(day) {
    licensed_on(ledger, id) <= day
  }

  decreases id

  batch = ledger.batches.all[id]
  if batch.origin is :split {
    source = batch.taken.key_at(0)
    cover_begins_with_the_license(ledger, source, day)
    if ledger.batches.all[source].details.rights.coverage.periods.first() is some(period) {
      cover_begins_with_the_license(ledger, source, period.last)
    }
  }
}
