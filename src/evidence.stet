// Finds the documents that prove a batch's rights.
import ./batches { BatchId }
import ./catalog { Reinstatement, Version }
import ./conversions
import ./ledger { Ledger }
import ./maintenance
import ./records { Record }

// A permitted version, and the batch whose record gave the right to it: a purchase or a conversion
// for the licensed version, and a contract or a reinstatement for any other.
pub data Grant { version: Version, by: BatchId }

// `lineage` has every batch that the seats came through, from the purchases to the batch itself.
pub data Evidence { grants: List<Grant>, lineage: List<BatchId> }

pub fn of(ledger: Ledger, id: BatchId) -> Evidence {
  claim ledger.batches.is_proved_by(id, result.lineage)
  claim every cited in result.lineage { ledger.batches.comes_from(id, cited) }

  // Each version that the seats may run is credited to a record of the lineage that gave it.
  claim every version: Version {
    ledger.may_run(id, version) == any grant in result.grants { grant.version == version }
  }

  claim every grant in result.grants {
    result.lineage.has(grant.by) and gives(ledger, grant.by, grant.version)
  }

  // That record is about the same product, unless the seats kept maintenance through a conversion.
  claim every grant in result.grants {
    is_of_product(ledger, grant.by, grant.version)
      or any cited in result.lineage { kept_maintenance_for(ledger, cited, grant.version) }
  }

  lineage = ledger.batches.lineage([id])
  proof batches.complete_lineage_reaches_purchases(ledger.batches, lineage, id)
  grants = ledger.versions(id).map(version => Grant { version, by: grantor(ledger, id, version) })
  Evidence { grants, lineage }
}

// Whether a batch's record licensed this version, or paid for maintenance on the day it came out.
pub spec fn gives(ledger: Ledger, id: BatchId, version: Version) -> Bool {
  batch = ledger.batches.all.get(id) else return false
  record = ledger.accepted(batch.details.name.record) else return false
  match record.action {
    :purchase(purchase) => ledger.vendors.is_named(version, purchase.version)
    :convert(_, conversion) => ledger.vendors.is_named(version, conversion.version)
    :change(_, _) => ledger.vendors.has(version)
      and pays_for(
        record,
        ledger.vendors.release_day(version),
        ledger.vendors.terms(batch.details.rights.license),
      )
  }
}

spec fn is_of_product(ledger: Ledger, id: BatchId, version: Version) -> Bool {
  ledger.batches.all.get(id) is some(batch)
    and batch.details.rights.license.product == version.product
}

// Whether a batch was made by a conversion that kept maintenance for the day a version came out.
spec fn kept_maintenance_for(ledger: Ledger, id: BatchId, version: Version) -> Bool {
  ledger.batches.all.get(id) is some(batch)
    and batch.origin is :conversion(_)
    and ledger.vendors.has(version)
    and batch.details.rights.coverage.covers(ledger.vendors.release_day(version))
}

// Goes back for as long as the seats already had the right. A license stops at a conversion, but
// maintenance that one kept was paid for on each of its sources, so the first will do.
fn grantor(ledger: Ledger, id: BatchId, version: Version) -> BatchId {
  claim if ledger.may_run(id, version) { gives(ledger, result, version) }
  claim ledger.batches.comes_from(id, result)
  claim if ledger.may_run(id, version) {
    is_of_product(ledger, result, version) or any step in 0..ledger.batches.all.size {
      ledger.batches.comes_from(id, step) and kept_maintenance_for(ledger, step, version)
    }
  }

  released = ledger.vendors.release(version).day
  is_licensed = version == ledger.entitlement(id).rights.license
  var earliest = id
  while ledger.batches.all[earliest].origin is not :purchase {
    invariant if ledger.may_run(id, version) {
      rights = ledger.batches.all[earliest].details.rights
      if is_licensed { rights.license == version } else { rights.coverage.covers(released) }
    }

    invariant if ledger.may_run(id, version) {
      is_of_product(ledger, earliest, version) or any step in 0..ledger.batches.all.size {
        ledger.batches.comes_from(id, step) and kept_maintenance_for(ledger, step, version)
      }
    }

    invariant ledger.batches.comes_from(id, earliest)

    source = ledger.batches.all[earliest].taken.key_at(0)
    had_right = if is_licensed {
      ledger.batches.all[earliest].origin is :split
    } else {
      ledger.entitlement(source).rights.coverage.covers(released)
    }

    if not had_right { break }
    earliest = source
  }

  earliest
}

// Returns the version by which a source's seats qualified for the conversion that made batch `id`.
pub fn base_version(ledger: Ledger, id: BatchId, source: BatchId) -> Version {
  require ledger.batches.all[id].origin is :conversion(_)
    and ledger.batches.all[id].taken.has(source)

  batch = ledger.batches.all[id]
  rights = ledger.entitlement(source).rights
  offers = conversions.offers(rights, ledger.vendors.releases(rights.license), batch.details.since)
  used = offers.first_where(offer => {
    offer.to == batch.details.rights.license and batch.origin == :conversion(offer.ratio)
  }) else panic("a conversion is only accepted along an open path")

  Version { product: rights.license.product, rank: used.from_rank }
}

// Whether a batch's seats went through a contract or a reinstatement that paid for `day`, and since
// then through no lapse on or before that day. Any conversion since then kept maintenance, is dated
// by that day, and took only seats that it was paid for. This reads only the records, and none of
// the coverage that the ledger worked out.
pub spec fn is_paid_for(ledger: Ledger, id: BatchId, day: Int) -> Bool {
  decreases max(id, 0)

  batch = ledger.batches.all.get(id) else return false
  record = ledger.accepted(batch.details.name.record) else return false
  if record.action is :convert(_, conversion) {
    return conversion.keeps_maintenance
      and record.day <= day
      and batch.taken.size > 0
      and every source, _ in batch.taken { 0 <= source < id and is_paid_for(ledger, source, day) }
  }

  :change(_, change) = record.action else return false
  if change is :maintenance(:lapse) and record.day <= day { return false }
  pays_for(record, day, ledger.vendors.terms(batch.details.rights.license))
    or any source, _ in batch.taken { 0 <= source < id and is_paid_for(ledger, source, day) }
}

// Whether a record is a contract that ran on `day`, or a reinstatement that could reach it.
pub spec fn pays_for(record: Record, day: Int, terms: Reinstatement) -> Bool {
  match record.action {
    :change(_, :maintenance(:contract(until))) => record.day <= day <= until
    :change(_, :maintenance(:reinstate(until))) =>
      day <= until and maintenance.reaches_back(terms, record.day, day)
    else => false
  }
}

// No seat is covered on a day that nobody paid for.
pub proof fn covered_days_were_paid_for(ledger: Ledger, id: BatchId, day: Int) {
  require 0 <= id < ledger.batches.all.size
  require ledger.batches.all[id].details.rights.coverage.covers(day)

  claim is_paid_for(ledger, id, day)
  decreases id

  prove every source, _ in ledger.batches.all[id].taken {
    if ledger.batches.all[source].details.rights.coverage.covers(day) {
      is_paid_for(ledger, source, day)
    }
  } by {
    covered_days_were_paid_for(ledger, source, day)
  }
}

// Returns the day of the purchase or the conversion that gave a batch its license.
pub spec fn licensed_on(ledger: Ledger, id: BatchId) -> Int {
  decreases max(id, 0)

  batch = ledger.batches.all.get(id) else return 0
  if batch.origin is :split and batch.taken.size > 0 and 0 <= batch.taken.key_at(0) < id {
    licensed_on(ledger, batch.taken.key_at(0))
  } else {
    batch.details.since
  }
}

// Whatever is kept or reinstated, maintenance grants nothing that came out before the license.
pub proof fn cover_begins_with_the_license(ledger: Ledger, id: BatchId, day: Int) {
  require 0 <= id < ledger.batches.all.size

  claim licensed_on(ledger, id) <= ledger.batches.all[id].details.since
  claim if ledger.batches.all[id].details.rights.coverage.covers(day) {
    licensed_on(ledger, id) <= day
  }

  decreases id

  batch = ledger.batches.all[id]
  if batch.origin is :split {
    source = batch.taken.key_at(0)
    cover_begins_with_the_license(ledger, source, day)
    if ledger.batches.all[source].details.rights.coverage.periods.first() is some(period) {
      cover_begins_with_the_license(ledger, source, period.last)
    }
  }
}
