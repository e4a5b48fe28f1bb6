// Finds the documents that prove a batch's rights.
import ./batches { BatchId }
import ./catalog { Version }
import ./conversions
import ./ledger { Ledger }
import ./payments

// A permitted version, and the batches whose records gave the right to it, in the order they were
// made. That's one purchase or conversion for the licensed version. For any other, it's the
// contracts and reinstatements that paid for its release day, of which a pool may have several.
pub data Grant { version: Version, by: List<BatchId> }

// Returns the ids of a grant's records, each once, in replay order.
pub fn Grant.records(self, ledger: Ledger) -> List<Text> {
  var ids = @by.map(id => ledger.entitlement(id).name.record)
  ids.dedup()  // A record's parts are made one after another.
  ids
}

// `lineage` has every batch that the seats came through, from the purchases to the batch itself.
pub data Evidence { grants: List<Grant>, lineage: List<BatchId> }

pub fn of(ledger: Ledger, id: BatchId) -> Evidence {
  claim ledger.batches.is_proved_by(id, result.lineage)
  claim every cited in result.lineage { ledger.batches.comes_from(id, cited) }

  // Each version that the seats may run is credited to records of the lineage that gave it.
  claim every version: Version {
    ledger.may_run(id, version) == any grant in result.grants { grant.version == version }
  }

  claim every grant in result.grants {
    grant.by.size > 0
      and every by in grant.by { result.lineage.has(by) and gives(ledger, by, grant.version) }
  }

  // Each is about the same product, unless the seats kept maintenance through a conversion.
  claim every grant in result.grants {
    every by in grant.by {
      is_of_product(ledger, by, grant.version)
        or any cited in result.lineage { kept_maintenance_for(ledger, cited, grant.version) }
    }
  }

  // For a version gained by maintenance, they paid for its day on every seat, and each on some.
  claim every grant in result.grants {
    grant.version == ledger.entitlement(id).rights.license or credits_who_paid(ledger, id, grant)
  }

  lineage = ledger.batches.lineage([id])
  proof batches.complete_lineage_reaches_purchases(ledger.batches, lineage, id)
  grants = ledger.versions(id).map(version => grant_of(ledger, id, version))
  Evidence { grants, lineage }
}

fn grant_of(ledger: Ledger, id: BatchId, version: Version) -> Grant {
  claim result.version == version
  claim if ledger.may_run(id, version) {
    result.by.size > 0 and every by in result.by { is_traced(ledger, id, by, version) }
  }

  claim if ledger.may_run(id, version) {
    version == ledger.entitlement(id).rights.license or credits_who_paid(ledger, id, result)
  }

  if version == ledger.entitlement(id).rights.license {
    return Grant { version, by: [licensor(ledger, id)] }
  }

  released = ledger.vendors.release(version).day
  by = payments.payers(ledger, id, released)
  prove every payer in by {
    if ledger.may_run(id, version) { is_traced(ledger, id, payer, version) }
  } by {
    payer_is_traced(ledger, id, payer, version)
  }

  Grant { version, by }
}

// Returns the purchase or the conversion that gave a batch its license.
fn licensor(ledger: Ledger, id: BatchId) -> BatchId {
  claim is_traced(ledger, id, result, ledger.entitlement(id).rights.license)

  var earliest = id
  while ledger.batches.all[earliest].origin is :split {
    invariant ledger.batches.comes_from(id, earliest)
    invariant ledger.entitlement(earliest).rights.license == ledger.entitlement(id).rights.license

    earliest = ledger.batches.all[earliest].taken.key_at(0)
  }

  earliest
}

spec fn credits_who_paid(ledger: Ledger, id: BatchId, grant: Grant) -> Bool {
  if not ledger.vendors.has(grant.version) { return false }
  day = ledger.vendors.release_day(grant.version)
  payments.paid_for_all(ledger, id, day, grant.by) and every by in grant.by {
    payments.paid(ledger, by, day) and payments.paid_for_some(ledger, id, day, by)
  }
}

// Whether `by` is on the way back from a batch, and could have given it this version.
spec fn is_traced(ledger: Ledger, id: BatchId, by: BatchId, version: Version) -> Bool {
  ledger.batches.comes_from(id, by)
    and gives(ledger, by, version)
    and (is_of_product(ledger, by, version) or any step in 0..ledger.batches.all.size {
      ledger.batches.comes_from(id, step) and kept_maintenance_for(ledger, step, version)
    })
}

proof fn payer_is_traced(ledger: Ledger, id: BatchId, payer: BatchId, version: Version) {
  require ledger.vendors.has(version) and is_of_product(ledger, id, version)
  require payments.paid_for_some(ledger, id, ledger.vendors.release_day(version), payer)

  claim is_traced(ledger, id, payer, version)
  decreases id

  day = ledger.vendors.release_day(version)
  payments.payer_paid(ledger, id, day, payer)
  prove ledger.batches.comes_from(id, id)
  prove ledger.batches.all[id].origin is :split or kept_maintenance_for(ledger, id, version)
  prove every source, _ in ledger.batches.all[id].taken {
    every step: BatchId {
      if ledger.batches.comes_from(source, step) { ledger.batches.comes_from(id, step) }
    }
  }

  prove every source, _ in ledger.batches.all[id].taken {
    if ledger.batches.all[id].origin is :split
        and payments.paid_for_some(ledger, source, day, payer) {
      is_traced(ledger, source, payer, version)
    }
  } by {
    payer_is_traced(ledger, source, payer, version)
  }
}

// Whether a batch's record licensed this version, or paid for maintenance on the day it came out.
pub spec fn gives(ledger: Ledger, id: BatchId, version: Version) -> Bool {
  batch = ledger.batches.all.get(id) else return false
  record = ledger.accepted(batch.details.name.record) else return false
  match record.action {
    :purchase(purchase) => ledger.vendors.is_named(version, purchase.version)
    :convert(_, conversion) => ledger.vendors.is_named(version, conversion.version)
    :change(_, _) => ledger.vendors.has(version)
      and payments.could_have_paid(
        record,
        ledger.vendors.release_day(version),
        ledger.vendors.terms(batch.details.rights.license),
      )
  }
}

spec fn is_of_product(ledger: Ledger, id: BatchId, version: Version) -> Bool {
  ledger.batches.all.get(id) is some(batch)
    and batch.details.rights.license.product == version.product
}

// Whether a batch was made by a conversion that kept maintenance for the day a version came out.
spec fn kept_maintenance_for(ledger: Ledger, id: BatchId, version: Version) -> Bool {
  ledger.batches.all.get(id) is some(batch)
    and batch.origin is :conversion(_)
    and ledger.vendors.has(version)
    and batch.details.rights.coverage.covers(ledger.vendors.release_day(version))
}

// Returns the version by which a source's seats qualified for the conversion that made batch `id`.
pub fn base_version(ledger: Ledger, id: BatchId, source: BatchId) -> Version {
  require ledger.batches.all[id].origin is :conversion(_)
    and ledger.batches.all[id].taken.has(source)

  batch = ledger.batches.all[id]
  rights = ledger.entitlement(source).rights
  offers = conversions.offers(rights, ledger.vendors.releases(rights.license), batch.details.since)
  used = offers.first_where(offer => {
    offer.to == batch.details.rights.license and batch.origin == :conversion(offer.ratio)
  }) else panic("a conversion is only accepted along an open path")

  Version { product: rights.license.product, rank: used.from_rank }
}
