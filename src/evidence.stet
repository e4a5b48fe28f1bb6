// Finds the documents that prove a batch's rights.
import ./batches { BatchId }
import ./catalog { Version }
import ./conversions
import ./ledger { Ledger }

// A permitted version, and the batch whose record gave the right to it: a purchase or a conversion
// for the licensed version, and a contract or a reinstatement for any other.
pub data Grant { version: Version, by: BatchId }

// `lineage` has every batch that the seats came through, from the purchases to the batch itself.
pub data Evidence { grants: List<Grant>, lineage: List<BatchId> }

pub fn of(ledger: Ledger, id: BatchId) -> Evidence {
  claim ledger.batches.is_proved_by(id, result.lineage)

  lineage = ledger.batches.lineage([id])
  proof batches.complete_lineage_reaches_purchases(ledger.batches, lineage, id)
  grants = ledger.versions(id).map(version => Grant { version, by: grantor(ledger, id, version) })
  Evidence { grants, lineage }
}

// Goes back through the batch's splits for as long as the seats already had the right.
fn grantor(ledger: Ledger, id: BatchId, version: Version) -> BatchId {
  released = ledger.vendors.release(version).day
  var earliest = id
  while ledger.batches.all[earliest].origin is :split {
    source = ledger.batches.all[earliest].taken.key_at(0)
    rights = ledger.entitlement(source).rights
    if version != rights.license and not rights.coverage.covers(released) { break }
    earliest = source
  }

  earliest
}

// Returns the version by which a source's seats qualified for the conversion that made batch `id`.
pub fn base_version(ledger: Ledger, id: BatchId, source: BatchId) -> Version {
  require ledger.batches.all[id].origin is :conversion(_)
    and ledger.batches.all[id].taken.has(source)

  batch = ledger.batches.all[id]
  rights = ledger.entitlement(source).rights
  offers = conversions.offers(rights, ledger.vendors.releases(rights.license), batch.details.since)
  used = offers.first_where(offer => {
    offer.to == batch.details.rights.license and batch.origin == :conversion(offer.ratio)
  }) else panic("a conversion is only accepted along an open path")

  Version { product: rights.license.product, rank: used.from_rank }
}
