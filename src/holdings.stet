// Adds up the live seats by holder and highest permitted version.
import ./batches { BatchId }
import ./catalog { Version }
import ./ledger { Ledger }

pub data Holding {
  holder: Text,
  highest: Version,
  seats: Int = 0,
  maintained: Int = 0,  // how many of them are under maintenance on the ledger's day
  batches: List<BatchId> = [],
}

// The holdings are sorted by holder and product, with a product's highest version first.
pub fn list(ledger: Ledger) -> List<Holding> {
  // No seat is left out of the report, or counted in it twice.
  claim result.sum(holding => holding.seats) == ledger.batches.live.sum()

  var holdings = Map<(Text, Version), Holding>()
  for id, seats in ledger.batches.live {
    invariant holdings.values().sum(holding => holding.seats) == ledger.batches.live[..id].sum()

    if seats == 0 { continue }
    entitlement = ledger.entitlement(id)
    holder = entitlement.holder
    highest = ledger.highest_version(id)
    edit holding = holdings.get_or_insert((holder, highest), Holding { holder, highest })
    holding.seats += seats
    if entitlement.rights.coverage.covers(ledger.day) { holding.maintained += seats }
    holding.batches.push(id)
  }

  holdings.values().sorted_by(holding => {
    (holding.holder, ledger.vendors.name(holding.highest).product, -holding.highest.rank)
  })
}

// Returns the ids of the full purchases that a holding rests on, from the oldest.
pub fn Holding.purchases(self, ledger: Ledger) -> List<Text> {
  ledger.batches.lineage(@batches)
    .filter(id => ledger.batches.all[id].origin is :purchase)
    .map(id => ledger.entitlement(id).name.record)
}
