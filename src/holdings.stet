// Adds up the live seats by holder and highest permitted version.
import ./batches { BatchId }
import ./catalog { Version }
import ./ledger { Ledger }

pub data Holding {
  holder: Text,
  highest: Version,
  seats: Int = 0,
  maintained: Int = 0,  // how many of them are under maintenance on the ledger's day
  batches: List<BatchId> = [],
}

// Whether a batch still has seats, with this holder and this highest permitted version.
pub spec fn belongs(ledger: Ledger, id: BatchId, holder: Text, highest: Version) -> Bool {
  opaque

  ledger.batches.live.get(id) is some(seats)
    and seats > 0
    and ledger.batches.all.get(id) is some(batch)
    and batch.details.holder == holder
    and ledger.is_highest(id, highest)
}

spec fn live_seats(ledger: Ledger, id: BatchId) -> Int { ledger.batches.live.get(id) else 0 }

spec fn maintained_seats(ledger: Ledger, id: BatchId) -> Int {
  batch = ledger.batches.all.get(id) else return 0
  periods = batch.details.rights.coverage.periods
  if any period in periods { period.first <= ledger.day <= period.last } {
    live_seats(ledger, id)
  } else {
    0
  }
}

// Whether a holding has each of the first `count` batches that belongs in it, once, and their
// seats.
pub spec fn Holding.adds_up(self, ledger: Ledger, count: Int) -> Bool {
  @batches.size > 0
    and (every id: BatchId {
      @batches.has(id) == (id < count and belongs(ledger, id, @holder, @highest))
    })
    and (every at, id in @batches { id < count and (at == 0 or @batches[at - 1] < id) })
    and @seats == @batches.sum(id => live_seats(ledger, id))
    and @maintained == @batches.sum(id => maintained_seats(ledger, id))
}

// The holdings are sorted by holder and product, with a product's highest version first.
pub fn list(ledger: Ledger) -> List<Holding> {
  // No seat is left out of the report, or counted in it twice.
  claim result.sum(holding => holding.seats) == ledger.batches.live.sum()

  // Each is counted under its holder and the highest version that it may run.
  claim every holding in result { holding.adds_up(ledger, ledger.batches.all.size) }
  claim every id, seats in ledger.batches.live {
    seats == 0 or any holding in result { holding.batches.has(id) }
  }

  var holdings = Map<(Text, Version), Holding>()
  for id, seats in ledger.batches.live {
    invariant holdings.values().sum(holding => holding.seats) == ledger.batches.live[..id].sum()
    invariant every key, holding in holdings {
      key == (holding.holder, holding.highest) and holding.adds_up(ledger, id)
    }

    invariant every key: (Text, Version) {
      holdings.has(key) or every done in 0..id { not belongs(ledger, done, key.0, key.1) }
    }

    invariant every done in 0..id {
      ledger.batches.live[done] == 0
        or any key: (Text, Version) { belongs(ledger, done, key.0, key.1) }
    }

    if seats == 0 { continue }
    entitlement = ledger.entitlement(id)
    holder = entitlement.holder
    highest = ledger.highest_version(id)
    prove every key: (Text, Version) {
      belongs(ledger, id, key.0, key.1) == (key == (holder, highest))
    }

    edit holding = holdings.get_or_insert((holder, highest), Holding { holder, highest })
    holding.seats += seats
    if entitlement.rights.coverage.covers(ledger.day) { holding.maintained += seats }
    holding.batches.push(id)
  }

  prove every id, seats in ledger.batches.live {
    seats == 0 or any _, holding in holdings { holding.batches.has(id) }
  }

  holdings.values().sorted_by(holding => {
    (holding.holder, ledger.vendors.name(holding.highest).product, -holding.highest.rank)
  })
}

// Returns the ids of the full purchases that a holding rests on, from the oldest. It follows the
// holding's whole past, so for many holdings use `purchases.per_row`.
pub fn Holding.purchases(self, ledger: Ledger) -> List<Text> {
  claim if @batches.size > 0 { result.size > 0 }
  claim every id in result {
    ledger.accepted(id) is some(record) and record.action is :purchase(_)
  }

  lineage = ledger.batches.lineage(@batches)

  // The oldest batch of a lineage can't have come from another.
  prove if lineage.min() is some(oldest) { ledger.batches.all[oldest].origin is :purchase }
  lineage
    .filter(id => ledger.batches.all[id].origin is :purchase)
    .map(id => ledger.entitlement(id).name.record)
}
