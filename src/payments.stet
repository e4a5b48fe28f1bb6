// Finds the contracts and reinstatements that paid for one of a batch's covered days.
part payments_proofs

import ./batches { BatchId, Picks }
import ./catalog { Reinstatement }
import ./days { Day }
import ./ledger { Ledger }
import ./maintenance
import ./records { Record }

// Goes back along every way for as long as the seats already had the day, so of several records
// that paid for the same seats it finds the first. The batches are in the order they were made.
pub fn payers(ledger: Ledger, id: BatchId, day: Day) -> List<BatchId> {
  claim if is_covered(ledger, id, day) { result.size > 0 and paid_for_all(ledger, id, day, result) }
  claim if is_covered(ledger, id, day) {
    every payer in result {
      paid(ledger, payer, day) and paid_for_some(ledger, id, day, payer)
    }
  }

  start = first_with_day(ledger, id, day)
  is_pool = ledger.batches.all[start].taken.size != 1
  found: List<BatchId> = if is_pool { payers_of_pool(ledger, start, day) } else { [start] }
  proof payers_suffice(ledger, id, day, found)
  found
}

// Goes back to where the seats gained the day, but stops at a pool. Most seats never meet one.
fn first_with_day(ledger: Ledger, id: BatchId, day: Day) -> BatchId {
  claim if is_covered(ledger, id, day) { has_same_payers(ledger, id, result, day) }
  claim ledger.batches.all[result].taken.size != 1
    or not is_covered(ledger, ledger.batches.all[result].taken.key_at(0), day)

  var earliest = id
  while ledger.batches.all[earliest].taken.size == 1 {
    source = ledger.batches.all[earliest].taken.key_at(0)
    if not ledger.entitlement(source).rights.coverage.covers(day) { break }
    earliest = source
  }

  earliest
}

// Taking the latest batch first brings together all the ways that lead to the same one.
fn payers_of_pool(ledger: Ledger, pool: BatchId, day: Day) -> List<BatchId> {
  claim are_payers(ledger, pool, day, result)

  var found = List<BatchId>(), pending = Heap<BatchId>()
  pending.push(pool, is_later)
  while not pending.is_empty() {
    invariant lead_to_payers(ledger, pool, day, found, pending.items())

    spec before = pending.items()
    step = pending.pop(is_later) else panic("it isn't empty")
    spec rest = pending.items()
    prove every payer: BatchId {
      paid_for_some_of(ledger, before, day, payer)
        == (paid_for_some(ledger, step, day, payer) or paid_for_some_of(ledger, rest, day, payer))
    }

    if pending.peek() == step { continue }
    if gained_day(ledger, step, day) {
      found.push(step)
    } else {
      push_all(edit pending, ledger.batches.all[step].taken)
      proof sources_stand_in(ledger, step, day, rest, pending.items())
    }
  }

  found.reverse()
  found
}

// Whether a batch that has the day got it from its own record. A conversion keeps only days that
// all of its sources had, so the first speaks for the rest.
fn gained_day(ledger: Ledger, id: BatchId, day: Day) -> Bool {
  claim if is_covered(ledger, id, day) {
    if result {
      every payer: BatchId { paid_for_some(ledger, id, day, payer) == (payer == id) }
    } else {
      every source, _ in ledger.batches.all[id].taken { is_covered(ledger, source, day) }
    }
  }

  not ledger.entitlement(ledger.batches.all[id].taken.key_at(0)).rights.coverage.covers(day)
}

fn push_all(edit pending: Heap<BatchId>, taken: Picks) {
  claim every id: BatchId {
    pending.items().has(id) == ((old pending).items().has(id) or taken.has(id))
  }

  for source, _ in taken { pending.push(source, is_later) }
}

fn is_later(one: BatchId, other: BatchId) -> Bool { one > other }
