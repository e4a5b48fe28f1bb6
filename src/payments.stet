// Finds the contracts and reinstatements that paid for one of a batch's covered days.
part payments_proofs

import ./batches { BatchId }
import ./catalog { Reinstatement }
import ./days { Day }
import ./ledger { Ledger }
import ./maintenance

// Goes back along every way for as long as the seats already had the day, so of several records
// that paid for the same seats it finds the first. The batches are in the order they were made.
pub fn payers(ledger: Ledger, id: BatchId, day: Day) -> List<BatchId> {
  claim if is_covered(ledger, id, day) { result.size > 0 and paid_for_all(ledger, id, day, result) }
  claim if is_covered(ledger, id, day) {
    every payer in result {
      paid(ledger, payer, day) and paid_for_some(ledger, id, day, payer)
    }
  }

  start = first_with_day(ledger, id, day)
  if ledger.batches.all[start].taken.size == 1 {
    prove if is_covered(ledger, id, day) {
      paid_for_all(ledger, id, day, [start]) and paid(ledger, start, day)
    } by {
      payers_paid_for_all(ledger, id, day, [start])
      payer_paid(ledger, id, day, start)
    }

    return [start]
  }

  // Taking the latest batch first brings together all the ways that lead to the same one.
  var found = List<BatchId>(), pending = Heap<BatchId>()
  pending.push(start, is_later)
  while not pending.is_empty() {
    invariant if is_covered(ledger, id, day) {
      every other in pending.items() { is_covered(ledger, other, day) }
    }

    invariant if is_covered(ledger, id, day) {
      every payer: BatchId {
        paid_for_some(ledger, id, day, payer)
          == (found.has(payer) or paid_for_some_of(ledger, pending.items(), day, payer))
      }
    }

    spec before = pending.items()
    step = pending.pop(is_later) else panic("it isn't empty")
    spec rest = pending.items()
    prove every payer: BatchId {
      paid_for_some_of(ledger, before, day, payer)
        == (paid_for_some(ledger, step, day, payer) or paid_for_some_of(ledger, rest, day, payer))
    }

    if pending.peek() == step { continue }

    // A conversion keeps only days that all of its sources had, so the first speaks for the rest.
    taken = ledger.batches.all[step].taken
    if ledger.entitlement(taken.key_at(0)).rights.coverage.covers(day) {
      prove if is_covered(ledger, step, day) {
        every source, _ in taken { is_covered(ledger, source, day) }
      }

      for source, _ in taken {
        invariant every other: BatchId {
          pending.items().has(other)
            == (rest.has(other) or (taken.has(other) and not _rest.has(other)))
        }

        pending.push(source, is_later)
      }

      proof sources_stand_in(ledger, step, day, rest, pending.items())
    } else {
      prove every payer: BatchId {
        if is_covered(ledger, step, day) {
          paid_for_some(ledger, step, day, payer) == (payer == step)
        }
      }

      found.push(step)
    }
  }

  found.reverse()
  prove if is_covered(ledger, id, day) {
    found.size > 0 and paid_for_all(ledger, id, day, found)
  } by {
    payers_paid_for_all(ledger, id, day, found)
  }

  prove every payer in found {
    if is_covered(ledger, id, day) { paid(ledger, payer, day) }
  } by {
    payer_paid(ledger, id, day, payer)
  }

  found
}

// Goes back to where the seats gained the day, but stops at a pool. Most seats never meet one.
fn first_with_day(ledger: Ledger, id: BatchId, day: Day) -> BatchId {
  claim if is_covered(ledger, id, day) { has_same_payers(ledger, id, result, day) }
  claim ledger.batches.all[result].taken.size != 1
    or not is_covered(ledger, ledger.batches.all[result].taken.key_at(0), day)

  var earliest = id
  while ledger.batches.all[earliest].taken.size == 1 {
    invariant if is_covered(ledger, id, day) { has_same_payers(ledger, id, earliest, day) }

    source = ledger.batches.all[earliest].taken.key_at(0)
    if not ledger.entitlement(source).rights.coverage.covers(day) { break }
    earliest = source
  }

  earliest
}

fn is_later(one: BatchId, other: BatchId) -> Bool { one > other }
