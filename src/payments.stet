// Finds the contracts and reinstatements that paid for one of a batch's covered days.
import ./batches { BatchId }
import ./days { Day }
import ./ledger { Ledger }
import ./maintenance

// Goes back along every way for as long as the seats already had the day, so of several records
// that paid for the same seats it finds the first. The batches are in the order they were made.
pub fn payers(ledger: Ledger, id: BatchId, day: Day) -> List<BatchId> {
  claim if is_covered(ledger, id, day) { result.size > 0 and is_paid_by(ledger, id, day, result) }
  claim if is_covered(ledger, id, day) {
    every payer in result {
      paid(ledger, payer, day) and has_day_from(ledger, id, day, payer)
    }
  }

  start = first_with_day(ledger, id, day)
  if ledger.batches.all[start].taken.size == 1 {
    prove if is_covered(ledger, id, day) {
      is_paid_by(ledger, id, day, [start]) and paid(ledger, start, day)
    } by {
      payers_paid_for_all(ledger, id, day, [start])
      payer_paid(ledger, id, day, start)
    }

    return [start]
  }

  // Taking the latest batch first brings together all the ways that lead to the same one.
  var found = List<BatchId>(), pending = Heap<BatchId>()
  pending.push(start, is_later)
  while not pending.is_empty() {
    invariant if is_covered(ledger, id, day) {
      every other in pending.items() { is_covered(ledger, other, day) }
    }

    invariant if is_covered(ledger, id, day) {
      every payer: BatchId {
        has_day_from(ledger, id, day, payer)
          == (found.has(payer) or any_has_day_from(ledger, pending.items(), day, payer))
      }
    }

    spec before = pending.items()
    step = pending.pop(is_later) else panic("it isn't empty")
    spec rest = pending.items()
    prove every payer: BatchId {
      any_has_day_from(ledger, before, day, payer)
        == (has_day_from(ledger, step, day, payer) or any_has_day_from(ledger, rest, day, payer))
    }

    if pending.peek() == step { continue }

    // A conversion keeps only days that all of its sources had, so the first speaks for the rest.
    taken = ledger.batches.all[step].taken
    if ledger.entitlement(taken.key_at(0)).rights.coverage.covers(day) {
      prove if is_covered(ledger, step, day) {
        every source, _ in taken { is_covered(ledger, source, day) }
      }

      for source, _ in taken {
        invariant every other: BatchId {
          pending.items().has(other)
            == (rest.has(other) or (taken.has(other) and not _rest.has(other)))
        }

        pending.push(source, is_later)
      }

      proof sources_stand_in(ledger, step, day, rest, pending.items())
    } else {
      prove every payer: BatchId {
        if is_covered(ledger, step, day) {
          has_day_from(ledger, step, day, payer) == (payer == step)
        }
      }

      found.push(step)
    }
  }

  found.reverse()
  prove if is_covered(ledger, id, day) {
    found.size > 0 and is_paid_by(ledger, id, day, found)
  } by {
    payers_paid_for_all(ledger, id, day, found)
  }

  prove every payer in found {
    if is_covered(ledger, id, day) { paid(ledger, payer, day) }
  } by {
    payer_paid(ledger, id, day, payer)
  }

  found
}

// Goes back to where the seats gained the day, but stops at a pool. Most seats never meet one.
fn first_with_day(ledger: Ledger, id: BatchId, day: Day) -> BatchId {
  claim if is_covered(ledger, id, day) { has_same_payers(ledger, id, result, day) }
  claim ledger.batches.all[result].taken.size != 1
    or not is_covered(ledger, ledger.batches.all[result].taken.key_at(0), day)

  var earliest = id
  while ledger.batches.all[earliest].taken.size == 1 {
    invariant if is_covered(ledger, id, day) { has_same_payers(ledger, id, earliest, day) }

    source = ledger.batches.all[earliest].taken.key_at(0)
    if not ledger.entitlement(source).rights.coverage.covers(day) { break }
    earliest = source
  }

  earliest
}

fn is_later(one: BatchId, other: BatchId) -> Bool { one > other }

pub spec fn is_covered(ledger: Ledger, id: BatchId, day: Int) -> Bool {
  ledger.batches.all.get(id) is some(batch) and batch.details.rights.coverage.covers(day)
}

// Whether a batch's own record is a contract or a reinstatement that paid for `day` on its seats.
pub spec fn paid(ledger: Ledger, id: BatchId, day: Int) -> Bool {
  ledger.batches.all.get(id) is some(batch)
    and ledger.accepted(batch.details.name.record) is some(record)
    and record.action is :change(_, :maintenance(event))
    and every source, _ in batch.taken {
      ledger.batches.all.get(source) is some(base)
        and maintenance.pays_for(base.details.rights.coverage, event, record.day, day)
    }
}

// Whether every one of a batch's seats has had `day` ever since one of `by` paid for it.
pub spec fn is_paid_by(ledger: Ledger, id: BatchId, day: Int, by: [BatchId]) -> Bool {
  decreases max(id, 0)

  batch = ledger.batches.all.get(id) else return false
  if not is_covered(ledger, id, day) { return false }
  if by.has(id) and paid(ledger, id, day) { return true }
  batch.taken.size > 0
    and every source, _ in batch.taken { 0 <= source < id and is_paid_by(ledger, source, day, by) }
}

// Whether some of a batch's seats gained `day` in the batch `payer`, and have had it ever since.
pub spec fn has_day_from(ledger: Ledger, id: BatchId, day: Int, payer: BatchId) -> Bool {
  decreases max(id, 0)

  batch = ledger.batches.all.get(id) else return false
  if not is_covered(ledger, id, day) { return false }
  if every source, _ in batch.taken { not is_covered(ledger, source, day) } { return id == payer }
  any source, _ in batch.taken {
    0 <= source < id and has_day_from(ledger, source, day, payer)
  }
}

spec fn has_same_payers(ledger: Ledger, id: BatchId, earlier: BatchId, day: Int) -> Bool {
  is_covered(ledger, earlier, day) and every payer: BatchId {
    has_day_from(ledger, id, day, payer) == has_day_from(ledger, earlier, day, payer)
  }
}

spec fn any_has_day_from(ledger: Ledger, ids: [BatchId], day: Int, payer: BatchId) -> Bool {
  any id in ids { has_day_from(ledger, id, day, payer) }
}

// Seats gain a day only from a record that pays for it.
pub proof fn payer_paid(ledger: Ledger, id: BatchId, day: Int, payer: BatchId) {
  require has_day_from(ledger, id, day, payer)

  claim paid(ledger, payer, day) and is_covered(ledger, payer, day)
  claim ledger.batches.comes_from(id, payer)
  decreases id

  prove every source, _ in ledger.batches.all[id].taken {
    if has_day_from(ledger, source, day, payer) {
      paid(ledger, payer, day)
        and is_covered(ledger, payer, day)
        and ledger.batches.comes_from(source, payer)
    }
  } by {
    payer_paid(ledger, source, day, payer)
  }
}

proof fn payers_paid_for_all(ledger: Ledger, id: BatchId, day: Int, by: [BatchId]) {
  require is_covered(ledger, id, day)
  require every payer: BatchId { not has_day_from(ledger, id, day, payer) or by.has(payer) }

  claim by.size > 0 and is_paid_by(ledger, id, day, by)
  decreases id

  if has_day_from(ledger, id, day, id) { payer_paid(ledger, id, day, id) }
  prove every source, _ in ledger.batches.all[id].taken {
    if is_covered(ledger, source, day) { by.size > 0 and is_paid_by(ledger, source, day, by) }
  } by {
    payers_paid_for_all(ledger, source, day, by)
  }
}

// A batch whose sources had the day has just their payers.
proof fn sources_stand_in(
  ledger: Ledger,
  step: BatchId,
  day: Int,
  rest: [BatchId],
  all: [BatchId],
) {
  require 0 <= step < ledger.batches.all.size
  require any source, _ in ledger.batches.all[step].taken { is_covered(ledger, source, day) }
  require every id: BatchId {
    all.has(id) == (rest.has(id) or ledger.batches.all[step].taken.has(id))
  }

  claim every payer: BatchId {
    if is_covered(ledger, step, day) {
      any_has_day_from(ledger, all, day, payer)
        == (has_day_from(ledger, step, day, payer) or any_has_day_from(ledger, rest, day, payer))
    }
  }

  taken = ledger.batches.all[step].taken
  prove every id in rest { all.has(id) }
  prove every id, _ in taken { all.has(id) }
  prove every id in all { rest.has(id) or taken.has(id) }
  prove every payer: BatchId {
    if is_covered(ledger, step, day) {
      has_day_from(ledger, step, day, payer)
        == any source, _ in taken { has_day_from(ledger, source, day, payer) }
    }
  }
}
