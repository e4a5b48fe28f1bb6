// Says what it is to have paid for a day, and has the lemmas about it. A *payer* is a batch that
// was made by a contract or a reinstatement. From the weakest term to the strongest:
// - `could_have_paid`: the record's dates and the vendor's terms allow it, whatever its seats had.
// - `paid`: the payer's term has the day, by `maintenance.spans`, given its seats' earlier cover.
// - `paid_for_some`: it gave the day to some of a batch's seats, which have had it ever since.
// `paid_for_all` is about several payers, which between them `paid` for every seat of a batch.
part of payments

pub spec fn is_covered(ledger: Ledger, id: BatchId, day: Int) -> Bool {
  ledger.batches.all.get(id) is some(batch) and batch.details.rights.coverage.covers(day)
}

// Whether a record is a contract that ran on `day`, or a reinstatement that could reach it.
pub spec fn could_have_paid(record: Record, day: Int, terms: Reinstatement) -> Bool {
  match record.action {
    :change(_, :maintenance(:contract(until))) => record.day <= day <= until
    :change(_, :maintenance(:reinstate(until))) =>
      day <= until and maintenance.reaches_back(terms, record.day, day)
    else => false
  }
}

// Whether a batch's own record is a contract or a reinstatement that paid for `day` on its seats.
pub spec fn paid(ledger: Ledger, id: BatchId, day: Int) -> Bool {
  ledger.batches.all.get(id) is some(batch)
    and ledger.accepted(batch.details.name.record) is some(record)
    and record.action is :change(_, :maintenance(event))
    and every source, _ in batch.taken {
      ledger.batches.all.get(source) is some(base)
        and maintenance.spans(base.details.rights.coverage, event, record.day, day)
    }
}

// Whether some of a batch's seats gained `day` in the batch `payer`, and have had it ever since.
pub spec fn paid_for_some(ledger: Ledger, id: BatchId, day: Int, payer: BatchId) -> Bool {
  decreases max(id, 0)

  batch = ledger.batches.all.get(id) else return false
  if not is_covered(ledger, id, day) { return false }
  if every source, _ in batch.taken { not is_covered(ledger, source, day) } { return id == payer }
  any source, _ in batch.taken {
    0 <= source < id and paid_for_some(ledger, source, day, payer)
  }
}

// Whether every one of a batch's seats has had `day` ever since one of `by` paid for it.
pub spec fn paid_for_all(ledger: Ledger, id: BatchId, day: Int, by: [BatchId]) -> Bool {
  decreases max(id, 0)

  batch = ledger.batches.all.get(id) else return false
  if not is_covered(ledger, id, day) { return false }
  if by.has(id) and paid(ledger, id, day) { return true }
  batch.taken.size > 0 and every source, _ in batch.taken {
    0 <= source < id and paid_for_all(ledger, source, day, by)
  }
}

spec fn has_same_payers(ledger: Ledger, id: BatchId, earlier: BatchId, day: Int) -> Bool {
  is_covered(ledger, earlier, day) and every payer: BatchId {
    paid_for_some(ledger, id, day, payer) == paid_for_some(ledger, earlier, day, payer)
  }
}

spec fn paid_for_some_of(ledger: Ledger, ids: [BatchId], day: Int, payer: BatchId) -> Bool {
  any id in ids { paid_for_some(ledger, id, day, payer) }
}

// Whether `found` has just those that paid for some of a batch's seats, if it has the day at all.
spec fn are_payers(ledger: Ledger, id: BatchId, day: Int, found: [BatchId]) -> Bool {
  not is_covered(ledger, id, day)
    or every payer: BatchId { found.has(payer) == paid_for_some(ledger, id, day, payer) }
}

// The same, partway through a search: those that aren't found yet are behind the pending batches.
spec fn lead_to_payers(
  ledger: Ledger,
  id: BatchId,
  day: Int,
  found: [BatchId],
  pending: [BatchId],
) -> Bool {
  if not is_covered(ledger, id, day) { return true }
  (every other in pending { is_covered(ledger, other, day) }) and every payer: BatchId {
    paid_for_some(ledger, id, day, payer)
      == (found.has(payer) or paid_for_some_of(ledger, pending, day, payer))
  }
}

// Each of a batch's payers paid, and between them they paid for all of its seats.
proof fn payers_suffice(ledger: Ledger, id: BatchId, day: Int, found: [BatchId]) {
  require are_payers(ledger, id, day, found)

  claim if is_covered(ledger, id, day) { found.size > 0 and paid_for_all(ledger, id, day, found) }
  claim if is_covered(ledger, id, day) {
    every payer in found { paid(ledger, payer, day) }
  }

  if is_covered(ledger, id, day) {
    payers_paid_for_all(ledger, id, day, found)
    prove every payer in found { paid(ledger, payer, day) } by {
      payer_paid(ledger, id, day, payer)
    }
  }
}

// Seats gain a day only from a record that pays for it.
pub proof fn payer_paid(ledger: Ledger, id: BatchId, day: Int, payer: BatchId) {
  require paid_for_some(ledger, id, day, payer)

  claim paid(ledger, payer, day) and is_covered(ledger, payer, day)
  claim ledger.batches.comes_from(id, payer)
  decreases id

  prove every source, _ in ledger.batches.all[id].taken {
    if paid_for_some(ledger, source, day, payer) {
      paid(ledger, payer, day)
        and is_covered(ledger, payer, day)
        and ledger.batches.comes_from(source, payer)
    }
  } by {
    payer_paid(ledger, source, day, payer)
  }
}

proof fn payers_paid_for_all(ledger: Ledger, id: BatchId, day: Int, by: [BatchId]) {
  require is_covered(ledger, id, day)
  require every payer: BatchId { not paid_for_some(ledger, id, day, payer) or by.has(payer) }

  claim by.size > 0 and paid_for_all(ledger, id, day, by)
  decreases id

  if paid_for_some(ledger, id, day, id) { payer_paid(ledger, id, day, id) }
  prove every source, _ in ledger.batches.all[id].taken {
    if is_covered(ledger, source, day) { by.size > 0 and paid_for_all(ledger, source, day, by) }
  } by {
    payers_paid_for_all(ledger, source, day, by)
  }
}

// A batch whose sources had the day has just their payers.
proof fn sources_stand_in(
  ledger: Ledger,
  step: BatchId,
  day: Int,
  rest: [BatchId],
  all: [BatchId],
) {
  require 0 <= step < ledger.batches.all.size
  require any source, _ in ledger.batches.all[step].taken { is_covered(ledger, source, day) }
  require every id: BatchId {
    all.has(id) == (rest.has(id) or ledger.batches.all[step].taken.has(id))
  }

  claim every payer: BatchId {
    if is_covered(ledger, step, day) {
      paid_for_some_of(ledger, all, day, payer)
        == (paid_for_some(ledger, step, day, payer) or paid_for_some_of(ledger, rest, day, payer))
    }
  }

  taken = ledger.batches.all[step].taken
  prove every id in rest { all.has(id) }
  prove every id, _ in taken { all.has(id) }
  prove every id in all { rest.has(id) or taken.has(id) }
  prove every payer: BatchId {
    if is_covered(ledger, step, day) {
      paid_for_some(ledger, step, day, payer)
        == any source, _ in taken { paid_for_some(ledger, source, day, payer) }
    }
  }
}
