// Finds the purchases behind many batches at once. `Holding.purchases` is the plain way, which is
// too slow when thousands of batches share a past. There are two fast ways, since each would be
// slow at the other's job:
// - `per_batch` serves `audit`, which has a line for every batch. It works out a shared past once,
//   and keeps that list of purchases for the later batches.
// - `per_row` serves `seats`, where one row may have thousands of batches that each rest on
//   thousands of purchases. It keeps no such lists, and goes over the past once for each set of
//   rows.
import masks
import sorted { SortedMap }
import ./batches { BatchId }
import ./holdings { Holding }
import ./ledger { Ledger }

// Returns each batch's root, which has the same purchases. It's a purchase, or pooled several
// roots.
fn roots_of(ledger: Ledger) -> List<BatchId> {
  claim result.size == ledger.batches.all.size and every id, root in result { 0 <= root <= id }

  var roots = List<BatchId>()
  for id, batch in ledger.batches.all {
    first = if batch.taken.is_empty() { id } else { roots[batch.taken.key_at(0)] }
    roots.push(if batch.taken.all((source, _) => roots[source] == first) { first } else { id })
  }

  roots
}

// Returns for each batch the ids of the full purchases that it rests on, from the oldest.
pub fn per_batch(ledger: Ledger, ids: [BatchId]) -> Map<BatchId, List<Text>> {
  roots = roots_of(ledger)

  // Answers are kept just for the roots that were asked for, and those that several others need.
  var kept = Set.of(ids.map(id => roots[id])), needed = copy kept
  for id, batch in reverse ledger.batches.all {
    if not needed.has(id) { continue }
    for root in Set.of(batch.taken.map((source, _) => roots[source])) {
      if needed.has(root) { kept.add(root) } else { needed.add(root) }
    }
  }

  // The oldest go first, so that the later ones can stop at their answers.
  var known = Map<BatchId, List<BatchId>>()
  for root in kept.keys().sorted() { known[root] = walk_to_known(ledger, root, roots, known) }

  Map.of(ids, id => (id, known[roots[id]].map(bought => ledger.entitlement(bought).name.record)))
}

// Returns the purchases behind a root, and goes no further back than the roots that are `known`.
fn walk_to_known(
  ledger: Ledger,
  root: BatchId,
  roots: [BatchId],
  known: Map<BatchId, List<BatchId>>,
) -> List<BatchId> {
  var found = Set.of([root]), pending: List<BatchId> = [root]
  while pending.pop() is some(next) {
    if known.get(next) is some(bought) {
      found.extend(bought)
      continue
    }

    for source, _ in ledger.batches.all[next].taken {
      if not found.has(roots[source]) {
        found.add(roots[source])
        pending.push(roots[source])
      }
    }
  }

  found.keys().filter(id => ledger.batches.all[id].origin is :purchase).sorted()
}

// Some of a sweep's rows, with a bit for each.
type RowSet = u64

const rows_per_sweep = 64  // the bits in a RowSet

// Returns for each row the ids of the full purchases that it rests on, from the oldest.
pub fn per_row(ledger: Ledger, rows: [Holding]) -> List<List<Text>> {
  claim result.size == rows.size
  claim every at, cited in result { can_be_cited(ledger, rows[at], cited) }

  roots = roots_of(ledger)
  var all = List<List<Text>>()
  while all.size < rows.size {
    all.append(sweep_rows(ledger, rows[all.size..min(all.size + rows_per_sweep, rows.size)], roots))
  }

  all
}

// Follows some rows back together. Each root that's pending has the rows that rest on it, and the
// latest goes first, so that none is visited twice.
fn sweep_rows(ledger: Ledger, rows: [Holding], roots: [BatchId]) -> List<List<Text>> {
  require rows.size <= rows_per_sweep

  claim result.size == rows.size
  claim every at, cited in result { can_be_cited(ledger, rows[at], cited) }

  var pending = SortedMap<BatchId, RowSet>.new()
  for at, row in rows {
    invariant pending.is_valid()
    invariant every done in 0..at { rows[done].batches.size == 0 or is_waiting(pending, done) }

    for done, id in row.batches {
      invariant pending.is_valid() and (done == 0 or is_waiting(pending, at))
      invariant every earlier in 0..at {
        rows[earlier].batches.size == 0 or is_waiting(pending, earlier)
      }

      add_rows(edit pending, roots[id], u64(1) << at)
    }
  }

  var cited = List.filled(rows.size, List<Text>())
  while not pending.is_empty() {
    invariant pending.is_valid() and cited.size == rows.size
    invariant every ids in cited { are_purchases(ledger, ids) }
    invariant every at, row in rows {
      row.batches.size == 0 or cited[at].size > 0 or is_waiting(pending, at)
    }

    spec before = pending
    next = pending.pop_last() else panic("it isn't empty")
    prove every root: BatchId {
      before.get(root) == if root == next.key { some(next.value) } else { pending.get(root) }
    }

    spec rest = pending
    prove every at in 0..rows_per_sweep {
      not is_waiting(before, at) or is_waiting(rest, at) or has_bit(next.value, at)
    }

    batch = ledger.batches.all[next.key]
    if batch.origin is :purchase {
      cite(edit cited, next.value, batch.details.name.record)
    } else {
      for done in 0..batch.taken.size {
        invariant pending.is_valid()
        invariant every at in 0..rows_per_sweep {
          is_waiting(pending, at)
            or not (is_waiting(rest, at) or (done > 0 and has_bit(next.value, at)))
        }

        add_rows(edit pending, roots[batch.taken.key_at(done)], next.value)
      }
    }
  }

  for edit ids in cited { ids.reverse() }
  cited
}

fn add_rows(edit pending: SortedMap<BatchId, RowSet>, root: BatchId, rows: RowSet) {
  proved require pending.is_valid()

  claim pending.is_valid()
  claim every at in 0..rows_per_sweep {
    if has_bit(rows, at) or is_waiting(old pending, at) { is_waiting(pending, at) }
  }

  had = pending.get(root) else 0
  prove every at in 0..rows_per_sweep {
    has_bit(had | rows, at) == (has_bit(had, at) or has_bit(rows, at))
  }

  _ = pending.put(root, had | rows)
  prove pending.get(root) == (had | rows)
}

// Adds a purchase to the list of each row that has its bit set.
fn cite(edit cited: List<List<Text>>, rows: RowSet, purchase: Text) {
  claim cited.size == (old cited).size
  claim every at, ids in cited {
    ids == (old cited)[at] + if has_bit(rows, at) { [purchase] } else { [] }
  }

  var left = rows
  while left != 0 {
    invariant every at in 0..rows_per_sweep { has_bit(rows, at) or not has_bit(left, at) }
    invariant every at, ids in cited {
      ids
        == (old cited)[at]
          + if has_bit(rows, at) and not has_bit(left, at) { [purchase] } else { [] }
    }

    cited[masks.first_set_bit(left)].push(purchase)
    left = masks.clear_first_set_bit(left)
  }
}

spec fn is_waiting(pending: SortedMap<BatchId, RowSet>, row: Int) -> Bool {
  any root: BatchId { pending.get(root) is some(rows) and has_bit(rows, row) }
}

// Whether a row that has seats cites at least one purchase record, and nothing else.
spec fn can_be_cited(ledger: Ledger, row: Holding, cited: [Text]) -> Bool {
  (row.batches.size == 0 or cited.size > 0) and are_purchases(ledger, cited)
}

spec fn are_purchases(ledger: Ledger, ids: [Text]) -> Bool {
  every id in ids {
    ledger.accepted(id) is some(record) and record.action is :purchase(_)
  }
}
