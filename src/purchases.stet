// Finds the purchases behind many batches at once. Following each one's lineage by itself would
// take too long when they were split, one after another, from the same seats.
import ./batches { BatchId }
import ./ledger { Ledger }

// Returns for each batch the ids of the full purchases that it rests on, from the oldest.
pub fn of(ledger: Ledger, ids: [BatchId]) -> Map<BatchId, List<Text>> {
  // A batch with one source has that source's purchases. Its root is a purchase, or pooled several.
  var roots = List<BatchId>()
  for id, batch in ledger.batches.all {
    roots.push(if batch.taken.size == 1 { roots[batch.taken.key_at(0)] } else { id })
  }

  // Answers are kept just for the roots that were asked for, and those that several others need.
  var kept = Set.of(ids.map(id => roots[id])), needed = copy kept
  for id, batch in reverse ledger.batches.all {
    if not needed.has(id) { continue }
    for root in Set.of(batch.taken.map((source, _) => roots[source])) {
      if needed.has(root) { kept.add(root) } else { needed.add(root) }
    }
  }

  // The oldest go first, so that the later ones can stop at their answers.
  var known = Map<BatchId, List<BatchId>>()
  for root in kept.keys().sorted() { known[root] = behind(ledger, root, roots, known) }

  Map.of(ids, id => (id, known[roots[id]].map(bought => ledger.entitlement(bought).name.record)))
}

fn behind(
  ledger: Ledger,
  root: BatchId,
  roots: [BatchId],
  known: Map<BatchId, List<BatchId>>,
) -> List<BatchId> {
  var found = Set.of([root]), pending: List<BatchId> = [root]
  while pending.pop() is some(next) {
    if known.get(next) is some(bought) {
      found.extend(bought)
      continue
    }

    for source, _ in ledger.batches.all[next].taken {
      if not found.has(roots[source]) {
        found.add(roots[source])
        pending.push(roots[source])
      }
    }
  }

  found.keys().filter(id => ledger.batches.all[id].origin is :purchase).sorted()
}
