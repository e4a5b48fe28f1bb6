import random
import ./catalog { Version }
import ./model { stories_with_conversions }
import ./samples { replayed }

test "a pool of pools cites each purchase once, from the oldest" {
  owned = replayed("""
    2013-01-01 A purchase 2 Draw 1 for Acme
    2013-01-01 B purchase 2 Draw 1 for Acme
    2013-01-01 C purchase 1 Draw 2 for Acme
    2013-02-01 U upgrade 2 of B and 2 of A to 4 Draw 2
    2013-03-01 M maintain 1 of U until 2013-12-31
    2015-01-01 V upgrade 1 of C and 1 of M and 1 of U to 3 Draw 3
    """)
  expect per_batch(owned, [5, 4, 1])
    == Map.of_pairs<Int, List<Text>>([(5, ["A", "B", "C"]), (4, ["A", "B"]), (1, ["B"])])
}

test "any batches cite what a row of seats would for each" (seed: u64) {
  var rng = random.stream(seed, 1)
  for story in stories_with_conversions(seed) {
    owned = story.ledger
    all = List.filled_by(owned.batches.all.size, id => id)
    ids = rng.sample(all, rng.between(0, all.size))
    expect per_batch(owned, ids) == Map.of(ids, id => {
      row = Holding { holder: "", highest: owned.highest_version(id), batches: [id] }
      (id, row.purchases(owned))
    })
  }
}

test "any rows, however many, cite together what each would by itself" (seed: u64) {
  var rng = random.stream(seed, 1)
  for story in stories_with_conversions(seed) {
    owned = story.ledger
    all = List.filled_by(owned.batches.all.size, id => id)
    rows = List.filled_by(rng.below(200), _ => Holding {
      holder: "",
      highest: Version { product: 0, rank: 0 },
      batches: rng.sample(all, rng.between(0, min(all.size, 3))),
    })

    expect per_row(owned, rows) == rows.map(row => row.purchases(owned))
  }
}
