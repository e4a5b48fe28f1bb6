import random

fn in_turn(count: Int) -> List<Int> { List.filled_by(count, taker => taker) }

test "an earlier taker moves over for a later one, but keeps its total" {
  shares = share([5, 2], [4, 9], [[0, 1], [0]], [0, 1])
  expect shares.got == [4, 3]
  expect shares.held == [Map.of_pairs([(0, 2), (1, 3)]), Map.of_pairs([(0, 2)])]
}

test "the last taker moves a thousand others, by any amount" {
  amount = each(1, Int.max_value())
  choices: List<List<Int>> = List.filled_by(1000, taker => [taker, taker + 1]) + [[0]]
  amounts = List.filled(1001, amount)
  expect share(amounts, amounts, choices, in_turn(1001)).got == amounts
}

// The most that some takers can get together is their smallest cut, which this finds by trying all.
fn most(stocks: [Int], wants: [Int], choices: [List<Int>], takers: [Int]) -> Int {
  var least = Int.max_value()
  for subset in 0..1 << takers.size {
    var cut = 0, accepted = Set<Int>()
    for at, taker in takers {
      if (subset >> at) % 2 == 1 { accepted.extend(choices[taker]) } else { cut += wants[taker] }
    }

    least = min(least, cut + accepted.keys().sum(stock => stocks[stock]))
  }

  least
}

test "each taker gets all that the earlier ones can leave it" (seed: u64) {
  var rng = random.new(seed)
  largest = [1, 4, 1 << 50][rng.below(3)]
  stocks = List.filled_by(rng.below(9), _ => rng.between(0, largest))
  wants = List.filled_by(rng.below(9), _ => rng.between(0, largest))
  choices = wants.map(_ => rng.sample(in_turn(stocks.size), rng.between(0, min(stocks.size, 3))))
  order = rng.sample(in_turn(wants.size), wants.size)
  shares = share(stocks, wants, choices, order)
  for turn, taker in order {
    expect order[..turn + 1].sum(served => shares.got[served])
      == most(stocks, wants, choices, order[..turn + 1])
    expect shares.held.sum(held => held.get(taker) else 0) == shares.got[taker]
    expect shares.got[taker] == wants[taker] or shares.is_stuck[taker]
  }

  for stock, held in shares.held {
    expect held.values().sum() <= stocks[stock]
    expect held.all((taker, amount) => amount >= 0 and choices[taker].has(stock))
    if order.any(taker => shares.is_stuck[taker] and choices[taker].has(stock)) {
      expect held.filter((taker, _) => shares.is_stuck[taker]).values().sum() == stocks[stock]
    }
  }
}
