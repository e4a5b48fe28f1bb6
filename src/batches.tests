fn two_purchases() -> Batches<Text> {
  var batches = Batches<Text>.new()
  batches.purchase(10, "first")
  batches.purchase(5, "second")
  batches
}

test "a split leaves the other seats where they were" {
  var batches = two_purchases()
  batches.split(0, 4, "renewed")
  expect batches.live == [6, 5, 4] and batches.total_live == 15
}

test "a conversion uses up seats from several batches" {
  var batches = two_purchases()
  batches.convert(Map.of_pairs([(0, 3), (1, 5)]), Ratio { takes: 2, gives: 1 }, 4, "traded")
  expect batches.live == [7, 0, 4] and batches.total_live == 11
}

test "seats convert only in whole blocks" {
  ratio = Ratio { takes: 4, gives: 2 }
  expect ratio.convert(8) == 4
  expect ratio.convert(each(0, 2, 7)) is none
  expect Ratio { takes: 1, gives: 2 }.convert(Int.max_value()) is none
}

test "a total that wouldn't fit in an Int is refused" {
  var batches = two_purchases()
  expect batches.purchase(Int.max_value(), "huge") fails TooManySeats {}
  expect batches.live == [10, 5]
}

test "a lineage has each ancestor once, and nothing else" {
  var batches = two_purchases()
  batches.split(0, 4, "renewed")
  batches.split(0, 1, "transferred")
  batches.convert(Map.of_pairs([(2, 4), (0, 2)]), Ratio { takes: 2, gives: 1 }, 3, "traded")
  expect batches.lineage([4]) == [0, 2, 4]
  expect batches.lineage([3, 1]) == [0, 1, 3]
}
