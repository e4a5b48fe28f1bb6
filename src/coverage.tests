fn covering(periods: [(Day, Day)]) -> Coverage {
  var coverage = Coverage.new()
  for (first, last) in periods { coverage.add(Period { first, last }) }
  coverage
}

test "renewals that touch or overlap are joined" {
  expect covering([(1, 10), (11, 20), (15, 18)]).periods == [Period { first: 1, last: 20 }]
}

test "a gap of one day stays a gap" {
  coverage = covering([(1, 10), (12, 20)])
  expect coverage.covers(10) and not coverage.covers(11) and coverage.covers(12)
  expect coverage.last_day() == 20
}

test "stopping keeps only the days before it" {
  var coverage = covering([(1, 10), (12, 20)])
  coverage.stop(15)
  expect coverage.last_day() == 14
  coverage.stop(12)
  expect coverage.last_day() == 10
  coverage.stop(1)
  expect coverage.last_day() is none
}

test "narrowing keeps only the days that both cover" {
  var coverage = covering([(5, 30)])
  coverage.narrow_to(covering([(1, 3), (5, 5), (12, 40)]))
  expect coverage == covering([(5, 5), (12, 30)])
  coverage.narrow_to(covering([(6, 11)]))
  expect coverage.last_day() is none
}
