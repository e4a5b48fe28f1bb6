import ./days { Period }

fn released_on(release_days: [Day]) -> List<Release> {
  release_days.map(day => Release { name: "v{day}", day, is_backport: false })
}

fn covered(first: Day, last: Day) -> Rights {
  var rights = Rights.new(Version { product: 0, rank: 0 })
  rights.coverage.add(Period { first, last })
  rights
}

test "a license alone permits just its own version" {
  expect Rights.new(Version { product: 0, rank: 1 }).ranks(released_on([0, 10, 20]), 99) == [1]
}

test "maintenance grants releases on its first and last days, and none outside them" {
  expect covered(10, 20).ranks(released_on([0, 9, 10, 20, 21]), 99) == [0, 2, 3]
}

test "a version isn't granted before it comes out" {
  releases = released_on([0, 15])
  expect covered(10, 20).ranks(releases, 14) == [0]
    and covered(10, 20).ranks(releases, 15) == [0, 1]
}

test "a backport that comes out after the lapse isn't granted, though a higher version was" {
  expect covered(10, 20).ranks(released_on([0, 30, 15]), 99) == [0, 2]
}
