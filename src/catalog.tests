fn draw(version: Str) -> VersionName { VersionName { product: "Draw", version } }

fn two_releases() -> Catalog {
  var catalog = Catalog.new()
  catalog.add_release(draw("XP"), 100)
  catalog.add_release(draw("7"), 200)
  catalog
}

test "versions rank in the order that they're listed" {
  catalog = two_releases()
  expect catalog.find(draw("7")) == Version { product: 0, rank: 1 }
  expect catalog.name(Version { product: 0, rank: 0 }) == draw("XP")
  expect catalog.find(draw("8")) is none
}

test "only a backport may come out after a higher version" {
  var catalog = two_releases()
  expect catalog.add_release(draw("8"), 199) fails :release_out_of_order(_)
  catalog.add_release(draw("7.1"), 400, is_backport: true)
  catalog.add_release(draw("8"), 300)
  expect catalog.add_release(draw("8"), 500) fails :repeated_release(_)
}

test "a path leads upward between known versions" {
  var catalog = two_releases()
  catalog.add_path(draw("XP"), draw("7"))
  expect catalog.add_path(draw("7"), draw(each("XP", "7"))) fails :path_not_upward
  expect catalog.add_path(draw("7"), draw("8")) fails :unknown_version(_)
}

test "a product has one set of terms for reinstatement" {
  var catalog = two_releases()
  catalog.offer_reinstatement("Draw", :within(90))
  expect catalog.offer_reinstatement("Draw", :any_time) fails :repeated_terms(_)
  expect catalog.offer_reinstatement("Paint", :any_time) fails :unknown_product(_)
}
