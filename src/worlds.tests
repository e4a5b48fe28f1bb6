// Small catalogs for the model, as plain lists. Their days are counted from 0, and a version is a
// position in `releases`.
import random
import ./batches { Ratio }
import ./catalog { Catalog, Downgrade, Reinstatement, VersionName }
import ./days { Day, Period }

pub data Launch { name: VersionName, day: Day }
pub data Route { from: Int, to: Int, ratio: Ratio, first: Day? = none, last: Day? = none }

// Each product's releases are listed from the lowest.
pub data World {
  releases: List<Launch>,
  routes: List<Route>,
  terms: Map<Text, Reinstatement>,
  downgrades: Map<Text, Downgrade> = Map(),
}

pub fn Route.is_open(self, on: Day) -> Bool { (@first else on) <= on <= (@last else on) }

pub fn World.product(self, version: Int) -> Str { @releases[version].name.product }

pub fn World.released(self, name: VersionName, on: Day) -> Int? {
  @releases.find_where(release => release.name == name and release.day <= on)
}

pub fn World.is_backport(self, version: Int) -> Bool {
  @releases[version..].any(higher => {
    higher.name.product == @product(version) and higher.day < @releases[version].day
  })
}

pub fn World.catalog(self) -> Catalog {
  var vendors = Catalog.new()
  for version, release in @releases {
    vendors.add_release(release.name, release.day, @is_backport(version))
  }

  for route in @routes {
    first = route.first else days.all_time.first
    open = Period { first, last: route.last else days.all_time.last }
    vendors.add_path(@releases[route.from].name, @releases[route.to].name, route.ratio, open)
  }

  for product, terms in @terms {
    if terms is not :not_offered { vendors.offer_reinstatement(product, terms) }
  }

  for product, terms in @downgrades { vendors.allow_downgrade(product, terms) }
  vendors
}

fn launch(product: Str, version: Str, day: Day) -> Launch {
  Launch { name: VersionName { product, version }, day }
}

pub fn World.fixed() -> World {
  World {
    releases: [
      launch("Draw", "1", 0),
      launch("Draw", "2", 8),
      launch("Draw", "2.5", 22),
      launch("Draw", "3", 16),
      launch("Draw", "4", 30),
      launch("Suite", "X", 3),
      launch("Suite", "Y", 20),
    ],
    routes: [
      Route { from: 0, to: 1, ratio: Ratio { takes: 1, gives: 1 }, last: 18 },
      Route { from: 0, to: 3, ratio: Ratio { takes: 2, gives: 1 } },
      Route { from: 1, to: 3, ratio: Ratio { takes: 1, gives: 1 } },
      Route { from: 3, to: 4, ratio: Ratio { takes: 1, gives: 1 } },
      Route { from: 1, to: 5, ratio: Ratio { takes: 3, gives: 2 }, first: 12 },
      Route { from: 5, to: 3, ratio: Ratio { takes: 1, gives: 2 } },
    ],
    terms: Map.of_pairs([("Draw", Reinstatement.within(6)), ("Suite", :not_offered)]),
    downgrades: Map.of_pairs([("Draw", Downgrade { depth: 1 })]),
  }
}

const products: List<Text> = ["Draw", "Studio Suite", "C#"]
const ratios: List<(Int, Int)> = [(1, 1), (1, 1), (2, 1), (4, 2), (4, 2), (2, 2), (3, 2), (1, 2)]

// Releases may share a day or be backports, and a path may open before its target is out.
pub fn World.random(edit rng: random.Rng) -> World {
  var world = World { releases: [], routes: [], terms: Map() }
  for product in rng.sample(products, rng.between(1, products.size)) {
    for rank in 0..rng.between(2, 5) {
      world.releases.push(launch(product, "{rank + 8}", 3 * rank + rng.below(2 + 5 * rank)))
    }

    world.terms[product] = match rng.below(4) {
      0 => :not_offered
      1 => :any_time
      else => :within(rng.below(10))
    }
  }

  for _ in 0..2 * world.releases.size { world.routes.push(world.draw_route(edit rng)) }
  world
}

fn World.draw_route(self, edit rng: random.Rng) -> Route {
  loop {
    (takes, gives) = ratios[rng.below(ratios.size)]
    var to = rng.below(@releases.size), ratio = Ratio { takes, gives }

    // Many paths repeat an offer, from another version or on other days.
    if rng.below(3) == 0 and rng.choice(@routes) is some(other) {
      (to, ratio) = (other.to, other.ratio)
    }

    var route = Route { from: rng.below(@releases.size), to, ratio }
    if rng.below(3) == 0 { route.first = rng.below(30) }
    if rng.below(2) == 0 { route.last = (route.first else 10) + rng.below(30) }
    if route.from < to or @product(route.from) != @product(to) { return route }
  }
}

// Gives most products downgrade rights, of every form.
pub fn World.draw_downgrades(edit self, take rng: random.Rng) {
  for product in @terms.keys() {
    if rng.below(4) == 0 { continue }
    @downgrades[product] = Downgrade {
      depth: if rng.below(3) == 0 { none } else { rng.between(1, 2) },
      while_maintained: rng.below(3) == 0,
    }
  }
}
