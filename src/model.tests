// Compares the ledger with a slow model that follows each seat by itself, and keeps a set of the
// days that it's covered. The model has no batches, and shares none of the ledger's rules.
import random
import ./batches { Ratio }
import ./catalog { Catalog, VersionName }
import ./days { Day, Period }
import ./holdings
import ./ledger { Ledger }
import ./records { Action, BatchName, Change, Conversion, Purchase, Record, Source, Sources }

// A small world, whose days are counted from 0. A version is a position in `releases`.
const releases: List<(Text, Text, Day)> = [
  ("Draw", "1", 0),
  ("Draw", "2", 8),
  ("Draw", "2.5", 22),
  ("Draw", "3", 16),
  ("Draw", "4", 30),
  ("Suite", "X", 3),
  ("Suite", "Y", 20),
]

data Route { from: Int, to: Int, takes: Int, gives: Int, first: Day = 0, last: Day = 99 }

const routes: List<Route> = [
  Route { from: 0, to: 1, takes: 1, gives: 1, last: 18 },
  Route { from: 0, to: 3, takes: 2, gives: 1 },
  Route { from: 1, to: 3, takes: 1, gives: 1 },
  Route { from: 3, to: 4, takes: 1, gives: 1 },
  Route { from: 1, to: 5, takes: 3, gives: 2, first: 12 },
  Route { from: 5, to: 3, takes: 1, gives: 2 },
]

// Only Draw can be reinstated.
const draw_window = 6

fn name_of(version: Int) -> VersionName {
  VersionName { product: releases[version].0, version: releases[version].1 }
}

fn small_catalog() -> Catalog {
  var vendors = Catalog.new()
  for version, (_, name, day) in releases {
    vendors.add_release(name_of(version), day, name == "2.5")
  }

  for route in routes {
    ratio = Ratio { takes: route.takes, gives: route.gives }
    vendors.add_path(name_of(route.from), name_of(route.to), ratio, Period {
      first: route.first,
      last: route.last,
    })
  }

  vendors.offer_reinstatement("Draw", :within(draw_window))
  vendors
}

data Seat {
  record: Text,
  part: Int = 1,
  holder: Text,
  license: Int,
  covered: Set<Int> = Set(),
  purchases: Set<Text>,
}

fn Seat.may_run(self, version: Int, on: Day) -> Bool {
  (product, _, day) = releases[version]
  version == @license or (product == releases[@license].0 and day <= on and @covered.has(day))
}

fn released(name: VersionName, on: Day) -> Int? {
  releases.find_where(((product, version, day)) => {
    product == name.product and version == name.version and day <= on
  })
}

// Returns the seats after a record, or none if it should be refused.
fn after(before: [Seat], record: Record) -> List<Seat>? {
  var seats = copy before
  match record.action {
    :purchase(Purchase { seats: count, version, holder }) => {
      license = try released(version, record.day)
      seats.grow_by(count, Seat {
        record: record.id,
        holder,
        license,
        purchases: Set.of([record.id]),
      })
    }
    :convert(sources, conversion) => {
      base = try remove_seats(edit seats, sources)
      seats.grow_by(conversion.seats, try converted(base, record, conversion))
    }
    :change(sources, change) => {
      var parts = List<(Text, Int)>()
      for seat in try remove_seats(edit seats, sources) {
        parts.push_unique((seat.record, seat.part))
        part = (try parts.find((seat.record, seat.part))) + 1
        seats.push(Seat { ..try changed(seat, change, record.day), record: record.id, part })
      }
    }
  }

  seats
}

fn remove_seats(edit seats: List<Seat>, sources: [Source]) -> List<Seat>? {
  var removed = List<Seat>()
  for source in sources {
    for _ in 0..source.seats {
      seats.sort_by(seat => seat.part)
      at = try seats.find_where(seat => {
        seat.record == source.from.record and seat.part == (source.from.part else seat.part)
      })

      removed.push(seats.remove(at))
    }
  }

  removed
}

fn converted(base: [Seat], record: Record, conversion: Conversion) -> Seat? {
  license = try released(conversion.version, record.day)
  open = routes.filter(route => route.to == license and route.first <= record.day <= route.last)
  is_allowed = open.any(route => {
    base.size % route.takes == 0
      and base.size * route.gives == conversion.seats * route.takes
      and base.all(seat => {
        open.any(
          own => own.takes == route.takes
            and own.gives == route.gives
            and seat.may_run(own.from, record.day)
        )
      })
  })

  if not is_allowed or base.any(seat => seat.holder != base[0].holder) { return none }
  purchases = Set.of(base.flat_map(seat => seat.purchases.keys()))
  Seat { record: record.id, holder: base[0].holder, license, purchases }
}

fn changed(take seat: Seat, change: Change, today: Day) -> Seat? {
  match change {
    :transfer(holder) => seat.holder = holder
    :maintenance(:contract(until)) => {
      if until < today { return none }
      for day in today..=until { seat.covered.add(day) }
    }
    :maintenance(:reinstate(until)) => {
      last = try seat.covered.keys().max()
      gap = today - last - 1
      if until < today or releases[seat.license].0 != "Draw" or not 0 <= gap <= draw_window {
        return none
      }

      for day in last..=until { seat.covered.add(day) }
    }
    :maintenance(:lapse) => {
      if seat.covered.is_empty() { return none }
      seat.covered.retain(day => day < today)
    }
  }

  seat
}

// Mostly names seats that exist, so that many records are accepted.
fn draw_sources(edit rng: random.Rng, seats: [Seat]) -> Sources {
  List.filled_by(1 + rng.below(3) / 2, _ => {
    var from = BatchName { record: "R{rng.below(80)}" }
    if rng.below(10) > 0 and rng.choice(seats) is some(seat) { from.record = seat.record }
    if rng.below(6) == 0 { from.part = 1 + rng.below(2) }
    Source { seats: 1 + rng.below(3), from }
  })
}

fn draw_action(edit rng: random.Rng, seats: [Seat], today: Day) -> Action {
  sources = draw_sources(edit rng, seats)
  holder = if rng.below(5) == 0 { "Beta" } else { "Acme" }
  until = today - 1 + rng.below(9)
  match rng.below(14) {
    0 | 1 => :purchase(Purchase {
      seats: 1 + rng.below(12),
      version: name_of(rng.below(releases.size)),
      holder,
    })
    2 => :change(sources, :transfer(holder))
    3..=6 => :change(sources, :maintenance(:contract(until)))
    7 | 8 => :change(sources, :maintenance(:reinstate(until)))
    9 => :change(sources, :maintenance(:lapse))
    else => {
      route = routes[rng.below(routes.size)]
      eligible = seats.filter(seat => seat.may_run(route.from, today))
      base = if rng.below(4) == 0 { sources } else { draw_sources(edit rng, eligible) }
      count = max(base.sum(source => source.seats) * route.gives / route.takes, 1)
      :convert(base, Conversion { kind: :upgrade, seats: count, version: name_of(route.to) })
    }
  }
}

// Plays a random history into a ledger and into the model, which have to refuse the same records.
pub fn random_ledger(seed: u64) -> Ledger {
  var rng = random.new(seed)
  last_day = 10 + rng.below(30)
  var ledger = Ledger.new(small_catalog(), last_day), seats = List<Seat>()
  for step in 0..4 * (last_day + 1) {
    record = Record { day: step / 4, id: "R{step}", action: draw_action(edit rng, seats, step / 4) }
    var is_accepted = true
    ledger.apply(record) catch _ { is_accepted = false }
    expected = after(seats, record)
    expect is_accepted == (expected is not none)
    if expected is some(next) { seats = next }
  }

  expect_same_holdings(ledger, seats)
  ledger
}

fn expect_same_holdings(ledger: Ledger, seats: [Seat]) {
  var expected = Map<(Text, VersionName), List<Seat>>()
  for seat in seats {
    var highest = seat.license
    for version in highest..releases.size {
      if seat.may_run(version, ledger.day) { highest = version }
    }

    expected.get_or_insert((seat.holder, name_of(highest)), []).push(seat)
  }

  report = holdings.list(ledger)
  expect report.size == expected.size
  for holding in report {
    same = expected[(holding.holder, ledger.vendors.name(holding.highest))]
    expect holding.seats == same.size
    expect holding.maintained == same.count(seat => seat.covered.has(ledger.day))
    expect Set.of(holding.purchases(ledger)) == Set.of(same.flat_map(seat => seat.purchases.keys()))
  }
}

test "the ledger agrees with the model" (seed: u64) { _ = random_ledger(seed) }

test "the random histories get every kind of record accepted" {
  var actions = List<Action>()
  for seed in 0..50 {
    ledger = random_ledger(u64(seed))
    for id in 0..ledger.batches.all.size { actions.push(ledger.record(id).action) }
  }

  expect actions.count(action => action is :convert(base, _) and base.size > 1) >= 10
  expect actions.count(action => action is :change(_, :maintenance(:reinstate(_)))) >= 10
  expect actions.count(action => action is :change(_, :maintenance(:lapse))) >= 10
  expect actions.count(action => action is :change(_, :transfer(_))) >= 10
}
