import ./catalog_file
import ./history_file
import ./model { Seat, Story, random_stories }
import ./records { Action, Conversion, History, Purchase, Record, Source, Sources }
import ./samples { day, replayed }
import ./worlds { World }

const lapsed = """
  2010-02-01 A purchase 7 Draw 1 for Acme
  2010-02-01 B purchase 1 Draw 1 for Acme
  2010-02-01 C purchase 9 Draw 1 for Acme
  2012-01-01 M maintain 7 of A and 1 of B until 2013-12-31
  """

fn draw(number: Int) -> Version { Version { product: 0, rank: number - 1 } }

test "only seats whose maintenance has ended are listed" {
  expect list(replayed(lapsed, on: "2013-12-31")).is_empty()
  expect list(replayed(lapsed, on: "2014-01-01")).map(lapse => lapse.seats) == [8]
}

test "lapsed seats are pooled, and offered each way back" {
  never_closes = days.all_time.last
  suite = Version { product: 1, rank: 0 }
  lapse = list(replayed(lapsed, on: "2015-01-01"))[0]
  expect lapse.day == day("2014-01-01") and lapse.deadline == day("2015-01-01")
  expect lapse.options == [
    :pay_gap(Gap { days: 365, reaches: draw(3) }),
    :convert(Exchange {
      base: 8,
      seats: 4,
      to: draw(3),
      ratio: Ratio { takes: 2, gives: 1 },
      last_day: never_closes,
    }),
    :convert(Exchange {
      base: 8,
      seats: 8,
      to: draw(3),
      ratio: Ratio { takes: 1, gives: 1 },
      last_day: never_closes,
    }),
    :convert(Exchange {
      base: 6,
      seats: 4,
      to: suite,
      ratio: Ratio { takes: 3, gives: 2 },
      last_day: never_closes,
    }),
    :buy(draw(3)),
    :new_contract,
  ]
  expect list(replayed(lapsed, on: "2015-01-02"))[0].options == lapse.options[1..]
}

test "a path to a version that the seats have, or that isn't out yet, isn't offered" {
  options = list(replayed(lapsed, on: "2014-01-01"))[0].options
  expect options.all(option => option is not :convert(exchange) or exchange.to.product == 1)
}

fn exchanges_of(lapse: Lapse) -> List<Exchange> {
  lapse.options.filter_map(option => if option is :convert(exchange) { exchange } else { none })
}

test "an upgrade is offered from the day that its target comes out" {
  expect not exchanges_of(list(replayed(lapsed, on: "2014-05-31"))[0]).any(e => e.to == draw(3))
  expect exchanges_of(list(replayed(lapsed, on: "2014-06-01"))[0]).any(e => e.to == draw(3))
}

fn with_paths(paths: Str, history: Str, on: Str) -> Ledger {
  vendors = catalog_file.parse("{samples.catalog_text}\n{paths}")
  ledger.replay(vendors, history_file.parse(history), day(on))
}

test "an offer that two paths make lasts until the later one closes" {
  (one, other) = each(("2017-06-30", "2017-12-31"), ("2017-12-31", "2017-06-30"))
  paths = "path Draw 1 to Draw 4 until {one}\npath Draw 2 to Draw 4 until {other}"
  found = exchanges_of(list(with_paths(paths, lapsed, "2017-01-01"))[0])
  expect found.filter(e => e.to == draw(4)).map(e => e.last_day) == [day("2017-12-31")]
}

test "an option isn't offered if the ledger would have too many seats to take it" {
  // Doubling the 8 lapsed seats adds 8 to the 17, and so does buying new ones.
  room = each(7, 8)
  history = "{lapsed}\n2015-01-01 Z purchase {Int.max_value() - 17 - room} Suite X for Beta"
  lapse = list(with_paths("path Draw 2 to Draw 4 at 1:2", history, "2017-01-01"))[0]
  expect exchanges_of(lapse).any(e => e.to == draw(4)) == (room == 8)
  expect lapse.options.has(:buy(draw(4))) == (room == 8)
  expect exchanges_of(lapse).any(e => e.to == draw(3))
}

// Names the first `count` of a lapse's seats.
fn sources(ledger: Ledger, lapse: Lapse, count: Int) -> Sources {
  var found = List<Source>(), needed = count
  for id in lapse.batches {
    seats = min(needed, ledger.batches.live[id])
    if seats > 0 {
      found.push(Source { seats, from: ledger.entitlement(id).name })
    }

    needed -= seats
  }

  found
}

// Enters one more record, and returns the highest version of each batch that it made.
fn outcome(take ledger: Ledger, action: Action) -> Set<Version> {
  first = ledger.batches.all.size
  ledger.apply(Record { day: ledger.day, id: "option", action })
  Set.of(List.filled_by(ledger.batches.all.size - first, at => ledger.highest_version(first + at)))
}

test "every option can be taken, and gives what it says" (seed: u64) {
  ledger = random_stories(seed)[each(0, 1)].ledger
  for lapse in list(ledger) {
    all = sources(ledger, lapse, lapse.seats)
    reinstate = Action.change(all, :maintenance(:reinstate(ledger.day)))
    if not lapse.options.any(option => option is :pay_gap(_)) {
      expect outcome(ledger, reinstate) fails :bad_maintenance(_, _)
    }

    for option in lapse.options {
      match option {
        :pay_gap(gap) => expect outcome(ledger, reinstate) == Set.of([gap.reaches])
        :convert(exchange) => {
          conversion = Conversion {
            kind: :upgrade,
            seats: exchange.seats,
            version: ledger.vendors.name(exchange.to),
          }

          expect outcome(ledger, :convert(sources(ledger, lapse, exchange.base), conversion))
            == Set.of([exchange.to])
        }
        :buy(version) => {
          purchase = Purchase {
            seats: lapse.seats,
            version: ledger.vendors.name(version),
            holder: "Acme",
          }

          expect outcome(ledger, :purchase(purchase)) == Set.of([version])
        }
        :new_contract => {
          [highest] = outcome(ledger, :change(all, :maintenance(:contract(ledger.day)))).keys()
            else panic("the seats should all end up alike")
          expect highest == lapse.highest or ledger.vendors.release(highest).day == ledger.day
        }
      }
    }
  }
}

// Works out the conversions for some of the model's seats, which all have the same versions.
fn model_exchanges(world: World, seats: [Seat], today: Day) -> List<Text> {
  highest = seats[0].highest(world, today)
  open = world.routes.filter(route => {
    route.is_open(today) and seats.all(seat => seat.may_run(world, route.from, today))
  })

  var found = List<Text>()
  for route in open {
    target = world.releases[route.to]
    blocks = seats.size / route.ratio.takes
    is_no_gain = world.product(route.to) == world.product(highest) and route.to <= highest
    if blocks == 0 or is_no_gain or today < target.day { continue }
    closings = open
      .filter(other => other.to == route.to and other.ratio == route.ratio)
      .map(other => other.last else days.all_time.last)
    last_day = closings.max() else panic("the route itself is among them")
    found.push_unique(
      "{blocks * route.ratio.takes} to {blocks * route.ratio.gives} {target.name}"
        + " at {route.ratio} by {last_day}"
    )
  }

  found
}

fn model_options(world: World, seats: [Seat], lapsed_on: Int, today: Day) -> List<Text> {
  var options = model_exchanges(world, seats, today) + ["new contract"]
  deadline: Int? = match world.terms[world.product(seats[0].license)] {
    :not_offered => none
    :within(window) => lapsed_on + window
    :any_time => days.all_time.last
  }

  var paid_up = copy seats[0]
  for gap_day in lapsed_on..=today { paid_up.covered.add(gap_day) }
  if deadline is some(last_day) {
    options.push("deadline {last_day}")
    reaches = world.releases[paid_up.highest(world, today)].name
    if today <= last_day { options.push("pay {today - lapsed_on} for {reaches}") }
  }

  for past in 0..=today { paid_up.covered.add(past) }
  newest = paid_up.highest(world, today)
  if newest > seats[0].highest(world, today) { options.push("buy {world.releases[newest].name}") }
  options.sorted()
}

// Words a lapse's options as `model_options` does.
fn listed_options(ledger: Ledger, lapse: Lapse) -> List<Text> {
  var options: List<Text> = lapse.options.map(option => match option {
    :pay_gap(gap) => "pay {gap.days} for {ledger.vendors.name(gap.reaches)}"
    :convert(e) => "{e.base} to {e.seats} {ledger.vendors.name(e.to)} at {e.ratio} by {e.last_day}"
    :buy(version) => "buy {ledger.vendors.name(version)}"
    :new_contract => "new contract"
  })

  if lapse.deadline is some(last_day) { options.push("deadline {last_day}") }
  options.sorted()
}

test "the lapses, their options and their dates are exactly the model's" (seed: u64) {
  for story in random_stories(seed) {
    for today in story.ledger.day..story.ledger.day + 10 {
      var pools = Map<(Int, Text, List<Text>), List<Seat>>()
      for seat in story.seats {
        last = seat.covered.keys().max() else continue
        names = seat.versions(story.world, today).map(at => "{story.world.releases[at].name}")
        if last < today {
          pools.get_or_insert((last + 1, seat.holder, names), []).push(seat)
        }
      }

      owned = ledger_on(story, today)
      found = list(owned)
      expect found.map(lapse => -lapse.day).is_sorted()
      for lapse in found {
        names = owned.versions(lapse.batches[0]).map(version => "{owned.vendors.name(version)}")
        seats = pools.swap_remove((lapse.day, owned.entitlement(lapse.batches[0]).holder, names))
          else panic("the model has no such lapse")
        expect lapse.seats == seats.size
        expect listed_options(owned, lapse) == model_options(story.world, seats, lapse.day, today)
      }

      expect pools.is_empty()
    }
  }
}

fn ledger_on(story: Story, today: Day) -> Ledger {
  ledger.replay(story.world.catalog(), History.by_hand(story.accepted()), today)
}

test "an option can still be taken on its last day, and a gap can't be paid for later" (seed: u64) {
  for story in random_stories(seed) {
    for lapse in list(story.ledger) {
      if lapse.deadline is some(last_day) and story.ledger.day <= last_day {
        all = sources(story.ledger, lapse, lapse.seats)
        reinstate = Action.change(all, :maintenance(:reinstate(days.all_time.last)))
        expect outcome(ledger_on(story, last_day), reinstate) succeeds
        if last_day < days.all_time.last {
          expect outcome(ledger_on(story, last_day + 1), reinstate) fails :bad_maintenance(
            _, :too_late,
          )
        }
      }

      for exchange in exchanges_of(lapse) {
        base = sources(story.ledger, lapse, exchange.base)
        version = story.ledger.vendors.name(exchange.to)
        action = Action.convert(base, Conversion { kind: :upgrade, seats: exchange.seats, version })
        expect outcome(ledger_on(story, exchange.last_day), action) == Set.of([exchange.to])
      }
    }
  }
}
