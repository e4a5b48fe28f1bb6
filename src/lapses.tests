import ./model { random_stories }
import ./records { Action, Conversion, Purchase, Record, Source, Sources }
import ./samples { day, replayed }

const lapsed = """
  2010-02-01 A purchase 7 Draw 1 for Acme
  2010-02-01 B purchase 1 Draw 1 for Acme
  2010-02-01 C purchase 9 Draw 1 for Acme
  2012-01-01 M maintain 7 of A and 1 of B until 2013-12-31
  """

fn draw(number: Int) -> Version { Version { product: 0, rank: number - 1 } }

test "only seats whose maintenance has ended are listed" {
  expect list(replayed(lapsed, on: "2013-12-31")).is_empty()
  expect list(replayed(lapsed, on: "2014-01-01")).map(lapse => lapse.seats) == [8]
}

test "lapsed seats are pooled, and offered each way back" {
  never_closes = days.all_time.last
  suite = Version { product: 1, rank: 0 }
  lapse = list(replayed(lapsed, on: "2015-01-01"))[0]
  expect lapse.day == day("2014-01-01") and lapse.deadline == day("2015-01-01")
  expect lapse.options == [
    :pay_gap(Gap { days: 365, reaches: draw(3) }),
    :convert(Exchange {
      base: 8,
      seats: 4,
      to: draw(3),
      ratio: Ratio { takes: 2, gives: 1 },
      last_day: never_closes,
    }),
    :convert(Exchange {
      base: 8,
      seats: 8,
      to: draw(3),
      ratio: Ratio { takes: 1, gives: 1 },
      last_day: never_closes,
    }),
    :convert(Exchange {
      base: 6,
      seats: 4,
      to: suite,
      ratio: Ratio { takes: 3, gives: 2 },
      last_day: never_closes,
    }),
    :buy(draw(3)),
    :new_contract,
  ]
  expect list(replayed(lapsed, on: "2015-01-02"))[0].options == lapse.options[1..]
}

test "a path to a version that the seats have, or that isn't out yet, isn't offered" {
  options = list(replayed(lapsed, on: "2014-01-01"))[0].options
  expect options.all(option => option is not :convert(exchange) or exchange.to.product == 1)
}

// Names the first `count` of a lapse's seats.
fn sources(ledger: Ledger, lapse: Lapse, count: Int) -> Sources {
  var found = List<Source>(), needed = count
  for id in lapse.batches {
    seats = min(needed, ledger.batches.live[id])
    if seats > 0 {
      found.push(Source { seats, from: ledger.entitlement(id).name })
    }

    needed -= seats
  }

  found
}

// Enters one more record, and returns the highest version of each batch that it made.
fn outcome(take ledger: Ledger, action: Action) -> Set<Version> {
  first = ledger.batches.all.size
  ledger.apply(Record { day: ledger.day, id: "option", action })
  Set.of(List.filled_by(ledger.batches.all.size - first, at => ledger.highest_version(first + at)))
}

test "every option can be taken, and gives what it says" (seed: u64) {
  ledger = random_stories(seed)[each(0, 1)].ledger
  for lapse in list(ledger) {
    all = sources(ledger, lapse, lapse.seats)
    reinstate = Action.change(all, :maintenance(:reinstate(ledger.day)))
    if not lapse.options.any(option => option is :pay_gap(_)) {
      expect outcome(ledger, reinstate) fails :bad_maintenance(_, _)
    }

    for option in lapse.options {
      match option {
        :pay_gap(gap) => expect outcome(ledger, reinstate) == Set.of([gap.reaches])
        :convert(exchange) => {
          conversion = Conversion {
            kind: :upgrade,
            seats: exchange.seats,
            version: ledger.vendors.name(exchange.to),
          }

          expect outcome(ledger, :convert(sources(ledger, lapse, exchange.base), conversion))
            == Set.of([exchange.to])
        }
        :buy(version) => {
          purchase = Purchase {
            seats: lapse.seats,
            version: ledger.vendors.name(version),
            holder: "Acme",
          }

          expect outcome(ledger, :purchase(purchase)) == Set.of([version])
        }
        :new_contract => {
          [highest] = outcome(ledger, :change(all, :maintenance(:contract(ledger.day)))).keys()
            else panic("the seats should all end up alike")
          expect highest == lapse.highest or ledger.vendors.release(highest).day == ledger.day
        }
      }
    }
  }
}
