import random
import ./batches { Ratio }
import ./catalog { VersionName }
import ./days
import ./filters { Filter }
import ./holdings
import ./model { Story, after, random_stories }
import ./records { Action, BatchName, Conversion, Purchase, Record, Source }
import ./reports
import ./samples { replayed }
import ./worlds { Launch, Route, World }

fn credits(ledger: Ledger, id: BatchId) -> List<Text> {
  of(ledger, id).grants.map(grant => grant.records(ledger).join(" "))
}

test "a version is credited to the contract that ran when it came out, and not to one cut short" {
  ledger = replayed("""
    2010-02-01 A purchase 10 Draw 1 for Acme
    2012-01-01 M maintain 10 of A until 2019-12-31
    2014-01-01 L lapse 10 of M
    2014-07-01 R reinstate 10 of L until 2014-12-31
    2015-01-01 T transfer 10 of R to Beta
    """)
  expect credits(ledger, 4) == ["A", "M", "R"]
}

test "a version gained by maintenance that was kept is credited to what paid for its day" {
  ledger = replayed("""
    2010-02-01 A purchase 3 Draw 1 for Acme
    2012-01-01 M maintain 3 of A until 2019-12-31
    2013-01-01 L lapse 3 of M
    2013-06-01 R reinstate 3 of L until 2015-12-31
    2013-07-01 N maintain 3 of R until 2017-01-01
    2014-01-01 U upgrade 3 of N to 3 Draw 2 with maintenance
    2015-01-01 T trade-in 3 of U to 2 Suite X with maintenance
    """)
  expect credits(ledger, 5) == ["U", "R", "N"]
  expect credits(ledger, 6) == ["T", "N"]
}

test "a caller gets each part that paid for a pool, and each of their records once" {
  ledger = replayed("""
    2010-02-01 A purchase 2 Draw 1 for Acme
    2010-02-01 B purchase 1 Draw 1 for Acme
    2013-01-01 N maintain 1 of A and 1 of B until 2014-12-31
    2013-01-01 M maintain 1 of A until 2014-12-31
    2013-02-01 U upgrade 1 of N part 2 and 1 of M and 1 of N to 3 Draw 2 with maintenance
    """)
  expect of(ledger, 5).grants.map(grant => copy grant.by) == [[5], [2, 3, 4]]
  expect credits(ledger, 5) == ["U", "N M"]
}

test "a license is credited to its conversion, even if maintenance paid for its day" {
  ledger = replayed("""
    2010-02-01 A purchase 3 Draw 1 for Acme
    2012-01-01 M maintain 3 of A until 2013-12-31
    2012-06-01 U upgrade 3 of M to 3 Draw 2 with maintenance
    """)
  expect credits(ledger, 2) == ["U"]
}

test "every grant cites a document in the lineage that could have given it" (seed: u64) {
  ledger = random_stories(seed)[each(0, 1)].ledger
  for id, batch in ledger.batches.all {
    found = of(ledger, id)
    expect found.grants.all(grant => grant.by.size > 0)
    for (version, by) in found.grants.flat_map(grant => grant.by.map(by => (grant.version, by))) {
      expect found.lineage.has(by)
      record = ledger.record(by)
      name = ledger.vendors.name(version)
      released = ledger.vendors.release(version).day
      expect match record.action {
        :purchase(purchase) => purchase.version == name
        :convert(_, conversion) => conversion.version == name
        :change(_, :maintenance(:contract(until))) => record.day <= released <= until
        :change(_, :maintenance(:reinstate(until))) => released <= until
        else => false
      }
    }

    if batch.origin is :conversion(_) {
      for source, _ in batch.taken {
        expect ledger.versions(source).has(base_version(ledger, id, source))
      }
    }
  }
}

// Two products that trade for each other, and that each have a release every third day.
fn busy_world() -> World {
  var world = World { releases: [], routes: [], terms: Map() }
  for product in ["Draw", "Suite"] {
    world.terms[product] = :any_time
    for rank in 0..10 {
      world.releases.push(Launch {
        name: VersionName { product, version: "{rank}" },
        day: 3 * rank,
      })
    }
  }

  ratio = Ratio { takes: 1, gives: 1 }
  world.routes = [Route { from: 0, to: 10, ratio }, Route { from: 10, to: 0, ratio }]
  world
}

// Few random stories pool kept maintenance again and again, so this one does little else.
fn story_of_pools(seed: u64) -> Story {
  var rng = random.stream(seed, 4)
  world = busy_world()
  var story = Story { world, ledger: Ledger.new(world.catalog(), 30) }
  for step in 0..80 {
    day = step / 4
    record = Record { day, id: "R{99 - step}", action: draw_pooling(edit rng, story, day) }
    story.seats = after(world, story.seats, record) else continue
    story.ledger.apply(record)
    story.records.push(record)
  }

  story
}

fn draw_pooling(edit rng: random.Rng, story: Story, day: Int) -> Action {
  releases = story.world.releases
  one = rng.choice(story.seats)
    else return :purchase(Purchase { seats: 8, version: releases[0].name, holder: "Acme" })
  alike = story.seats.filter(seat => seat.license == one.license)
  sources = rng.sample(alike, rng.between(1, min(alike.size, 3)))
    .map(seat => Source { seats: 1, from: BatchName { record: seat.record, part: seat.part } })
  until = day + rng.below(16)
  match rng.below(10) {
    0..=2 => :change(sources, :maintenance(:contract(until)))
    3 => :change(sources, :maintenance(:reinstate(until)))
    4 => :change(sources, :maintenance(:lapse))
    else => :convert(sources, Conversion {
      kind: :trade_in,
      seats: sources.size,
      version: releases[10 - one.license].name,
      keeps_maintenance: true,
    })
  }
}

// Returns the lines of a proof that credit maintenance, as the model expects them.
fn model_credits(story: Story) -> List<Text> {
  ids = story.accepted_ids()
  var lines = List<Text>()
  for id in holdings.list(story.ledger).flat_map(holding => copy holding.batches) {
    seat = story.seats_of(id).first() else panic("the model has each live batch")
    for version in seat.versions(story.world, story.ledger.day) {
      if version == seat.license { continue }
      release = story.world.releases[version]
      payers = ids.filter(payer => seat.paid_by.has((release.day, payer))).join(", ")
      lines.push("  May run {release.name}, released on {days.text(release.day)} under {payers}")
    }
  }

  lines
}

test "a proof credits each version to the records that paid for the model's seats" (seed: u64) {
  for story in random_stories(seed) + [story_of_pools(seed)] {
    lines = reports.proofs(story.ledger, Filter {}).lines().map(line => "{line}")
    expect lines.filter(line => line.contains(", released on ")) == model_credits(story)
  }
}

test "a license is credited to the latest conversion, however often it was traded back" (
  seed: u64,
) {
  ledger = story_of_pools(seed).ledger
  for id, batch in ledger.batches.all {
    found = of(ledger, id)
    latest = found.lineage.last_where(step => ledger.batches.all[step].origin is not :split)
      else panic("a lineage begins with a purchase")
    expect found.grants.has(Grant { version: batch.details.rights.license, by: [latest] })
  }
}

test "the stories of pools get versions that several records paid for" {
  lines = List.filled_by(20, seed => model_credits(story_of_pools(u64(seed)))).join([])
  expect lines.count(line => line.count(", R") == 1) >= 10
  expect lines.count(line => line.count(", R") >= 2) >= 10
}
