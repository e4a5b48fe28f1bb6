// Compares the ledger with a slow model that follows each seat by itself, and keeps a set of the
// days that it's covered. The model has no batches, and shares none of the ledger's rules.
import random
import ./batches { BatchId, Ratio }
import ./days { Day }
import ./holdings
import ./ledger { Ledger }
import ./records {
  Action, BatchName, Change, Conversion, ConversionKind, Purchase, Record, Source, Sources,
}
import ./worlds { World }

pub data Seat {
  record: Text,
  part: Int = 1,
  holder: Text,
  license: Int,
  covered: Set<Int> = Set(),
  paid_by: List<(Int, Text)> = [],  // the records to credit for each covered day that has a release
  purchases: Set<Text>,
}

pub fn Seat.may_run(self, world: World, version: Int, on: Day) -> Bool {
  day = world.releases[version].day
  version == @license
    or (world.product(version) == world.product(@license) and day <= on and @covered.has(day))
}

pub fn Seat.versions(self, world: World, on: Day) -> List<Int> {
  List
    .filled_by(world.releases.size, version => version)
    .filter(version => @may_run(world, version, on))
}

// Returns the versions that a seat may run only by downgrade.
pub fn Seat.downgrades(self, world: World, on: Day) -> List<Int> {
  terms = world.downgrades.get(world.product(@license)) else return []
  if terms.while_maintained and not @covered.has(on) { return [] }
  var gained = Set<Int>()
  for own in @versions(world, on) {
    below = List
      .filled_by(own, version => version)
      .filter(version => world.product(version) == world.product(own))
      .filter(version => not world.is_backport(version))
    gained.extend(if terms.depth is some(count) { below.last_items(count) } else { below[..] })
  }

  gained.keys().filter(version => not @may_run(world, version, on)).sorted()
}

pub fn Seat.highest(self, world: World, on: Day) -> Int {
  @versions(world, on).max() else panic("a seat may run its license")
}

// Returns the seats after a record, or none if it should be refused.
pub fn after(world: World, before: [Seat], record: Record) -> List<Seat>? {
  var seats = copy before
  match record.action {
    :purchase(Purchase { seats: count, version, holder }) => {
      license = try world.released(version, record.day)
      seats.grow_by(count, Seat {
        record: record.id,
        holder,
        license,
        purchases: Set.of([record.id]),
      })
    }
    :convert(sources, conversion) => {
      base = try remove_seats(world, edit seats, sources)
      seats.grow_by(conversion.seats, try converted(world, base, record, conversion))
    }
    :change(sources, change) => {
      var parts = List<(Text, Int)>()
      for seat in try remove_seats(world, edit seats, sources) {
        parts.push_unique((seat.record, seat.part))
        part = (try parts.find((seat.record, seat.part))) + 1
        seats.push(Seat { ..try changed(world, seat, change, record), record: record.id, part })
      }
    }
  }

  seats
}

pub fn remove_seats(world: World, edit seats: List<Seat>, sources: [Source]) -> List<Seat>? {
  var removed = List<Seat>()
  for source in sources {
    remaining = seats.filter(seat => seat.record == source.from.record)
    is_mixed = remaining.any(seat => {
      seat.holder != remaining[0].holder
        or world.product(seat.license) != world.product(remaining[0].license)
    })

    if source.from.part is none and source.seats < remaining.size and is_mixed { return none }
    for _ in 0..source.seats {
      seats.sort_by(seat => seat.part)
      at = try seats.find_where(seat => {
        seat.record == source.from.record and seat.part == (source.from.part else seat.part)
      })

      removed.push(seats.remove(at))
    }
  }

  removed
}

fn converted(world: World, base: [Seat], record: Record, conversion: Conversion) -> Seat? {
  license = try world.released(conversion.version, record.day)
  open = world.routes.filter(route => route.to == license and route.is_open(record.day))
  is_allowed = open.any(route => {
    base.size % route.ratio.takes == 0
      and base.size * route.ratio.gives == conversion.seats * route.ratio.takes
      and base.all(seat => {
        open.any(own => own.ratio == route.ratio and seat.may_run(world, own.from, record.day))
      })
  })

  if not is_allowed or base.any(seat => seat.holder != base[0].holder) { return none }
  purchases = Set.of(base.flat_map(seat => seat.purchases.keys()))
  var made = Seat { record: record.id, holder: base[0].holder, license, purchases }
  if conversion.keeps_maintenance {
    if base.any(seat => not seat.covered.has(record.day)) { return none }
    last = try base.filter_map(seat => seat.covered.keys().max()).min()
    for day in record.day..=last { made.covered.add(day) }
    made.paid_by = Set.of(base.flat_map(seat => copy seat.paid_by)).keys()
    made.paid_by.retain(((day, _)) => made.covered.has(day))
  }

  made
}

// A day that's paid for twice is credited to the first record.
fn Seat.pay(edit self, world: World, day: Int, id: Text) {
  if not @covered.has(day) and world.releases.any(release => release.day == day) {
    @paid_by.push((day, id))
  }

  @covered.add(day)
}

fn changed(world: World, take seat: Seat, change: Change, record: Record) -> Seat? {
  today = record.day
  match change {
    :transfer(holder) => seat.holder = holder
    :maintenance(:contract(until)) => {
      if until < today { return none }
      for day in today..=until { seat.pay(world, day, record.id) }
    }
    :maintenance(:reinstate(until)) => {
      last = try seat.covered.keys().max()
      gap = today - last - 1
      is_offered = match world.terms[world.product(seat.license)] {
        :not_offered => false
        :within(window) => gap <= window
        :any_time => true
      }

      if until < today or gap < 0 or not is_offered { return none }
      for day in last..=until { seat.pay(world, day, record.id) }
    }
    :maintenance(:lapse) => {
      if seat.covered.is_empty() { return none }
      seat.covered.retain(day => day < today)
      seat.paid_by.retain(((day, _)) => day < today)
    }
  }

  seat
}

// Mostly names seats that exist, so that many records are accepted.
fn draw_sources(edit rng: random.Rng, seats: [Seat]) -> Sources {
  List.filled_by(1 + rng.below(3) / 2, _ => {
    var from = BatchName { record: "R{rng.below(80)}" }
    if rng.below(10) > 0 and rng.choice(seats) is some(seat) { from.record = seat.record }
    if rng.below(6) == 0 { from.part = 1 + rng.below(2) }
    Source { seats: 1 + rng.below(3), from }
  })
}

fn draw_action(world: World, edit rng: random.Rng, seats: [Seat], today: Day) -> Action {
  // Left to chance, few reinstatements and lapses would name seats that were ever covered.
  once_covered = seats.filter(seat => not seat.covered.is_empty())
  is_aimed = rng.below(2) == 0 and not once_covered.is_empty()
  sources = draw_sources(edit rng, if is_aimed { once_covered[..] } else { seats })
  holder = if rng.below(5) == 0 { "Bo's Lab" } else { "Acme" }
  until = today - 1 + rng.below(9)
  match rng.below(14) {
    0 | 1 => :purchase(Purchase {
      seats: 1 + rng.below(12),
      version: world.releases[rng.below(world.releases.size)].name,
      holder,
    })
    2 => :change(sources, :transfer(holder))
    3..=6 => :change(sources, :maintenance(:contract(until)))
    7 | 8 => :change(sources, :maintenance(:reinstate(until)))
    9 => :change(sources, :maintenance(:lapse))
    else => {
      route = world.routes[rng.below(world.routes.size)]
      var eligible = seats.filter(seat => seat.may_run(world, route.from, today))

      // Half of the conversions that could keep maintenance try to, and a few that can't.
      covered = eligible.filter(seat => seat.covered.has(today))
      keeps_maintenance = rng.below(if covered.is_empty() { 20 } else { 2 }) == 0
      if keeps_maintenance and not covered.is_empty() and rng.below(4) > 0 { eligible = covered }
      var base = if rng.below(4) == 0 { sources } else { draw_sources(edit rng, eligible) }
      if rng.below(2) == 0 {
        // Fills the last block, which a ratio such as 4:2 would seldom get by chance.
        base[0].seats += (-base.sum(source => source.seats)).floor_mod(route.ratio.takes)
      }

      count = max(base.sum(source => source.seats) * route.ratio.gives / route.ratio.takes, 1)
      version = world.releases[route.to].name
      kind = ConversionKind.all[rng.below(2)]
      :convert(base, Conversion { kind, seats: count, version, keeps_maintenance })
    }
  }
}

// A random history, and what the model and the ledger made of it.
pub data Story {
  world: World,
  records: List<Record> = [],  // by date
  refused: List<Int> = [],     // positions in `records`
  seats: List<Seat> = [],
  ledger: Ledger,
}

// Returns a story in the fixed catalog, and one in a random catalog.
pub fn random_stories(seed: u64) -> List<Story> {
  var rng = random.new(seed)
  fixed = play(World.fixed(), edit rng)
  var world = World.random(edit rng)
  world.draw_downgrades(random.stream(seed, 3))
  [fixed, play(world, edit rng)]
}

// Few random conversions take seats that were ever covered, so these stories end with some that do.
pub fn stories_with_conversions(seed: u64) -> List<Story> {
  var rng = random.stream(seed, 2), all = random_stories(seed)
  for edit story in all {
    for step in 0..40 {
      action = draw_conversion(story, edit rng) else continue
      record = Record { day: story.ledger.day, id: "C{step}", action }
      story.seats = after(story.world, story.seats, record) else continue
      story.ledger.apply(record)
      story.records.push(record)
    }
  }

  all
}

fn draw_conversion(story: Story, edit rng: random.Rng) -> Action? {
  route = try rng.choice(story.world.routes)
  var eligible = story.seats.filter(seat => {
    not seat.covered.is_empty() and seat.may_run(story.world, route.from, story.ledger.day)
  })

  // Those that keep maintenance take larger pools, which are likelier to end on different days.
  keeps_maintenance = rng.below(2) == 0
  if keeps_maintenance { eligible.retain(seat => seat.covered.has(story.ledger.day)) }
  blocks = if keeps_maintenance { max(eligible.size / route.ratio.takes, 1) } else { 1 }
  base = rng.sample(eligible, blocks * route.ratio.takes)
    .map(seat => Source { seats: 1, from: BatchName { record: seat.record, part: seat.part } })
  version = story.world.releases[route.to].name
  seats = blocks * route.ratio.gives
  :convert(try Sources.of(base), Conversion { kind: :upgrade, seats, version, keeps_maintenance })
}

// Plays a random history into a ledger and into the model, which have to refuse the same records.
fn play(world: World, edit rng: random.Rng) -> Story {
  last_day = 10 + rng.below(30)
  var story = Story { world, ledger: Ledger.new(world.catalog(), last_day) }, ids = Set<Text>()
  for step in 0..4 * (last_day + 1) {
    day = step / 4
    id = "R{if rng.below(30) == 0 { rng.below(step + 1) } else { step }}"
    record = Record { day, id, action: draw_action(world, edit rng, story.seats, day) }
    var is_accepted = true
    story.ledger.apply(record) catch _ { is_accepted = false }
    if not ids.has(id) and after(world, story.seats, record) is some(next) {
      expect is_accepted
      story.seats = next
      ids.add(id)
    } else {
      expect not is_accepted
      story.refused.push(step)
    }

    story.records.push(record)
  }

  expect_same_holdings(story)
  story
}

pub fn Story.accepted(self) -> List<Record> {
  var accepted = List<Record>()
  for step, record in @records {
    if not @refused.has(step) { accepted.push(record) }
  }

  accepted
}

pub fn Story.accepted_ids(self) -> List<Text> { @accepted().map(record => copy record.id) }

// Returns the model's seats at the end of any day.
pub fn Story.seats_on(self, day: Day) -> List<Seat> {
  var seats = List<Seat>()
  for record in @accepted() {
    if record.day <= day {
      seats = after(@world, seats, record) else panic("it was accepted")
    }
  }

  seats
}

// Returns the model's seats that go by the same name as one of the ledger's batches.
pub fn Story.seats_of(self, id: BatchId) -> List<Seat> {
  name = @ledger.entitlement(id).name
  @seats.filter(seat => seat.record == name.record and seat.part == (name.part else 1))
}

// Returns the rows that the model expects in the report of seats, with one space between words.
pub fn Story.seat_rows(self, day: Day) -> List<Text> {
  groups = @seats_on(day).group_by(seat => {
    (seat.holder, @world.releases[seat.license].name.product, -seat.highest(@world, day))
  })

  ids = @accepted_ids()
  groups.keys().sorted().map(key => {
    seats = groups[key]
    maintained = seats.count(seat => seat.covered.has(day))
    purchases = ids.filter(id => seats.any(seat => seat.purchases.has(id))).join(", ")
    "{key.0} {@world.releases[-key.2].name} {seats.size} {maintained} {purchases}"
  })
}

fn expect_same_holdings(story: Story) {
  world = story.world
  ledger = story.ledger
  expected = story.seats.group_by(seat => {
    (seat.holder, world.releases[seat.highest(world, ledger.day)].name)
  })

  report = holdings.list(ledger)
  expect report.size == expected.size
  for holding in report {
    same = expected[(holding.holder, ledger.vendors.name(holding.highest))]
    expect holding.seats == same.size
    expect holding.maintained == same.count(seat => seat.covered.has(ledger.day))
    expect Set.of(holding.purchases(ledger)) == Set.of(same.flat_map(seat => seat.purchases.keys()))
  }

  // The highest version can hide a lower one that's missing, or one that shouldn't be there.
  for id, live in ledger.batches.live {
    same = story.seats_of(id)
    expect live == same.size
    if same.first() is some(seat) {
      expect ledger.versions(id).map(version => ledger.vendors.name(version))
        == seat.versions(world, ledger.day).map(version => world.releases[version].name)
    }
  }
}

test "the ledger agrees with the model" (seed: u64) { _ = random_stories(seed) }

test "the random histories get every kind of record accepted" {
  which = each(0, 1)
  var actions = List<Action>()
  for seed in 0..50 {
    ledger = random_stories(u64(seed))[which].ledger
    for id in 0..ledger.batches.all.size { actions.push(ledger.record(id).action) }
  }

  expect actions.count(action => action is :convert(base, _) and base.size > 1) >= 10
  expect actions.count(action => action is :convert(_, made) and made.keeps_maintenance) >= 10
  expect actions.count(action => action is :change(_, :maintenance(:reinstate(_)))) >= 10
  expect actions.count(action => action is :change(_, :maintenance(:lapse))) >= 10
  expect actions.count(action => action is :change(_, :transfer(_))) >= 10
}

test "the random catalogs get seats converted at 4:2, and reinstated with no deadline" {
  var unreduced = 0, any_time = 0
  for seed in 0..50 {
    ledger = random_stories(u64(seed))[1].ledger
    for id, batch in ledger.batches.all {
      if batch.origin == :conversion(Ratio { takes: 4, gives: 2 }) { unreduced += 1 }
      terms = ledger.vendors.product(batch.details.rights.license.product).reinstatement
      is_reinstated = ledger.record(id).action is :change(_, :maintenance(:reinstate(_)))
      if is_reinstated and terms is :any_time { any_time += 1 }
    }
  }

  expect unreduced >= 10
  expect any_time >= 10
}

test "the random histories keep maintenance from uneven pools, and gain versions by it" {
  var uneven = 0, gained = 0
  for seed in 0..50 {
    for story in stories_with_conversions(u64(seed)) {
      ledger = story.ledger
      for id, batch in ledger.batches.all {
        if not (ledger.record(id).action is :convert(_, made) and made.keeps_maintenance) {
          continue
        }

        ends = batch.taken.map((source, _) => ledger.entitlement(source).rights.coverage.last_day())
        if ends.any(end => end != ends[0]) { uneven += 1 }
        if ledger.versions(id).size > 1 { gained += 1 }
      }
    }
  }

  expect uneven >= 10
  expect gained >= 10
}
