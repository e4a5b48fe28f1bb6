// The audit that the model expects, which it finds by pairing one seat or one install at a time.
import random
import ./days { Day }
import ./filters { Filter }
import ./model { Seat, Story }
import ./worlds { World }

// One installed copy.
pub data Installed { holder: Text, version: Int }

// Mostly draws versions that some seat has or is near, so that installs compete for seats.
pub fn draw_installs(edit rng: random.Rng, story: Story, day: Day) -> List<Installed> {
  world = story.world
  seats = story.seats_on(day)
  var copies = List<Installed>()
  for _ in 0..rng.below(10) {
    var holder: Text = ["Acme", "Bo's Lab", "No Seats"][rng.below(3)]
    var version = rng.below(world.releases.size)
    if rng.below(4) > 0 and rng.choice(seats) is some(seat) {
      holder = seat.holder
      version = max(seat.highest(world, day) - rng.below(3), 0)
    }

    if world.releases[version].day <= day {
      copies.grow_by(rng.between(1, 12), Installed { holder, version })
    }
  }

  copies
}

fn fits(world: World, seat: Seat, one: Installed, day: Day) -> Bool {
  seat.holder == one.holder
    and (seat.may_run(world, one.version, day) or seat.downgrades(world, day).has(one.version))
}

// Gives each in turn a partner of its own, if that can be done with none before it losing theirs.
fn partnered(suitable: [List<Int>]) -> List<Bool> {
  var partners = Map<Int, Int>()
  List.filled_by(suitable.size, one => {
    var tried = Set<Int>()
    find_partner(one, suitable, edit partners, edit tried)
  })
}

fn find_partner(
  one: Int,
  suitable: [List<Int>],
  edit partners: Map<Int, Int>,
  edit tried: Set<Int>,
) -> Bool {
  for other in suitable[one] {
    if tried.has(other) { continue }
    tried.add(other)
    rival = partners.get(other).map(found => found)
    if rival is not some(moved) or find_partner(moved, suitable, edit partners, edit tried) {
      partners[other] = one
      return true
    }
  }

  false
}

fn positions(count: Int) -> List<Int> { List.filled_by(count, at => at) }

// The model's seats of one record and part.
data Lot { name: Text, seat: Seat, spare: Int, used: Int }

// Returns the installs that are covered, and the lots in the order that reports list them.
fn pair(story: Story, installed: [Installed], day: Day) -> (List<Installed>, List<Lot>) {
  world = story.world
  ids = story.accepted_ids()
  seats = story.seats_on(day)
    .sorted_by(seat => (seat.highest(world, day), ids.find(seat.record) else 0, seat.part))
  copies = installed.sorted_by(one => -one.version)
  is_covered = partnered(
    copies.map(one => positions(seats.size).filter(at => fits(world, seats[at], one, day)))
  )
  covered = positions(copies.size).filter(at => is_covered[at]).map(at => copy copies[at])
  is_used = partnered(
    seats.map(seat => positions(covered.size).filter(at => fits(world, seat, covered[at], day)))
  )

  lots = positions(seats.size)
    .group_by(at => (seats[at].record, seats[at].part))
    .map((key, ats) => {
      used = ats.count(at => is_used[at])
      Lot { name: name_of(story, key.0, key.1), seat: seats[ats[0]], spare: ats.size - used, used }
    })

  (covered, lots.sorted_by(lot => row(world, lot.seat.holder, lot.seat.highest(world, day))))
}

fn row(world: World, holder: Text, version: Int) -> (Text, Text, Int) {
  (holder, world.product(version), -version)
}

// The model doesn't remember a part whose seats are all gone, so names come from the ledger.
fn name_of(story: Story, record: Text, part: Int) -> Text {
  has_parts = story.ledger.batches.all.count(batch => batch.details.name.record == record) > 1
  if has_parts { "{record} part {part}" } else { record }
}

// Checks an audit's lines, up to its notes, and returns whether it should show a shortage. The
// rules leave open which of the used seats goes to which version, so any sound choice passes.
pub fn expect_audit(
  printed: [Text],
  story: Story,
  installed: [Installed],
  day: Day,
  filter: Filter,
) -> Bool {
  world = story.world
  (covered, all_lots) = pair(story, installed, day)
  var lots = all_lots.filter(lot => is_shown(filter, world, lot.seat.holder, lot.seat.license))
  shown = installed.filter(one => is_shown(filter, world, one.holder, one.version))
  short = shown.size - covered.count(one => shown.has(one))
  var expected: List<Text> = ["Audit on {days.text(day)}: {shown.size} installed, {short} short"]
  for one in Set.of(shown).keys().sorted_by(one => row(world, one.holder, one.version)) {
    count = shown.count(other => other == one)
    var needed = covered.count(other => other == one)
    title = "{one.holder}, {world.releases[one.version].name}"
    expected += ["", "{title}: {count} installed, {count - needed} short"]
    for edit lot in lots {
      (number, some(rest)) = (printed.get(expected.size) else "").trim().cut(' ') else continue
      if not fits(world, lot.seat, one, day) or rest != citation(story, lot, one, day) { continue }
      taken = number.to_int() else panic("a line begins with a count")
      expect taken > 0
      needed -= taken
      lot.used -= taken
      expected.push("  {taken} {rest}")
    }

    expect needed == 0
  }

  if lots.any(lot => lot.spare > 0) { expected += ["", "Spare seats"] }
  for lot in lots {
    expect lot.used == 0
    highest = world.releases[lot.seat.highest(world, day)].name
    if lot.spare > 0 {
      expected.push("  {lot.seat.holder}, {highest}: {lot.spare} of {lot.name}")
    }
  }

  expect printed == expected
  short > 0
}

fn is_shown(filter: Filter, world: World, holder: Text, version: Int) -> Bool {
  (filter.holder else holder) == holder
    and (filter.product is not some(product) or product == world.product(version))
}

fn citation(story: Story, lot: Lot, one: Installed, day: Day) -> Text {
  how = if lot.seat.may_run(story.world, one.version, day) { "" } else { " by downgrade" }
  bought = story.accepted_ids().filter(id => lot.seat.purchases.has(id))
  "of {lot.name}{how}, from {bought.join(", ")}"
}

test "the random installs get covered by downgrade, go short and leave seats spare" {
  var downgraded = 0, short = 0, split = 0
  for seed in 0..20 {
    var rng = random.stream(u64(seed), 1)
    for story in model.random_stories(u64(seed)) {
      day = story.ledger.day
      installed = draw_installs(edit rng, story, day)
      (covered, lots) = pair(story, installed, day)
      seats = story.seats_on(day)
      needs_downgrade = covered.any(one => {
        covered.count(other => other == one) > seats.count(seat => {
          seat.holder == one.holder and seat.may_run(story.world, one.version, day)
        })
      })

      if needs_downgrade { downgraded += 1 }
      if covered.size < installed.size { short += 1 }
      if lots.any(lot => lot.used > 0 and lot.spare > 0) { split += 1 }
    }
  }

  expect downgraded >= 3 and short >= 10 and split >= 10
}
