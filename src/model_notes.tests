// The notes that the model expects, which it finds by looking at each seat that a conversion took.
import random
import ./days { Day }
import ./model { Seat, Story, after, random_stories, remove_seats }
import ./records { Action, BatchName, Conversion, Record, Source, Sources }
import ./worlds { World }

// `holder` and `products` are the filters that keep the note.
pub data Note { text: Text, holder: Text, products: List<Text> }

pub fn of_conversions(story: Story, day: Day) -> List<Note> {
  var seats = List<Seat>(), notes = List<Note>(), records_with_parts = Set<Text>()
  for record in story.accepted().filter(record => record.day <= day) {
    next = after(story.world, seats, record) else panic("it was accepted")
    if record.action is :convert(sources, _) {
      made = next.first_where(seat => seat.record == record.id) else panic("it made a seat")
      var rest = copy seats
      taken = remove_seats(story.world, edit rest, sources) else panic("it was accepted")
      for (id, part), base in taken.group_by(seat => (seat.record, seat.part)) {
        name: Text = if records_with_parts.has(id) { "{id} part {part}" } else { id }
        notes += of_batch(story.world, record, made, name, base)
      }
    }

    seats = next
    if seats.any(seat => seat.record == record.id and seat.part > 1) {
      records_with_parts.add(record.id)
    }
  }

  notes
}

fn of_batch(world: World, record: Record, made: Seat, name: Str, base: [Seat]) -> List<Note> {
  seat = base[0]
  taken = if base.size == 1 { "1 seat of {name}" } else { "{base.size} seats of {name}" }
  var texts = List<Text>()
  if seat.covered.keys().filter(day => day > record.day and not made.covered.has(day)).max()
      is some(last) {
    texts.push("Note: {record.id} ended maintenance on {taken}, paid until {days.text(last)}")
  }

  got = world.releases[made.license].name
  lost =
    seat.versions(world, record.day).filter(version => not made.may_run(world, version, record.day))
  if lost.max() is some(had) and world.product(had) == got.product and had > made.license {
    texts.push("Note: {record.id} gave up {world.releases[had].name} on {taken}, for {got}")
  }

  products: List<Text> = [world.product(seat.license), got.product]
  texts.map(text => Note { text, holder: seat.holder, products })
}

// A story's records are in order of date, and those of one day in the file's order.
pub fn of_later_records(story: Story, day: Day) -> Text? {
  later = story.accepted().filter(record => record.day > day)
  latest = try later.last()
  count: Text = if later.size == 1 { "1 record" } else { "{later.size} records" }
  "Note: left out {count} dated after {days.text(day)};"
    + " the latest is {latest.id}, dated {days.text(latest.day)}"
}

// Few random conversions take seats that were ever covered, so these stories end with some that do.
pub fn stories(seed: u64) -> List<Story> {
  var rng = random.stream(seed, 2), all = random_stories(seed)
  for edit story in all {
    for step in 0..40 {
      action = draw_conversion(story, edit rng) else continue
      record = Record { day: story.ledger.day, id: "C{step}", action }
      story.seats = after(story.world, story.seats, record) else continue
      story.ledger.apply(record)
      story.records.push(record)
    }
  }

  all
}

fn draw_conversion(story: Story, edit rng: random.Rng) -> Action? {
  route = try rng.choice(story.world.routes)
  var eligible = story.seats.filter(seat => {
    not seat.covered.is_empty() and seat.may_run(story.world, route.from, story.ledger.day)
  })

  // Those that keep maintenance take larger pools, which are likelier to end on different days.
  keeps_maintenance = rng.below(2) == 0
  if keeps_maintenance { eligible.retain(seat => seat.covered.has(story.ledger.day)) }
  blocks = if keeps_maintenance { max(eligible.size / route.ratio.takes, 1) } else { 1 }
  base = rng.sample(eligible, blocks * route.ratio.takes)
    .map(seat => Source { seats: 1, from: BatchName { record: seat.record, part: seat.part } })
  version = story.world.releases[route.to].name
  seats = blocks * route.ratio.gives
  :convert(try Sources.of(base), Conversion { kind: :upgrade, seats, version, keeps_maintenance })
}

test "the random histories get every kind of note on a conversion" {
  var notes = List<Note>()
  for seed in 0..50 {
    for story in stories(u64(seed)) { notes += of_conversions(story, story.ledger.day) }
  }

  expect notes.count(note => note.text.contains("ended maintenance")) >= 10
  expect notes.count(note => note.text.contains(" part ")) >= 10
  expect notes.count(note => note.products[0] != note.products[1]) >= 10
  expect notes.count(note => note.text.contains("gave up")) >= 10
}

test "the random histories keep maintenance from uneven pools, and gain versions by it" {
  var uneven = 0, gained = 0
  for seed in 0..50 {
    for story in stories(u64(seed)) {
      ledger = story.ledger
      for id, batch in ledger.batches.all {
        if not (ledger.record(id).action is :convert(_, made) and made.keeps_maintenance) {
          continue
        }

        ends = batch.taken.map((source, _) => ledger.entitlement(source).rights.coverage.last_day())
        if ends.any(end => end != ends[0]) { uneven += 1 }
        if ledger.versions(id).size > 1 { gained += 1 }
      }
    }
  }

  expect uneven >= 10
  expect gained >= 10
}
