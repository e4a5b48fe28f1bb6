// The notes that the model expects, which it finds by looking at each seat that a conversion took.
import random
import ./days { Day }
import ./model { Seat, Story, after, random_stories, remove_seats }
import ./records { Action, BatchName, Conversion, Record, Source, Sources }
import ./worlds { World }

// `holder` and `products` are the filters that keep the note.
pub data Note { text: Text, holder: Text, products: List<Text> }

pub fn of_conversions(story: Story, day: Day) -> List<Note> {
  var seats = List<Seat>(), notes = List<Note>(), records_with_parts = Set<Text>()
  for record in story.accepted().filter(record => record.day <= day) {
    if record.action is :convert(sources, conversion) {
      var rest = copy seats
      taken = remove_seats(edit rest, sources) else panic("it was accepted")
      for (id, part), base in taken.group_by(seat => (seat.record, seat.part)) {
        name: Text = if records_with_parts.has(id) { "{id} part {part}" } else { id }
        notes += of_batch(story.world, record, conversion, name, base)
      }
    }

    seats = after(story.world, seats, record) else panic("it was accepted")
    if seats.any(seat => seat.record == record.id and seat.part > 1) {
      records_with_parts.add(record.id)
    }
  }

  notes
}

fn of_batch(world: World, record: Record, made: Conversion, name: Str, base: [Seat]) -> List<Note> {
  seat = base[0]
  taken = if base.size == 1 { "1 seat of {name}" } else { "{base.size} seats of {name}" }
  var texts = List<Text>()
  if seat.covered.keys().filter(day => day > record.day).max() is some(last) {
    texts.push("Note: {record.id} ended maintenance on {taken}, paid until {days.text(last)}")
  }

  had = seat.highest(world, record.day)
  got = world.released(made.version, record.day) else panic("it was accepted")
  if world.product(had) == world.product(got) and had > got {
    texts.push(
      "Note: {record.id} gave up {world.releases[had].name} on {taken}, for {made.version}"
    )
  }

  products: List<Text> = [world.product(had), world.product(got)]
  texts.map(text => Note { text, holder: seat.holder, products })
}

// A story's records are in order of date, and those of one day in the file's order.
pub fn of_later_records(story: Story, day: Day) -> Text? {
  later = story.accepted().filter(record => record.day > day)
  latest = try later.last()
  count: Text = if later.size == 1 { "1 record" } else { "{later.size} records" }
  "Note: left out {count} dated after {days.text(day)};"
    + " the latest is {latest.id}, dated {days.text(latest.day)}"
}

// Few random conversions take seats that were ever covered, so these stories end with some that do.
pub fn stories(seed: u64) -> List<Story> {
  var rng = random.stream(seed, 2), all = random_stories(seed)
  for edit story in all {
    for step in 0..20 {
      action = draw_conversion(story, edit rng) else continue
      record = Record { day: story.ledger.day, id: "C{step}", action }
      story.seats = after(story.world, story.seats, record) else continue
      story.ledger.apply(record)
      story.records.push(record)
    }
  }

  all
}

fn draw_conversion(story: Story, edit rng: random.Rng) -> Action? {
  route = try rng.choice(story.world.routes)
  eligible = story.seats.filter(seat => {
    not seat.covered.is_empty() and seat.may_run(story.world, route.from, story.ledger.day)
  })

  base = rng.sample(eligible, route.ratio.takes)
    .map(seat => Source { seats: 1, from: BatchName { record: seat.record, part: seat.part } })
  version = story.world.releases[route.to].name
  :convert(try Sources.of(base), Conversion { kind: :upgrade, seats: route.ratio.gives, version })
}

test "the random histories get every kind of note on a conversion" {
  var notes = List<Note>()
  for seed in 0..50 {
    for story in stories(u64(seed)) { notes += of_conversions(story, story.ledger.day) }
  }

  expect notes.count(note => note.text.contains("ended maintenance")) >= 10
  expect notes.count(note => note.text.contains(" part ")) >= 10
  expect notes.count(note => note.products[0] != note.products[1]) >= 10
  expect notes.count(note => note.text.contains("gave up")) >= 10
}
