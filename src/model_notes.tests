// The notes that the model expects, which it finds by looking at each seat that a conversion took.
import ./days { Day }
import ./filters { Filter }
import ./model { Seat, Story, after, remove_seats, stories_with_conversions }
import ./records { Record }
import ./worlds { World }

// `holder` and `products` are the filters that keep the note.
data Note { text: Text, holder: Text, products: List<Text> }

// Returns the lines that the model expects after the body of any report.
pub fn ending(story: Story, day: Day, filter: Filter) -> List<Text> {
  var notes = of_conversions(story, day)
    .filter(note => filter.holder is none or filter.holder == note.holder)
    .filter(note => filter.product is not some(product) or note.products.has(product))
    .map(note => copy note.text)
  if of_later_records(story, day) is some(note) { notes.push(note) }
  if notes.is_empty() { [] } else { [""] + notes }
}

fn of_conversions(story: Story, day: Day) -> List<Note> {
  var seats = List<Seat>(), notes = List<Note>(), records_with_parts = Set<Text>()
  for record in story.accepted().filter(record => record.day <= day) {
    next = after(story.world, seats, record) else panic("it was accepted")
    if record.action is :convert(sources, _) {
      made = next.first_where(seat => seat.record == record.id) else panic("it made a seat")
      var rest = copy seats
      taken = remove_seats(story.world, edit rest, sources) else panic("it was accepted")
      for (id, part), base in taken.group_by(seat => (seat.record, seat.part)) {
        name: Text = if records_with_parts.has(id) { "{id} part {part}" } else { id }
        notes += of_batch(story.world, record, made, name, base)
      }
    }

    seats = next
    if seats.any(seat => seat.record == record.id and seat.part > 1) {
      records_with_parts.add(record.id)
    }
  }

  notes
}

fn of_batch(world: World, record: Record, made: Seat, name: Str, base: [Seat]) -> List<Note> {
  seat = base[0]
  taken = if base.size == 1 { "1 seat of {name}" } else { "{base.size} seats of {name}" }
  var texts = List<Text>()
  if seat.covered.keys().filter(day => day > record.day and not made.covered.has(day)).max()
      is some(last) {
    texts.push("Note: {record.id} ended maintenance on {taken}, paid until {days.text(last)}")
  }

  got = world.releases[made.license].name
  lost =
    seat.versions(world, record.day).filter(version => not made.may_run(world, version, record.day))
  if lost.max() is some(had) and world.product(had) == got.product and had > made.license {
    texts.push("Note: {record.id} gave up {world.releases[had].name} on {taken}, for {got}")
  }

  products: List<Text> = [world.product(seat.license), got.product]
  texts.map(text => Note { text, holder: seat.holder, products })
}

// A story's records are in order of date, and those of one day in the file's order.
fn of_later_records(story: Story, day: Day) -> Text? {
  later = story.accepted().filter(record => record.day > day)
  latest = try later.last()
  count: Text = if later.size == 1 { "1 record" } else { "{later.size} records" }
  "Note: left out {count} dated after {days.text(day)};"
    + " the latest is {latest.id}, dated {days.text(latest.day)}"
}

test "the random histories get every kind of note on a conversion" {
  var notes = List<Note>()
  for seed in 0..50 {
    for story in stories_with_conversions(u64(seed)) {
      notes += of_conversions(story, story.ledger.day)
    }
  }

  expect notes.count(note => note.text.contains("ended maintenance")) >= 10
  expect notes.count(note => note.text.contains(" part ")) >= 10
  expect notes.count(note => note.products[0] != note.products[1]) >= 10
  expect notes.count(note => note.text.contains("gave up")) >= 10
}
