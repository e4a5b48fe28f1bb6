import ./catalog_file
import ./filters { Filter }
import ./history_file
import ./model { random_stories }
import ./records { History }
import ./reports
import ./samples { day }

const releases = """
  release Draw 1 2010-03-01
  release Draw 2 2012-06-01
  release Draw 2.5 2016-03-01 backport
  release Draw 3 2015-09-15
  release Draw 4 2019-04-02
  release Draw 5 2024-10-01
  """

// Returns what the history's last batch gains on 2025-06-01.
fn gained(terms: Str, history: Str) -> Text {
  vendors = catalog_file.parse("{releases}\ndowngrade Draw {terms}")
  owned = ledger.replay(vendors, history_file.parse(history), day("2025-06-01"))
  of(owned, owned.batches.all.size - 1).map(version => vendors.name(version).version).join(" ")
}

fn bought(version: Str) -> Text { "2019-05-01 A purchase 1 Draw {version} for Acme\n" }

test "backports are neither counted nor gained" {
  expect gained("1 version", bought("4")) == "3"
  expect gained("2 versions", bought("4")) == "2 3"
  expect gained(each("any", "9223372036854775807 versions"), bought("4")) == "1 2 3"
}

test "a seat may downgrade from a backport, and from the lowest version gains nothing" {
  expect gained("1 version", bought("2.5")) == "2"
  expect gained("any", bought("1")) == ""
}

test "versions are counted from each one that was given, and aren't listed if they were given" {
  history = bought("3") + "2024-01-01 M maintain 1 of A until 2024-12-31"
  expect gained("1 version", history) == "2 4"
  expect gained("3 versions", history) == "1 2 4"
}

test "while maintained needs the seat covered on the report's day" {
  terms = "1 version while maintained"
  expect gained(terms, bought("4")) == ""
  expect gained(terms, bought("4") + "2025-01-01 M maintain 1 of A until 2025-05-31") == ""
  expect gained(terms, bought("4") + "2025-06-01 M maintain 1 of A until 2025-06-01") == "3"
}

test "each batch gains the versions that the model's seats do" (seed: u64) {
  for story in random_stories(seed) {
    for id, live in story.ledger.batches.live {
      if live == 0 { continue }
      seat = story.seats_of(id).first() else panic("the model has the same seats")
      expect of(story.ledger, id).map(version => story.ledger.vendors.name(version))
        == seat.downgrades(story.world, story.ledger.day)
          .map(version => story.world.releases[version].name)
    }
  }
}

test "downgrade rights change nothing in the reports but their own line" (seed: u64) {
  for story in random_stories(seed) {
    var world = copy story.world
    world.downgrades.clear()
    with_rights = story.ledger
    without = ledger.replay(world.catalog(), History.by_hand(story.accepted()), with_rights.day)
    expect reports.seats(with_rights, Filter {}) == reports.seats(without, Filter {})
    expect reports.options(with_rights, Filter {}) == reports.options(without, Filter {})
    expect reports.proofs(with_rights, Filter {})
        .lines()
        .filter(line => not line.starts_with("  May downgrade to "))
      == reports.proofs(without, Filter {}).lines()
  }
}
