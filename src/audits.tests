import random
import ./catalog { Catalog, VersionName }
import ./catalog_file
import ./days
import ./history_file
import ./holders { Misspelled }
import ./installs_file
import ./model { Story }
import ./model_audit
import ./model_files
import ./records { History }
import ./samples { catalog_text, day, picked }

fn audited(terms: Str, history_text: Str, installs_text: Str) -> Audit {
  history = history_file.parse(history_text)
  vendors = catalog_file.parse("{catalog_text}\n{terms}")
  owned = ledger.replay(vendors, history, day("2020-01-01"))
  of(owned, installs_file.parse(installs_text, owned))
}

test "a caller gets the sections and the spare seats as values" {
  found = audited(
    "downgrade Draw 1 version",
    """
      2017-01-01 A purchase 5 Draw 3 for Acme
      2017-01-01 B purchase 2 Draw 2 for Acme
      2017-01-01 C purchase 9 Draw 4 for Beta
      """,
    "4 Draw 2 for Acme\n1 Draw 4 for Acme",
  )
  expect found == Audit {
    sections: [
      Section {
        install: Install { holder: "Acme", version: Version { product: 0, rank: 3 } },
        installed: 1,
        covered_by: Map(),
        by_downgrade: Set(),
        short: 1,
      },
      Section {
        install: Install { holder: "Acme", version: Version { product: 0, rank: 1 } },
        installed: 4,
        covered_by: picked([(0, 2), (1, 2)]),
        by_downgrade: Set.of([0]),
        short: 0,
      },
    ],
    spare: picked([(0, 3), (2, 9)]),
  }
}

test "seats that were sold or upgraded cover nothing where they were" {
  found = audited(
    "",
    """
      2013-01-01 A purchase 5 Draw 1 for Acme
      2013-02-01 T transfer 2 of A to Beta
      2013-03-01 U upgrade 3 of A to 3 Draw 2
      """,
    "1 Draw 1 for Acme",
  )
  expect found.sections.map(section => section.short) == [1]
  expect found.spare.keys() == [2, 1]
}

test "as many seats and installs as can be counted are paired" {
  found = audited(
    "downgrade Draw any",
    """
      2017-01-01 A purchase 9223372036854775806 Draw 4 for Acme
      2017-01-01 B purchase 1 Draw 1 for Acme
      """,
    "9223372036854775805 Draw 3 for Acme\n2 Draw 1 for Acme",
  )
  expect found.sections.map(section => copy section.covered_by)
    == [picked([(0, Int.max_value() - 2)]), picked([(0, 1), (1, 1)])]
  expect found.spare.is_empty()
}

test "installs keep their version when a forgotten release is listed first" {
  history = history_file.parse("2013-01-01 A purchase 10 Draw 2 for Acme")
  owned = ledger.replay(catalog_file.parse(catalog_text), history, day("2020-01-01"))
  var installed = Installs.new()
  installed.add(owned, "Acme", VersionName { product: "Draw", version: "3" }, 10)

  vendors = catalog_file.parse("release Draw 0 2009-01-01\n{catalog_text}")
  corrected = ledger.replay(vendors, history, owned.day)
  found = of(corrected, installed).sections.map(section => {
    "{vendors.name(section.install.version)}: {section.installed} installed, {section.short} short"
  })

  expect found == ["Draw 3: 10 installed, 10 short"]
}

test "installs are refused by a replay that would have refused them afresh" {
  history = history_file.parse("2013-01-01 A purchase 10 Draw 2 for Acme")
  vendors = catalog_file.parse(catalog_text)
  owned = ledger.replay(vendors, history, day("2020-01-01"))
  installed = installs_file.parse("1 Draw 4 for Beta", owned)
  draw_4 = VersionName { product: "Draw", version: "4" }
  expect of(Ledger.new(vendors, day("2016-05-31")), installed) fails :not_released(draw_4)
  expect of(Ledger.new(Catalog.new(), owned.day), installed) fails :unknown_version(draw_4)

  later = history_file.parse("{each("2019", "2021")}-01-01 B purchase 1 Draw 4 for BETA")
  respelled = ledger.replay(vendors, History.by_hand(history.records + later.records), owned.day)
  expect of(respelled, installed) fails Misspelled { holder: "Beta" }

  // `add` compares no spellings, so neither does the audit of what it built.
  var built = Installs.new()
  built.add(owned, "Beta", draw_4, 1)
  expect of(respelled, built).sections.map(section => section.short) == [1]
}

test "spellings are compared with those that were added by hand, on either side" {
  history = history_file.parse("2013-01-01 A purchase 10 Draw 2 for Acme")
  var owned = ledger.replay(catalog_file.parse(catalog_text), history, day("2020-01-01"))
  var installed = installs_file.parse("1 Draw 2 for Beta", owned)
  owned.apply(history_file.parse("2019-01-01 S transfer 1 of A to BETA").records[0])
  expect of(owned, installed) fails Misspelled { holder: "Beta" }

  // A holder that the history has in two spellings may be given in either.
  owned.apply(history_file.parse("2019-01-01 T transfer 1 of A to Beta").records[0])
  expect of(owned, installed).sections.map(section => section.short) == [0]

  installed.add(owned, "ACME", VersionName { product: "Draw", version: "2" }, 1)
  expect of(owned, installed) fails Misspelled { holder: "ACME" }
}

// Replays a story on any day, with some of the corrections that a user might make to its files.
fn draw_replay(edit rng: random.Rng, story: Story) -> Ledger {
  var vendors = model_files.catalog_text(story.world)
  for product in story.world.terms.keys() + ["Paint"] {
    for version in ["0", "00"] {
      if rng.below(2) == 0 {
        vendors = "release \"{product}\" {version} 1969-01-01\n{vendors}"
      }
    }
  }

  var text = model_files.history_text(story.accepted())
  if rng.below(8) == 0 { text = text.replace("Acme", "ACME") }
  if rng.below(4) == 0 {
    bought = story.world.releases[0].name
    holder = ["No Seats", "NO  SEATS"][rng.below(2)]
    text += "\n{days.text(5 + rng.below(60))} X purchase 1 \"{bought.product}\" {bought.version}"
    text += " for \"{holder}\""
  }

  ledger.replay(catalog_file.parse(vendors), history_file.parse(text), rng.between(5, 45))
}

// Returns none if the installs are refused, whether as they're entered or as they're audited.
fn outcome(text: Str, entered_for: Ledger, audited_for: Ledger) -> Audit? {
  of(audited_for, installs_file.parse(text, entered_for)) catch _ { return none }
}

test "installs from another replay get the same audit or refusal as if entered afresh" (seed: u64) {
  var rng = random.stream(seed, 1)
  for story in model.random_stories(seed) {
    first = draw_replay(edit rng, story)
    copies = model_audit.draw_installs(edit rng, story, first.day)
    var text = model_files.installs_text(story.world, copies)
    if rng.below(4) == 0 { text += "\n1 Paint 0 for Gamma" }
    if outcome(text, first, first) is none { continue }

    for _ in 0..4 {
      second = draw_replay(edit rng, story)
      expect outcome(text, first, second) == outcome(text, second, second)
    }
  }
}
