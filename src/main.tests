// These tests run the real main on a simulated machine.
import random
import tasks
import server/scenarios { CommandResult, run_command, start_command, write_file }
import ./commands { Files, example, printed, usual_catalog, with_files, with_machine }
import ./days
import ./model { random_stories, stories_with_conversions }
import ./model_files { jumbled }
import ./model_notes

test "a report can be narrowed, but not to a name that nobody has" with scenarios {
  with_files(example, () => {
    expect run_command("seats catalog history --on 2020-01-01 --holder Acme --product Draw")
      == printed("""
        Seats on 2020-01-01

        Holder  Product  Highest  Seats  Maintained  Purchases
        Acme    Draw     4           55          55  PO-1
        Acme    Draw     3           15           0  PO-1
        Acme    Draw     1           20           0  PO-1

        Note: left out 2 records dated after 2020-01-01; the latest is RE-1, dated 2025-01-06
        """)
    expect run_command(`options catalog history --on 2025-06-01 --holder "Acme Labs"`)
      == printed("No lapsed maintenance on 2025-06-01")
    expect run_command("seats catalog history --on 2020-01-01 --holder Acne") == CommandResult {
      exit_code: 2,
      stderr: "rights: no record up to that day matches --holder and --product as given\n",
    }
  })
}

test "the day defaults to today" with scenarios {
  with_files(example, () => {
    expect run_command("seats catalog history")
      == run_command("seats catalog history --on {time.date(Clock.now())}")
  })
}

test "bad lines and refused records are listed in place of a report" with scenarios {
  with_files(example, () => {
    write_file(
      "bad",
      "# A comment\n2011-01-01 A purchase 1 Draw 9 for Acme\n2012-01-01 L lapse 1 of A",
    )
    expect run_command("seats catalog bad --on 2020-01-01") == CommandResult {
      exit_code: 1,
      stderr: "bad:2: A is refused: Draw 9 isn't in the catalog\n"
        + "bad:3: L is refused: no record A was accepted before it\n",
    }

    write_file("bad", "buy")
    expect run_command("seats bad history") == CommandResult {
      exit_code: 1,
      stderr: "bad:1: expected release, path, reinstate or downgrade, but found \"buy\"\n",
    }

    expect run_command("seats catalog bad") == CommandResult {
      exit_code: 1,
      stderr: "bad:1: expected a date as YYYY-MM-DD, but found \"buy\"\n",
    }
  })
}

test "a missing file or a wrong option exits with 2" with scenarios {
  with_files(example, () => {
    expect run_command("seats catalog x")
      == CommandResult { exit_code: 2, stderr: "rights: \"x\": no such file or folder\n" }
    expect run_command("seats catalog history --on 2020-02-30").exit_code == 2
    expect run_command("--help").stdout.contains("usage")
  })
}

test "every report refuses an option that's given twice, even with the same value" with scenarios {
  report = each("seats", "proof", "options", "audit")
  (option, first, other) = each(
    ("--holder", "Acme", `"Acme Labs"`),
    ("--product", "Draw", `"Studio Suite"`),
    ("--on", "2025-06-01", "2025-06-02"),
  )
  second = each(first, other)
  with_files(example, () => {
    files = if report == "audit" { "catalog history installs" } else { "catalog history" }
    answer = run_command("{report} {option}={first} {files} {option} {second}")
    expect answer.exit_code == 2 and answer.stdout == ""
    expect answer.stderr.contains("{option} was given twice")
  })
}

test "a reader that goes away ends the tool with 141" with scenarios {
  with_files(example, () => {
    process = start_command("seats catalog history")
    process.close_output()
    expect process.wait_for_exit(1m) == 141
  })
}

test "a store's number isn't taken for a comment" with scenarios {
  history = """
    2013-01-10 PO-1 purchase 5 Draw 2 for "Store #12"
    2013-01-10 PO-2 purchase 7 Draw 2 for Store #13
    """
  with_files(Files { history }, () => {
    expect run_command("seats catalog history --on 2025-06-01") == CommandResult {
      exit_code: 1,
      stderr: "history:2: a word begins with #: put the name in quotes, or a space after the #\n",
    }
  })
}

test "a pasted no-break space doesn't make a second holder" with scenarios {
  history = """
    2013-01-10 PO-1 purchase 5 Draw 2 for Acme
    2012-07-01 PO-2 purchase 9 Draw 2 for Acme\u{a0}
    """
  with_files(Files { history }, () => {
    expect run_command("seats catalog history --on 2025-06-01 --holder Acme") == CommandResult {
      exit_code: 1,
      stderr: "history:2: \"Acme\u{a0}\" differs only in case or spaces from \"Acme\" on line 1\n",
    }
  })
}

test "a holder's second spelling is refused even after the report's day" with scenarios {
  history = """
    2013-01-10 PO-1 purchase 5 Draw 2 for "Müller Labs"
    2013-01-10 PO-2 purchase 7 Draw 2 for Acme
    2026-01-10 TR-1 transfer 7 of PO-2 to "MÜLLER  labs"
    """
  with_files(Files { history }, () => {
    expect run_command("seats catalog history --on 2025-06-01") == CommandResult {
      exit_code: 1,
      stderr: `history:3: "MÜLLER  labs" differs only in case or spaces from "Müller Labs"`
        + " on line 1\n",
    }
  })
}

const prepaid = """
  2010-04-01 PO-1 purchase 8 Draw 1 for Acme
  2010-04-01 MA-1 maintain 8 of PO-1 until 2026-12-31

  """

test "an upgrade that throws away maintenance and a higher version is noted" with scenarios {
  history = prepaid + "2015-10-01 UP-1 upgrade 8 of MA-1 to 8 Draw 2"
  with_files(Files { history }, () => {
    expect run_command("options catalog history --on 2025-06-01") == printed("""
      No lapsed maintenance on 2025-06-01

      Note: UP-1 ended maintenance on 8 seats of MA-1, paid until 2026-12-31
      Note: UP-1 gave up Draw 3 on 8 seats of MA-1, for Draw 2
      """)
  })
}

test "an upgrade's notes go by what the seats had on its own day" with scenarios {
  history = prepaid + """
    2015-09-14 UP-1 upgrade 3 of MA-1 to 3 Draw 2
    2016-01-01 LA-1 lapse 5 of MA-1
    2016-02-01 UP-2 upgrade 5 of LA-1 to 5 Draw 2
    """
  with_files(Files { history }, () => {
    expect run_command("seats catalog history --on 2025-06-01") == printed("""
      Seats on 2025-06-01

      Holder  Product  Highest  Seats  Maintained  Purchases
      Acme    Draw     2            8           0  PO-1

      Note: UP-1 ended maintenance on 3 seats of MA-1, paid until 2026-12-31
      Note: UP-2 gave up Draw 3 on 5 seats of LA-1, for Draw 2
      """)
  })
}

test "a sale with a mistyped year is noted, after a pooled trade-in's notes" with scenarios {
  history = """
    2013-01-10 PO-1 purchase 6 Draw 2 for Acme
    2013-01-10 PO-2 purchase 1 Draw 2 for Acme
    2013-02-01 MA-1 maintain 4 of PO-1 and 1 of PO-2 until 2014-07-01
    2013-02-01 MA-2 maintain 2 of PO-1 until 2014-06-30
    2014-06-30 TI-1 trade-in 1 of MA-1 part 2 and 2 of MA-2 and 3 of MA-1 part 1 to 3 Suite 2014
    2205-01-10 TR-1 transfer 3 of TI-1 to Beta
    """
  with_files(Files { history }, () => {
    expect run_command("seats catalog history --on 2025-06-01 --product Suite") == printed("""
      Seats on 2025-06-01

      Holder  Product  Highest  Seats  Maintained  Purchases
      Acme    Suite    2014         3           0  PO-1, PO-2

      Note: TI-1 ended maintenance on 1 seat of MA-1 part 2, paid until 2014-07-01
      Note: TI-1 ended maintenance on 3 seats of MA-1 part 1, paid until 2014-07-01
      Note: left out 1 record dated after 2025-06-01; the latest is TR-1, dated 2205-01-10
      """)
  })
}

test "later records are noted whatever the filter, and a tie goes to the last" with scenarios {
  history = prepaid + """
    2015-10-01 UP-1 upgrade 8 of MA-1 to 8 Draw 2
    2026-03-01 TR-2 transfer 1 of UP-1 to Gamma
    2026-03-01 TR-1 transfer 1 of UP-1 to Gamma
    2025-06-02 PO-3 purchase 1 Draw 4 for Acme
    2025-06-01 PO-2 purchase 2 Draw 4 for Beta
    """
  with_files(Files { history }, () => {
    expect run_command("proof catalog history --on 2025-06-01 --holder Beta") == printed("""
      Proof of seats on 2025-06-01

      PO-2: Beta holds 2 seats of Draw 4
        May run Draw 4, licensed by PO-2
        2025-06-01  PO-2  purchase 2 seats of Draw 4 for Beta

      Note: left out 3 records dated after 2025-06-01; the latest is TR-1, dated 2026-03-01
      """)
  })
}

test "downgrade rights open no path" with scenarios {
  history = """
    2016-01-10 PO-1 purchase 5 Draw 3 for Acme
    2025-01-10 UP-1 upgrade 5 of PO-1 to 5 Draw 5
    """
  catalog = usual_catalog + "path Draw 1 to Draw 5\ndowngrade Draw any"
  with_files(Files { catalog, history }, () => {
    expect run_command("seats catalog history --on 2025-06-01") == CommandResult {
      exit_code: 1,
      stderr: "history:2: UP-1 is refused: no path was open from PO-1 to Draw 5\n",
    }
  })
}

test "maintenance that ended the day before can't be kept" with scenarios {
  history = """
    2016-01-10 PO-1 purchase 10 Draw 3 for Acme
    2022-01-01 MA-1 maintain 10 of PO-1 until 2023-02-28
    2023-03-01 UP-1 upgrade 8 of MA-1 to 8 Draw 4 with maintenance
    """
  with_files(Files { history }, () => {
    expect run_command("seats catalog history --on 2025-06-01") == CommandResult {
      exit_code: 1,
      stderr: "history:3: UP-1 is refused: none of its base seats is covered that day,"
        + " so there's no maintenance to keep\n",
    }
  })
}

test "a higher version is still given up when maintenance is kept" with scenarios {
  history = """
    2016-01-10 PO-1 purchase 10 Draw 3 for Acme
    2022-01-01 MA-1 maintain 10 of PO-1 until 2026-12-31
    2025-01-15 UP-1 upgrade 8 of MA-1 to 8 Draw 4 with maintenance
    """
  with_files(Files { history }, () => {
    expect run_command("seats catalog history --on 2025-06-01") == printed("""
      Seats on 2025-06-01

      Holder  Product  Highest  Seats  Maintained  Purchases
      Acme    Draw     5            2           2  PO-1
      Acme    Draw     4            8           8  PO-1

      Note: UP-1 gave up Draw 5 on 8 seats of MA-1, for Draw 4
      """)
  })
}

test "a version that's kept isn't noted as given up, though a lower one may be" with scenarios {
  history = prepaid + """
    2015-09-15 UP-1 upgrade 4 of MA-1 to 4 Draw 2 with maintenance
    2019-04-02 UP-2 upgrade 4 of MA-1 to 4 Draw 2 with maintenance
    """
  with_files(Files { history }, () => {
    expect run_command("seats catalog history --on 2024-06-01") == printed("""
      Seats on 2024-06-01

      Holder  Product  Highest  Seats  Maintained  Purchases
      Acme    Draw     4            8           8  PO-1

      Note: UP-2 gave up Draw 3 on 4 seats of MA-1, for Draw 2
      """)
  })
}

test "paid days that a pool can't keep are noted" with scenarios {
  history = """
    2016-01-10 PO-1 purchase 10 Draw 3 for Acme
    2022-01-01 MA-1 maintain 1 of PO-1 until 2026-12-31
    2022-01-01 MA-2 maintain 9 of PO-1 until 2023-12-31
    2023-03-01 UP-1 upgrade 1 of MA-1 and 9 of MA-2 to 10 Draw 4 with maintenance
    """
  with_files(Files { history }, () => {
    expect run_command("seats catalog history --on 2025-06-01") == printed("""
      Seats on 2025-06-01

      Holder  Product  Highest  Seats  Maintained  Purchases
      Acme    Draw     4           10           0  PO-1

      Note: UP-1 ended maintenance on 1 seat of MA-1, paid until 2026-12-31
      """)
  })
}

const shared_contract = """
  2016-01-10 PO-1 purchase 10 Draw 3 for Acme
  2016-01-10 PO-2 purchase 10 Draw 3 for Labs
  2022-01-01 MA-1 maintain 10 of PO-1 and 10 of PO-2 until 2024-12-31

  """

test "a sale of some of the seats that two holders share has to name a part" with scenarios {
  history = shared_contract + "2023-03-01 TR-1 transfer 4 of MA-1 to Buyer"
  with_files(Files { history }, () => {
    expect run_command("seats catalog history --on 2025-06-01") == CommandResult {
      exit_code: 1,
      stderr: "history:4: TR-1 is refused: it takes only some of the seats left in MA-1, which have"
        + " more than one holder or product, so name a part\n",
    }
  })
}

test "a lapse of some of a contract for two products has to name a part" with scenarios {
  history = """
    2016-01-10 PO-1 purchase 10 Draw 3 for Acme
    2018-02-01 PO-2 purchase 5 Suite 2018 for Acme
    2022-01-01 MA-1 maintain 10 of PO-1 and 5 of PO-2 until 2026-12-31
    2023-03-01 LA-1 lapse 10 of MA-1
    """
  with_files(Files { history }, () => {
    answer = run_command("options catalog history --on 2025-06-01")
    expect answer.exit_code == 1 and answer.stdout == ""
    expect answer.stderr.starts_with("history:4: LA-1 ") and answer.stderr.contains("name a part")
  })
}

test "no part is needed to take all that remain, or some of one holder's" with scenarios {
  history = shared_contract + """
    2025-01-01 MA-2 maintain 20 of MA-1 until 2025-12-31
    2025-02-01 TR-1 transfer 10 of MA-2 part 1 and 4 of MA-2 to Buyer
    2025-03-01 LA-1 lapse 1 of MA-2
    2025-04-01 TR-2 transfer 11 of TR-1 to Rival
    """
  with_files(Files { history }, () => {
    expect run_command("seats catalog history --on 2025-06-01") == printed("""
      Seats on 2025-06-01

      Holder  Product  Highest  Seats  Maintained  Purchases
      Buyer   Draw     5            3           3  PO-2
      Labs    Draw     5            6           5  PO-2
      Rival   Draw     5           11          11  PO-1, PO-2
      """)
  })
}

// Changes one byte of the example, or cuts it off there.
fn damaged(original: Str, position: u16, new_byte: u8?) -> Text {
  var input = copy original.bytes
  index = Int(position) % input.size
  if new_byte is some(byte) { input[index] = byte } else { input.truncate(index) }
  input.utf8_lossy()
}

fn all_reports(catalog_text: Str, history_text: Str) -> Text {
  vendors = catalog_file.parse(catalog_text)
  owned = ledger.replay(vendors, history_file.parse(history_text).records, 20_240)
  reports.seats(owned, Filter {})
    + reports.proofs(owned, Filter {})
    + reports.options(owned, Filter {})
}

test "damaged input doesn't crash or hang the program" (position: u16, new_byte: u8?) {
  tasks.isolated(limits: tasks.Limits { cpu: :total(1s), memory: 1 << 28 }, () => {
    _ = all_reports(damaged(example.catalog, position, new_byte), example.history) catch _ {}
    _ = all_reports(example.catalog, damaged(example.history, position, new_byte)) catch _ {}
  })
}

test "a damaged file of installs doesn't crash or hang an audit" (position: u16, new_byte: u8?) {
  vendors = catalog_file.parse(example.catalog + "downgrade Draw any")
  history = history_file.parse(example.history)
  owned = ledger.replay(vendors, history.records, 20_240)
  text = damaged(example.installs, position, new_byte)
  installed = installs_file.parse(text, owned, history.spellings) catch _ { return }
  expect reports.audit(owned, audits.of(owned, installed), Filter {}).starts_with("Audit on ")
}

test "every report ends with the model's notes, under any filter" (seed: u64) with scenarios {
  with_machine(() => {
    var rng = random.stream(seed, 1)
    for story in stories_with_conversions(seed) {
      records = story.accepted()
      in_file = jumbled(edit rng, records).map(step => copy records[step])
      model_files.of(story.world, in_file).write()
      day = story.ledger.day + rng.between(-5, 10)
      seats = story.seats_on(day)
      for report in ["seats", "proof", "options"] {
        var command = "{report} catalog history --on {days.text(day)}", filter = Filter {}
        if rng.choice(seats) is some(seat) {
          if rng.below(2) == 0 { filter.holder = seat.holder }
          if rng.below(2) == 0 { filter.product = story.world.product(seat.license) }
        }

        if filter.holder is some(holder) { command += " --holder \"{holder}\"" }
        if filter.product is some(product) { command += " --product \"{product}\"" }
        answer = run_command(command)
        expect answer.exit_code == 0
        rows = answer.stdout.lines().map(line => "{line}")
        body_end = rows.find_last_where(row => row != "" and not row.starts_with("Note: "))
          else panic("a report has a title")
        expect rows[body_end + 1..] == model_notes.ending(story, day, filter)
      }
    }
  })
}

test "the command refuses the lines that the model does, in a jumbled file" (seed: u64)
    with scenarios {
  with_machine(() => {
    var rng = random.stream(seed, 1)
    for story in random_stories(seed) {
      order = jumbled(edit rng, story.records)
      model_files.of(story.world, order.map(step => copy story.records[step])).write()
      answer = run_command("seats catalog history")
      expect answer.exit_code == 1 and answer.stdout == ""
      expected = story.refused.map(step => {
        line = order.find(step) else panic("every record is in the file")
        "history:{line + 1}: {story.records[step].id}"
      })

      expect answer.stderr.lines().map(line => "{line.cut_text(" is refused: ").0}") == expected
    }
  })
}
