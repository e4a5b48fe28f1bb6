// Tests what the command refuses in a catalog or a history, and how it says so.
import random
import server/scenarios { CommandResult, run_command, write_file }
import ./commands {
  Files, draw_releases, example, printed, usual_catalog, with_files, with_machine,
}
import ./model { random_stories }
import ./model_files { jumbled }

test "bad lines and refused records are listed in place of a report" with scenarios {
  with_files(example, () => {
    write_file(
      "bad",
      "# A comment\n2011-01-01 A purchase 1 Draw 9 for Acme\n2012-01-01 L lapse 1 of A",
    )
    expect run_command("seats catalog bad --on 2020-01-01") == CommandResult {
      exit_code: 1,
      stderr: "bad:2: A is refused: Draw 9 isn't in the catalog\n"
        + "bad:3: L is refused: no record A was accepted before it\n",
    }

    write_file("bad", "buy")
    expect run_command("seats bad history") == CommandResult {
      exit_code: 1,
      stderr: "bad:1: expected release, path, reinstate or downgrade, but found \"buy\"\n",
    }

    expect run_command("seats catalog bad") == CommandResult {
      exit_code: 1,
      stderr: "bad:1: expected a date as YYYY-MM-DD, but found \"buy\"\n",
    }
  })
}

test "a backport that's listed last is refused" with scenarios {
  catalog = draw_releases + "release Draw 4.1 2025-03-01 backport"
  history = "2016-01-10 PO-1 purchase 10 Draw 3 for Acme"
  with_files(Files { catalog, history }, () => {
    expect run_command("seats catalog history --on 2025-06-01") == CommandResult {
      exit_code: 1,
      stderr: "catalog:6: Draw 4.1 is a backport,"
        + " so list it before a higher version that came out earlier\n",
    }
  })
}

test "a store's number isn't taken for a comment" with scenarios {
  history = """
    2013-01-10 PO-1 purchase 5 Draw 2 for "Store #12"
    2013-01-10 PO-2 purchase 7 Draw 2 for Store #13
    """
  with_files(Files { history }, () => {
    expect run_command("seats catalog history --on 2025-06-01") == CommandResult {
      exit_code: 1,
      stderr: "history:2: a word begins with #: put the name in quotes, or a space after the #\n",
    }
  })
}

test "a pasted no-break space doesn't make a second holder" with scenarios {
  history = """
    2013-01-10 PO-1 purchase 5 Draw 2 for Acme
    2012-07-01 PO-2 purchase 9 Draw 2 for Acme\u{a0}
    """
  with_files(Files { history }, () => {
    expect run_command("seats catalog history --on 2025-06-01 --holder Acme") == CommandResult {
      exit_code: 1,
      stderr: "history:2: \"Acme\u{a0}\" differs only in case or spaces from \"Acme\" on line 1\n",
    }
  })
}

test "a holder's second spelling is refused even after the report's day" with scenarios {
  history = """
    2013-01-10 PO-1 purchase 5 Draw 2 for "Müller Labs"
    2013-01-10 PO-2 purchase 7 Draw 2 for Acme
    2026-01-10 TR-1 transfer 7 of PO-2 to "MÜLLER  labs"
    """
  with_files(Files { history }, () => {
    expect run_command("seats catalog history --on 2025-06-01") == CommandResult {
      exit_code: 1,
      stderr: `history:3: "MÜLLER  labs" differs only in case or spaces from "Müller Labs"`
        + " on line 1\n",
    }
  })
}

test "downgrade rights open no path" with scenarios {
  history = """
    2016-01-10 PO-1 purchase 5 Draw 3 for Acme
    2025-01-10 UP-1 upgrade 5 of PO-1 to 5 Draw 5
    """
  catalog = usual_catalog + "path Draw 1 to Draw 5\ndowngrade Draw any"
  with_files(Files { catalog, history }, () => {
    expect run_command("seats catalog history --on 2025-06-01") == CommandResult {
      exit_code: 1,
      stderr: "history:2: UP-1 is refused: no path was open from PO-1 to Draw 5\n",
    }
  })
}

test "maintenance that ended the day before can't be kept" with scenarios {
  history = """
    2016-01-10 PO-1 purchase 10 Draw 3 for Acme
    2022-01-01 MA-1 maintain 10 of PO-1 until 2023-02-28
    2023-03-01 UP-1 upgrade 8 of MA-1 to 8 Draw 4 with maintenance
    """
  with_files(Files { history }, () => {
    expect run_command("seats catalog history --on 2025-06-01") == CommandResult {
      exit_code: 1,
      stderr: "history:3: UP-1 is refused: none of its base seats is covered that day,"
        + " so there's no maintenance to keep\n",
    }
  })
}

const shared_contract = """
  2016-01-10 PO-1 purchase 10 Draw 3 for Acme
  2016-01-10 PO-2 purchase 10 Draw 3 for Labs
  2022-01-01 MA-1 maintain 10 of PO-1 and 10 of PO-2 until 2024-12-31

  """

test "a sale of some of the seats that two holders share has to name a part" with scenarios {
  history = shared_contract + "2023-03-01 TR-1 transfer 4 of MA-1 to Buyer"
  with_files(Files { history }, () => {
    expect run_command("seats catalog history --on 2025-06-01") == CommandResult {
      exit_code: 1,
      stderr: "history:4: TR-1 is refused: it takes only some of the seats left in MA-1, which have"
        + " more than one holder or product, so name a part\n",
    }
  })
}

test "a lapse of some of a contract for two products has to name a part" with scenarios {
  history = """
    2016-01-10 PO-1 purchase 10 Draw 3 for Acme
    2018-02-01 PO-2 purchase 5 Suite 2018 for Acme
    2022-01-01 MA-1 maintain 10 of PO-1 and 5 of PO-2 until 2026-12-31
    2023-03-01 LA-1 lapse 10 of MA-1
    """
  with_files(Files { history }, () => {
    answer = run_command("options catalog history --on 2025-06-01")
    expect answer.exit_code == 1 and answer.stdout == ""
    expect answer.stderr.starts_with("history:4: LA-1 ") and answer.stderr.contains("name a part")
  })
}

test "a record that asks for more seats than remain isn't told to name a part" with scenarios {
  catalog = draw_releases + "path Draw 3 to Draw 4"
  history = """
    2016-01-10 PO-1 purchase 10 Draw 3 for Acme
    2016-01-10 PO-2 purchase 10 Draw 3 for Labs
    2022-01-01 MA-1 maintain 10 of PO-1 and 10 of PO-2 until 2022-12-31
    2023-03-01 UP-1 upgrade 6 of MA-1 part 2 to 6 Draw 4
    2023-04-01 TR-1 transfer 15 of MA-1 to Buyer
    """
  with_files(Files { catalog, history }, () => {
    expect run_command("seats catalog history --on 2025-06-01") == CommandResult {
      exit_code: 1,
      stderr: "history:5: TR-1 is refused: it needs 15 seats of MA-1, which has 14 left"
        + " (most recently taken by UP-1)\n",
    }
  })
}

test "no part is needed to take all that remain, or some of one holder's" with scenarios {
  history = shared_contract + """
    2025-01-01 MA-2 maintain 20 of MA-1 until 2025-12-31
    2025-02-01 TR-1 transfer 10 of MA-2 part 1 and 4 of MA-2 to Buyer
    2025-03-01 LA-1 lapse 1 of MA-2
    2025-04-01 TR-2 transfer 11 of TR-1 to Rival
    """
  with_files(Files { history }, () => {
    expect run_command("seats catalog history --on 2025-06-01") == printed("""
      Seats on 2025-06-01

      Holder  Product  Highest  Seats  Maintained  Purchases
      Buyer   Draw     5            3           3  PO-2
      Labs    Draw     5            6           5  PO-2
      Rival   Draw     5           11          11  PO-1, PO-2
      """)
  })
}

test "the command refuses the lines that the model does, in a jumbled file" (seed: u64)
    with scenarios {
  with_machine(() => {
    var rng = random.stream(seed, 1)
    for story in random_stories(seed) {
      order = jumbled(edit rng, story.records)
      model_files.of(story.world, order.map(step => copy story.records[step])).write()
      answer = run_command("seats catalog history")
      expect answer.exit_code == 1 and answer.stdout == ""
      expected = story.refused.map(step => {
        line = order.find(step) else panic("every record is in the file")
        "history:{line + 1}: {story.records[step].id}"
      })

      expect answer.stderr.lines().map(line => "{line.cut_text(" is refused: ").0}") == expected
    }
  })
}
