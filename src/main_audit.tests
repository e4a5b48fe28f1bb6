// Tests the `audit` command.
import random
import server/scenarios { CommandResult, run_command }
import ./commands {
  Files, draw_releases, example, pools, printed, usual_catalog, with_files, with_machine,
}
import ./days
import ./filters { Filter }
import ./model { stories_with_conversions }
import ./model_audit
import ./model_files
import ./model_notes

const audit_command = "audit catalog history installs --on 2025-06-01"

fn printed_short(lines: Str) -> CommandResult { CommandResult { ..printed(lines), exit_code: 4 } }

test "an audit lists what covers each version, what's short and what's spare" with scenarios {
  with_files(Files { ..example, catalog: example.catalog + "downgrade Draw any" }, () => {
    expect run_command("{audit_command} --holder Acme --product Draw") == printed_short("""
      Audit on 2025-06-01: 40 installed, 2 short

      Acme, Draw 5: 32 installed, 2 short
        30 of RE-1, from PO-1

      Acme, Draw 1: 8 installed, 0 short
        8 of MA-1 part 1 by downgrade, from PO-1

      Spare seats
        Acme, Draw 4: 25 of MA-2
        Acme, Draw 3: 7 of MA-1 part 1
      """)
  })
}

test "a lower seat is kept for the installs that only it may run" with scenarios {
  history = """
    2010-04-01 PO-1 purchase 10 Draw 1 for Acme
    2015-01-01 MA-1 maintain 10 of PO-1 until 2015-12-31
    2016-01-10 PO-2 purchase 10 Draw 3 for Acme
    2019-01-01 MA-2 maintain 10 of PO-2 until 2019-12-31
    """
  installs = """
    12 Draw 3 for Acme
    8 Draw 1 for Acme
    """
  with_files(Files { history, installs }, () => {
    expect run_command(audit_command) == printed("""
      Audit on 2025-06-01: 20 installed, 0 short

      Acme, Draw 3: 12 installed, 0 short
        10 of MA-2, from PO-2
        2 of MA-1, from PO-1

      Acme, Draw 1: 8 installed, 0 short
        8 of MA-1, from PO-1
      """)
  })
}

test "an audit downgrades only maintained seats, and covers the highest version first"
    with scenarios {
  history = """
    2019-05-01 PO-1 purchase 10 Draw 4 for Acme
    2025-01-01 MA-1 maintain 4 of PO-1 until 2025-06-01
    2025-01-01 MA-2 maintain 3 of PO-1 until 2025-05-31
    2019-05-01 PO-2 purchase 2 Draw 4 for Beta
    """
  installs = """
    6 Draw 3 for Acme
    1 Draw 2 for Acme
    7 Draw 4 for Acme
    """
  catalog = usual_catalog + "downgrade Draw 1 version while maintained"
  with_files(Files { catalog, history, installs }, () => {
    expect run_command(audit_command) == printed_short("""
      Audit on 2025-06-01: 14 installed, 4 short

      Acme, Draw 4: 7 installed, 0 short
        3 of PO-1, from PO-1
        1 of MA-1, from PO-1
        3 of MA-2, from PO-1

      Acme, Draw 3: 6 installed, 3 short
        3 of MA-1 by downgrade, from PO-1

      Acme, Draw 2: 1 installed, 1 short

      Spare seats
        Beta, Draw 4: 2 of PO-2
      """)
  })
}

test "an audit counts maintenance that was kept, until it's lapsed" with scenarios {
  history = """
    2016-01-10 PO-1 purchase 10 Draw 3 for Acme
    2022-01-01 MA-1 maintain 10 of PO-1 until 2026-12-31
    2023-03-01 UP-1 upgrade 10 of MA-1 to 10 Draw 4 with maintenance
    2024-10-01 LA-1 lapse 3 of UP-1
    """
  catalog = usual_catalog + "downgrade Draw any while maintained"
  installs = "5 Draw 5 for Acme\n3 Draw 3 for Acme\n"
  with_files(Files { catalog, history, installs }, () => {
    expect run_command(audit_command) == printed_short("""
      Audit on 2025-06-01: 8 installed, 1 short

      Acme, Draw 5: 5 installed, 0 short
        5 of UP-1, from PO-1

      Acme, Draw 3: 3 installed, 1 short
        2 of UP-1 by downgrade, from PO-1

      Spare seats
        Acme, Draw 4: 3 of LA-1
      """)
  })
}

test "an audit cites pooled purchases, and ends with the notes" with scenarios {
  history = """
    2010-04-01 PO-1 purchase 5 Draw 1 for Acme
    2010-05-01 PO-2 purchase 3 Draw 1 for Acme
    2011-01-01 MA-1 maintain 3 of PO-2 until 2013-12-31
    2012-07-01 UP-1 upgrade 3 of MA-1 and 4 of PO-1 to 7 Draw 2
    2013-01-10 PO-3 purchase 1500 Draw 2 for Acme
    2026-01-10 PO-4 purchase 9 Draw 1 for Acme
    """
  installs = """
    3 Draw 1 for Acme
    200 Draw 2 for Acme
    """
  with_files(Files { history, installs }, () => {
    expect run_command(audit_command) == printed_short("""
      Audit on 2025-06-01: 203 installed, 2 short

      Acme, Draw 2: 200 installed, 0 short
        7 of UP-1, from PO-1, PO-2
        193 of PO-3, from PO-3

      Acme, Draw 1: 3 installed, 2 short
        1 of PO-1, from PO-1

      Spare seats
        Acme, Draw 2: 1,307 of PO-3

      Note: UP-1 ended maintenance on 3 seats of MA-1, paid until 2013-12-31
      Note: left out 1 record dated after 2025-06-01; the latest is PO-4, dated 2026-01-10
      """)
  })
}

test "an audit cites each purchase behind a batch's pools once, from the oldest" with scenarios {
  installs = """
    3 Draw 2 for Beta
    3 Draw 2 for Acme
    4 Draw 3 for Acme
    """
  with_files(Files { ..pools, installs }, () => {
    expect run_command(audit_command) == printed_short("""
      Audit on 2025-06-01: 10 installed, 1 short

      Acme, Draw 3: 4 installed, 0 short
        4 of UP-2, from PO-9, PO-2, PO-3

      Acme, Draw 2: 3 installed, 0 short
        2 of PO-3, from PO-3
        1 of UP-1, from PO-9, PO-2

      Beta, Draw 2: 3 installed, 1 short
        2 of TR-1, from PO-9, PO-2

      Spare seats
        Acme, Draw 2: 1 of UP-1
        Acme, Draw 1: 1 of PO-9
      """)
  })
}

test "an audit may be narrowed to a holder that has only installs" with scenarios {
  history = """
    2019-05-01 PO-1 purchase 10 Draw 4 for Acme
    """
  installs = """
    4 Draw 4 for Acme
    3000000000 Draw 4 for "Store #12"
    """
  with_files(Files { history, installs }, () => {
    expect run_command("{audit_command} --holder \"Store #12\"") == printed_short("""
      Audit on 2025-06-01: 3,000,000,000 installed, 3,000,000,000 short

      Store #12, Draw 4: 3,000,000,000 installed, 3,000,000,000 short
      """)
  })
}

const ten_seats = "2019-05-01 PO-1 purchase 10 Draw 4 for Acme"

test "an audit exits with 4 only if what it shows is short" with scenarios {
  installs = "1 Draw 4 for Beta"
  with_files(Files { history: ten_seats, installs }, () => {
    expect run_command(audit_command).exit_code == 4
    expect run_command("{audit_command} --holder Acme") == printed("""
      Audit on 2025-06-01: 0 installed, 0 short

      Spare seats
        Acme, Draw 4: 10 of PO-1
      """)
    expect run_command("{audit_command} --holder Gamma").exit_code == 2
    expect run_command("audit catalog history missing").exit_code == 2
    expect run_command("audit catalog history").exit_code == 2
  })
}

test "an install's line is refused whatever the filters" with scenarios {
  installs = "1 Draw 4 for Beta\n4 Draw 4 for ACME\n"
  with_files(Files { history: ten_seats, installs }, () => {
    expect run_command("{audit_command} --holder Beta") == CommandResult {
      exit_code: 1,
      stderr: `installs:2: "ACME" differs only in case or spaces from "Acme"`
        + " on line 1 of the history\n",
    }
  })
}

test "an install's holder is spelled as in a record that's left out" with scenarios {
  history = """
    2016-01-10 PO-1 purchase 10 Draw 3 for Acme
    2026-01-10 TR-1 transfer 4 of PO-1 to Beta
    """
  installs = """
    1 Draw 3 for Acme
    1 Draw 3 for BETA
    """
  with_files(Files { catalog: draw_releases, history, installs }, () => {
    expect run_command(audit_command) == CommandResult {
      exit_code: 1,
      stderr: `installs:2: "BETA" differs only in case or spaces from "Beta"`
        + " on line 2 of the history\n",
    }
  })
}

test "an audit is the model's, on any day and under any filter" (seed: u64) with scenarios {
  with_machine(() => {
    var rng = random.stream(seed, 1)
    for story in stories_with_conversions(seed) {
      day = story.ledger.day + rng.between(-5, 10)
      installed = model_audit.draw_installs(edit rng, story, day)
      model_files.of(story.world, story.accepted(), installed).write()
      var command = "audit catalog history installs --on {days.text(day)}", filter = Filter {}
      if rng.choice(installed) is some(one) {
        if rng.below(3) == 0 { filter.holder = one.holder }
        if rng.below(3) == 0 { filter.product = story.world.product(one.version) }
      }

      if filter.holder is some(holder) { command += " --holder \"{holder}\"" }
      if filter.product is some(product) { command += " --product \"{product}\"" }
      answer = run_command(command)
      expect answer.stderr == ""
      rows = answer.stdout.lines().map(line => "{line}")
      ending = model_notes.ending(story, day, filter)
      expect rows.last_items(ending.size) == ending
      body = rows[..rows.size - ending.size]
      is_short = model_audit.expect_audit(body, story, installed, day, filter)
      expect answer.exit_code == if is_short { 4 } else { 0 }
    }
  })
}
