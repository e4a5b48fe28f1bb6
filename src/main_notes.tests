// Tests the notes that end every report.
import random
import server/scenarios { run_command }
import ./commands { Files, printed, with_files, with_machine }
import ./days
import ./filters { Filter }
import ./model { stories_with_conversions }
import ./model_files { jumbled }
import ./model_notes

const prepaid = """
  2010-04-01 PO-1 purchase 8 Draw 1 for Acme
  2010-04-01 MA-1 maintain 8 of PO-1 until 2026-12-31

  """

test "an upgrade that throws away maintenance and a higher version is noted" with scenarios {
  history = prepaid + "2015-10-01 UP-1 upgrade 8 of MA-1 to 8 Draw 2"
  with_files(Files { history }, () => {
    expect run_command("options catalog history --on 2025-06-01") == printed("""
      No lapsed maintenance on 2025-06-01

      Note: UP-1 ended maintenance on 8 seats of MA-1, paid until 2026-12-31
      Note: UP-1 gave up Draw 3 on 8 seats of MA-1, for Draw 2
      """)
  })
}

test "an upgrade's notes go by what the seats had on its own day" with scenarios {
  history = prepaid + """
    2015-09-14 UP-1 upgrade 3 of MA-1 to 3 Draw 2
    2016-01-01 LA-1 lapse 5 of MA-1
    2016-02-01 UP-2 upgrade 5 of LA-1 to 5 Draw 2
    """
  with_files(Files { history }, () => {
    expect run_command("seats catalog history --on 2025-06-01") == printed("""
      Seats on 2025-06-01

      Holder  Product  Highest  Seats  Maintained  Purchases
      Acme    Draw     2            8           0  PO-1

      Note: UP-1 ended maintenance on 3 seats of MA-1, paid until 2026-12-31
      Note: UP-2 gave up Draw 3 on 5 seats of LA-1, for Draw 2
      """)
  })
}

test "a higher version is still given up when maintenance is kept" with scenarios {
  history = """
    2016-01-10 PO-1 purchase 10 Draw 3 for Acme
    2022-01-01 MA-1 maintain 10 of PO-1 until 2026-12-31
    2025-01-15 UP-1 upgrade 8 of MA-1 to 8 Draw 4 with maintenance
    """
  with_files(Files { history }, () => {
    expect run_command("seats catalog history --on 2025-06-01") == printed("""
      Seats on 2025-06-01

      Holder  Product  Highest  Seats  Maintained  Purchases
      Acme    Draw     5            2           2  PO-1
      Acme    Draw     4            8           8  PO-1

      Note: UP-1 gave up Draw 5 on 8 seats of MA-1, for Draw 4
      """)
  })
}

test "a version that's kept isn't noted as given up, though a lower one may be" with scenarios {
  history = prepaid + """
    2015-09-15 UP-1 upgrade 4 of MA-1 to 4 Draw 2 with maintenance
    2019-04-02 UP-2 upgrade 4 of MA-1 to 4 Draw 2 with maintenance
    """
  with_files(Files { history }, () => {
    expect run_command("seats catalog history --on 2024-06-01") == printed("""
      Seats on 2024-06-01

      Holder  Product  Highest  Seats  Maintained  Purchases
      Acme    Draw     4            8           8  PO-1

      Note: UP-2 gave up Draw 3 on 4 seats of MA-1, for Draw 2
      """)
  })
}

test "paid days that a pool can't keep are noted" with scenarios {
  history = """
    2016-01-10 PO-1 purchase 10 Draw 3 for Acme
    2022-01-01 MA-1 maintain 1 of PO-1 until 2026-12-31
    2022-01-01 MA-2 maintain 9 of PO-1 until 2023-12-31
    2023-03-01 UP-1 upgrade 1 of MA-1 and 9 of MA-2 to 10 Draw 4 with maintenance
    """
  with_files(Files { history }, () => {
    expect run_command("seats catalog history --on 2025-06-01") == printed("""
      Seats on 2025-06-01

      Holder  Product  Highest  Seats  Maintained  Purchases
      Acme    Draw     4           10           0  PO-1

      Note: UP-1 ended maintenance on 1 seat of MA-1, paid until 2026-12-31
      """)
  })
}

test "a sale with a mistyped year is noted, after a pooled trade-in's notes" with scenarios {
  history = """
    2013-01-10 PO-1 purchase 6 Draw 2 for Acme
    2013-01-10 PO-2 purchase 1 Draw 2 for Acme
    2013-02-01 MA-1 maintain 4 of PO-1 and 1 of PO-2 until 2014-07-01
    2013-02-01 MA-2 maintain 2 of PO-1 until 2014-06-30
    2014-06-30 TI-1 trade-in 1 of MA-1 part 2 and 2 of MA-2 and 3 of MA-1 part 1 to 3 Suite 2014
    2205-01-10 TR-1 transfer 3 of TI-1 to Beta
    """
  with_files(Files { history }, () => {
    expect run_command("seats catalog history --on 2025-06-01 --product Suite") == printed("""
      Seats on 2025-06-01

      Holder  Product  Highest  Seats  Maintained  Purchases
      Acme    Suite    2014         3           0  PO-1, PO-2

      Note: TI-1 ended maintenance on 1 seat of MA-1 part 2, paid until 2014-07-01
      Note: TI-1 ended maintenance on 3 seats of MA-1 part 1, paid until 2014-07-01
      Note: left out 1 record dated after 2025-06-01; the latest is TR-1, dated 2205-01-10
      """)
  })
}

test "later records are noted whatever the filter, and a tie goes to the last" with scenarios {
  history = prepaid + """
    2015-10-01 UP-1 upgrade 8 of MA-1 to 8 Draw 2
    2026-03-01 TR-2 transfer 1 of UP-1 to Gamma
    2026-03-01 TR-1 transfer 1 of UP-1 to Gamma
    2025-06-02 PO-3 purchase 1 Draw 4 for Acme
    2025-06-01 PO-2 purchase 2 Draw 4 for Beta
    """
  with_files(Files { history }, () => {
    expect run_command("proof catalog history --on 2025-06-01 --holder Beta") == printed("""
      Proof of seats on 2025-06-01

      PO-2: Beta holds 2 seats of Draw 4
        May run Draw 4, licensed by PO-2
        2025-06-01  PO-2  purchase 2 seats of Draw 4 for Beta

      Note: left out 3 records dated after 2025-06-01; the latest is TR-1, dated 2026-03-01
      """)
  })
}

test "every report ends with the model's notes, under any filter" (seed: u64) with scenarios {
  with_machine(() => {
    var rng = random.stream(seed, 1)
    for story in stories_with_conversions(seed) {
      records = story.accepted()
      in_file = jumbled(edit rng, records).map(step => copy records[step])
      model_files.of(story.world, in_file).write()
      day = story.ledger.day + rng.between(-5, 10)
      seats = story.seats_on(day)
      for report in ["seats", "proof", "options"] {
        var command = "{report} catalog history --on {days.text(day)}", filter = Filter {}
        if rng.choice(seats) is some(seat) {
          if rng.below(2) == 0 { filter.holder = seat.holder }
          if rng.below(2) == 0 { filter.product = story.world.product(seat.license) }
        }

        if filter.holder is some(holder) { command += " --holder \"{holder}\"" }
        if filter.product is some(product) { command += " --product \"{product}\"" }
        answer = run_command(command)
        expect answer.exit_code == 0
        rows = answer.stdout.lines().map(line => "{line}")
        body_end = rows.find_last_where(row => row != "" and not row.starts_with("Note: "))
          else panic("a report has a title")
        expect rows[body_end + 1..] == model_notes.ending(story, day, filter)
      }
    }
  })
}
