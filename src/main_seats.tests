// Tests the `seats` command.
import random
import server/scenarios { run_command }
import ./commands { Files, example, pools, printed, with_files, with_machine }
import ./days
import ./filters { Filter }
import ./model { random_stories }
import ./model_files { jumbled }
import ./model_notes

test "seats are counted by highest version" with scenarios {
  with_files(example, () => {
    expect run_command("seats catalog history --on 2025-06-01") == printed("""
      Seats on 2025-06-01

      Holder     Product       Highest  Seats  Maintained  Purchases
      Acme       Draw          5           30          30  PO-1
      Acme       Draw          4           25           0  PO-1
      Acme       Draw          3           15           0  PO-1
      Acme       Studio Suite  2018        15           0  PO-1, PO-2
      Acme Labs  Draw          1           20           0  PO-1
      """)
    expect run_command("seats catalog history --on 2010-01-01") == printed("""
      No seats on 2010-01-01

      Note: left out 8 records dated after 2010-01-01; the latest is RE-1, dated 2025-01-06
      """)
  })
}

test "stores in quotes are kept apart, among comments" with scenarios {
  history = """
    #stores
      #2013
    2013-01-10 PO#1 purchase 5 Draw 2 for "Store #12" # see #4
    2013-01-10 PO#2 purchase 7 Draw 2 for "Store #13" #
    """
  with_files(Files { history }, () => {
    expect run_command("seats catalog history --on 2025-06-01") == printed("""
      Seats on 2025-06-01

      Holder     Product  Highest  Seats  Maintained  Purchases
      Store #12  Draw     2            5           0  PO#1
      Store #13  Draw     2            7           0  PO#2
      """)
  })
}

test "an upgrade with maintenance gains what comes out afterwards" with scenarios {
  history = """
    2016-01-10 PO-1 purchase 10 Draw 3 for Acme
    2022-01-01 MA-1 maintain 10 of PO-1 until 2026-12-31
    2023-03-01 UP-1 upgrade 8 of MA-1 to 8 Draw 4 with maintenance
    """
  with_files(Files { history }, () => {
    expect run_command("seats catalog history --on 2025-06-01") == printed("""
      Seats on 2025-06-01

      Holder  Product  Highest  Seats  Maintained  Purchases
      Acme    Draw     5           10          10  PO-1
      """)
  })
}

test "maintenance that was kept can be kept again, transferred or ended" with scenarios {
  history = """
    2016-01-10 PO-1 purchase 10 Draw 3 for Acme
    2022-01-01 MA-1 maintain 10 of PO-1 until 2026-12-31
    2023-03-01 UP-1 upgrade 8 of MA-1 to 8 Draw 4 with maintenance
    2023-09-01 TI-1 trade-in 4 of UP-1 to 2 Suite 2022 with maintenance
    2023-09-01 TI-2 trade-in 2 of UP-1 to 1 Suite 2022
    2024-01-15 TR-1 transfer 2 of UP-1 to Beta
    """
  with_files(Files { history }, () => {
    expect run_command("seats catalog history --on 2025-06-01") == printed("""
      Seats on 2025-06-01

      Holder  Product  Highest  Seats  Maintained  Purchases
      Acme    Draw     5            2           2  PO-1
      Acme    Suite    2025         2           2  PO-1
      Acme    Suite    2022         1           0  PO-1
      Beta    Draw     5            2           2  PO-1

      Note: TI-2 ended maintenance on 2 seats of UP-1, paid until 2026-12-31
      """)
  })
}

test "a row cites each purchase behind its pools once, from the oldest" with scenarios {
  with_files(pools, () => {
    expect run_command("seats catalog history --on 2025-06-01") == printed("""
      Seats on 2025-06-01

      Holder  Product  Highest  Seats  Maintained  Purchases
      Acme    Draw     3            4           0  PO-9, PO-2, PO-3
      Acme    Draw     2            4           0  PO-9, PO-2, PO-3
      Acme    Draw     1            1           0  PO-9
      Beta    Draw     2            2           0  PO-9, PO-2
      """)
  })
}

test "stores whose seats were upgraded together each cite the purchase" with scenarios {
  var history = """
    2010-04-01 PO purchase 3 Draw 1 for HQ
    2010-05-01 T1 transfer 1 of PO to S1
    2010-05-01 T2 transfer 1 of PO to S2
    2010-05-01 T3 transfer 1 of PO to S3
    2011-01-01 M2011 maintain 1 of T1 and 1 of T2 and 1 of T3 until 2011-12-31

    """
  for year in 2012..=2023 {
    history += "{year}-01-01 M{year} maintain 3 of M{year - 1} until {year}-12-31\n"
  }

  history += """
    2025-01-01 BACK transfer 3 of M2023 to HQ
    2025-01-01 UP upgrade 3 of BACK to 3 Draw 5
    2025-01-02 V1 transfer 1 of UP to S1
    2025-01-02 V2 transfer 1 of UP to S2
    2025-01-02 V3 transfer 1 of UP to S3
    """
  with_files(Files { ..example, history }, () => {
    expect run_command("seats catalog history --on 2025-06-01") == printed("""
      Seats on 2025-06-01

      Holder  Product  Highest  Seats  Maintained  Purchases
      S1      Draw     5            1           0  PO
      S2      Draw     5            1           0  PO
      S3      Draw     5            1           0  PO
      """)
  })
}

test "the command reports the model's seats on any day, from a jumbled file" (seed: u64)
    with scenarios {
  with_machine(() => {
    var rng = random.stream(seed, 1)
    for story in random_stories(seed) {
      records = story.accepted()
      order = jumbled(edit rng, records)
      model_files.of(story.world, order.map(step => copy records[step])).write()
      day = rng.below(story.ledger.day + 10)
      answer = run_command("seats catalog history --on {days.text(day)}")
      expect answer.exit_code == 0
      rows = answer.stdout.lines().map(line => line.words().list().join(" "))
      expected = story.seat_rows(day)
      ending = model_notes.ending(story, day, Filter {})
      if expected.is_empty() {
        expect rows == ["No seats on {days.text(day)}"] + ending
      } else {
        expect rows[3..] == expected + ending
      }
    }
  })
}
