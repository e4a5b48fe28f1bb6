// Tests the `proof` command.
import server/scenarios { run_command }
import ./commands { Files, draw_releases, example, printed, usual_catalog, with_files }

test "a proof lists the versions and the documents behind them" with scenarios {
  with_files(example, () => {
    expect run_command("proof catalog history --on 2019-05-01 --holder Acme").stdout.contains("""
      MA-2: Acme holds 55 seats of Draw 4
        May run Draw 2, licensed by UP-1
        May run Draw 3, released on 2015-09-15 under MA-1
        May run Draw 4, released on 2019-04-02 under MA-2
        2010-04-01  PO-1         purchase 100 seats of Draw 1 for Acme
        2012-07-01  UP-1         upgrade 80 of PO-1 (as Draw 1) to 80 seats of Draw 2 at 1:1
        2014-01-01  MA-1 part 1  maintain 80 of UP-1 until 2018-12-31
        2019-01-01  MA-2         maintain 55 of MA-1 part 1 until 2024-06-30

      """)
    expect run_command(`proof catalog history --on 2025-06-01 --holder "Acme Labs"`) == printed("""
      Proof of seats on 2025-06-01

      TR-1: Acme Labs holds 20 seats of Draw 1
        May run Draw 1, licensed by PO-1
        2010-04-01  PO-1  purchase 100 seats of Draw 1 for Acme
        2021-03-01  TR-1  transfer 20 of PO-1 to Acme Labs
      """)
  })
}

test "a proof words a lapse, a reinstatement and a pooled trade-in" with scenarios {
  history = """
    2013-01-01 A purchase 3 Draw 2 for Acme
    2014-01-01 M maintain 3 of A until 2019-12-31
    2015-01-01 L lapse 3 of M
    2016-01-01 R reinstate 3 of L until 2019-12-31
    2016-02-01 B purchase 1 Draw 3 for Acme
    2020-01-01 T trade-in 3 of R and 1 of B to 2 "Studio Suite" 2018
    """
  with_files(Files { ..example, history }, () => {
    expect run_command("proof catalog history --on 2020-01-01") == printed("""
      Proof of seats on 2020-01-01

      T: Acme holds 2 seats of Studio Suite 2018
        May run Studio Suite 2018, licensed by T
        2013-01-01  A  purchase 3 seats of Draw 2 for Acme
        2014-01-01  M  maintain 3 of A until 2019-12-31
        2015-01-01  L  lapse 3 of M
        2016-01-01  R  reinstate 3 of L until 2019-12-31
        2016-02-01  B  purchase 1 seat of Draw 3 for Acme
        2020-01-01  T  trade-in 3 of R (as Draw 3) and 1 of B (as Draw 3) to 2 seats of Studio Suite 2018 at 2:1
      """)
  })
}

test "a proof lists the versions that are gained only by downgrade" with scenarios {
  history = """
    2016-01-10 PO-1 purchase 5 Draw 3 for Acme
    2024-01-01 MA-1 maintain 5 of PO-1 until 2024-12-31
    """
  catalog = usual_catalog.replace(
    "release Draw 3",
    "release Draw 2.5 2016-03-01 backport\nrelease Draw 3",
  ) + "downgrade Draw 1 version"
  with_files(Files { catalog, history }, () => {
    expect run_command("proof catalog history --on 2025-06-01") == printed("""
      Proof of seats on 2025-06-01

      MA-1: Acme holds 5 seats of Draw 5
        May run Draw 3, licensed by PO-1
        May run Draw 5, released on 2024-10-01 under MA-1
        May downgrade to Draw 2, Draw 4
        2016-01-10  PO-1  purchase 5 seats of Draw 3 for Acme
        2024-01-01  MA-1  maintain 5 of PO-1 until 2024-12-31
      """)
  })
}

test "a contract that's lapsed on its first day leaves the gap before it payable" with scenarios {
  catalog = draw_releases + "reinstate Draw anytime"
  history = """
    2019-05-01 PO-1 purchase 5 Draw 4 for Acme
    2023-01-01 MA-1 maintain 5 of PO-1 until 2023-12-31
    2025-01-01 MA-2 maintain 5 of MA-1 until 2025-12-31
    2025-01-01 LA-1 lapse 5 of MA-2
    2025-02-01 RE-1 reinstate 5 of LA-1 until 2026-01-31
    """
  with_files(Files { catalog, history }, () => {
    expect run_command("proof catalog history --on 2025-06-01") == printed("""
      Proof of seats on 2025-06-01

      RE-1: Acme holds 5 seats of Draw 5
        May run Draw 4, licensed by PO-1
        May run Draw 5, released on 2024-10-01 under RE-1
        2019-05-01  PO-1  purchase 5 seats of Draw 4 for Acme
        2023-01-01  MA-1  maintain 5 of PO-1 until 2023-12-31
        2025-01-01  MA-2  maintain 5 of MA-1 until 2025-12-31
        2025-01-01  LA-1  lapse 5 of MA-2
        2025-02-01  RE-1  reinstate 5 of LA-1 until 2026-01-31
      """)
  })
}

test "a proof credits a version to the contract that was kept" with scenarios {
  history = """
    2016-01-10 PO-1 purchase 10 Draw 3 for Acme
    2022-01-01 MA-1 maintain 10 of PO-1 until 2026-12-31
    2023-03-01 UP-1 upgrade 8 of MA-1 to 8 Draw 4 with maintenance
    """
  with_files(Files { history }, () => {
    expect run_command("proof catalog history --on 2025-06-01") == printed("""
      Proof of seats on 2025-06-01

      MA-1: Acme holds 2 seats of Draw 5
        May run Draw 3, licensed by PO-1
        May run Draw 5, released on 2024-10-01 under MA-1
        2016-01-10  PO-1  purchase 10 seats of Draw 3 for Acme
        2022-01-01  MA-1  maintain 10 of PO-1 until 2026-12-31

      UP-1: Acme holds 8 seats of Draw 5
        May run Draw 4, licensed by UP-1
        May run Draw 5, released on 2024-10-01 under MA-1
        2016-01-10  PO-1  purchase 10 seats of Draw 3 for Acme
        2022-01-01  MA-1  maintain 10 of PO-1 until 2026-12-31
        2023-03-01  UP-1  upgrade 8 of MA-1 (as Draw 3) to 8 seats of Draw 4 at 1:1, with maintenance until 2026-12-31
      """)
  })
}

test "a pooled trade-in keeps maintenance for another product" with scenarios {
  history = """
    2016-01-10 PO-1 purchase 10 Draw 3 for Acme
    2017-05-02 PO-2 purchase 4 Draw 3 for Acme
    2022-01-01 MA-1 maintain 10 of PO-1 and 4 of PO-2 until 2026-12-31
    2023-03-01 TI-1 trade-in 14 of MA-1 to 7 Suite 2018 with maintenance
    """
  with_files(Files { history }, () => {
    expect run_command("proof catalog history --on 2025-06-01") == printed("""
      Proof of seats on 2025-06-01

      TI-1: Acme holds 7 seats of Suite 2025
        May run Suite 2018, licensed by TI-1
        May run Suite 2025, released on 2025-02-03 under MA-1
        2016-01-10  PO-1         purchase 10 seats of Draw 3 for Acme
        2017-05-02  PO-2         purchase 4 seats of Draw 3 for Acme
        2022-01-01  MA-1 part 1  maintain 10 of PO-1 until 2026-12-31
        2022-01-01  MA-1 part 2  maintain 4 of PO-2 until 2026-12-31
        2023-03-01  TI-1         trade-in 10 of MA-1 part 1 (as Draw 3) and 4 of MA-1 part 2 (as Draw 3) to 7 seats of Suite 2018 at 2:1, with maintenance until 2026-12-31
      """)
  })
}

test "a proof credits a pool's version to each contract that paid for it" with scenarios {
  history = """
    2016-01-10 PO-1 purchase 100 Draw 3 for Acme
    2022-01-01 MA-1 maintain 99 of PO-1 until 2026-12-31
    2022-01-01 MA-2 maintain 1 of PO-1 until 2026-12-31
    2023-03-01 UP-1 upgrade 1 of MA-2 and 99 of MA-1 to 100 Draw 4 with maintenance
    """
  with_files(Files { history }, () => {
    expect run_command("proof catalog history --on 2025-06-01") == printed("""
      Proof of seats on 2025-06-01

      UP-1: Acme holds 100 seats of Draw 5
        May run Draw 4, licensed by UP-1
        May run Draw 5, released on 2024-10-01 under MA-1, MA-2
        2016-01-10  PO-1  purchase 100 seats of Draw 3 for Acme
        2022-01-01  MA-1  maintain 99 of PO-1 until 2026-12-31
        2022-01-01  MA-2  maintain 1 of PO-1 until 2026-12-31
        2023-03-01  UP-1  upgrade 1 of MA-2 (as Draw 3) and 99 of MA-1 (as Draw 3) to 100 seats of Draw 4 at 1:1, with maintenance until 2026-12-31
      """)
  })
}

test "a pool of pools credits what first paid for each base batch, once" with scenarios {
  history = """
    2016-01-10 PO-1 purchase 8 Draw 3 for Acme
    2020-01-01 SA-9 maintain 4 of PO-1 until 2023-12-31
    2020-02-01 MA-1 maintain 4 of PO-1 until 2020-12-31
    2021-02-01 RE-1 reinstate 4 of MA-1 until 2023-12-31
    2021-03-01 MA-2 maintain 2 of SA-9 until 2023-12-31
    2021-04-01 UP-1 upgrade 4 of RE-1 and 2 of MA-2 to 6 Draw 4 with maintenance
    2021-06-01 TI-1 trade-in 6 of UP-1 and 2 of SA-9 to 4 Suite 2018 with maintenance
    2024-01-01 MA-3 maintain 4 of TI-1 until 2025-12-31
    """
  catalog = usual_catalog + "path Draw 4 to Suite 2018 at 2:1"
  with_files(Files { catalog, history }, () => {
    expect run_command("proof catalog history --on 2025-06-01") == printed("""
      Proof of seats on 2025-06-01

      MA-3: Acme holds 4 seats of Suite 2025
        May run Suite 2018, licensed by TI-1
        May run Suite 2022, released on 2022-06-01 under SA-9, RE-1
        May run Suite 2025, released on 2025-02-03 under MA-3
        2016-01-10  PO-1  purchase 8 seats of Draw 3 for Acme
        2020-01-01  SA-9  maintain 4 of PO-1 until 2023-12-31
        2020-02-01  MA-1  maintain 4 of PO-1 until 2020-12-31
        2021-02-01  RE-1  reinstate 4 of MA-1 until 2023-12-31
        2021-03-01  MA-2  maintain 2 of SA-9 until 2023-12-31
        2021-04-01  UP-1  upgrade 4 of RE-1 (as Draw 3) and 2 of MA-2 (as Draw 3) to 6 seats of Draw 4 at 1:1, with maintenance until 2023-12-31
        2021-06-01  TI-1  trade-in 6 of UP-1 (as Draw 4) and 2 of SA-9 (as Draw 3) to 4 seats of Suite 2018 at 2:1, with maintenance until 2023-12-31
        2024-01-01  MA-3  maintain 4 of TI-1 until 2025-12-31
      """)
  })
}
