// Tests the `options` command.
import server/scenarios { run_command }
import ./commands { Files, draw_releases, example, printed, with_files }

test "lapsed seats are listed with their options" with scenarios {
  with_files(example, () => {
    expect run_command("options catalog history --on 2025-06-01") == printed("""
      Lapsed maintenance on 2025-06-01

      MA-2: Acme holds 25 seats of Draw 4, not covered since 2024-07-01
        - Reinstate by 2026-07-01: pay for a gap of 335 days so far, and get Draw 5
        - Upgrade: turn 24 seats into 18 of Draw 5 at 4:3 (1 left over), then start a contract
        - Upgrade: turn 25 seats into 25 of Draw 5 at 1:1, then start a contract
        - Trade in: turn 24 seats into 8 of Studio Suite 2025 at 3:1 (1 left over), then start a contract
        - Buy: 25 new seats of Draw 5, then start a contract
        - Start a new contract: get only what's released from then on

      MA-1 part 1: Acme holds 15 seats of Draw 3, not covered since 2019-01-01
        The last day to pay for the gap was 2020-12-31
        - Upgrade: turn 12 seats into 9 of Draw 5 at 4:3 (3 left over), then start a contract
        - Buy: 15 new seats of Draw 5, then start a contract
        - Start a new contract: get only what's released from then on
      """)
    expect run_command("options catalog history --on 2018-12-31") == printed("""
      No lapsed maintenance on 2018-12-31

      Note: left out 4 records dated after 2018-12-31; the latest is RE-1, dated 2025-01-06
      """)
    early = run_command("options catalog history --on 2019-01-02").stdout
    expect early.contains("a gap of 1 day so far, and get no higher version yet")
    expect early.contains("Trade in by 2020-12-31: turn 44 seats into 22 of Studio Suite 2018")
  })
}

test "a ratio isn't reduced, and a path that needs more seats isn't offered" with scenarios {
  catalog = draw_releases + """
    path Draw 3 to Draw 5 at 4:2 until 2025-12-31
    path Draw 4 to Draw 5 at 4:2 until 2025-06-30
    path Draw 4 to Draw 5 at 12:11
    reinstate Draw within 30 days
    """
  history = """
    2016-01-10 PO-1 purchase 10 Draw 3 for Acme
    2019-01-01 MA-1 maintain 10 of PO-1 until 2019-12-31
    """
  with_files(Files { catalog, history }, () => {
    expect run_command("options catalog history --on 2025-06-01") == printed("""
      Lapsed maintenance on 2025-06-01

      MA-1: Acme holds 10 seats of Draw 4, not covered since 2020-01-01
        The last day to pay for the gap was 2020-01-31
        - Upgrade by 2025-12-31: turn 8 seats into 4 of Draw 5 at 4:2 (2 left over), then start a contract
        - Buy: 10 new seats of Draw 5, then start a contract
        - Start a new contract: get only what's released from then on
      """)
  })
}

test "seats are listed as lapsed once the maintenance that they kept ends" with scenarios {
  history = """
    2016-01-10 PO-1 purchase 10 Draw 3 for Acme
    2022-01-01 MA-1 maintain 10 of PO-1 until 2023-03-01
    2023-03-01 UP-1 upgrade 10 of MA-1 to 10 Draw 4 with maintenance
    """
  with_files(Files { history }, () => {
    expect run_command("options catalog history --on 2024-12-01") == printed("""
      Lapsed maintenance on 2024-12-01

      UP-1: Acme holds 10 seats of Draw 4, not covered since 2023-03-02
        - Reinstate by 2025-03-01: pay for a gap of 640 days so far, and get Draw 5
        - Trade in: turn 10 seats into 5 of Suite 2022 at 2:1, then start a contract
        - Buy: 10 new seats of Draw 5, then start a contract
        - Start a new contract: get only what's released from then on
      """)
  })
}
