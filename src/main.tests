// Tests the command's options, exit codes and damaged input. Its answers are in main_*.tests.
import tasks
import server/scenarios { CommandResult, run_command, start_command }
import ./commands { Files, draw_releases, example, printed, with_files }

test "a report can be narrowed, but not to a name that nobody has" with scenarios {
  with_files(example, () => {
    expect run_command("seats catalog history --on 2020-01-01 --holder Acme --product Draw")
      == printed("""
        Seats on 2020-01-01

        Holder  Product  Highest  Seats  Maintained  Purchases
        Acme    Draw     4           55          55  PO-1
        Acme    Draw     3           15           0  PO-1
        Acme    Draw     1           20           0  PO-1

        Note: left out 2 records dated after 2020-01-01; the latest is RE-1, dated 2025-01-06
        """)
    expect run_command(`options catalog history --on 2025-06-01 --holder "Acme Labs"`)
      == printed("No lapsed maintenance on 2025-06-01")
    expect run_command("seats catalog history --on 2020-01-01 --holder Acne") == CommandResult {
      exit_code: 2,
      stderr: "rights: no record up to that day matches --holder and --product as given\n",
    }
  })
}

test "a report can't be narrowed to a holder that only a later record names" with scenarios {
  history = """
    2016-01-10 PO-1 purchase 10 Draw 3 for Acme
    2026-01-10 TR-1 transfer 4 of PO-1 to Beta
    """
  with_files(Files { catalog: draw_releases, history }, () => {
    expect run_command("seats catalog history --on 2025-06-01 --holder Beta") == CommandResult {
      exit_code: 2,
      stderr: "rights: no record up to that day matches --holder and --product as given\n",
    }
  })
}

test "one record or install has to match both the holder and the product" with scenarios {
  with_files(Files { ..example, installs: `1 "Studio Suite" 2018 for Gamma` }, () => {
    audit_for = "audit catalog history installs --on 2025-06-01 --holder"
    expect run_command(audit_for + ` Gamma --product "Studio Suite"`).exit_code == 4
    expect run_command(audit_for + " Gamma --product Draw").exit_code == 2
    expect run_command(audit_for + ` "Acme Labs" --product "Studio Suite"`).exit_code == 2
  })
}

test "the day defaults to today" with scenarios {
  with_files(example, () => {
    expect run_command("seats catalog history")
      == run_command("seats catalog history --on {time.date(Clock.now())}")
  })
}

test "a missing file or a wrong option exits with 2" with scenarios {
  with_files(example, () => {
    expect run_command("seats catalog x")
      == CommandResult { exit_code: 2, stderr: "rights: \"x\": no such file or folder\n" }
    expect run_command("seats catalog history --on 2020-02-30").exit_code == 2
    expect run_command("--help").stdout.contains("usage")
  })
}

test "every report refuses an option that's given twice, even with the same value" with scenarios {
  report = each("seats", "proof", "options", "audit")
  (option, first, other) = each(
    ("--holder", "Acme", `"Acme Labs"`),
    ("--product", "Draw", `"Studio Suite"`),
    ("--on", "2025-06-01", "2025-06-02"),
  )
  second = each(first, other)
  with_files(example, () => {
    files = if report == "audit" { "catalog history installs" } else { "catalog history" }
    answer = run_command("{report} {option}={first} {files} {option} {second}")
    expect answer.exit_code == 2 and answer.stdout == ""
    expect answer.stderr.contains("{option} was given twice")
  })
}

test "a reader that goes away ends the tool with 141" with scenarios {
  with_files(example, () => {
    process = start_command("seats catalog history")
    process.close_output()
    expect process.wait_for_exit(1m) == 141
  })
}

// Changes one byte of the example, or cuts it off there.
fn damaged(original: Str, position: u16, new_byte: u8?) -> Text {
  var input = copy original.bytes
  index = Int(position) % input.size
  if new_byte is some(byte) { input[index] = byte } else { input.truncate(index) }
  input.utf8_lossy()
}

fn all_reports(catalog_text: Str, history_text: Str) -> Text {
  vendors = catalog_file.parse(catalog_text)
  owned = ledger.replay(vendors, history_file.parse(history_text), 20_240)
  reports.seats(owned, Filter {})
    + reports.proofs(owned, Filter {})
    + reports.options(owned, Filter {})
}

test "damaged input doesn't crash or hang the program" (position: u16, new_byte: u8?) {
  tasks.isolated(limits: tasks.Limits { cpu: :total(1s), memory: 1 << 28 }, () => {
    _ = all_reports(damaged(example.catalog, position, new_byte), example.history) catch _ {}
    _ = all_reports(example.catalog, damaged(example.history, position, new_byte)) catch _ {}
  })
}

test "a damaged file of installs doesn't crash or hang an audit" (position: u16, new_byte: u8?) {
  vendors = catalog_file.parse(example.catalog + "downgrade Draw any")
  history = history_file.parse(example.history)
  owned = ledger.replay(vendors, history, 20_240)
  text = damaged(example.installs, position, new_byte)
  installed = installs_file.parse(text, owned) catch _ { return }
  expect reports.audit(owned, audits.of(owned, installed), Filter {}).text.starts_with("Audit on ")
}
