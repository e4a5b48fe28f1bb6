import ./catalog_file
import ./history_file
import ./samples { catalog_text, day }

const history_text = """
  2011-01-01 A purchase 1 Draw 1 for Acme
  2030-01-01 T transfer 1 of A to "Beta Labs"
  """

// Returns the totals, or else the problems.
fn outcome(text: Str, on: Str = "2016-06-01") -> List<Text> {
  history = history_file.parse(history_text)
  owned = ledger.replay(catalog_file.parse(catalog_text), history, day(on))
  installed = parse(text, owned) catch e {
    return e.problems.map(problem => "{problem.line_number}: {problem.message}")
  }

  installed.counts.map((install, count) => { "{count} {install.version} for {install.holder}" })
}

test "lines for one holder and version add up, and a holder needs no seats" {
  expect outcome("") == []
  expect outcome("""
    # from the scan
    20 Draw 4 for Acme  # upstairs
    8 Draw 1 for Acme
    3 Draw 4 for "Store #12"
    12 "Draw" 4 for 'Acme'
    """)
    == ["32 Draw 4 for Acme", "8 Draw 1 for Acme", "3 Draw 4 for Store #12"]
}

test "every bad line is reported" {
  expect outcome("""
    0 Draw 1 for Acme
    1 Draw 1 Acme
    1 Draw 1 for Acme Labs
    1 Draw 1 for Store #12
    1 Draw 9 for Acme
    1 Paint 1 for Acme
    """)
    == [
      `1: expected a whole number of seats, from 1 up, but found "0"`,
      `2: expected "for", but found "Acme"`,
      `3: expected the end of the line, but found "Labs"`,
      "4: a word begins with #: put the name in quotes, or a space after the #",
      "5: Draw 9 isn't in the catalog",
      "6: Paint 1 isn't in the catalog",
    ]
}

test "a version has to be out on the report's day" {
  expect outcome("1 Draw 4 for Acme", "2016-06-01") == ["1 Draw 4 for Acme"]
  expect outcome("1 Draw 4 for Acme", "2016-05-31") == ["1: Draw 4 hadn't been released yet"]
}

test "the whole file's total has to fit, and a refused line adds nothing to it" {
  expect outcome("""
    9223372036854775805 Draw 1 for Acme
    3 Suite X for Gamma
    2 Draw 2 for Acme
    1 Draw 1 for Acme
    """)
    == ["2: there would be too many seats to count", "4: there would be too many seats to count"]
}

test "a holder is spelled as in the history, whatever the date, or else as on its first line" {
  expect outcome("""
    1 Draw 1 for ACME
    1 Draw 1 for Acme
    1 Draw 1 for "Beta\u{a0}Labs"
    1 Draw 1 for Gamma
    1 Draw 2 for " gamma"
    1 Draw 1 for "Acme Inc"
    """)
    == [
      `1: "ACME" differs only in case or spaces from "Acme" on line 1 of the history`,
      "3: \"Beta\u{a0}Labs\" differs only in case or spaces from \"Beta Labs\" on line 2 of the history",
      `5: " gamma" differs only in case or spaces from "Gamma" on line 4`,
    ]
}
