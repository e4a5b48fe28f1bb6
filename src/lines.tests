// How lines become words is tested through the two files that are made of them.
import ./history_file

// Returns the holder of a purchase whose line ends with `written`.
fn holder(written: Str) -> Text {
  history = history_file.parse("2011-01-01 A purchase 1 Draw 1 for {written}")
  :purchase(purchase) = history.records[0].action else panic("the line is a purchase")
  purchase.holder
}

test "a name keeps its backslashes" {
  expect holder(`ACME\Sales`) == `ACME\Sales`
  expect holder(`"\\HQ\Sales"`) == `\\HQ\Sales`
}

test "a quote inside a word is refused, and isn't dropped from the name" {
  written = each(`O'Neil's`, `Macy's # Bob's`, `"The ""Best"" Co"`)
  expect holder(written) fails BadFile { .. }
}
