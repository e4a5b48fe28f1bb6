// All three kinds of file turn their lines into words in one way. It's tested here through the
// catalog and the history, and in installs_file.tests through the installs.
import random
import ./catalog { VersionName }
import ./catalog_file
import ./history_file
import ./records { BatchName, Purchase, Record, Source }

// Returns the holder of a purchase whose line ends with `written`.
fn holder(written: Str) -> Text {
  history = history_file.parse("2011-01-01 A purchase 1 Draw 1 for {written}")
  :purchase(purchase) = history.records[0].action else panic("the line is a purchase")
  purchase.holder
}

test "a name keeps its backslashes" {
  expect holder(`ACME\Sales`) == `ACME\Sales`
  expect holder(`"\\HQ\Sales"`) == `\\HQ\Sales`
}

test "a quote inside a word is refused, and isn't dropped from the name" {
  written = each(`O'Neil's`, `Macy's # Bob's`, `"The ""Best"" Co"`)
  expect holder(written) fails BadFile { .. }
}

// Draws a name from characters that a shell, or some other format, would take for more than text.
fn draw_name(edit rng: random.Rng) -> Text {
  pieces: List<Text> = ["a", "n", "é", " ", "#", "$", "%", "&", ",", "`", `\`, `\`, "'", `"`]
  var name = List.filled_by(rng.below(5), _ => copy pieces[rng.below(pieces.size)])
  name.insert(rng.between(0, name.size), "Z")
  name.join("")
}

// Writes a name as `written` wherever the files have one, and expects it to be read as `name`.
fn expect_read_as(written: Str, name: Str) {
  version = VersionName { product: name, version: name }
  vendors = catalog_file.parse("release {written} {written} 1970-01-01")
  expect vendors.find(version) is not none

  history = history_file.parse("""
    1970-01-01 {written} purchase 1 {written} {written} for {written}
    1970-01-01 T transfer 1 of {written} to {written}  # Bob's "new" 12" desk
    """)
  source = Source { seats: 1, from: BatchName { record: name } }
  expect history.records == [
    Record { day: 0, id: name, action: :purchase(Purchase { seats: 1, version, holder: name }) },
    Record { day: 0, id: "T", action: :change([source], :transfer(name)) },
  ]
}

test "any name in quotes of a kind that it doesn't have is read as it was written" (seed: u64) {
  var rng = random.new(seed)
  name = draw_name(edit rng)
  quote = each(`"`, "'")
  if not name.contains(quote) { expect_read_as("{quote}{name}{quote}", name) }
}

test "any name without quotes is read as it was written, or else refused" (seed: u64) {
  var rng = random.new(seed)
  name = draw_name(edit rng).replace(" ", "")
  if name.find_in(ascii_set(`'"`)) is none and not name.starts_with("#") {
    expect_read_as(name, name)
  } else if not is_quoted(name) {
    expect holder(name) fails BadFile { .. }
  }
}

fn is_quoted(word: Str) -> Bool {
  [`"`, "'"].any(
    quote => word.starts_with(quote) and word.ends_with(quote) and word.count(quote) == 2
  )
}

fn draw_remark(seed: u64) -> Text {
  var rng = random.new(seed)
  pieces: List<Text> = ["#", "#", "#", " ", "\t", "\u{a0}", "12", "é", `"`]
  List.filled_by(rng.below(6), _ => copy pieces[rng.below(pieces.size)]).join("")
}

test "text after an entry is ignored if its first word is a lone #, or else refused" (seed: u64) {
  rest = each(" ", "\t", " #", " # ", "\t#\t") + draw_remark(seed)
  release = "release Draw 1 2010-01-01"
  if (rest.words().first() else "#") == "#" {
    expect holder("Store{rest}") == "Store"
    expect catalog_file.parse(release + rest) == catalog_file.parse(release)
  } else {
    expect holder("Store{rest}") fails BadFile { .. }
    expect catalog_file.parse(release + rest) fails BadFile { .. }
  }
}

test "a line whose first word begins with # is a comment, whatever follows" (seed: u64) {
  line = each("#", " \t#", "\u{FEFF}#") + draw_remark(seed)
  expect history_file.parse(line).records.is_empty()
  expect catalog_file.parse(line) == catalog_file.parse("")
}

test "a comment ends with its line in a file whose lines end with CR alone" {
  history = history_file.parse(
    "2011-01-01 A purchase 10 Draw 1 for Acme # first\r2012-01-01 T transfer 10 of A to Rival\r"
  )
  expect history.records.map(record => copy record.id) == ["A", "T"]
}

test "a record that follows a comment and a word processor's line break isn't lost" {
  text = "# Sold\u{2028}2012-01-01 T transfer 10 of A to Rival"
  expect history_file.parse(text) fails BadFile { .. }
}

// Both files with the same layout, and the numbers of the lines that have an entry.
data Files { catalog: Text = "", history: Text = "", line_numbers: List<Int> = [] }

// Mixes entries, comments and blank lines, and ends each line with one of `endings`.
fn draw_files(seed: u64, endings: [Str]) -> Files {
  var rng = random.new(seed), files = Files {}
  for line_number in 1..=8 {
    if rng.below(3) > 0 {
      files.catalog += "release Draw {line_number} 2010-01-01"
      files.history += "2011-01-01 R{line_number} purchase 1 Draw 1 for Acme"
      files.line_numbers.push(line_number)
    }

    rest = [" ", " #", "\t# {draw_name(edit rng)}"][rng.below(3)] + endings[rng.below(endings.size)]
    files.catalog += rest
    files.history += rest
  }

  files
}

test "every entry is read, with its line's number, however the lines end" (seed: u64) {
  files = draw_files(seed, ["\n", "\r\n", "\r"])
  expect history_file.parse(files.history).line_numbers == files.line_numbers
  vendors = catalog_file.parse(files.catalog)
  for number in files.line_numbers {
    expect vendors.find(VersionName { product: "Draw", version: "{number}" }) is not none
  }
}

// These are the rest of Unicode's line breaks. Editors don't agree on whether they end a line.
test "a file with any other kind of line break is refused" (seed: u64) {
  other = each("\u{b}", "\u{c}", "\u{85}", "\u{2028}", "\u{2029}")
  files = draw_files(seed, ["\n", "\n", "\n", other])
  if files.history.contains(other) {
    expect history_file.parse(files.history) fails BadFile { .. }
    expect catalog_file.parse(files.catalog) fails BadFile { .. }
  }
}
