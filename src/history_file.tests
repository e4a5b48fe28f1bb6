import random
import unicode
import ./lines { BadFile, LineProblem }

// These are all different holders, though some are close.
const companies: List<Text> = [
  "Acme", "Acme Inc", "AcmeInc", "Acme Inc.", "Müller Labs", "Muller Labs", "Été", "Οδος Ena",
]

// Writes a name in any case, with any spaces around and between its words.
fn draw_spelling(edit rng: random.Rng, name: Str) -> Text {
  gaps = ["", " ", "  ", "\u{a0}", " \u{202f}", "\u{2007}", "\u{3000}"]
  var spelling: Text = gaps[rng.below(gaps.size)]
  for at, word in name.words().list() {
    if at > 0 { spelling += gaps[rng.between(1, gaps.size - 1)] }
    spelling += ["{word}", unicode.upper(word), unicode.lower(word)][rng.below(3)]
  }

  spelling + gaps[rng.below(gaps.size)]
}

test "just the lines that spell an earlier line's holder another way are refused" (seed: u64) {
  var rng = random.new(seed), text = "", expected = List<LineProblem>()
  var firsts = Map<Text, (Text, Int)>()
  for line_number in 1..=rng.between(2, 10) {
    company = companies[rng.below(companies.size)]
    spelling = if rng.below(3) == 0 { draw_spelling(edit rng, company) } else { copy company }
    action = ["purchase 1 Draw 1 for", "transfer 1 of R1 to"][rng.below(2)]
    text += "{rng.between(2010, 2205)}-01-01 R{line_number} {action} \"{spelling}\"\n"
    (first, first_line) = firsts.get_or_insert(company, (spelling, line_number))
    if spelling != first {
      message =
        "\"{spelling}\" differs only in case or spaces from \"{first}\" on line {first_line}"
      expected.push(LineProblem { line_number, message })
    }
  }

  if expected.is_empty() {
    expect parse(text) succeeds
  } else {
    expect parse(text) fails BadFile { problems: expected }
  }
}

test "ids and products may look like each other, or like a holder" {
  history = parse("""
    2011-01-01 acme purchase 1 ACME 1 for Acme
    2011-01-01 ACME purchase 1 acme 1 for Acme
    """)
  expect history.records.size == 2
}

test "only an upgrade or a trade-in may end in both words of with maintenance" {
  (action, message) = each(
    ("upgrade 1 of A to 1 Draw 2 with", `expected "maintenance", but found the end of the line`),
    (
      "trade-in 1 of A to 1 Draw 2 maintenance",
      `expected the end of the line, but found "maintenance"`,
    ),
    ("transfer 1 of A to Beta with maintenance", `expected the end of the line, but found "with"`),
  )
  expect parse("2013-01-01 U {action}") fails BadFile {
    problems: [LineProblem { line_number: 1, message }],
  }
}

test "a product and a version may still be named with and maintenance" {
  expect parse("2013-01-01 U upgrade 1 of A to 1 with maintenance").records[0].action
      is :convert(_, made)
    and not made.keeps_maintenance
}
