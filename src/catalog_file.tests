import random
import ./catalog { UpgradePath, Version }

const releases = "release Draw 1 2010-03-01\nrelease Draw 2 2012-06-01\n"

fn problems(text: Str) -> List<Text> {
  _ = parse(text) catch e { return e.problems.map(p => "{p.line_number}: {p.message}") }
  []
}

test "reads every kind of line, with quotes, comments, CR LF and a byte-order mark" {
  vendors = parse(
    "\u{FEFF}{releases}\r\n" + """
      release "Studio Suite" X 2014-01-01  # the bundle
      release Draw 2.1 2015-01-01 backport
      release Draw 3 2014-06-01
      path Draw 2 to "Studio Suite" X at 3:2 from 1970-01-02 until 1970-01-04
      path Draw 1 to Draw 2
      reinstate Draw within 90 days
      reinstate "Studio Suite" anytime
      """
  )
  suite = Version { product: 1, rank: 0 }
  expect vendors.find(VersionName { product: "Studio Suite", version: "X" }) == suite
  draw = vendors.product(0)
  expect draw.releases[1].paths == [
    UpgradePath {
      to: suite,
      ratio: Ratio { takes: 3, gives: 2 },
      open: Period { first: 1, last: 3 },
    },
  ]
  expect draw.releases[0].paths[0].open == days.all_time and draw.releases[2].is_backport
  expect draw.reinstatement == :within(90) and vendors.product(1).reinstatement == :any_time
}

test "every bad line is reported" {
  expect problems(
    releases + """
      sell Draw 1
      release Draw 3 2013-02-29
      release Draw 3 2013-02-28 soon
      release "Draw 3
      release "" 3 2013-02-28
      path Draw 1 to Draw 2 at 0:1
      path Draw 1 to Draw 9
      path Draw 1 to Draw 2 from 2014-01-02 until 2014-01-01
      reinstate Draw within 90
      reinstate Draw
      """
  )
    == [
      `3: expected release, path, reinstate or downgrade, but found "sell"`,
      `4: expected a date as YYYY-MM-DD, but found "2013-02-29"`,
      `5: expected the end of the line, but found "soon"`,
      `6: a quote is left open`,
      `7: expected a product, but found ""`,
      `8: expected a ratio such as 2:1, but found "0:1"`,
      `9: no release Draw 9 has been listed`,
      `10: the path closes before it opens`,
      `11: expected "days", but found the end of the line`,
      `12: expected within or anytime, but found the end of the line`,
    ]
}

test "a line that contradicts an earlier one is reported" {
  expect problems(
    releases + """
      release Draw 2 2013-01-01
      release Draw 3 2012-05-31
      path Draw 2 to Draw 1
      reinstate Draw anytime
      reinstate Draw within 0 days
      """
  )
    == [
      "3: Draw 2 is already listed",
      "4: Draw 3 came out before a lower version: list the lowest first, or mark that one backport",
      "5: a path within one product has to lead to a higher version",
      "7: Draw already has terms for reinstatement",
    ]
}

test "reads each form of downgrade rights" {
  (form, depth) = each<(Str, VersionCount?)>(
    ("1 version", 1),
    ("1 versions", 1),
    ("2 version", 2),
    ("9223372036854775807 versions", Int.max_value()),
    ("any", none),
  )
  ending = each("", " while maintained")
  expect parse("{releases}downgrade Draw {form}{ending}").product(0).downgrade
    == Downgrade { depth, while_maintained: ending != "" }
}

test "a product has at most one downgrade line, below its first release" {
  expect problems(
    "downgrade Draw any\n" + releases + """
      downgrade Draw 0 versions
      downgrade Draw 2
      downgrade Draw any versions
      downgrade Draw any while
      downgrade Draw any
      downgrade Draw 1 version while maintained
      """
  )
    == [
      "1: no release of Draw has been listed",
      `4: expected any, or a number of versions from 1 up, but found "0"`,
      `5: expected "versions", but found the end of the line`,
      `6: expected the end of the line, but found "versions"`,
      `7: expected "maintained", but found the end of the line`,
      "9: Draw already has downgrade rights",
    ]
}

test "a name can't hold a control character" {
  expect parse("release Dr\u{1b}aw 1 2010-03-01") fails BadFile { .. }
}

test "a backport that's listed above the versions that it followed is refused" {
  expect problems(releases + "release Draw 1.5 2013-01-01 backport\nrelease Draw 3 2015-01-01")
    == ["3: Draw 1.5 is a backport, so list it before a higher version that came out earlier"]
}

test "a backport may come out on the same day as the higher version" {
  expect problems(releases + "release Draw 2.1 2015-01-01 backport\nrelease Draw 3 2015-01-01")
    == []
}

// Version N comes out on `release_days[N]`. Its line has the right date and mark, wherever it is.
fn listing(release_days: [Int], order: [Int]) -> Text {
  order
    .map(number => {
      day = release_days[number]
      mark = if release_days[number..].any(higher => higher < day) { " backport" } else { "" }
      "release Draw {number} {days.text(day)}{mark}"
    })
    .join("\n")
}

test "in whatever order releases are listed, the wrong one is never a day's highest" (seed: u64) {
  var rng = random.new(seed)
  numbers = List.filled_by(rng.between(2, 5), number => number)
  release_days = rng.sample(numbers, numbers.size)
  expect parse(listing(release_days, numbers)) succeeds

  vendors = parse(listing(release_days, rng.sample(numbers, numbers.size))) catch _ { return }
  for today in release_days {
    highest = vendors.product(0).releases.last_where(release => release.day <= today)
    expect highest?.name.to_int() == numbers.filter(number => release_days[number] <= today).max()
  }
}
