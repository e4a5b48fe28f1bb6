// Reads a catalog from text. README.md describes the lines.
import ./batches { Ratio }
import ./catalog { Catalog, CatalogError, Downgrade, Reinstatement, VersionCount, VersionName }
import ./days { Period }
import ./lines { BadFile, BadLine, LineProblem, Words }

// The catalog so far, and the line that each of its releases is on.
type Draft { vendors: Catalog, release_lines: Map<VersionName, Int> = Map() }

pub fn parse(text: Str) -> Catalog {
  var draft = Draft { vendors: Catalog.new() }
  lines.for_each(text, (line_number, edit words) => {
    add_line(edit draft, line_number, edit words) catch CatalogError(e) {
      fail BadLine { message: "{e}" }
    }
  })

  problems = draft.vendors.misplaced_backports().map(name => LineProblem {
    line_number: draft.release_lines[name],
    message: "{name} is a backport, so list it before a higher version that came out earlier",
  })

  if not problems.is_empty() { fail BadFile { problems } }
  draft.vendors
}

fn add_line(edit draft: Draft, line_number: Int, edit words: Words) {
  if words.eat("release") {
    add_release(edit draft, line_number, edit words)
  } else if words.eat("path") {
    add_path(edit draft.vendors, edit words)
  } else if words.eat("reinstate") {
    add_terms(edit draft.vendors, edit words)
  } else if words.eat("downgrade") {
    add_downgrade(edit draft.vendors, edit words)
  } else {
    fail words.expected("release, path, reinstate or downgrade")
  }
}

// PRODUCT VERSION DATE [backport]
fn add_release(edit draft: Draft, line_number: Int, edit words: Words) {
  name = words.version()
  day = words.day()
  is_backport = words.eat("backport")
  words.end()
  draft.vendors.add_release(name, day, is_backport)
  draft.release_lines[name] = line_number
}

// PRODUCT VERSION to PRODUCT VERSION [at N:M] [from DATE] [until DATE]
fn add_path(edit vendors: Catalog, edit words: Words) {
  base = words.version()
  words.keyword("to")
  target = words.version()
  var ratio = Ratio { takes: 1, gives: 1 }
  if words.eat("at") { ratio = words.read("a ratio such as 2:1", parse_ratio) }
  first = if words.eat("from") { words.day() } else { days.all_time.first }
  last = if words.eat("until") { words.day() } else { days.all_time.last }
  words.end()
  if last < first { fail BadLine { message: "the path closes before it opens" } }
  vendors.add_path(base, target, ratio, Period { first, last })
}

fn parse_ratio(word: Str) -> Ratio? {
  (takes, gives) = word.cut(':')
  Ratio { takes: try lines.parse_seats(takes), gives: try lines.parse_seats(try gives) }
}

// PRODUCT within N days, or PRODUCT anytime
fn add_terms(edit vendors: Catalog, edit words: Words) {
  product = words.name("a product")
  var terms = Reinstatement.any_time
  if words.eat("within") {
    terms = :within(words.read("a number of days", word => Size.of(try word.parse_digits(10))))
    words.keyword("days")
  } else if not words.eat("anytime") {
    fail words.expected("within or anytime")
  }

  words.end()
  vendors.offer_reinstatement(product, terms)
}

// PRODUCT N versions [while maintained], or PRODUCT any [while maintained]
fn add_downgrade(edit vendors: Catalog, edit words: Words) {
  product = words.name("a product")
  var depth: VersionCount? = none
  if not words.eat("any") {
    depth = words.read<VersionCount>("any, or a number of versions from 1 up", word => {
      VersionCount.of(try word.parse_digits(10))
    })

    if not words.eat("version") { words.keyword("versions") }
  }

  while_maintained = words.eat("while")
  if while_maintained { words.keyword("maintained") }
  words.end()
  vendors.allow_downgrade(product, Downgrade { depth, while_maintained })
}
