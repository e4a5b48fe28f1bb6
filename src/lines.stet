// What the catalog, the history and the installs share: lines of words, with quotes and # comments.
import scan
import ./batches { Seats }
import ./catalog { VersionName }
import ./days { Day }

// Why one line can't be used.
pub data BadLine { message: Text }

pub data LineProblem { line_number: Int, message: Text }

// Every line of a file that can't be used, so that they can all be corrected in one sitting.
pub data BadFile { problems: List<LineProblem> }

// One line's words, which are read from left to right. Each is a piece of the line, as written.
pub type Words { words: List<Str>, at: Size = 0 }

const blanks = ascii_set(" \t")
const word_ends = ascii_set(" \t\"'")

// Passes each line that isn't blank to `handle`, with its number. Lines end with LF, CR LF or CR.
pub fn for_each(text: Str, handle: fn(Int, edit Words) fails BadLine) {
  var problems = List<LineProblem>()
  with_line_feeds = text.replace("\r\n", "\n").replace("\r", "\n")
  for index, line in with_line_feeds.trim_prefix("\u{FEFF}").lines() {
    line_number = index + 1
    {
      if line.chars.any(is_odd_line_break) {
        fail BadLine { message: "the line has a break that only some editors show, so retype it" }
      }

      var words = Words { words: split(line) }
      if not words.words.is_empty() { handle(line_number, edit words) }
    } catch e {
      problems.push(LineProblem { line_number, message: e.message })
    }
  }

  if not problems.is_empty() { fail BadFile { problems } }
}

// After a comment, one of these may or may not be meant to begin an entry.
fn is_odd_line_break(c: Char) -> Bool {
  c is '\u{b}' | '\u{c}' | '\u{85}' | '\u{2028}' | '\u{2029}'
}

// Returns the words before any comment. Quotes go around a whole word, and there are no escapes,
// since a shell's rules would drop characters from names such as ACME\Sales and O'Neil's.
fn split(line: Str) -> List<Str> {
  var scanner = scan.new(line), words = List<Str>()
  scanner.skip_while(blanks)
  while not scanner.is_at_end() {
    if scanner.eat("#") {
      // After an entry, #12 could as well be the end of a name such as Store #12.
      if words.is_empty() or scanner.peek_byte() is none | some(' ' | '\t') { break }
      fail BadLine {
        message: "a word begins with #: put the name in quotes, or a space after the #",
      }
    }

    words.push(read_word(edit scanner))
    if scanner.eat_while(blanks).is_empty() and not scanner.is_at_end() {
      fail BadLine {
        message: `a quote is inside a word: put the whole name in quotes, as "O'Neil"`,
      }
    }
  }

  words
}

fn read_word(edit scanner: scan.Scanner) -> Str {
  for quote in [`"`, "'"] {
    if scanner.eat(quote) {
      word = scanner.eat_until_text(quote)
      if not scanner.eat(quote) { fail BadLine { message: "a quote is left open" } }
      return word
    }
  }

  scanner.eat_until_one_of(word_ends)
}

// Describes what should have come in place of the next word.
pub fn Words.expected(self, what: Str) -> BadLine {
  found = if @words.get(@at) is some(word) { "\"{word}\"" } else { "the end of the line" }
  BadLine { message: "expected {what}, but found {found}" }
}

// Reads the next word with `parse`, which returns none if it isn't `what` it should be.
pub fn Words.read<T: Owned>(edit self, what: Str, parse: fn(Str) -> T?) -> T {
  word = @words.get(@at) else fail @expected(what)
  value = parse(word) else fail @expected(what)
  @at += 1
  value
}

// Skips the next word if it's `keyword`, and returns whether it was.
pub fn Words.eat(edit self, keyword: Str) -> Bool {
  is_next = @words.get(@at) is some(word) and word == keyword
  if is_next { @at += 1 }
  is_next
}

pub fn Words.keyword(edit self, keyword: Str) {
  if not @eat(keyword) { fail @expected("\"{keyword}\"") }
}

pub fn Words.end(self) {
  if @at < @words.size { fail @expected("the end of the line") }
}

// Names are printed in reports, so they can't hold characters that would disturb a terminal.
pub fn Words.name(edit self, what: Str) -> Text {
  @read<Text>(what, word => {
    if word.is_blank() or word.chars.any(c => c.is_unsafe_to_print()) { none } else { word }
  })
}

pub fn Words.version(edit self) -> VersionName {
  product = @name("a product")
  VersionName { product, version: @name("a version") }
}

pub fn Words.day(edit self) -> Day { @read("a date as YYYY-MM-DD", days.parse) }

pub fn Words.seats(edit self) -> Seats { @read("a whole number of seats, from 1 up", parse_seats) }

pub fn parse_seats(digits: Str) -> Seats? { Seats.of(try digits.parse_digits(10)) }
