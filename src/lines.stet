// What the catalog's and the history's files share: lines of words, with quotes and # comments.
import shlex
import ./batches { Seats }
import ./catalog { VersionName }
import ./days { Day }

// Why one line can't be used.
pub data BadLine { message: Text }

pub data LineProblem { line_number: Int, message: Text }

// Every line of a file that can't be used, so that they can all be corrected in one sitting.
pub data BadFile { problems: List<LineProblem> }

// One line's words, which are read from left to right.
pub type Words { words: List<Text>, at: Size = 0 }

// Passes each line that isn't blank to `handle`, with its number.
pub fn for_each(text: Str, handle: fn(Int, edit Words) fails BadLine) {
  var problems = List<LineProblem>()
  for index, line in text.trim_prefix("\u{FEFF}").lines() {
    line_number = index + 1
    {
      split = shlex.split(line, skip_comments: true)
        else fail BadLine { message: "a quote is left open" }
      var words = Words { words: split }
      if not split.is_empty() { handle(line_number, edit words) }
    } catch e {
      problems.push(LineProblem { line_number, message: e.message })
    }
  }

  if not problems.is_empty() { fail BadFile { problems } }
}

// Describes what should have come in place of the next word.
pub fn Words.expected(self, what: Str) -> BadLine {
  found = if @words.get(@at) is some(word) { "\"{word}\"" } else { "the end of the line" }
  BadLine { message: "expected {what}, but found {found}" }
}

// Reads the next word with `parse`, which returns none if it isn't `what` it should be.
pub fn Words.read<T: Owned>(edit self, what: Str, parse: fn(Str) -> T?) -> T {
  word = @words.get(@at) else fail @expected(what)
  value = parse(word) else fail @expected(what)
  @at += 1
  value
}

// Skips the next word if it's `keyword`, and returns whether it was.
pub fn Words.eat(edit self, keyword: Str) -> Bool {
  is_next = @words.get(@at) is some(word) and word == keyword
  if is_next { @at += 1 }
  is_next
}

pub fn Words.keyword(edit self, keyword: Str) {
  if not @eat(keyword) { fail @expected("\"{keyword}\"") }
}

pub fn Words.end(self) {
  if @at < @words.size { fail @expected("the end of the line") }
}

// Names are printed in reports, so they can't hold characters that would disturb a terminal.
pub fn Words.name(edit self, what: Str) -> Text {
  @read<Text>(what, word => {
    if word.is_blank() or word.chars.any(c => c.is_unsafe_to_print()) { none } else { word }
  })
}

pub fn Words.version(edit self) -> VersionName {
  product = @name("a product")
  VersionName { product, version: @name("a version") }
}

pub fn Words.day(edit self) -> Day { @read("a date as YYYY-MM-DD", days.parse) }

pub fn Words.seats(edit self) -> Seats { @read("a whole number of seats, from 1 up", parse_seats) }

pub fn parse_seats(digits: Str) -> Seats? { Seats.of(try digits.parse_digits(10)) }
