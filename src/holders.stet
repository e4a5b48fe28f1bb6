// Keeps one company from being entered under several spellings.
import unicode
import ./lines { BadLine }

data Spelling { holder: Text, line_number: Int }

// The first spelling of each holder in a file, by its key.
pub type Spellings { firsts: Map<Text, Spelling> = Map() }

// Two holders look alike if they have the same key.
pub fn key(holder: Str) -> Text { unicode.words(unicode.lower(holder)).join(" ") }

pub fn Spellings.new() -> Spellings { Spellings {} }

// Fails if the holder looks like an earlier one, but isn't spelled the same.
pub fn Spellings.add(edit self, holder: Str, line_number: Int) {
  @firsts.get_or_insert(key(holder), Spelling { holder, line_number }).check(holder)
}

// Fails as `add` would, but adds nothing.
pub fn Spellings.check(self, holder: Str) {
  if @firsts.get(key(holder)) is some(first) { first.check(holder) }
}

fn Spelling.check(self, holder: Str) {
  if holder != @holder {
    earlier = "\"{@holder}\" on line {@line_number}"
    fail BadLine { message: "\"{holder}\" differs only in case or spaces from {earlier}" }
  }
}

pub spec fn Spellings.is_first(self, holder: Str) -> Bool {
  @firsts.get(key(holder)) is some(first) and first.holder == holder
}

// Whether these are two spellings of one holder.
pub spec fn look_alike(one: Str, other: Str) -> Bool { one != other and key(one) == key(other) }
