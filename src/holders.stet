// Keeps one company from being entered under several spellings. All of that rule is here:
// - A history's file spells each holder in one way (`add`).
// - So does a file of installs, and it follows the history's file (`add_following`).
// - It has to follow any other history that it's audited against, too (`check_against`).
import unicode
import ./lines { BadLine }

data Spelling { holder: Text, line_number: Int }

// The holders that a history or some installs name.
pub type Spellings {
  firsts: Map<Text, Spelling> = Map(),  // those of the file, by their keys
  by_hand: Set<Text> = Set(),           // those that a caller added, which may look like any other
}

// An install's holder that the history has only in another spelling.
pub data Misspelled { holder: Text }

Misspelled is Shown {
  fn text(self) -> Text { difference(@holder, "a holder of the history") }
}

// Two holders look alike if they have the same key.
pub fn key(holder: Str) -> Text { unicode.words(unicode.lower(holder)).join(" ") }

pub fn Spellings.new() -> Spellings { Spellings {} }

// Fails if the holder looks like an earlier line's, but isn't spelled the same.
pub fn Spellings.add(edit self, holder: Str, line_number: Int) {
  @firsts.get_or_insert(key(holder), Spelling { holder, line_number }).check(holder)
}

// The same, but it's first compared with the lines of the history.
pub fn Spellings.add_following(edit self, history: Spellings, holder: Str, line_number: Int) {
  own_key = key(holder)
  if history.firsts.get(own_key) is some(first) {
    first.check(holder) catch e { fail BadLine { message: "{e.message} of the history" } }
  }

  @firsts.get_or_insert(own_key, Spelling { holder, line_number }).check(holder)
}

// Adds a holder that's on no line, however it's spelled.
pub fn Spellings.add_by_hand(edit self, holder: Str) { @by_hand.add(holder) }

// Fails with the first of these holders that the history has only in another spelling.
pub fn Spellings.check_against(self, history: Spellings) fails Misspelled {
  claim succeeds == @follows(history)

  keys_by_hand = Set.of(history.by_hand.map(holder => key(holder)))
  for own_key, first in @firsts {
    history.refuse_misspelling(first.holder, own_key, keys_by_hand)
  }

  for holder in @by_hand {
    history.refuse_misspelling(holder, key(holder), keys_by_hand)
  }
}

fn Spellings.refuse_misspelling(self, holder: Text, own_key: Text, keys_by_hand: Set<Text>) {
  has_other_spelling = if @firsts.get(own_key) is some(first) {
    first.holder != holder
  } else {
    keys_by_hand.has(own_key)
  }

  if has_other_spelling and not @by_hand.has(holder) { fail Misspelled { holder } }
}

fn Spelling.check(self, holder: Str) {
  if holder != @holder {
    fail BadLine { message: difference(holder, "\"{@holder}\" on line {@line_number}") }
  }
}

fn difference(holder: Str, earlier: Str) -> Text {
  "\"{holder}\" differs only in case or spaces from {earlier}"
}

pub spec fn Spellings.is_first(self, holder: Str) -> Bool {
  @firsts.get(key(holder)) is some(first) and first.holder == holder
}

// Whether the history has each of these holders just as it's spelled here, or else not at all.
pub spec fn Spellings.follows(self, history: Spellings) -> Bool {
  (every own_key, first in @firsts { history.allows(first.holder, own_key) })
    and every holder in @by_hand { history.allows(holder, key(holder)) }
}

spec fn Spellings.allows(self, holder: Text, own_key: Text) -> Bool {
  (@firsts.get(own_key) is some(first) and first.holder == holder)
    or @by_hand.has(holder)
    or not (@firsts.has(own_key) or any other in @by_hand { key(other) == own_key })
}

// Whether these are two spellings of one holder.
pub spec fn look_alike(one: Str, other: Str) -> Bool { one != other and key(one) == key(other) }
