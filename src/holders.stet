// Keeps one company from being entered under several spellings.
import unicode

// Two holders look alike if they have the same key.
pub fn key(holder: Str) -> Text { unicode.words(unicode.lower(holder)).join(" ") }
