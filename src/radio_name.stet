// What the radio calls a fire, as someone at the station types it.
import unicode

const max_characters = 40

pub table Refusal | why: Str {
  empty           | "it's empty"
  too_long        | "it has more than 40 characters"
  unprintable     | "it has a line break or another control character"
  like_a_number   | "it could be taken for a fire's number"
}

// Only `parse` makes one, so a name that hasn't been checked can't reach the record.
pub type RadioName { pub readonly text: Text }

pub fn parse(typed: Str) -> RadioName {
  // Tabs and line breaks count as spaces to `is_space`, but are refused and not dropped.
  text = unicode.trim_where(typed, c => c.is_space() and not c.is_unsafe_to_print())
  if text.is_empty() { fail Refusal.empty }
  if text.chars.any(c => c.is_unsafe_to_print()) { fail Refusal.unprintable }
  if unicode.grapheme_count(text) > max_characters { fail Refusal.too_long }
  if is_like_a_number(key(text)) { fail Refusal.like_a_number }
  RadioName { text }
}

// Two names are the same if their keys are. Accents matter, and capitals don't.
pub fn key(text: Str) -> Text { unicode.name_key(text) }

// This includes the numbers that no fire has yet.
fn is_like_a_number(folded: Str) -> Bool {
  digits = folded.strip_prefix("f") else return false
  not digits.is_empty() and digits.bytes.all(byte => byte.is_digit())
}
