// Numerals are kept as they're written, so they may be any length. A number has just one spelling,
// so two of them are equal only if their texts are.

pub spec fn spells_numeral(word: Str) -> Bool {
  start = if word.get(0) == '-' { 1 } else { 0 }
  word == "0"
    or (word.size > start
      and word[start] != '0'
      and every at in start..word.size { '0' <= word[at] <= '9' })
}

pub fn is_numeral(word: Str) -> Bool {
  claim result == spells_numeral(word)

  digits = word.trim_prefix("-").bytes
  word == "0" or (digits.first() is some('1'..='9') and digits.all(byte => byte.is_digit()))
}

// Compares two numerals as numbers.
pub fn is_less(a: Str, b: Str) -> Bool {
  match (a.starts_with("-"), b.starts_with("-")) {
    (false, false) => (a.size, a) < (b.size, b)
    (true, true) => (a.size, a) > (b.size, b)
    (is_negative, _) => is_negative
  }
}
