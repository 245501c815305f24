// Quick signs of what a stretch of text is: marks, words, a number or a year.
import unicode

pub fn has_digit(text: Str) -> Bool { text.bytes.any(byte => byte.is_digit()) }

// Whether three different letters come in a row, which marks seldom do.
pub fn has_word(text: Str) -> Bool {
  chars = text.char_list()
  for end in 3..=chars.size {
    letters = Set.of(chars[end - 3..end].filter(char => unicode.is_letter(char)))
    if letters.size == 3 { return true }
  }

  false
}

pub fn has_long_number(text: Str) -> Bool {
  bytes = text.bytes
  (bytes.size - 1).any_below(index => bytes[index].is_digit() and bytes[index + 1].is_digit())
}

pub fn has_year(text: Str) -> Bool {
  (text.size - 3).any_below(index => {
    text.bytes[index..index + 4].to_int() is some(year) and is_likely_year(year)
  })
}

// Whether four digits look like a year, with nothing else to show that they are one.
pub fn is_likely_year(number: Int) -> Bool { 1900 <= number <= 2099 }
