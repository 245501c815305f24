// Finds the year or the date that a plot's title gives.
import time
import ./clues { is_likely_year }
import ./stamp

// A run of letters and digits, and the signs and blanks between it and the one before.
data Word { gap: Text, text: Text }

// A date, and the first of the three words that it's written in.
data Found { date: time.Date, index: Size }

// Returns the title's year, if it has just one number that looks like one.
pub fn only_year(title: Str) -> Int? {
  words = words_of(title)
  var years = Set<Int>()
  for index, word in words {
    for digits in word.text.split_in(ascii_set_where(byte => not byte.is_digit())) {
      if digits.size == 4 and digits.to_int() is some(year) and is_likely_year(year) {
        years.add(year)
        if words.get(index + 1) is some(next) and ends_season(year, next) { years.add(year + 1) }
      }
    }
  }

  if years.keys() is [year] { year } else { none }
}

// The summer of 2020-21 is in two years, but 2011-12 may be a month.
fn ends_season(year: Int, next: Word) -> Bool {
  short = (year + 1) % 100
  next.gap is "-" | "–" | "/" and next.text == short.zero_pad(2) and not (1 <= short <= 12)
}

// Returns the title's date, if it has just one with a day, a month and a year. A small number
// before it may be the start of a span of days, and a weekday that disagrees shows that something's
// wrong.
pub fn only_date(title: Str) -> time.Date? {
  words = words_of(title)
  var dates = List<Found>()
  for index in 0..words.size - 2 {
    if date_of(words[index], words[index + 1], words[index + 2]) is some(date) {
      dates.push(Found { date, index })
    }
  }

  first = try dates.first()
  before = words[..first.index]
  if dates.any(other => other.date != first.date) { return none }
  if before.any(word => word.text.size <= 2 and is_number(word)) { return none }
  if before.last() is some(word) and stamp.parse_weekday(word.text) is some(weekday) {
    if weekday + 1 != first.date.weekday() { return none }
  }

  first.date
}

fn date_of(first: Word, second: Word, third: Word) -> time.Date? {
  // Otherwise "January 2021, 2-3 ft" would have the 3rd of February in it.
  are_numbers = is_number(first) and is_number(second) and is_number(third)
  if are_numbers and second.gap != third.gap { return none }
  stamp.parse_whole_date("{first.text}{second.gap}{second.text}{third.gap}{third.text}")
}

fn is_number(word: Word) -> Bool { word.text.bytes.all(byte => byte.is_digit()) }

fn words_of(title: Str) -> List<Word> {
  chars = title.char_list()
  var words = List<Word>(), gap = ""
  for index, char in chars {
    if not is_in_word(chars, index) {
      gap.push_char(char)
      continue
    }

    if words.is_empty() or not gap.is_empty() {
      words.push(Word { gap: replace(edit gap, ""), text: "" })
    }

    words[words.size - 1].text.push_char(char)
  }

  words
}

// The T of 2021-01-03T06:00 parts the date from the time.
fn is_in_word(chars: [Char], index: Size) -> Bool {
  is_between_digits =
    0 < index < chars.size - 1 and chars[index - 1].is_digit() and chars[index + 1].is_digit()
  match chars[index] {
    'T' | 't' => not is_between_digits
    'A'..='Z' | 'a'..='z' | '0'..='9' => true
    else => false
  }
}
