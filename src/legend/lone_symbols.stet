// Tells whether a lone capital or digit between two words is a part of a name, as in "Reef 2
// North", or the symbol of another entry, as in "A Bondi B Manly".
import ./entries { entries_of, is_heading }
import ./writing { Phrase }

// Joins the `pieces` of a row's writing across each lone character that belongs to a name. It does
// if it's `undrawn`, unless it and the entry's symbol are both capitals or both digits.
pub fn joined(
  row: Size,
  chars: [Char],
  take pieces: List<Phrase>,
  undrawn: Set<Char>,
) -> List<Phrase> {
  names = writing.joined(chars, pieces, (before, column) => {
    undrawn.has(chars[column]) and not is_heading(before)
  })

  if names.size == pieces.size { return pieces }
  own = own_symbols(row, chars, names)
  writing.joined(chars, pieces, (_, column) => {
    index = names.find_where(name => name.span.has(column)) else return false
    not (own[index] is some(symbol) and are_alike(symbol, chars[column]))
  })
}

// Returns the symbol of each of a row's names. That's the one before it, unless it has none or the
// row is written like "Bondi *  Manly o".
fn own_symbols(row: Size, chars: [Char], names: [Phrase]) -> List<Char?> {
  beside = List.filled_by(names.size, index => {
    entries_of(row, names[index], writing.samples(chars, names, index, is_among_marks: true))
  })

  first = if is_heading(names[0]) and names.size > 1 { 1 } else { 0 }
  has_symbols_last = not beside[first].any(
    entry => entry.sample.side is :before and entry.is_close()
  ) and beside[names.size - 1].any(entry => entry.sample.side is :after)
  beside.map(own => (if has_symbols_last { own.last() } else { own.first() })?.sample.symbol)
}

fn are_alike(one: Char, other: Char) -> Bool {
  (one, other) is ('A'..='Z', 'A'..='Z') | ('0'..='9', '0'..='9')
}
