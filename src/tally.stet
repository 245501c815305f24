// Counts how each pair of beaches compared, over a whole archive.
import ./archive { Entry }
import ./readings

// The times when `beach` was bigger than `against`, smaller, or too close to call.
pub data Pair { beach: Text, against: Text, bigger: Int = 0, smaller: Int = 0, too_close: Int = 0 }

// Returns the pairs that were ever both seen at one time, by their names in small letters.
pub fn of(entries: [Entry]) -> List<Pair> {
  var pairs = Map<(Text, Text), Pair>()
  for entry in entries {
    for first, reading in entry.readings {
      for second in first + 1..entry.readings.size {
        other = entry.readings[second]
        if reading is not :seen(_) or other is not :seen(_) { continue }
        (beach, against) = (entry.beaches[first], entry.beaches[second])
        edit pair = pairs.get_or_insert_by((beach, against), () => Pair { beach, against })
        if readings.is_bigger(reading, other) {
          pair.bigger += 1
        } else if readings.is_bigger(other, reading) {
          pair.smaller += 1
        } else {
          pair.too_close += 1
        }
      }
    }
  }

  pairs.values().sorted_by(pair => (pair.beach.lower_ascii(), pair.against.lower_ascii()))
}
