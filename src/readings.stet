// What a plot shows of each beach at one time, and which beaches were definitely bigger.
import ./range { Range }

// The range of each mark that a beach has in one column. There's usually just one.
pub type Marks = List<Range> where it.size > 0

pub type Reading =
  | seen(Marks)
  | partly_hidden(Marks)  // The beach may have another mark, under a symbol for an overlap.
  | hidden_or_absent      // Something else is printed in the column, and may be covering it.
  | absent                // The column is empty.

// The beaches are given by their places in the legend.
pub data Verdict { bigger: Size, smaller: Size }

// Returns the narrowest range that covers all of a beach's marks.
pub fn whole_range(marks: Marks) -> Range {
  claim every mark in marks { result.low <= mark.low and mark.high <= result.high }
  claim any mark in marks { mark.low == result.low }
  claim any mark in marks { mark.high == result.high }

  var whole = marks[0]
  for mark in marks { whole = whole.joined(mark) }
  whole
}

// A missing value has no ranges.
pub fn Reading.ranges(self) -> [Range] {
  if self is :seen(marks) | :partly_hidden(marks) { marks } else { [] }
}

// Makes one reading, with at most one range, of several of the same beach at the same time.
pub fn joined(readings: [Reading]) -> Reading {
  // Its status is the first of these that any of them has.
  claim (result is :partly_hidden(_)) == readings.any(each => each is :partly_hidden(_))
  claim (result is :partly_hidden(_) | :seen(_))
    == readings.any(each => each is :partly_hidden(_) | :seen(_))
  claim (result is :absent) == readings.all(each => each is :absent)

  claim if result is :seen(marks) | :partly_hidden(marks) {
    marks.size == 1 and is_narrowest_cover(marks[0], readings)
  }

  ranges = readings.flat_map(reading => copy reading.ranges())
  if ranges.is_empty() {
    return if readings.has(:hidden_or_absent) { :hidden_or_absent } else { :absent }
  }

  whole: Marks = [whole_range(ranges)]
  if readings.any(reading => reading is :partly_hidden(_)) {
    :partly_hidden(whole)
  } else {
    :seen(whole)
  }
}

// Whether a range covers every mark of the readings, and each of its ends is a mark's.
pub spec fn is_narrowest_cover(whole: Range, readings: [Reading]) -> Bool {
  covers = every reading in readings {
    every mark in reading.ranges() { whole.low <= mark.low and mark.high <= whole.high }
  }

  covers
    and (any reading in readings {
      any mark in reading.ranges() { mark.low == whole.low }
    })
    and (any reading in readings {
      any mark in reading.ranges() { mark.high == whole.high }
    })
}

// If any one plot was right about the real height, the joined range is, whatever the others say.
pub proof fn a_height_is_never_lost(readings: [Reading], height: Int) {
  require any reading in readings {
    reading is :seen(marks) | :partly_hidden(marks) and any mark in marks { mark.holds(height) }
  }

  claim joined(readings) is :seen([whole]) | :partly_hidden([whole]) and whole.holds(height)
}

// It makes no difference what order the readings come in, or how often each does.
pub proof fn order_and_repeats_are_ignored(some_order: [Reading], another: [Reading]) {
  require every reading in some_order { another.has(reading) }
  require every reading in another { some_order.has(reading) }
  claim joined(some_order) == joined(another)
}

pub spec fn lies_above(upper: Reading, lower: Reading) -> Bool {
  upper is :seen(highs) and lower is :seen(lows) and every high in highs {
    every low in lows { high.low > low.high }
  }
}

pub fn is_bigger(reading: Reading, other: Reading) -> Bool {
  claim result == lies_above(reading, other)

  reading is :seen(mine)
    and other is :seen(theirs)
    and whole_range(mine).is_above(whole_range(theirs))
}

pub fn verdicts(readings: [Reading]) -> List<Verdict> {
  claim every verdict in result {
    verdict.bigger < readings.size
      and verdict.smaller < readings.size
      and lies_above(readings[verdict.bigger], readings[verdict.smaller])
  }

  claim every bigger in 0..readings.size {
    every smaller in 0..readings.size {
      if lies_above(readings[bigger], readings[smaller]) { result.has(Verdict { bigger, smaller }) }
    }
  }

  var found = List<Verdict>()
  for bigger, reading in readings {
    for smaller, other in readings {
      if is_bigger(reading, other) { found.push(Verdict { bigger, smaller }) }
    }
  }

  found
}

// Whatever the real heights were, nobody is sent to the beach with the smaller waves.
pub proof fn a_verdict_is_never_wrong(readings: [Reading], heights: [Int]) {
  require heights.size == readings.size
  require every beach in 0..readings.size {
    if readings[beach] is :seen(marks) {
      any mark in marks { mark.holds(heights[beach]) }
    }
  }

  claim every verdict in verdicts(readings) { heights[verdict.bigger] > heights[verdict.smaller] }
}
