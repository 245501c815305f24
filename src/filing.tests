// The times are in minutes.
fn column(from: Int, time: Int, to: Int, has_range: Bool = true) -> Column {
  Column { time: time * 60, window: Range { low: from * 60, high: to * 60 }, has_range }
}

fn filed(columns: [Column]) -> List<Int> {
  List.filled_by(columns.size, index => filed_time(columns, index) / 60)
}

test "a column with just one whole hour in it, ends included, is filed under that" {
  (from, time, to) = each((55, 70, 85), (30, 45, 60), (60, 75, 90), (1, 50, 119), (45, 60, 75))
  start = each(0, -120)
  expect filed([column(start + from, start + time, start + to)]) == [start + 60]
}

test "a column with no whole hour, or several, keeps its own time" {
  (from, to) = each((61, 119), (60, 120), (0, 240))
  expect filed([column(from, 90, to)]) == [90]
}

test "another column that spans the hour only counts if it has a range" {
  expect filed([column(30, 45, 60), column(60, 75, 90)]) == [45, 75]
  expect filed([column(30, 45, 60), column(60, 75, 90, has_range: false)]) == [60, 75]
  expect filed([column(30, 45, 60, has_range: false), column(60, 75, 90, has_range: false)])
    == [60, 60]
  expect filed([column(30, 45, 60), column(61, 75, 90)]) == [60, 75]
}

test "that column needn't be the next, or have just one hour itself" {
  expect filed([column(30, 45, 60), column(40, 50, 59), column(60, 90, 120)]) == [45, 50, 90]
}
