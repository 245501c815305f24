fn timelines(labels: [Str]) -> List<Timeline> {
  stamps = labels.map(label => stamp.parse(label) else panic("{label} is a time"))
  interpretations(Stamps { clocks_before: [], anchor: stamps[0], after: stamps[1..] })
}

fn hours_apart(timeline: Timeline) -> List<Int> {
  timeline.values.map(value => (value - timeline.values[0]) / 3600)
}

fn written(labels: [Str]) -> List<Text> {
  timeline = timelines(labels)[0]
  (first, last) = (timeline.values[0], timeline.values[labels.size - 1])
  timeline.values.map(value => timeline.format(value, first, last) else panic("it's in range"))
}

test "times carry on past midnight, Sunday and New Year" {
  expect hours_apart(timelines(["6pm", "12am", "6am", "6am"])[0]) == [0, 6, 12, 36]
  expect hours_apart(timelines(["12:00", "24:00", "12:00"])[0]) == [0, 12, 24]
  expect hours_apart(timelines(["Sat", "Sun", "noon", "Mon"])[0]) == [0, 24, 36, 48]
  expect hours_apart(timelines(["31 Dec", "2 Jan"])[0]) == [0, 48]
  expect hours_apart(timelines(["31 Dec 2023", "2 Jan", "06:00"])[0]) == [0, 48, 54]
}

test "a date with no year may be in a leap year" {
  expect timelines(["28 Feb", "1 Mar"]).map(each => hours_apart(each)[1]) == [24, 24, 24, 48]
  expect timelines(["29 Feb", "1 Mar"]).map(each => hours_apart(each)[1]) == [24]
}

test "some kinds of label don't go together" {
  labels: List<Str> =
    each(["6", "12:00"], ["12:00", "6"], ["6h", "1d"], ["Mon", "3 Jan"], ["3/1", "4/1/24"])
  expect timelines(labels).is_empty()
}

test "times are written in the style of their labels" {
  expect written(["0", "1.5h"]) == ["0h", "1.5h"]
  expect written(["6pm", "0:00:30"]) == ["18:00", "00:00:30"]
  expect written(["Sun", "Mon"]) == ["Sun", "Mon"]
  expect written(["Mon", "6am"]) == ["Mon 00:00", "Mon 06:00"]
  expect written(["Dec 31", "1/1"]) == ["31 Dec", "1 Jan"]
  expect written(["31/12/69", "1/1/70 6am"]) == ["1969-12-31 00:00", "1970-01-01 06:00"]
}

test "times that would look the same are numbered" {
  expect written(["6pm", "6am", "6pm"]) == ["day 1 18:00", "day 2 06:00", "day 2 18:00"]
  expect written(["Wed", "Wed"]) == ["week 1 Wed", "week 2 Wed"]
  expect written(["Jul", "Jan", "Jul"]) == ["year 1 1 Jul", "year 2 1 Jan", "year 2 1 Jul"]
}
