import ./sheet { Sheet }

fn seen(low: Int, high: Int) -> Reading { :seen([Range { low, high }]) }

fn entry(time: Int, beaches: List<Text>, readings: List<Reading>) -> Entry {
  Entry { time, window: Range { low: time - 30, high: time + 30 }, beaches, readings }
}

test "an archive's verdicts are followed by a tally of the pairs that were compared" {
  crowded: Reading = :partly_hidden([Range { low: 8, high: 9 }])
  expect archive_text([
    entry(-60, ["Bondi", "Manly"], [seen(1, 2), seen(3, 4)]),
    entry(0, ["avalon", "Bondi", "Manly"], [seen(5, 6), seen(3, 4), seen(2, 3)]),
    entry(61, ["avalon", "Bondi", "Era", "Manly"], [:absent, seen(3, 4), crowded, seen(1, 2)]),
  ]) == """
    Definitely bigger:
    1969-12-31 23:59     Manly over Bondi
    1970-01-01 00:00     avalon over Bondi
    1970-01-01 00:00     avalon over Manly
    1970-01-01 00:01:01  Bondi over Manly

    Beach   Against  Bigger  Smaller  Too close
    avalon  Bondi    1       0        0
    avalon  Manly    1       0        0
    Bondi   Manly    1       1        1

    """
}

test "there's a tally with no verdicts, but none with no comparisons" {
  sentence = "No beach was definitely bigger than another.\n"
  expect archive_text([]) == sentence
  expect archive_text([entry(0, ["Bondi", "Manly"], [seen(1, 2), :hidden_or_absent])]) == sentence
  expect archive_text([entry(0, ["Bondi", "Manly"], [seen(1, 2), seen(2, 3)])])
    == "{sentence}\nBeach  Against  Bigger  Smaller  Too close\nBondi  Manly    0       0        1\n"
}

test "an archive's sheets have no file, title or unit" {
  one = entry(60, ["Bondi", "Era", "Manly"], [seen(1, 2), :absent, seen(500_000, 1_000_000)])
  place = "1970-01-01 00:01,1970-01-01 00:00:30,1970-01-01 00:01:30"
  expect Sheet.ranges.archive_rows(one, none) == """
    {place},Bondi,0.000001,0.000002,seen
    {place},Era,,,absent
    {place},Manly,0.5,1,seen

    """
  expect Sheet.bigger.archive_rows(one, none) == "{place},Manly,0.5,1,Bondi,0.000001,0.000002\n"
}
