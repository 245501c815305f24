fn seen(ends: [(Int, Int)]) -> Reading { :seen(ends.map(((low, high)) => Range { low, high })) }

test "each beach is compared with each other one" {
  expect verdicts([seen([(3, 4)]), seen([(5, 6)]), seen([(1, 2)])]) == [
    Verdict { bigger: 0, smaller: 2 },
    Verdict { bigger: 1, smaller: 0 },
    Verdict { bigger: 1, smaller: 2 },
  ]
}

test "ranges that touch, overlap or are the same decide nothing" {
  (low, high) = each((4, 6), (3, 5), (2, 4))
  expect verdicts([seen([(2, 4)]), seen([(low, high)])]).is_empty()
}

test "every one of a beach's marks has to be higher" {
  expect verdicts([seen([(8, 9), (1, 2)]), seen([(4, 5)])]).is_empty()
  expect verdicts([seen([(8, 9), (6, 7)]), seen([(4, 5)])]) == [Verdict { bigger: 0, smaller: 1 }]
}

test "a missing value is neither bigger nor smaller" {
  missing: Reading = each(:absent, :hidden_or_absent, :partly_hidden([Range { low: 1, high: 2 }]))
  expect verdicts([seen([(8, 9)]), missing]).is_empty()
}

test "no beaches, no verdicts" { expect verdicts([]).is_empty() }

test "joined readings get the narrowest range that covers all their marks" {
  expect joined([seen([(3, 4), (8, 9)]), :absent, seen([(1, 2)])]) == seen([(1, 9)])
  expect joined([seen([(1, 9)]), seen([(4, 5)])]) == seen([(1, 9)])
  expect joined([seen([(3, 4)]), :partly_hidden([Range { low: 1, high: 2 }])])
    == :partly_hidden([Range { low: 1, high: 4 }])
}

test "their status is the first of partly hidden, seen, hidden or absent, and absent" {
  ranked: List<Reading> = [
    :partly_hidden([Range { low: 1, high: 2 }]),
    seen([(1, 2)]),
    :hidden_or_absent,
    :absent,
  ]
  (one, other) = (each(0..4), each(0..4))
  expect joined([ranked[one], ranked[other]]) == ranked[min(one, other)]
}
