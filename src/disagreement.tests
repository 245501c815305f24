fn account(file: Str, row: Size, low: Int) -> Account {
  Account { source: Source { file, row }, range: Range { low, high: low + 1 } }
}

test "of plots that are as far apart, the first by file and line are named, in any order" {
  (above, below) = (account("a", 7, 5), account("c", 1, 0))
  accounts = [
    account("b", 1, 5),
    above,
    account("a", 9, 5),
    account("d", 0, 0),
    below,
    account("c", 2, 0),
  ]
  turn = each(0..6)
  expect find(copy accounts[turn..] + accounts[..turn]) == (above, below)
}

expect find([]) is none
