// Finds two plots that can't both be right about one beach at one time.
import ./problem { Problem }
import ./range { Range }
import ./timeline

// Where a plot is.
pub data Source { file: Text, row: Size }

// The range that covers all of one plot's marks for the beach.
pub data Account { source: Source, range: Range }

pub data Disagreement { time: Int, beach: Text, above: Source, below: Source }

// Returns the two accounts that are furthest apart, the higher first, if any two are apart.
pub fn find(accounts: [Account]) -> (Account, Account)? {
  claim if result is some((above, below)) {
    accounts.has(above) and accounts.has(below) and above.range.low > below.range.high
  }

  claim if result is none {
    every one in accounts {
      every other in accounts { one.range.low <= other.range.high }
    }
  }

  // Ties are settled by the source, so that the order of the plots makes no difference.
  above =
    try accounts.min_by(each => (-i128(each.range.low), each.source.file[..], each.source.row))
  below = try accounts.min_by(each => (each.range.high, each.source.file[..], each.source.row))
  if above.range.is_above(below.range) { (above, below) } else { none }
}

// The warning is given at the plot that's above.
pub fn Disagreement.warning(self) -> Problem {
  other = "{@below.file}, line {@below.row + 1}"
  Problem {
    row: @above.row,
    message: "plots disagree about {@beach} at {timeline.date_and_time(@time)}: this one has it wholly above {other}",
  }
}
