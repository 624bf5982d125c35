part of series

// Codes that were made from the steps between some digits lead back to those digits.
proof fn retraces(series: Series, all: [Int], codes: [u64], at: Int) {
  require 0 <= at < all.size, codes.size == all.size, codes[0] == 0, series.base == all[0]
  require every i in 1..all.size { codes[i] == all[i] - all[i - 1] - series.least_step }
  decreases at

  claim series.reach(codes[..at + 1]) == all[at]

  if at > 0 { retraces(series, all, codes, at - 1) }
}
