part of filler

// A float's position among the others is its own, less the marks before it.
proof fn finds_other(patterns: [u64], pattern: u64, marks: [u64], at: Int) {
  require 0 <= at < patterns.size, marks.size == patterns.size
  require every i, mark in marks { (mark == 1) == (patterns[i] == pattern) }

  claim patterns[at] == pattern
    or patterns.filter(each => each != pattern).get(at - marks_in(marks[..at])) == patterns[at]

  counts_others(patterns[..at], pattern, marks[..at])
  filter_join(patterns[..at], patterns[at..], each => each != pattern)
}

proof fn counts_others(patterns: [u64], pattern: u64, marks: [u64]) {
  require marks.size == patterns.size
  require every i, mark in marks { (mark == 1) == (patterns[i] == pattern) }

  claim patterns.filter(each => each != pattern).size == patterns.size - marks_in(marks)
}
