const nan: u64 = 0x7ff8_0000_0000_0000

fn of_doubles(values: [F64]) -> List<u64> { of(values.map(value => value.bits()), :double) }

test "the commonest NaN, the lowest, the highest and the commonest are each tried once" {
  expect of_doubles([2.0, 3.0, F64.nan(), 2.0, -1.0, -7.0])
    == [nan, (-7.0).bits(), 3.0.bits(), 2.0.bits()]
  expect of_doubles([5.0]) == [5.0.bits()]
  expect of_doubles([]) == []
}

test "of patterns that are equally common, the lower as an unsigned number is tried" {
  expect of_doubles([-1.0, -1.0, 9.0, 9.0, 4.0, 4.0, 1.0]).last() == 4.0.bits()
  expect of([u64.max_value(), nan + 2, nan + 2, nan + 1, nan + 1, nan], :double) == [nan + 1]
  expect of([u64.max_value()], :double) == [u64.max_value()]
}

test "the ends count the infinities but not NaNs, and -0.0 is below 0.0" {
  expect of_doubles([1.0, 1.0, 0.0, -0.0]) == [(-0.0).bits(), 1.0.bits()]
  expect of_doubles([-1.0, -1.0, -0.0, 0.0]) == [(-1.0).bits(), 0]
  expect of([5, 5, 0xff80_0001, 0x7f80_0001, 0xff80_0000, 0x7f80_0000], :single)
    == [0x7f80_0001, 0xff80_0000, 0x7f80_0000, 5]
}

test "patterns that all want the last slot are still counted" {
  // Each is made from its hash, by the inverse of the multiplier.
  patterns = List.filled_by(1024, i => {
    folded = ~u64(i % 1000) *% 0xf1de_83e1_9937_733d
    folded ^ (folded >> 32)
  })

  expect running_counts(patterns) == List.filled(1000, u16(1)) + List.filled(24, u16(2))
}
