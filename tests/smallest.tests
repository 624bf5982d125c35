// Compares each block's method and size with those that a slow model finds by trying everything.
// The model is written from FORMAT.md and NOTES.md, and calls none of the package's code.

import floatpack
import random { Rng }
import ./columns { Source, Sources, mixture, pattern_of }

fn body_size(count: Int, parameters: Int, width: Int, exceptions: Int, float_width: Int) -> Int {
  1 + parameters + (count * width).ceil_div(8) + 2 + exceptions * (2 + float_width / 8)
}

fn value_of(pattern: u64, float_width: Int) -> F64 {
  if float_width == 32 { F32.from_bits(u32(pattern)) } else { F64.from_bits(pattern) }
}

// Returns the integers of the floats that convert.
fn integers(patterns: [u64], float_width: Int, places: Int) -> List<Int> {
  factor = F64.from_decimal(1, places)
  patterns.filter_map(pattern => {
    value = value_of(pattern, float_width)
    digits =
      try (value * factor).round_half_even().to_int(-999_999_999_999_999, 999_999_999_999_999)
    if pattern_of(F64.from_decimal(digits, -places), float_width) == pattern {
      digits
    } else {
      none
    }
  })
}

fn spread(numbers: [Int]) -> Int {
  ((numbers.max() else 0) - (numbers.min() else 0)).bit_width()
}

fn decimal_size(count: Int, kept: [Int], float_width: Int) -> Int {
  body_size(count, 10, spread(kept), count - kept.size, float_width)
}

fn series_size(count: Int, kept: [Int], float_width: Int) -> Int {
  var steps = List<Int>()
  for at in 1..kept.size { steps.push(kept[at] - kept[at - 1]) }
  if kept.size < count { steps.push(0) }
  body_size(count, 18, spread(steps), count - kept.size, float_width)
}

fn dictionary_size(patterns: [u64], float_width: Int, prefix_width: Int, zeros: Int) -> Int {
  var counts = Map<u64, Int>()
  for pattern in patterns {
    if pattern % (u64(1) << zeros) == 0 {
      counts.increment(pattern >> (float_width - prefix_width))
    }
  }

  commonest = counts.values().sorted().reversed()

  var smallest = Int.max_value()
  for index_width in 0..=min(4, prefix_width) {
    entries = 1 << index_width
    width = index_width + float_width - prefix_width - zeros
    exceptions = patterns.size - commonest.first_items(entries).sum()
    smallest =
      min(smallest, body_size(patterns.size, 3 + 2 * entries, width, exceptions, float_width))
  }

  smallest
}

// In the order that wins a tie.
type Kind = raw | decimal | dictionary | series

// Returns the least that each kind of body can take, and the fewest places for such a series.
fn least_sizes(patterns: [u64], float_width: Int) -> ([Int; 4], Int) {
  var decimal = Int.max_value(), dictionary = Int.max_value(), series = (Int.max_value(), 0)
  for places in -22..=22 {
    kept = integers(patterns, float_width, places)
    decimal = min(decimal, decimal_size(patterns.size, kept, float_width))
    size = series_size(patterns.size, kept, float_width)
    if size < series.0 { series = (size, places) }
  }

  for prefix_width in 1..=16 {
    for zeros in 0..=min(48, float_width - prefix_width) {
      dictionary = min(dictionary, dictionary_size(patterns, float_width, prefix_width, zeros))
    }
  }

  raw = body_size(patterns.size, 0, float_width, 0, float_width)
  ([raw, decimal, dictionary, series.0], series.1)
}

// What the rules settle about a block. Only a series has a rule for which places win a tie.
data Choice { kind: Kind, size: Int, series_places: Int?, filler: u64? = none }

fn best_method(patterns: [u64], float_width: Int) -> Choice {
  (sizes, places) = least_sizes(patterns, float_width)
  var kind = Kind.raw
  for next in Kind.all {
    if sizes[Int(next)] < sizes[Int(kind)] { kind = next }
  }

  Choice {
    kind,
    size: sizes[Int(kind)],
    series_places: if kind is :series { places } else { none },
  }
}

fn commonest(patterns: [u64]) -> u64? {
  var counts = Map<u64, Int>()
  for pattern in patterns { counts.increment(pattern) }
  counts.entry_list().min_by(entry => (-entry.value, entry.key))?.key
}

// Returns the fillers that a block tries, lowest first.
fn fillers(patterns: [u64], float_width: Int) -> List<u64> {
  nans = patterns.filter(pattern => value_of(pattern, float_width).is_nan())
  numbers = patterns
    .filter(pattern => not value_of(pattern, float_width).is_nan())
    .sorted_by(pattern => {
      (value_of(pattern, float_width), pattern >> (float_width - 1) == 0)
    })

  var tried = List<u64>()
  for choice in [commonest(patterns), commonest(nans), numbers.first(), numbers.last()] {
    if choice is some(pattern) and not tried.has(pattern) { tried.push(pattern) }
  }

  tried.sorted()
}

fn winner(patterns: [u64], float_width: Int) -> Choice {
  var best = best_method(patterns, float_width)
  for filler in fillers(patterns, float_width) {
    others = best_method(patterns.filter(pattern => pattern != filler), float_width)
    size = 1 + float_width / 8 + patterns.size.ceil_div(8) + others.size
    if size < best.size { best = Choice { ..others, size, filler } }
  }

  best
}

fn choice_in(block: floatpack.BlockReport) -> Choice {
  kind: Kind = match block.method {
    :raw => :raw
    :decimal(_) => :decimal
    :dictionary(_) => :dictionary
    :series(_) => :series
  }

  series_places: Int? = if block.method is :series(places) { places } else { none }
  Choice { kind, size: block.size, series_places, filler: block.filler?.pattern }
}

fn check<T: floatpack.Value + Equal>(values: [T], patterns: [u64], float_width: Int) {
  compressed = floatpack.compress(values)
  expect floatpack.decompress<T>(compressed.bytes) == values
  expect floatpack.inspect(compressed.bytes) == compressed.report
  expect compressed.report.blocks.map(choice_in)
    == patterns.chunks(1024).map(block => winner(block, float_width))

  is_new =
    compressed.report.blocks.any(block => block.method is :series(_) or block.filler is not none)
  expect compressed.bytes[2] == if is_new { 2 } else { 1 }
}

// Checks a block of each mixture, one after the other, in both precisions.
fn check_blocks(mixtures: [List<Source>], last_count: Size, seed: Int) {
  var rng = random.new(seed)
  for float_width in [32, 64] {
    var patterns = List<u64>()
    for i, sources in mixtures {
      count = if i == mixtures.size - 1 { last_count } else { 1024 }
      patterns.extend(mixture(sources, count, float_width, edit rng))
    }

    if float_width == 32 {
      check(patterns.map(pattern => u32(pattern)), patterns, 32)
    } else {
      check(patterns, patterns, 64)
    }
  }
}

test "a short block is the smallest there is" (sources: Sources, count: u8, seed: u16) {
  check_blocks([sources], count, seed)
}

test "a block is the smallest there is, whatever came before it" (
  first: Sources,
  second: Sources,
  seed: u16,
) {
  set_time_limit(120s)
  check_blocks([first, second], 200, seed)
}

test "full blocks of everyday mixtures are the smallest there are" {
  prices = Source.decimals(2, 5)
  check_blocks(
    [
      [prices],
      [prices, :constant(F64.nan())],
      [:decimals(-9, 3), :constant(-0.0)],
      [:constant(0.0), :constant(0.0), :constant(0.0), prices],
      [:decimals(1, 3), :decimals(6, 8)],
      [prices, prices, prices, prices, prices, :constant(1e12)],
      [:bell_curve(0)],
      [:binary_fractions, :noise],
      [:constant(F64.nan()), prices],
      [:few_bits(23), :few_bits(23), :few_bits(23), :bell_curve(0)],
      [:noise],
      [:series(3, 12, 2)],
      [:series(1, 4, 0), :series(1, 4, 0), :series(1, 4, 0), :constant(F64.nan())],
    ],
    1024,
    1,
  )
}

// No prefix is common here, so the best dictionary lists both signs, and only saves the zeros.
test "noise that ends in zeros is the smallest there is" {
  var rng = random.new(1)
  patterns = List.filled_by(1024, _ => rng.next() >> 40 << 8)
  check(patterns.map(pattern => u32(pattern)), patterns, 32)
  check(patterns.map(pattern => pattern << 32), patterns.map(pattern => pattern << 32), 64)
}

// Returns the least sizes by raw, decimal and dictionary, and the kind that the package chose.
fn contest<T: floatpack.Value>(values: [T]) -> ([Int; 3], Kind) {
  (sizes, _) = least_sizes(values.map(value => value.pattern()), T.precision.width())
  ([sizes[0], sizes[1], sizes[2]], choice_in(floatpack.compress(values).report.blocks[0]).kind)
}

test "raw wins a tie with either method, and decimal wins a tie with a dictionary" {
  expect contest([4.0, 7.0, 5.0, 1.0, 6.0, 3.0, 6.0]) == ([59, 16, 16], :decimal)
  expect contest([F32(0.1), 0.2, 0.9]) == ([15, 15, 18], :raw)
  expect contest([u64(0x4009_21fb_5500_0000)]) == ([11, 23, 11], :raw)
}

test "a method wins if it's smaller by a byte" {
  expect contest([4.0, 7.0, 5.0, 1.0, 6.0, 3.0]) == ([51, 16, 15], :dictionary)
  expect contest([F32(0.1), 0.2, 0.4]) == ([15, 14, 18], :decimal)
  expect contest([u64(0x4009_21fb_0000_0000)]) == ([11, 23, 10], :dictionary)
}

// Larger blocks seldom tie.
test "a few small numbers take the method that the model does" (seed: u16) {
  var rng = random.new(seed)
  for count in 1..=12 {
    (limit, divisor) = (2 << rng.below(10), F64(10.pow(rng.below(2))))
    values = List.filled_by(count, _ => F64(rng.below(limit)) / divisor)
    check(values, values.map(value => value.bits()), 64)
    check(values.map(value => F32(value)), values.map(value => u64(F32(value).bits())), 32)
  }
}

// As these grow, a series goes from larger than decimal, to the same size, to smaller.
test "a series only wins if it's smaller" {
  var gaps = Set<Int>()
  for count in 1..=24 {
    values = List.filled_by(count, i => F64(100_001 + 13 * i) / 100.0)
    patterns = values.map(value => value.bits())
    check(values, patterns, 64)
    (sizes, _) = least_sizes(patterns, 64)
    gaps.add(sizes[Int(Kind.series)] - sizes[Int(Kind.decimal)])
  }

  expect gaps.has(1) and gaps.has(0) and gaps.has(-1)
}

test "no filler beats a filler of the same size" {
  // One NaN is 10 bytes as an exception, and as a filler it's 9 and the marks. It takes no code
  // then, which saves another byte.
  for (count, has_filler) in [(8, true), (9, false), (17, false)] {
    patterns = List
      .filled_by(count, i => if i == 1 { F64.nan() } else { F64(100 + 201 * (i % 2) + i) / 100.0 })
      .map(value => value.bits())
    check(patterns, patterns, 64)
    expect (floatpack.compress(patterns).report.blocks[0].filler is not none) == has_filler
  }
}

test "of two fillers that give the same size, the lower pattern wins" {
  // Without either, the other is all that's left.
  (low, high) = (3.141592653589793.bits(), (-1.4142135623730951).bits())
  for patterns in [[low, high, low, high], [high, low, high, low]] {
    check(patterns, patterns, 64)
    expect floatpack.compress(patterns).report.blocks[0].filler?.pattern == low
  }

  // Either leaves a decimal of no bits, so it's a tie whichever is the commoner.
  for lows in [40, 60] {
    values = List.filled_by(100, i => if i * 37 % 100 < lows { 19.99 } else { 12_345.67 })
    expect floatpack.compress(values).report.blocks[0].filler?.pattern == 19.99.bits()
  }
}

// Checks a block in which a few floats have each been put in up to `most_repeats` places.
fn check_with_repeats(sources: [Source], count: Size, most_repeats: Int, edit rng: Rng) {
  for float_width in [32, 64] {
    odd = [F64.nan(), -0.0, 0.0, F64.infinity(), -F64.infinity(), -9999.0, 1e9].map(
      value => pattern_of(value, float_width)
    )
    var patterns = mixture(sources, count, float_width, edit rng)
    pool = odd + [odd[0] + 1, odd[0] | odd[1]] + patterns.first_items(3)
    for _ in 0..1 + rng.below(3) {
      repeated = pool[rng.below(pool.size)]
      for _ in 0..1 + rng.below(most_repeats) { patterns[rng.below(patterns.size)] = repeated }
    }

    if float_width == 32 {
      check(patterns.map(pattern => u32(pattern)), patterns, 32)
    } else {
      check(patterns, patterns, 64)
    }
  }
}

// Fillers win, lose and tie by a byte or two here, and the rare ones matter as much as the common.
test "a few repeats of a few floats take the filler that the model does" (
  sources: Sources,
  seed: u16,
) {
  var rng = random.new(seed)
  check_with_repeats(sources, 1 + rng.below(60), 5, edit rng)
}

// These are long enough for the package to skip most of its searches, and have about as many
// repeats as pay for a filler's marks.
test "long blocks with rare repeats take the filler that the model does" {
  set_time_limit(120s)
  var rng = random.new(1)
  source =
    each(Source.decimals(1, 2), :series(2, 6, 0), :series(3, 5, 3), :few_bits(4), :bell_curve(0))
  for most_repeats in [1, 2, 8, 8, 16, 16] {
    check_with_repeats([source], 300 + rng.below(300), most_repeats, edit rng)
  }
}
