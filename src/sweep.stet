// The search over powers of ten, which the decimal method, the series and the survey share.

must not panic

import ./float { Precision }
import ./layout { Count, Shape, block_length }
import ./packing { Width }
import ./scaling {
  Places, Power, is_short, max_digits, max_places, no_digits, search_values, to_int,
}

// The places that a search tries.
pub data Span { fewest: Places = -max_places, most: Places = max_places } where fewest <= most

// What a search goes through: the floats, the places to try for them, and a guess at the best.
pub data Sweep { values: List<F64>, span: Span, start: Places } where values.size <= block_length

pub fn Sweep.new(patterns: [u64], precision: Precision, span: Span) -> Sweep {
  require patterns.size <= block_length

  claim result.values.size == patterns.size

  values = search_values(patterns, precision)
  Sweep { start: guess_places(values, precision).clamp(span.fewest, span.most), values, span }
}

// Returns the median of the places that a few of the floats need.
fn guess_places(values: [F64], precision: Precision) -> Places {
  var guesses = List<Places>()
  for at in 0..values.size by values.size / 5 + 1 {
    if values[at].abs() > 0.0 { guesses.push(places_needed(values[at], precision)) }
  }

  guesses.sort()
  guesses.get(guesses.size / 2) else 0
}

// Returns the fewest places at which the float is exact, or else has too many digits.
fn places_needed(value: F64, precision: Precision) -> Places {
  var low: Places = -max_places, high: Places = max_places
  while low < high {
    middle = low + (high - low) / 2
    power = Power.new(middle)
    digits = power.nearest_digits(value)
    if is_short(digits) and precision.round(power.value(digits)) != value {
      low = middle + 1
    } else {
      high = middle
    }
  }

  low
}

pub type Direction = more_places | fewer_places

// Works outward from the guess, first to more places and then to fewer. It leaves each direction
// once `visit` says that nothing further that way can win. So a bad guess costs time, but no bytes.
pub inline fn Sweep.walk(self, visit: fn(Places, Direction) -> Bool) {
  for places in @start..=@span.most {
    if not visit(places, :more_places) { break }
  }

  for places in reverse @span.fewest..@start {
    if not visit(places, :fewer_places) { break }
  }
}

// What became of some floats at one number of places.
pub data Counts {
  seen: Count = 0,
  short: Count = 0,     // Those with few enough digits.
  too_long: Count = 0,  // The others, apart from the NaNs.
  exact: Count = 0,     // Those whose digits gave them back.
} where exact <= short and short + too_long <= seen

pub fn Counts.exception_count(self) -> Count { @seen - @exact }

// Returns how many of the floats can only be exceptions from here on.
pub fn Counts.lasting_exceptions(self, direction: Direction) -> Count {
  match direction {
    // More places can only help a float whose digits were short.
    :more_places => @seen - @short
    // Fewer places can only help a float whose digits were too long.
    :fewer_places => @seen - @exact - @too_long
  }
}

// How many floats are tried between looks at whether some places can still win.
const stride_length = 64

// Room for one stride's digits. A search only makes one, since clearing it for each number of
// places would slow down short arrays.
pub type Row = [Int; stride_length]

pub const empty_row: Row = [0; stride_length]

// Returns the counts with these floats too, and puts each one's digits in the row.
simd fn Counts.plus(
  self,
  values: [F64],
  precision: Precision,
  power: Power,
  edit row: Row,
) -> Counts {
  require values.size <= stride_length, @seen + values.size <= block_length

  claim result.seen == @seen + values.size and result.exact >= @exact

  // Each precision gets a loop of its own, so that neither tests it for every float.
  match precision {
    :single => @plus_each(values, :single, power, edit row)
    :double => @plus_each(values, :double, power, edit row)
  }
}

inline fn Counts.plus_each(
  self,
  values: [F64],
  precision: Precision,
  power: Power,
  edit row: Row,
) -> Counts {
  require values.size <= stride_length, @seen + values.size <= block_length

  var exact = 0, short = 0, too_long = 0
  for at, value in values {
    digits = power.nearest_digits(value)
    is_exact = power.gives(digits, value, precision)
    row[at] = if is_exact { to_int(digits) } else { no_digits }
    exact += Int(is_exact)
    short += Int(is_short(digits))
    too_long += Int(digits.abs() > F64(max_digits))
  }

  Counts {
    seen: @seen + values.size,
    short: @short + short,
    too_long: @too_long + too_long,
    exact: @exact + exact,
  }
}

// The floats that were tried since the last look.
pub data Stride {
  digits: [Int],       // Each one's digits, or `no_digits` if they don't give it back.
  exact_count: Count,  // How many have digits.
}

// What a search keeps of the floats' digits, to work out how wide their codes have to be.
pub trait Spread {
  const parameter_size: u8

  add(edit self, stride: Stride)

  // The width of a code, if the floats that are still to come widen nothing.
  width(self) -> Width
}

// The floats that have been tried at one number of places.
pub data Tally<S: Spread> { counts: Counts = Counts {}, spread: S }

// Returns the size of a body of `count` floats, if those still to come cost nothing more.
pub fn Tally.body_size(self, count: Count, precision: Precision) -> Int {
  Shape {
    precision,
    count,
    parameter_size: S.parameter_size,
    width: @spread.width(),
    exception_count: @counts.exception_count(),
  }.size()
}

// Returns the least that a body can take, at any places further on in this direction.
pub fn Tally.least_size_beyond(self, direction: Direction, precision: Precision) -> Int {
  Shape {
    precision,
    count: 0,
    parameter_size: S.parameter_size,
    width: 0,
    exception_count: @counts.lasting_exceptions(direction),
  }.size()
}

// What a search makes of some places, from the floats that it has tried there.
pub type Verdict = ruled_out | kept | undecided

// Adds the floats to an empty tally, a stride at a time, until `judge` decides or they run out.
// Returns false if it ruled the places out.
pub inline fn Sweep.consider<S: Spread>(
  self,
  edit tally: Tally<S>,
  edit row: Row,
  precision: Precision,
  places: Places,
  judge: fn(Tally<S>) -> Verdict,
) -> Bool {
  power = Power.new(places)
  while tally.counts.seen < @values.size {
    decreases @values.size - tally.counts.seen

    // Most places lose at once, so the first look comes sooner.
    (start, exact_before) = (tally.counts.seen, tally.counts.exact)
    length = min(if start == 0 { stride_length / 4 } else { stride_length }, @values.size - start)
    tally.counts = tally.counts.plus(@values[start..start + length], precision, power, edit row)
    exact_count = tally.counts.exact - exact_before
    tally.spread.add(Stride { digits: row[..length], exact_count })
    match judge(tally) {
      :ruled_out => return false
      :kept => return true
      :undecided => {}
    }
  }

  true
}

// Which places win when their bodies have the same size.
pub type Tie = first_tried | fewest_places

// Returns the places that give the smallest body, and their spread, if that's under `limit` bytes.
pub fn Sweep.smallest<S: Spread + Plain + Copy>(
  self,
  empty: S,
  precision: Precision,
  limit: Int,
  tie: Tie,
) -> (Places, S)? {
  var best = Best<S> { found: none, size: limit, tie }, row = empty_row
  @walk((places, direction) => {
    var tally = Tally { spread: empty }
    is_best = @consider(edit tally, edit row, precision, places, so_far => {
      size = so_far.body_size(@values.size, precision)
      if best.loses_to(size, places) { :undecided } else { :ruled_out }
    })

    if is_best and tally.counts.exact > 0 {
      size = tally.body_size(@values.size, precision)
      best = Best { found: (places, tally.spread), size, tie }
    }

    best.loses_to(tally.least_size_beyond(direction, precision), places)
  })

  best.found
}

type Best<S: Plain + Copy> { found: (Places, S)?, size: Int, tie: Tie }

fn Best.loses_to(self, size: Int, places: Places) -> Bool {
  if size != @size { return size < @size }
  @tie is :fewest_places and @found is some((best_places, _)) and places < best_places
}
