// Columns that README.md says shrink poorly, with the sizes that it gives.

import floatpack { compress }
import ./calls { lines, round_trip }
import ./columns { clock, temperatures }

test "one far-off marker is the filler, but two widen every code" {
  var values = temperatures(1024)
  values[5] = -9999.0
  expect compress(values).bytes[2] == 2
  expect lines(round_trip(values)) == [
    "1,024 floats in 918 bytes: integers times 1e-1, 6 bits each, 0 exceptions, "
      + "filler -9999 for 1 float",
  ]

  values[700] = 9999.0
  expect compress(values).bytes[2] == 1
  expect lines(round_trip(values))
    == ["1,024 floats in 2317 bytes: integers times 1e-1, 18 bits each, 0 exceptions"]
}

// Returns a clock that stops for a day when it's halfway through.
fn paused_clock(count: Size) -> List<F64> {
  times = clock(count)
  times[..count / 2] + times[count / 2..].map(time => time + 86_400.0)
}

test "a pause undoes a series, unless it falls between blocks" {
  expect lines(round_trip(paused_clock(1024)))
    == ["1,024 floats in 3085 bytes: integers times 1e-2, 24 bits each, 0 exceptions"]

  expect compress(paused_clock(2048)).bytes.size == 48
  expect round_trip(paused_clock(2048)).map(each => (each.method, each.size))
    == [(:series(2), 21), (:series(2), 21)]
}

test "decimals that were widened take a dictionary, and many that were multiplied are exceptions" {
  expect lines(round_trip(temperatures(1024).map(value => F64(F32(value)))))
    == ["1,024 floats in 2826 bytes: a dictionary of 14 leading bits, 22 bits each, 0 exceptions"]
  expect lines(round_trip(List.filled_by(1024, i => F64(200 + 37 * i % 64) * 0.1)))
    == ["1,024 floats in 4781 bytes: integers times 1e-1, 6 bits each, 400 exceptions"]
}
