// Upgrading never costs a byte. The sizes and hashes here came from the last release that only had
// version 1, so don't update them from this one.

import random
import ./calls { compress_as }
import ./columns { Source, mixture }

const prices = Source.decimals(2, 5)

const mixtures: List<List<Source>> = [
  [prices],
  [prices, :constant(F64.nan())],
  [:constant(F64.nan()), prices],
  [:constant(0.0)],
  [:constant(1200.0)],
  [:decimals(-9, 3), :decimals(-8, 4)],
  [:decimals(1, 3), :decimals(6, 8)],
  [:decimals(22, 15)],
  [:series(3, 6, 2)],
  [:bell_curve(0)],
  [:binary_fractions, :noise],
  [:few_bits(3)],
  [:noise],
]

// Returns the size and a hash of a column's bytes, for each length and precision.
fn fingerprints(sources: [Source]) -> List<(Int, u16)> {
  var rng = random.new(1), found = List<(Int, u16)>()
  for count in [5, 60, 1100] {
    for float_width in [32, 64] {
      bytes = compress_as(mixture(sources, count, float_width, edit rng), float_width).bytes
      var hash = u16(0)
      for byte in bytes { hash = hash *% 40_503 +% u16(byte) }
      found.push((bytes.size, hash))
    }
  }

  found
}

const in_version_1: List<List<(Int, u16)>> = [
  [(28, 13982), (29, 14631), (146, 54468), (146, 20577), (2370, 58545), (2370, 4369)],
  [(28, 6826), (29, 33104), (222, 45865), (366, 39641), (3781, 11093), (6080, 62018)],
  [(13, 34677), (23, 50940), (97, 39999), (243, 63121), (2356, 63064), (3842, 26605)],
  [(13, 41350), (13, 61826), (13, 4733), (13, 25209), (22, 28637), (22, 2401)],
  [(13, 40548), (15, 36280), (13, 3931), (18, 12916), (22, 38681), (32, 17949)],
  [(26, 57860), (27, 16215), (123, 44193), (123, 18043), (1957, 5235), (1957, 23984)],
  [(28, 23190), (35, 16662), (213, 7063), (221, 50208), (3729, 51278), (3745, 19555)],
  [(28, 18650), (48, 21218), (218, 63330), (393, 5205), (3781, 32480), (6907, 33739)],
  [(24, 61462), (24, 25084), (116, 23026), (116, 54749), (2341, 6433), (2341, 20176)],
  [(28, 2793), (48, 61848), (229, 63425), (447, 60342), (3864, 8625), (7848, 36531)],
  [(28, 2874), (40, 9124), (240, 31881), (340, 63355), (4321, 57379), (5823, 44812)],
  [(20, 55880), (20, 28329), (79, 29884), (87, 9794), (1114, 41727), (1248, 5610)],
  [(28, 15980), (48, 5803), (248, 36353), (488, 32824), (4412, 5546), (8812, 49920)],
]

test "an array takes fewer bytes than in version 1, or the very same bytes" {
  var smaller_count = 0
  for row, sources in mixtures {
    for column, now in fingerprints(sources) {
      before = in_version_1[row][column]
      expect now == before or now.0 < before.0
      smaller_count += Int(now != before)
    }
  }

  expect 10 < smaller_count < 40  // Both are common.
}
