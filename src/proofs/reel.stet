// Why a pass keeps a reel's digits small, in the worst case of every rounding.
part of reel

// The two halves of a digit's product leave room for each other.
spec fn most_high() -> F64 { F64(3 * radix + 4) }

spec fn most_low() -> F64 { 0.99 }

spec fn is_within(row: Digits, most: F64) -> Bool {
  every k in 0..8 { row[k].abs() <= most }
}

spec fn splits_well(digit: F64, scale: F64) -> Bool {
  high = digit.mul_add(scale, rounder) - rounder
  high.abs() <= most_high() and digit.mul_add(scale, -high).abs() <= most_low()
}
