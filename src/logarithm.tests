import ./rule { Multiplier }

fn units_of(log: Height) -> i128 { one_bit * log.bits + log.fraction }

fn log2_units(word: u64) -> i128 { units_of(log2(word)) }

// These are floor(log2(multiplier) * 2^112), from Python's decimal module at 100 digits.
test log2_units {
  1                    => 0x0
  3                    => 0x195c01a39fbd6879fa00b120a068b
  5                    => 0x25269e12f346e2bf924afdbfd36bf
  181                  => 0x77ff5e66a0ffe6ae731fcd0be2e18
  4294967297           => 0x200000000171547651ff85a64e9c14
  9223372036854775809  => 0x3f0000000000000002e2a8eca5705f
  18446744073709551615 => 0x3ffffffffffffffffe8eab89ad47d0
}

test "headroom is never too high, and is barely too low" (
  words: List<u64>,
  ratio: Multiplier,
  places: Places,
) {
  number = Nat.from_limbs(words).add(Nat.from_u64(1))
  peak = number.mul(Nat.from_u64(ratio))
  expect log2_units(ratio) - 11 <= units_of(headroom(peak, number)) <= log2_units(ratio)

  rough = units_of(headroom(peak, number, places))
  expect rough <= log2_units(ratio) <= rough + units_of(headroom_error(places))
}

test "a multiplier's logarithm gives a power's exact length" (word: Multiplier, exponent: u8) {
  expect MultiplierLog(word).times(exponent) == Nat.from_u64(word).pow(exponent).bit_length() - 1
}

test "a power's length is exact if its logarithm is barely over a whole number, or barely under" {
  (word, exponent, bits) = each<(u64, Size, Int)>(
    (1, 1 << 50, 0),
    (0x8000_0000_0000_0001, 1 << 50, 63 << 50),
    (0xffff_ffff_ffff_ffff, 1 << 50, (64 << 50) - 1),
    (11243416450733715989, 7 << 40, 443 << 40),
    (11243416450733715989 - 2, 7 << 40, (443 << 40) - 1),
  )

  expect MultiplierLog(word).times(exponent) == bits
}
