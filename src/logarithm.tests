import ./rule { Multiplier }

// These are floor(log2(multiplier) * 2^64), from Python's decimal module at 100 digits.
test log2 {
  1                    => 0x0
  3                    => 0x195c01a39fbd6879f
  5                    => 0x25269e12f346e2bf9
  181                  => 0x77ff5e66a0ffe6ae7
  4294967297           => 0x200000000171547651
  9223372036854775809  => 0x3f0000000000000002
  18446744073709551615 => 0x3ffffffffffffffffe
}

test "headroom is never too high, and is barely too low" (words: List<u64>, ratio: Multiplier) {
  number = Nat.from_limbs(words).add(Nat.from_u64(1))
  room = headroom(number.mul(Nat.from_u64(ratio)), number)
  expect log2(ratio) - 11 <= room <= log2(ratio)
}
