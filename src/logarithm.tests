import ./rule { Multiplier }

// These are floor(log2(multiplier) * 2^64), from Python's decimal module at 100 digits.
test log2 {
  1                    => 0x0
  3                    => 0x195c01a39fbd6879f
  5                    => 0x25269e12f346e2bf9
  181                  => 0x77ff5e66a0ffe6ae7
  4294967297           => 0x200000000171547651
  9223372036854775809  => 0x3f0000000000000002
  18446744073709551615 => 0x3ffffffffffffffffe
}

test "headroom is never too high, and is barely too low" (words: List<u64>, ratio: Multiplier) {
  number = Nat.from_limbs(words).add(Nat.from_u64(1))
  room = headroom(number.mul(Nat.from_u64(ratio)), number)
  expect log2(ratio) - 11 <= room <= log2(ratio)
}

test "a fine logarithm gives a power's exact length" (word: Multiplier, exponent: u8) {
  expect FineLog(word).times(exponent) == Nat.from_u64(word).pow(exponent).bit_length() - 1
}

test "so it does if that's barely over a whole number, or barely under" {
  (word, exponent, bits) = each<(u64, Size, Int)>(
    (1, 1 << 50, 0),
    (0x8000_0000_0000_0001, 1 << 50, 63 << 50),
    (0xffff_ffff_ffff_ffff, 1 << 50, (64 << 50) - 1),
    (11243416450733715989, 7 << 40, 443 << 40),
    (11243416450733715989 - 2, 7 << 40, (443 << 40) - 1),
  )

  expect FineLog(word).times(exponent) == bits
}
