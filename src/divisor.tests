import ./plain { patchy_words }

test "a reciprocal is never too high, or more than a few units too low" (
  seed: u32,
  top: u64,
  precision: u8,
) {
  words = patchy_words(seed, seed % 200) + [max(top, 1)]
  whole = Nat.from_u64(1).shl(64 * (words.size + precision))
  exact = whole.div_rem(Nat.from_limbs(words))?.quotient else panic("its top word isn't 0")
  expect exact.checked_sub(reciprocal_of(words, precision))?.to_u64() is some(gap) and gap <= 4
}

test "a reciprocal isn't too high if its divisor rounds up to a power of two" {
  words = List.filled(24, u64.max_value()) + [1]
  expect reciprocal_of(words, 9).mul(Nat.from_limbs(words)).bit_length() == 64 * (25 + 9)
}

test "a quotient and a remainder equal lib big's" (seed: u32, top: u64, size: u8) {
  factor = Factor(Nat.from_limbs(patchy_words(seed, seed % 50) + [max(top, 1)]), 50)
  var words = patchy_words(Int(seed) + 1, size)
  expected = Nat.from_limbs(words).div_rem(factor.number)
  quotient = limbs.to_nat(Divisor(factor, 2 + seed % 70).divide(edit words))
  expect expected == big.NatDivision { quotient, remainder: limbs.to_nat(words) }
}
