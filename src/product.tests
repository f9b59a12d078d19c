import ./plain { patchy_words, random_number }

test "a product equals lib big's" (seed: u32, a_size: u16, b_size: u16) {
  a = patchy_words(seed, a_size % 700)
  b = patchy_words(Int(seed) + 1, b_size % 10_000)
  expect limbs.to_nat(multiply(a, b)) == Nat.from_limbs(a).mul(Nat.from_limbs(b))
}

test "a product of any count of blocks equals lib big's" {
  factor = Factor(random_number(1, 64 * 40), 20)
  for size in List.filled_by(80, n => n)
      + List.filled_by(20, n => 4110 + n)
      + [8234, 8235, 20_000] {
    words = patchy_words(size, size)
    expect factor.times(words) == factor.number.mul(Nat.from_limbs(words)).low_limbs(size + 40)
  }
}

test "a product that floats can't hold equals lib big's" {
  number = Nat.from_limbs(List<u64>.filled(1000, 0x7fff_fbff_ffdf_ffff))
  expect square(number) == number.mul(number)
  expect limbs.to_nat(multiply(number.limbs, number.limbs)) == number.mul(number)
}

test "a power equals lib big's" (low: u64, high: u8, exponent: u8) {
  base = Nat.from_limbs([low, high])
  expect power(base, exponent) == base.pow(exponent)
}

test "the middle of a product is off by no more than 4" (seed: u32, size: u8, from: u8) {
  factor = Factor(random_number(seed, 64 * (1 + seed % 60)), 20)
  words = patchy_words(seed, Int(size) + 1)
  first = from % words.size
  exact = Nat.from_limbs(factor.times(words)[first..])
  near = Nat.from_limbs(factor.middle(words, first) + [1]).add(Nat.from_u64(4))
  bits = 64 * (words.size - first)
  gap = near.checked_sub(exact.low_bits(bits)) else panic("it has a word more")
  expect gap.low_bits(bits).compare(Nat.from_u64(8)) <= 0
}
