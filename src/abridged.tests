import ./plain

fn plain_abridge(number: Nat) -> Text {
  digits = number.decimal()
  if digits.size <= 60 { return digits }
  "{digits[..20]}...{digits[digits.size - 20..]} ({digits.size} digits)"
}

test "an abridged number agrees with its full digits" (words: List<u64>, zeros: u8) {
  number = Nat.from_limbs(words).shl(zeros)
  expect text(number) == plain_abridge(number)
}

test "so it does on each side of a power of 10 or of 2" {
  base = Nat.from_u64(each(2, 10))
  for exponent in 0..500 {
    power = base.pow(exponent)
    below = power.checked_sub(Nat.from_u64(1)) else panic("a power is at least 1")
    expect text(power) == plain_abridge(power) and text(below) == plain_abridge(below)
  }
}

test "and for a number of many blocks" (seed: u32) {
  number = Nat.from_limbs(plain.patchy_words(seed, seed % 800))
  expect text(number) == plain_abridge(number)
}
