import ./plain

fn text(number: Nat) -> Text {
  var abridger = Abridger()
  abridger.text(number)
}

fn plain_abridge(number: Nat) -> Text {
  digits = number.decimal()
  if digits.size <= 60 { return digits }
  "{digits[..20]}...{digits[digits.size - 20..]} ({digits.size} digits)"
}

test "an abridged number agrees with its full digits" (words: List<u64>, zeros: u8) {
  number = Nat.from_limbs(words).shl(zeros)
  expect text(number) == plain_abridge(number)
}

test "an abridged number agrees with its digits on each side of a power of 10 or of 2" {
  base = Nat.from_u64(each(2, 10))
  for exponent in 0..500 {
    power = base.pow(exponent)
    below = power.checked_sub(Nat.from_u64(1)) else panic("a power is at least 1")
    expect text(power) == plain_abridge(power) and text(below) == plain_abridge(below)
  }
}

test "an abridged number of many blocks agrees with its digits" (seed: u32) {
  number = Nat.from_limbs(plain.patchy_words(seed, seed % 800))
  expect text(number) == plain_abridge(number)
}

test "a nearly round number is abridged rightly, whatever came before it" (
  rounds: List<(u64, u8, i8)>,
) {
  var abridger = Abridger()
  for (head, zeros, gap) in rounds {
    round = Nat.from_u64(10).pow(100 + zeros / 2).mul(Nat.from_u64(head))
    number = round.to_integer().add_int(gap).magnitude
    expect abridger.text(number) == plain_abridge(number)
    expect abridger.powers.size <= most_kept_powers
  }
}
