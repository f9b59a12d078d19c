import ./plain

test "a number is multiplied as lib big would" (seed: u32, multiplier: Multiplier) {
  var number = Nat.from_limbs(plain.patchy_words(seed, seed % 10))
  expected = number.mul(Nat.from_u64(multiplier)).add(Nat.from_u64(1))
  multiply_and_add_one(edit number, multiplier)
  expect number == expected
}

test "a number is shifted down as lib big would" (seed: u32, shift: Shift) {
  var number = Nat.from_limbs(plain.patchy_words(seed, seed % 10))
  expected = number.shr(shift)
  shift_down(edit number, shift)
  expect number == expected
}
