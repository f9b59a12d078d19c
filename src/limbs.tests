import ./plain

test "a shifted sum equals lib big's" (high: List<u64>, shift: u8, low: List<u64>) {
  expect shift_and_add(high, shift, low)
    == Nat.from_limbs(high).shl(shift).add(Nat.from_limbs(low)).limbs
}

test "one pass multiplies and adds exactly" (start: List<u64>, factor: u64, addend: u64) {
  var words = copy start
  words.push(multiply_add(edit words, factor, addend))
  expect Nat.from_limbs(words)
    == Nat.from_limbs(start).mul(Nat.from_u64(factor)).add(Nat.from_u64(addend))
}

test "a shift down equals lib big's" (start: List<u64>, shift: u8) {
  var words = start.repeat(3)
  shift_down(edit words, shift)
  expect words == Nat.from_limbs(start.repeat(3)).shr(shift).limbs
}

test "subtracting undoes adding" (a: List<u64>, b: List<u64>) {
  var total = Nat.from_limbs(a).add(Nat.from_limbs(b)).low_limbs(a.size + b.size + 1)
  subtract(edit total, b)
  expect to_nat(total) == Nat.from_limbs(a)
}

test "carries pass along rows of ones" (seed: u32, shift: u8) {
  a = plain.patchy_words(seed, seed % 50)
  b = plain.patchy_words(Int(seed) + 1, seed % 47)
  var total = Nat.from_limbs(a).low_limbs(51)
  add(edit total, b)
  expect to_nat(total) == Nat.from_limbs(a).add(Nat.from_limbs(b))
  expect shift_and_add(a, shift, b) == Nat.from_limbs(a).shl(shift).add(Nat.from_limbs(b)).limbs
}
