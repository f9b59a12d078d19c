test "a shifted sum equals lib big's" (high: List<u64>, shift: u8, low: List<u64>) {
  expect shift_and_add(high, shift, low)
    == Nat.from_limbs(high).shl(shift).add(Nat.from_limbs(low)).limbs
}
