fn power_of(operands: [u64]) -> Power? { Power.of(operands.map(it => Nat.from_u64(it))) }

test "a tower has the value that plain arithmetic gives" {
  for a in 0..5 {
    for b in 0..4 {
      for c in 0..4 {
        for d in 0..3 {
          power = power_of([u64(a), u64(b), u64(c), u64(d)]) else panic("it's small")
          expect power.value() == Nat.from_u64(u64(a)).pow(b.pow(c.pow(d)))
        }
      }
    }
  }
}

test "an enormous exponent isn't worked out for a base of 0 or 1" {
  base: u64 = each(0, 1)
  expect power_of([base, 10, 10, 10])?.value() == Nat.from_u64(base)
  expect power_of([7, base, 10, 10, 10])?.value() == Nat.from_u64(7).pow(Int(base))
}

test "the limit is on the exponent times the base's length" {
  (base, least) = each<(u64, u64)>((2, 1 << 47), (3, 1 << 47), (10, 1 << 46), (1 << 63, 1 << 42))
  expect power_of([base, least]) is none and power_of([base, least - 1]) is not none
  expect power_of([1, base, least]) is none and power_of([1, base, least - 1]) is not none
}
