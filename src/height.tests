import big { Integer }

fn exact(log: Height) -> Integer {
  Integer.from_int(log.bits).shl(places).add(Integer.from_i128(log.fraction))
}

test "heights add, multiply and compare as their units do" (
  bits: (i8, i8),
  fractions: (Fraction, Fraction),
  count: Size,
) {
  a = Height { bits: bits.0 % 64, fraction: fractions.0 }
  b = Height { bits: bits.1, fraction: fractions.1 }
  expect exact(a.plus(b)) == exact(a).add(exact(b))
  expect exact(a.times(count)) == exact(a).mul_int(count)
  expect a.is_below(b) == (exact(a).compare(exact(b)) < 0)
}
