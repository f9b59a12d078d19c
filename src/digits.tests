import system
import ./plain

test "a number's digits are those that lib big writes" (seed: u32) {
  written = plain.patchy_digits(seed, 1 + seed % (64 << Int(seed % 10)))
  number = Nat.parse_decimal(written, system.no_limit) else panic("they're all digits")
  short = number.low_bits(seed % 5000)
  expect of_each([number, short]) == [number.decimal(), short.decimal()]
}

test "digits are right on each side of a power of ten, at the end of a part" {
  count = short_digits * each(2, 6, 8, 14) + each(-1, 0, 1)
  power = Nat.from_u64(10).pow(count)
  below = power.checked_sub(Nat.from_u64(1)) else panic("a power is at least 1")
  expect of_each([power, below]) == ["1" + "0".repeat(count), "9".repeat(count)]
}

test "every group of four digits is split rightly" {
  for group in 0..10_000 {
    expect eight_digits(u64(group * 10_001)) == group.zero_pad(4).repeat(2).bytes.load_le64(0)
  }
}

test "digits that are worked out with a wrong product aren't shown" {
  fives = numerals.powers_of_five(12 * short_digits)
  top = Divisor(fives[1], 2 * short_words + 1)
  wrong = Factor(fives[0].number.add(Nat.from_u64(2)), short_words)
  expect plain.fails_its_check(() => { _ = in_parts(plain.random_number(1, 20_000), top, [wrong]) })
}
