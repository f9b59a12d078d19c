import system
import ./plain

test "a numeral has the value that lib big reads" (seed: u32) {
  digits = plain.patchy_digits(seed, 1 + seed % (4 << Int(seed % 14)))
  expect parse(digits) == Nat.parse_decimal(digits, system.no_limit)
}

test "a numeral that's about as long as a split has the value that lib big reads" {
  digits = "9".repeat(short_digits * each(1, 2, 3, 6, 12) + each(-1, 0, 1))
  expect parse(digits) == Nat.parse_decimal(digits, system.no_limit)
}

test "one wrong byte spoils a numeral, wherever it is" {
  var digits = List<u8>.filled(3000, '7')
  digits[each(0, 7, 1500, 2999)] = each('/', ':', ' ', 0xb7)
  expect parse(digits) is none
}

test "a numeral that's read with a wrong product gives no answer" {
  wrong = Factor(Nat.from_u64(5).pow(short_digits).add(Nat.from_u64(2)), short_words)
  expect plain.fails_its_check(() => { _ = parse_long("7".repeat(2 * short_digits), [wrong]) })
}
