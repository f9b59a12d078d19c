import big { Nat }
import system
import ./numerals
import ./plain

fn plain_residue(number: Nat) -> u64? { number.div_rem(Nat.from_u64(prime))?.remainder.to_u64() }

test "the residue of some words is their remainder" (seed: u32) {
  words = plain.patchy_words(seed, seed % 400)
  expect of_words(words) == plain_residue(Nat.from_limbs(words))
}

test "a residue is the remainder for the largest words, and for enough to share between cores" {
  size = each(block_words, share_above_words, 3 * share_above_words) + each(-1, 0, 1)
  words = each(List.filled(size, u64.max_value()), plain.patchy_words(1, size))
  expect of_words(words) == plain_residue(Nat.from_limbs(words))
}

test "a multiply-and-add gives the remainder on each side of a multiple of the prime" (
  high: Residue,
  factor: Residue,
) {
  number = 16 * high + 15
  wanted: Residue = each(0, 1, prime - 1)
  addend = prime + wanted - u64(i128(number) * factor % prime)
  expect multiply_add(number, factor, addend) == wanted
}

test "the residue of a numeral is its remainder" (seed: u32) {
  digits = plain.patchy_digits(seed, 1 + seed % 200)
  number = Nat.parse_decimal(digits, system.no_limit) else panic("they're all digits")
  expect numerals.residue_of(digits) == plain_residue(number)
}

test "the residue of a power is its remainder" (base: Residue, exponent: u8) {
  expect power(base, exponent) == plain_residue(Nat.from_u64(base).pow(exponent))
}
