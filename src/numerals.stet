// Reads long decimal numerals, in halves.
import big { Nat }
import parallel
import ./limbs
import ./product { Factor }
import ./residue

// A numeral of up to this many digits is handled a word at a time. It's a multiple of 64, so that
// the twos in a power of ten make whole words, and 5 and 10 to this power just fit one transform.
pub const short_digits = 1408
pub const short_words = 74

pub const ten_to_16: u64 = 10_000_000_000_000_000

// Larger powers would cost more to prepare than they'd save.
const most_parts = 6

const digit_set = ascii_set("0123456789")

// Returns 5^(short_digits << level), for each level that a numeral of this length is split at.
pub fn powers_of_five(digits: Size) -> List<Factor> {
  var powers: List<Factor> = [Factor(product.power(Nat.from_u64(5), short_digits), short_words)]
  while most_parts * (short_digits << (powers.size - 1)) < digits {
    powers.push(Factor(product.square(powers[powers.size - 1].number), short_words << powers.size))
  }

  powers
}

pub fn is_numeral(text: [u8]) -> Bool { 0 < text.size and text.skip(0, digit_set) == text.size }

pub fn parse(digits: [u8]) -> Nat? {
  if not is_numeral(digits) { return none }
  if digits.size <= short_digits { return limbs.to_nat(parse_short(digits)) }
  parse_long(digits, powers_of_five(digits.size))
}

fn parse_long(digits: [u8], fives: [Factor]) -> Nat {
  (words, expected) =
    parallel.both_complete(() => parse_in_halves(digits, fives), () => residue_of(digits))
  residue.confirm(residue.of_words(words), expected)
  limbs.to_nat(words)
}

// The text has to be all digits.
pub fn residue_of(digits: [u8]) -> residue.Residue {
  var total: residue.Residue = 0
  for digit in digits[..digits.size % 16] { total = residue.multiply_add(total, 10, digit - '0') }
  for at in digits.size % 16..digits.size by 16 {
    total = residue.multiply_add(total, ten_to_16, parse_sixteen(digits, at))
  }

  total
}

fn parse_in_halves(digits: [u8], fives: [Factor]) -> List<u64> {
  if digits.size <= short_digits { return parse_short(digits) }

  level = min(((digits.size - 1) / short_digits).bit_width(), fives.size) - 1
  low_digits = short_digits << level
  (low, high) = parallel.both_complete(
    () => parse_in_halves(digits.last_items(low_digits), fives),
    () => fives[level].times(parse_in_halves(digits[..digits.size - low_digits], fives)),
  )

  limbs.shift_and_add(high, low_digits, low)
}

simd fn parse_short(digits: [u8]) -> List<u64> {
  var words = List<u64>(), first: u64 = 0
  words.reserve_exact(short_words)
  for digit in digits[..digits.size % 16] { first = 10 * first + (digit - '0') }
  words.push(first)
  for at in digits.size % 16..digits.size by 16 {
    carry = limbs.multiply_add(edit words, ten_to_16, parse_sixteen(digits, at))
    if carry != 0 { words.push(carry) }
  }

  words
}

inline fn parse_sixteen(digits: [u8], at: Size) -> u64 {
  parse_eight(digits.load_le64(at)) * 100_000_000 + parse_eight(digits.load_le64(at + 8))
}

// Joins the digits in a word's bytes into pairs, then fours, and then all eight.
inline fn parse_eight(text: u64) -> u64 {
  ones = text & 0x0f0f_0f0f_0f0f_0f0f
  pairs = (ones * 10 + (ones >> 8)) & 0x00ff_00ff_00ff_00ff
  fours = (pairs * 100 + (pairs >> 16)) & 0x0000_ffff_0000_ffff
  (fours * 10_000 + (fours >> 32)) & 0xffff_ffff
}
