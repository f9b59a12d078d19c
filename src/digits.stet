// Writes every decimal digit of a long number.
//
// The number is divided into a few long parts, and each part by its power of ten. The digits of
// that fraction need no more division. The first half of them come from its leading words, and the
// second half from what's left after the point once it's been multiplied by a power of ten.
import big { Nat }
import parallel
import ./divisor { Divisor }
import ./limbs
import ./numerals { short_digits, short_words, ten_to_16 }
import ./product { Factor }
import ./residue

// Returns the digits of each number. They share the powers that are needed.
pub fn of_each(numbers: [read Nat]) -> List<Text> {
  longest = numbers.map(number => number.bit_length() * 3 / 10).max() else 0
  if longest <= short_digits { return numbers.map(number => number.decimal()) }

  fives = numerals.powers_of_five(longest)
  level = fives.size - 1
  top = Divisor(fives[level], (short_words << level) + 1)
  parallel.map(numbers, number => in_parts(number, top, fives[..level]))
}

fn in_parts(number: Nat, top: Divisor, fives: [Factor]) -> Text {
  part_digits = short_digits << fives.size
  twos = part_digits / 64
  var rest = copy number.limbs, parts = List<List<u64>>()
  while not rest.is_empty() {
    quotient = top.divide(edit rest[min(twos, rest.size)..])
    limbs.trim(edit rest)

    // A half after the point keeps the small errors below from reaching the last digit.
    parts.insert(0, [u64(1) << 63] + replace(edit rest, quotient))
  }

  var text = List<u8>.filled(max(1, parts.size * part_digits), '0')
  size = short_words << fives.size
  while parts.pop() is some(part) {
    var fraction = top.estimate(part, 1 + twos - size)
    fraction.grow_to(size, 0)
    write_fraction(edit fraction, fives, edit text.chunk(parts.size, part_digits))
  }

  text.remove_range(0, min(text.skip(0, "0"), text.size - 1))
  residue.confirm(numerals.residue_of(text), residue.of_words(number.limbs))
  text.into_text() else panic("digits are ASCII")
}

// The fraction has to go on with something between 1/9 and 8/9 of its last digit. It's used up.
fn write_fraction(edit fraction: [u64], fives: [Factor], edit text: [u8]) {
  five = fives.last() else return write_short(edit fraction, edit text)

  half_digits = text.size / 2
  half = fraction.size / 2
  twos = half_digits / 64
  var later = five.middle(fraction[..fraction.size - twos], half - twos)

  // The later half may be close to 0 or 1, so the earlier is moved away from there, by between an
  // eighth and a quarter of its last digit.
  bit = 64 * fraction.size - (five.number.bit_length() + half_digits) - 2
  if later[half - 1] >> 63 == 0 {
    limbs.add(edit fraction[bit / 64..], [u64(1) << (bit % 64)])
  } else {
    limbs.subtract(edit fraction[bit / 64..], [u64(1) << (bit % 64)])
  }

  lower = fives[..fives.size - 1]
  text.edit_split(half_digits, (edit first, edit second) => {
    _ = parallel.both_complete(
      () => write_fraction(edit fraction[half..], lower, edit first),
      () => write_fraction(edit later, lower, edit second),
    )
  })
}

simd fn write_short(edit fraction: [u64], edit text: [u8]) {
  require fraction.size == short_words, text.size == short_digits

  for k in 0..short_digits / 16 {
    // Each 16 digits that are written leave 53 low bits that no longer matter.
    group = limbs.multiply_add(edit fraction[53 * k / 64..], ten_to_16, 0)
    text.store_le64(16 * k, eight_digits(group / 100_000_000))
    text.store_le64(16 * k + 8, eight_digits(group % 100_000_000))
  }
}

// Splits a number into fours, then pairs, and then single digits, side by side in a word. The
// multiplications and shifts divide by 100 and by 10.
inline fn eight_digits(number: u64) -> u64 {
  fours = (number / 10_000) | ((number % 10_000) << 32)
  hundreds = ((fours * 10_486) >> 20) & 0x0000_007f_0000_007f
  pairs = hundreds | ((fours - 100 * hundreds) << 16)
  tens = ((pairs * 103) >> 10) & 0x000f_000f_000f_000f
  tens | ((pairs - 10 * tens) << 8) | 0x3030_3030_3030_3030
}
