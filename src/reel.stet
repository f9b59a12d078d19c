// A short number in the form that's quickest to multiply by one factor after another.
//
// Its lowest bits are an integer, and the rest are digits of 48 bits in rows of floats. A fused
// multiply-add gives both halves of a digit's product exactly. Digits may be negative or a little
// too large, so no carry has to go further than the next one, and a pass takes a row at a time.
part proofs/reel

import ./complex { lanes }
import ./limbs { straddle }

pub const digit_bits = 48
const radix = 1 << digit_bits
const digit_limit = 1 << 50

// With factors up to this, every digit stays below its limit. Larger ones take a slower pass.
pub const max_quick_factor = radix / 4 * 3

// Adding this and taking it away again rounds a float to a whole number.
const rounder = F64(3 << 51)

type Digits = [F64; 8]
type WholeDigit = Int where -digit_limit <= it <= digit_limit
pub type BitCount = Int where 0 <= it <= digit_bits

// The number is `low + 2^low_bits * rows`.
pub type Reel { pub readonly low: Size, pub readonly low_bits: BitCount, rows: List<Digits> }
  claim are_small(@rows)

spec fn are_small(rows: [Digits]) -> Bool {
  every row in rows { is_small(row) }
}

spec fn is_small(row: Digits) -> Bool {
  every k in 0..8 { row[k].abs() < F64(digit_limit) }
}

// Holds `(words >> first_bit) + addend`.
pub simd fn Reel.new(words: [u64], first_bit: Size = 0, addend: Size = 0) -> Reel {
  require addend < radix

  start = first_bit + digit_bits
  var rows = List<Digits>()
  rows.reserve_exact(words.size / 6 + 4)
  for at in start / 64..max(words.size, start / 64 + 1) by 6 {
    rows.push(cut_row(words, at, start % 64))
  }

  lowest = Int(limbs.word_at(words, first_bit) % radix) + addend
  rows[0][0] += F64(lowest / radix)
  Reel { low: lowest % radix, low_bits: digit_bits, rows }
}

// Six words make a row.
inline fn cut_row(words: [u64], at: Size, bit: Int) -> Digits {
  claim is_within(result, F64(radix))

  own = limbs.row_at(words, at)
  var moved = [u64(0); 8]
  above = [own[1], own[2], own[3], own[4], own[5], own[6], own[7], own[7]]
  for k in 0..8 { moved[k] = straddle(own[k], above[k], bit) }
  low = [moved[0], moved[0], moved[1], moved[2], moved[3], moved[3], moved[4], moved[5]]
  high = [moved[1], moved[1], moved[2], moved[3], moved[4], moved[4], moved[5], moved[6]]
  lanes(k => F64(Int(straddle(low[k], high[k], digit_bits * k % 64) % radix)))
}

// Sets the number to `(number >> shift) * factor + addend`, in one pass over its digits.
pub inline fn Reel.multiply_add(edit self, shift: BitCount, factor: Int, addend: Int) {
  require shift <= @low_bits, 0 <= addend <= factor <= max_quick_factor

  if shift == @low_bits {
    lowest: WholeDigit = whole(@rows[0][0])
    sum = i128(lowest) * factor + addend
    (@low, @low_bits) = (Int.wrap(sum) & (radix - 1), digit_bits)
    multiply_down(edit @rows, F64(factor), F64(Int(sum >> digit_bits)))
  } else {
    // The low bits are moved to the top of a word, so that the product's high word is the carry.
    @low_bits -= shift
    spare = 64 - @low_bits
    (fraction, carry) =
      limbs.word_multiply_add(u64(@low >> shift) <<% spare, u64(factor), u64(addend) <<% spare)
    @low = Int(fraction >> spare)
    if @rows[@rows.size - 1][7] != 0.0 { @rows.push([0.0; 8]) }
    multiply_in_place(edit @rows, F64(factor), F64(Int(carry) + (addend >> @low_bits)))
  }
}

inline fn whole(digit: F64) -> Int { Int((digit + rounder).bits() % (1 << 52)) - (1 << 51) }

// Returns each product's high digit, and its low digit divided by the radix.
inline fn split_products(row: Digits, factor: F64) -> (Digits, Digits) {
  proved require is_small(row), 0.0 <= factor <= F64(max_quick_factor)
  claim is_within(result.0, most_high()) and is_within(result.1, most_low())

  scale = factor * (1.0 / F64(radix))
  prove every k in 0..8 { splits_well(row[k], scale) }
  high = lanes(k => row[k].mul_add(scale, rounder) - rounder)
  (high, lanes(k => row[k].mul_add(scale, -high[k])))
}

inline fn join(high: Digits, low: Digits) -> Digits {
  proved require is_within(high, most_high()), is_within(low, most_low())
  claim is_small(result)

  lanes(k => low[k].mul_add(F64(radix), high[k]))
}

// The top digit has to be 0.
inline fn multiply_in_place(edit rows: [Digits], factor: F64, carry: F64) {
  proved require are_small(rows), 0.0 <= factor <= F64(max_quick_factor), carry.abs() <= most_high()
  claim are_small(rows)

  var below = [carry; 8]
  for edit row in rows {
    (high, low) = split_products(row, factor)
    row = join([below[7], high[0], high[1], high[2], high[3], high[4], high[5], high[6]], low)
    below = high
  }
}

// Drops the lowest digit, of whose product only `carry` is left.
inline fn multiply_down(edit rows: [Digits], factor: F64, carry: F64) {
  proved require are_small(rows), 0.0 <= factor <= F64(max_quick_factor), carry.abs() <= most_high()
  claim are_small(rows)

  var (high, low) = split_products(rows[0], factor)
  high = [carry, high[1], high[2], high[3], high[4], high[5], high[6], high[7]]
  for at in 1..rows.size {
    invariant are_small(rows) and is_within(high, most_high()) and is_within(low, most_low())

    above = split_products(rows[at], factor)
    rows[at - 1] = join(high, moved_down(low, above.1))
    (high, low) = above
  }

  rows[rows.size - 1] = join(high, moved_down(low, [0.0; 8]))
}

inline fn moved_down(row: Digits, above: Digits) -> Digits {
  [row[1], row[2], row[3], row[4], row[5], row[6], row[7], above[0]]
}

// The same as `multiply_add` for any factor, but a digit at a time.
pub fn Reel.multiply_add_wide(edit self, shift: BitCount, factor: u64, addend: u64) {
  require shift <= @low_bits

  @multiply_add(shift, 1, 0)
  var carry = i128(@low) * factor + addend, at = 0
  @low = Int(carry % (1 << @low_bits))
  carry >>= @low_bits
  while at < @rows.size or carry > 0 {
    @rows.grow_to(at + 1, [0.0; 8])
    for edit digit in @rows[at] {
      carry += i128(whole(digit)) * factor
      digit = F64(Int.wrap(carry) & (radix - 1))
      carry >>= digit_bits
    }

    at += 1
  }
}

// Lets go of whatever isn't needed for the number's lowest `bits` to be right.
pub inline fn Reel.keep(edit self, bits: Size) { @rows.truncate(bits / (8 * digit_bits) + 1) }

pub simd fn Reel.words(self) -> List<u64> {
  var words = List<u64>.filled(6 * @rows.size + 2, 0), carry = 0
  for at, row in @rows {
    var digits = [u64(0); 8]
    for k in 0..8 {
      carry += whole(row[k])
      digits[k] = u64(carry & (radix - 1))
      carry >>= digit_bits
    }

    edit own = words[1 + 6 * at..][..6]
    for k in 0..6 {
      first = k + k / 3
      own[k] = (digits[first] >> (16 * (k % 3))) | (digits[first + 1] <<% (48 - 16 * (k % 3)))
    }
  }

  words[0] = u64(@low) << (64 - @low_bits)
  words[words.size - 1] = u64(carry)
  limbs.shift_down(edit words, 64 - @low_bits)
  words
}
