// Logarithms to base 2, in whole numbers, with proved bounds on their errors.
part proofs/logarithm

import big { Nat, bit_size, power }

// In units of 2^-64 of a bit.
pub type Height = i128

pub const one_bit: Height = 0x1_0000_0000_0000_0000

// A rough logarithm has this many bits after its point, and works with `rough_point` after its own.
const rough_bits = 34
const rough_point = 62
const rough_unit = one_bit >> rough_bits

// The true logarithm, rounded down to a unit.
pub spec fn true_log2(number: Int) -> Int {
  opaque
  log_of_power(number, one_bit)
}

spec fn log_of_power(number: Int, exponent: Int) -> Int {
  opaque
  bit_size(power(number, exponent)) - 1
}

// Squaring a number in [1, 2) doubles its logarithm, and so shows that logarithm's next bit. With
// 128 bits after the point, all of the rounding costs less than a unit.
pub fn log2(word: u64) -> Height {
  require word > 0
  claim 0 <= result <= true_log2(word) <= result + 1

  whole_bits = Nat.from_u64(word).bit_length() - 1
  var mantissa = Nat.from_u64(word).shl(128 - whole_bits), height = i128(whole_bits)
  proof squaring_starts(word, 128, whole_bits)
  for done in 0..64 {
    // The mantissa and the height stand for the word, squared `done` times.
    invariant is_squared(word, done, 128, mantissa.value(), height)

    proof squaring_goes_on(word, done, 128, mantissa.value(), height)
    mantissa = mantissa.mul(mantissa).shr(128)
    height *= 2
    if mantissa.has_bit(129) {
      mantissa = mantissa.shr(1)
      height += 1
    }
  }

  proof squaring_ends(word, 64, 128, mantissa.value(), height)
  height
}

// Returns a height that's below log2(peak / number), by less than 2^-31 of a bit.
pub fn headroom(peak: Nat, number: Nat) -> Height {
  require not peak.is_zero(), not number.is_zero()
  spec truth = true_log2(peak.value()) - true_log2(number.value())
  claim truth - (one_bit >> 31) < result < truth

  rough_log2(peak) - rough_log2(number) - 3 * rough_unit
}

// Works as `log2` does, on the number's leading bits. It's far quicker, for use at every stop.
fn rough_log2(number: Nat) -> Height {
  require not number.is_zero()
  claim result <= true_log2(number.value()) < result + 3 * rough_unit

  excess = number.bit_length() - 1 - rough_point
  leading = if excess >= 0 { number.shr(excess) } else { number.shl(-excess) }
  word = leading.to_u64() else panic("it has 63 bits")
  var mantissa = word, height = rough_point
  proof leading_bits_suffice(number.value(), excess, word)
  proof squaring_starts(word, rough_point, rough_point)
  for done in 0..rough_bits {
    invariant is_squared(word, done, rough_point, mantissa, height)

    proof squaring_goes_on(word, done, rough_point, mantissa, height)
    square = u64((i128(mantissa) * mantissa) >> rough_point)
    (mantissa, height) = if square >= u64(2) << rough_point {
      (square / 2, 2 * height + 1)
    } else {
      (square, 2 * height)
    }
  }

  proof squaring_ends(word, rough_bits, rough_point, mantissa, height)
  one_bit * excess + rough_unit * height
}
