// Logarithms to base 2, in whole numbers, with proved bounds on their errors.
part proofs/logarithm

import big { Nat, bit_size, power }
import ./rule { Multiplier }

// In units of 2^-64 of a bit.
pub type Height = i128

pub const one_bit: Height = 0x1_0000_0000_0000_0000

// The true logarithm, rounded down to a unit.
pub spec fn true_log2(number: Int) -> Int {
  opaque
  log_of_power(number, one_bit)
}

spec fn log_of_power(number: Int, exponent: Int) -> Int {
  opaque
  bit_size(power(number, exponent)) - 1
}

pub fn log2(word: u64) -> Height {
  require word > 0
  claim 0 <= result <= true_log2(word) <= result + 1

  log2_to(word, 64, 128)
}

// Squaring a number in [1, 2) doubles its logarithm, and so shows that logarithm's next bit. With
// enough bits after the point, all of the rounding costs less than the last place.
inline fn log2_to(word: u64, places: Size, point: Size) -> i128 {
  proved require word > 0, point >= 64, has_precision(places - 1, point)
  claim 0 <= result <= log_of_power(word, power(2, places)) <= result + 1

  whole_bits = Nat.from_u64(word).bit_length() - 1
  var mantissa = Nat.from_u64(word).shl(point - whole_bits), height = i128(whole_bits)
  proof squaring_starts(word, point, whole_bits)
  for done in 0..places {
    // The mantissa and the height stand for the word, squared `done` times.
    invariant is_squared(word, done, point, mantissa.value(), height)

    proof squaring_goes_on(word, done, point, mantissa.value(), height)
    mantissa = mantissa.mul(mantissa).shr(point)
    height *= 2
    if mantissa.has_bit(point + 1) {
      mantissa = mantissa.shr(1)
      height += 1
    }
  }

  proof squared_log(word, places, point, mantissa.value(), height)
  height
}

// A logarithm to 112 places, in two parts. A Height won't do for finding a drop, since a multiplier
// such as 2^(443/7), rounded up, can keep a flight above its start by less than a unit a step.
pub type FineLog { pub readonly multiplier: Multiplier, high: HighPart, low: LowPart }
  claim @high * power(2, part_bits) + @low <= log_of_power(@multiplier, power(2, 2 * part_bits))

const part_bits = 56

type HighPart = Int where 0 <= it < 64 << part_bits
type LowPart = Int where 0 <= it < 1 << part_bits

pub fn FineLog.new(multiplier: Multiplier) -> FineLog {
  claim result.multiplier == multiplier

  log = log2_to(multiplier, 2 * part_bits, 192)
  FineLog { multiplier, high: Int(log >> part_bits), low: Int(log % (1 << part_bits)) }
}

// Returns the logarithm of the multiplier to this power, rounded down to whole bits.
pub inline fn FineLog.times(self, exponent: Size) -> Int {
  claim result >= 0 and power(2, result) <= power(@multiplier, exponent)

  bits = Int((i128(@high) * exponent + ((i128(@low) * exponent) >> part_bits)) >> part_bits)
  proof log_bounds_power(
    @multiplier,
    power(2, 2 * part_bits),
    @high * power(2, part_bits) + @low,
    exponent,
    bits,
  )
  bits
}

// Returns a height that's below log2(peak / number), by no more than 11 units. It has to be that
// close, since one summit may be under 2 units below another.
pub fn headroom(peak: Nat, number: Nat) -> Height {
  require not peak.is_zero(), not number.is_zero()
  spec truth = true_log2(peak.value()) - true_log2(number.value())
  claim truth - 11 <= result < truth

  long_log2(peak) - long_log2(number) - 6
}

// Looks only at the number's leading 64 bits.
fn long_log2(number: Nat) -> Height {
  require not number.is_zero()
  claim result <= true_log2(number.value()) <= result + 5

  excess = max(0, number.bit_length() - 64)
  word = number.shr(excess).to_u64() else panic("it has at most 64 bits")
  proof if excess > 0 { leading_bits_suffice(number.value(), excess, word) }
  one_bit * excess + log2(word)
}
