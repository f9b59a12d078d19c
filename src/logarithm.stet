// Logarithms to base 2, in whole numbers, with proved bounds on their errors.
part proofs/logarithm

import big { Nat, bit_size, power }
import ./height { Height, one_bit }
import ./rule { Multiplier }

// The true logarithm, rounded down to a unit.
pub spec fn true_log2(number: Int) -> Int {
  opaque
  log_of_power(number, one_bit)
}

spec fn log_of_power(number: Int, exponent: Int) -> Int {
  opaque
  bit_size(power(number, exponent)) - 1
}

pub fn log2(word: u64) -> Height {
  require word > 0
  claim 0 <= result.units() <= true_log2(word) <= result.units() + 1

  Height.of_units(log2_to(Nat.from_u64(word), height.places))
}

// How many places after the point a logarithm is worked out to. Each costs a squaring.
pub type Places = Int where 1 <= it <= height.places

// Squaring a number in [1, 2) doubles its logarithm, and so shows that logarithm's next bit.
fn log2_to(number: Nat, places: Places) -> i128 {
  spec word = number.value()
  proved require word > 0, bit_size(word) <= 128
  claim 0 <= result <= log_of_power(word, power(2, places)) <= result + 1

  // With this many bits after the point, all of the rounding costs less than the last place.
  point = 192
  whole_bits = number.bit_length() - 1
  var mantissa = number.shl(point - whole_bits), log = i128(whole_bits)
  proof squaring_starts(word, point, whole_bits)
  for done in 0..places {
    // The mantissa and the log stand for the word, squared `done` times.
    invariant is_squared(word, done, point, mantissa.value(), log)

    proof squaring_goes_on(word, done, point, mantissa.value(), log)
    mantissa = mantissa.mul(mantissa).shr(point)
    log *= 2
    if mantissa.has_bit(point + 1) {
      mantissa = mantissa.shr(1)
      log += 1
    }
  }

  proof squared_log(word, places, point, mantissa.value(), log)
  log
}

pub type MultiplierLog { pub readonly multiplier: Multiplier, log: Height }
  claim 0 <= @log.units() <= true_log2(@multiplier)

pub fn MultiplierLog.new(multiplier: Multiplier) -> MultiplierLog {
  claim result.multiplier == multiplier

  MultiplierLog { multiplier, log: log2(multiplier) }
}

// Returns the logarithm of the multiplier to this power, rounded down to whole bits.
pub inline fn MultiplierLog.times(self, exponent: Size) -> Int {
  claim result >= 0 and power(2, result) <= power(@multiplier, exponent)

  bits = @log.times(exponent).bits
  proof log_bounds_power(@multiplier, one_bit, @log.units(), exponent, bits)
  bits
}

// Returns a height that's below log2(peak / number), by no more than `headroom_error`.
pub fn headroom(peak: Nat, number: Nat, places: Places = height.places) -> Height {
  require not peak.is_zero(), not number.is_zero()
  spec truth = true_log2(peak.value()) - true_log2(number.value())
  claim truth - headroom_error(places).units() <= result.units() < truth

  (high, low) = (long_log2(peak, places), long_log2(number, places))
  Height.of_units(high.fraction - low.fraction - long_error(places) - 1)
    .plus_bits(high.bits - low.bits)
}

pub fn headroom_error(places: Places) -> Height { Height.of_units(2 * long_error(places) + 1) }

fn long_error(places: Places) -> i128 { 2 * last_place(places) + 3 }

fn last_place(places: Places) -> i128 { one_bit >> places }

// Looks only at as many of the number's leading bits as a height has places.
fn long_log2(number: Nat, places: Places) -> Height {
  require not number.is_zero()
  claim result.units() <= true_log2(number.value()) <= result.units() + long_error(places)

  excess = max(0, number.bit_length() - height.places)
  leading = number.shr(excess)
  proof big.exponents_add(2, height.places, excess)
  proof big.power_of_two_is_monotonic(number.bit_length(), height.places + excess)
  proof big.bit_size_at_most(leading.value(), height.places)
  proof if excess > 0 {
    leading_bits_suffice(number.value(), excess, leading.value())
  }

  proof fewer_places(leading.value(), places)
  Height.of_units(log2_to(leading, places) * last_place(places)).plus_bits(excess)
}
