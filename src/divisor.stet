// Divides by a long number, by multiplying with its reciprocal.
import big { Nat }
import ./limbs
import ./product { Factor, multiply }

// `reciprocal` is a little below 2^(64 * scale) / factor, and is good to about `precision` words.
pub type Divisor { factor: read Factor, reciprocal: Factor, scale: Size, block: Size }

pub fn Divisor.new(factor: read Factor, precision: Size) -> Divisor {
  words = factor.number.limbs
  block = min(words.size, precision - 1)
  reciprocal = Factor(reciprocal_of(words, precision), block)
  Divisor { factor, reciprocal, scale: words.size + precision, block }
}

// Returns 2^(64 * (words.size + precision)) / words, less no more than a few units.
fn reciprocal_of(words: [u64], precision: Size) -> Nat {
  // The answer times the divisor, which is rounded up, stays strictly below the power of two.
  var top =
    List<u64>.filled(max(0, precision + 2 - words.size), 0) + words.last_items(precision + 2)
  top.push(0)
  limbs.add(edit top, [1])
  if precision <= 8 {
    all_ones = Nat.from_limbs(List.filled(2 * precision + 2, u64.max_value()))
    return all_ones.long_div_rem(limbs.to_nat(top))?.quotient else panic("it's been rounded up")
  }

  // Newton's step doubles the precision. The rough answer times the divisor is just below a power
  // of two, so flipping its low words gives the shortfall.
  half = precision / 2 + 1
  rough = reciprocal_of(words, half).limbs
  shortfall = multiply(rough, top)[half..precision + 3].map(word => ~word)
  correction = multiply(rough, shortfall)
  limbs.to_nat(limbs.shift_and_add(rough, 64 * (precision - half), correction[half + 2..]))
}

// Returns `words / (divisor * 2^(64 * dropped))`, or a little less.
pub fn Divisor.estimate(self, words: [u64], dropped: Int) -> List<u64> {
  var scaled = @reciprocal.times(words)
  limbs.shift_down(edit scaled, 64 * (@scale + dropped))
  scaled
}

// Returns the quotient and leaves the remainder. It's long division, a block of words at a time.
pub fn Divisor.divide(self, edit words: [u64]) -> List<u64> {
  by = @factor.number.limbs
  var quotient = List<u64>.filled(max(0, words.size + 1 - by.size), 0)
  for k in reverse 0..quotient.size.ceil_div(@block) {
    at = k * @block
    edit rest = words[at..].first_items(@block + by.size)
    part = @estimate(rest[by.size - 1..], 1 - by.size)
    var taken = @factor.times(part)
    limbs.trim(edit taken)
    limbs.subtract(edit rest, taken)
    quotient[at..][..part.size].copy_from(part)
    while not limbs.is_below(rest.first_items(by.size + 1), by) {
      limbs.subtract(edit rest, by)
      limbs.add(edit quotient[at..], [1])
    }
  }

  limbs.trim(edit quotient)
  quotient
}
