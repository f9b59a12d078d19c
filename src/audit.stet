// Follows a jump modulo a prime, to check where it lands.
//
// A jump's long arithmetic is done in floats, and nothing proves their rounding. But a hop amounts
// to taking off the low bits that chose it, dividing by a power of two, multiplying and adding, and
// all of that can be done to a residue. If any hop was chosen by the wrong bits, its division
// leaves a fraction that no later hop can clear. So one comparison at the end covers every step.
import ./lookup { Hop }
import ./residue { Residue, prime }
import ./streak { Streak }

const half: Residue = (prime + 1) / 2
const three_halves: Residue = half + 1
const powers_of_half = residue.Powers(half, 1)

// The residue that the number should have, after the steps so far.
pub type Audit { pub readonly expected: Residue }

pub fn Audit.new(words: [u64]) -> Audit { Audit { expected: residue.of_words(words) } }

// `low` has the bits that chose the hop.
pub inline fn Audit.hop(edit self, low: Int, hop: Hop) {
  cleared = @expected + prime - u64(low & ((1 << hop.halvings) - 1))
  high = residue.fold(i128(cleared) * powers_of_half.items[hop.halvings])
  @expected = residue.multiply_add(high, residue.of_word(hop.factor), hop.addend)
}

pub fn Audit.ride(edit self, run: Streak) {
  @expected = if run.is_ones {
    factor = residue.power(three_halves, run.count)
    residue.multiply_add(@expected, factor, factor + prime - 1)
  } else {
    residue.multiply_add(@expected, residue.power(half, run.count))
  }
}

pub fn Audit.confirm(self, words: [u64]) { residue.confirm(residue.of_words(words), @expected) }
