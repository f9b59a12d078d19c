// Follows a jump modulo a prime, to check where it lands.
//
// A jump's long arithmetic is done in floats, and nothing proves their rounding. But a hop amounts
// to taking off the low bits that chose it, dividing by a power of two, multiplying and adding, and
// all of that can be done to a residue. If any hop was chosen by the wrong bits, its division
// leaves a fraction that no later hop can clear. So one comparison at the end covers every step.
part proofs/audit

import big { limbs_value, power }
import ./lookup { Hop }
import ./model { after_halvings, odd_steps_in }
import ./residue { Residue, prime }
import ./rule { Multiplier, Span }
import ./streak { Streak }

const half: Residue = (prime + 1) / 2
const powers_of_half = residue.Powers(half, 1)

// Luck holds until a wrong number passes its check, which takes an error that's an exact multiple
// of the prime. That can't be seen as the program runs, so it's the condition of a flight's claims.
pub type Luck { pub readonly holds: ProofOnly<Bool> = proof_only(true) }

pub fn Luck.new() -> Luck {
  claim result.holds

  Luck {}
}

spec data Error { amount: Int }

// Nothing else changes a Luck.
fn Luck.risk(edit self, error: ProofOnly<Error>) {
  proved require error.amount % prime == 0

  @holds = proof_only(@holds and error.amount == 0)
}

// What the hops so far make of `start` in exact arithmetic, which is `scaled / 2^halvings`.
pub spec data Ledger {
  multiplier: Multiplier,
  start: Int,
  scaled: Int,
  halvings: Int = 0,
  odd_steps: Int = 0,
  is_on_course: Bool = true,  // Was every hop chosen by the right bits?
}

// Adds the steps that these low bits call for, whether or not they're the number's own.
spec fn Ledger.after(self, low: Int, halvings: Int) -> Ledger {
  odd_steps = odd_steps_in(@multiplier, low, halvings)
  Ledger {
    ..self,
    scaled: (@scaled - low * power(2, @halvings)) * power(@multiplier, odd_steps)
      + after_halvings(@multiplier, low, halvings) * power(2, @halvings + halvings),
    halvings: @halvings + halvings,
    odd_steps: @odd_steps + odd_steps,
    is_on_course: @is_on_course and @true_number() % power(2, halvings) == low,
  }
}

pub spec fn Ledger.true_number(self) -> Int { after_halvings(@multiplier, @start, @halvings) }

pub spec fn Ledger.follows(self, earlier: Ledger, by: Span) -> Bool {
  @multiplier == earlier.multiplier
    and @start == earlier.start
    and @halvings == earlier.halvings + by.halvings
    and @odd_steps == earlier.odd_steps + by.odd_steps
    and by.odd_steps <= by.halvings
    and (earlier.is_on_course or not @is_on_course)
}

// `expected` is the residue that the number should have, after the steps so far.
pub type Audit { pub readonly expected: Residue, pub readonly ledger: ProofOnly<Ledger> }
  claim @ledger.is_sound() and @ledger.has_residue(@expected)

// The hops give the single steps' number and counts, or else they don't give a whole number.
spec fn Ledger.is_sound(self) -> Bool {
  @start >= 0
    and @halvings >= 0
    and if @is_on_course {
      @scaled == @true_number() * power(2, @halvings)
        and @odd_steps == odd_steps_in(@multiplier, @start, @halvings)
    } else {
      @is_fraction()
    }
}

spec fn Ledger.is_fraction(self) -> Bool {
  opaque
  @scaled % power(2, @halvings) != 0
}

spec fn Ledger.has_residue(self, number: Int) -> Bool {
  opaque
  (number * power(2, @halvings) - @scaled) % prime == 0
}

pub fn Audit.new(multiplier: Multiplier, words: [u64]) -> Audit {
  spec start = limbs_value(words)
  claim result.ledger == Ledger { multiplier, start, scaled: start }

  Audit {
    expected: residue.of_words(words),
    ledger: proof_only(Ledger { multiplier, start, scaled: start }),
  }
}

// `lowest` has the bits that chose the hop.
pub inline fn Audit.hop(edit self, lowest: Size, hop: Hop) {
  proved require hop.is_right_for(@ledger.multiplier, lowest)
  claim @ledger.follows(old @ledger, hop.span())
  claim if @ledger.is_on_course {
    (old @ledger).true_number() % power(2, hop.halvings) == lowest % power(2, hop.halvings)
  }

  low = u64(lowest & ((1 << hop.halvings) - 1))
  proof hop_in_ledger(hop, @ledger.multiplier, lowest)
  proof ledger_moves(@ledger, @expected, low, hop.halvings)
  inverse = powers_of_half.items[hop.halvings]
  @expected = moved(@expected, low, inverse, residue.of_word(hop.factor), hop.addend)
  @ledger = proof_only(@ledger.after(low, hop.halvings))
}

// A streak of ones is a hop that takes 2^count - 1 to 3^count - 1. One of zeros takes 0 to 0.
pub fn Audit.ride(edit self, run: Streak) {
  proved require @ledger.multiplier == 3 or not run.is_ones
  claim @ledger.follows(old @ledger, run.span())

  ones = run.span().odd_steps
  spec low = power(2, ones) - 1
  proof streak_in_ledger(run, @ledger.multiplier)
  proof ledger_moves(@ledger, @expected, low, run.count)
  (inverse, factor) = (residue.power(half, run.count), residue.power(3, ones))
  @expected = moved(@expected, one_less(residue.power(2, ones)), inverse, factor, one_less(factor))
  @ledger = proof_only(@ledger.after(low, run.count))
}

fn one_less(number: Residue) -> Residue { residue.of_word(number + prime - 1) }

inline fn moved(
  number: Residue,
  low: Residue,
  inverse: Residue,
  factor: Residue,
  addend: u64,
) -> Residue {
  claim result == moved_residue(number, low, inverse, factor, addend % prime)

  high = residue.fold(i128(number + prime - low) * inverse)
  residue.multiply_add(high, factor, addend)
}

// Ends the program unless the words have the residue that the hops call for.
pub fn Audit.confirm(self, words: [u64], edit luck: Luck) {
  claim if luck.holds {
    old luck.holds and @ledger.is_on_course and limbs_value(words) == @ledger.true_number()
  }

  // Luck only runs out on a wrong number.
  claim if old luck.holds and @ledger.is_on_course and limbs_value(words) == @ledger.true_number() {
    luck.holds
  }

  residue.confirm(residue.of_words(words), @expected)
  spec found = limbs_value(words)
  luck.risk(proof_only(Error { amount: found * power(2, @ledger.halvings) - @ledger.scaled }))
}

// Ends the program unless a second walk over the same stretch has come to the same residue.
pub fn Audit.confirm_again(self, again: Audit, edit luck: Luck) {
  proved require again.ledger.halvings == @ledger.halvings
  claim if luck.holds {
    old luck.holds and again.ledger.is_on_course == @ledger.is_on_course
  }

  // Luck only runs out if the two walks differ.
  claim if old luck.holds and again.ledger.scaled == @ledger.scaled { luck.holds }

  residue.confirm(again.expected, @expected)
  proof walks_agree(@ledger, again.ledger, @expected)
  luck.risk(proof_only(Error { amount: again.ledger.scaled - @ledger.scaled }))
}
