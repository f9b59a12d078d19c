// What a flight is, one step at a time, in the terms that claims use. None of this is built.
part proofs/model

import big { power }
import ./rule { Multiplier }

pub spec fn next(multiplier: Multiplier, number: Int) -> Int {
  if number % 2 == 0 { number / 2 } else { multiplier * number + 1 }
}

pub spec fn number_at(multiplier: Multiplier, start: Int, step: Int) -> Int {
  claim if start >= 0 { result >= 0 }
  claim if start > 0 { result > 0 }

  if step <= 0 { start } else { next(multiplier, number_at(multiplier, start, step - 1)) }
}

pub spec fn odd_steps_at(multiplier: Multiplier, start: Int, step: Int) -> Int {
  if step <= 0 { return 0 }
  odd_steps_at(multiplier, start, step - 1) + number_at(multiplier, start, step - 1) % 2
}

// Hops and jumps are measured in halvings. `halvings_are_steps` ties these two to the ones above.
pub spec fn after_halvings(multiplier: Multiplier, start: Int, halvings: Int) -> Int {
  claim if start >= 0 { result >= 0 }

  if halvings <= 0 { return start }
  before = after_halvings(multiplier, start, halvings - 1)
  if before % 2 == 0 { before / 2 } else { (multiplier * before + 1) / 2 }
}

pub spec fn odd_steps_in(multiplier: Multiplier, start: Int, halvings: Int) -> Int {
  claim 0 <= result <= max(halvings, 0)

  if halvings <= 0 { return 0 }
  is_even = after_halvings(multiplier, start, halvings - 1) % 2 == 0
  odd_steps_in(multiplier, start, halvings - 1) + if is_even { 0 } else { 1 }
}

// Does each odd step within these halvings lead to a number below the bound?
pub spec fn are_tops_below(multiplier: Multiplier, start: Int, halvings: Int, bound: Int) -> Bool {
  opaque
  every at in 0..halvings {
    number = after_halvings(multiplier, start, at)
    number % 2 == 0 or multiplier * number + 1 < bound
  }
}

pub spec fn share_low_bits(a: Int, b: Int, bits: Int) -> Bool {
  a % power(2, bits) == b % power(2, bits)
}

// Are the flight's first `count` numbers, starting with step 0, all below the bound?
pub spec fn are_all_below(multiplier: Multiplier, start: Int, count: Int, bound: Int) -> Bool {
  opaque
  every step in 0..count { number_at(multiplier, start, step) < bound }
}

pub spec fn avoids_one(multiplier: Multiplier, start: Int, count: Int) -> Bool {
  opaque
  every step in 0..count { number_at(multiplier, start, step) != 1 }
}

// Are the flight's first `count` numbers all at least its start?
pub spec fn has_no_drop(multiplier: Multiplier, start: Int, count: Int) -> Bool {
  opaque
  every step in 0..count { number_at(multiplier, start, step) >= start }
}

// Do the odd steps make up for the halvings, even without their added ones?
pub spec fn affords(multiplier: Multiplier, halvings: Int, odd_steps: Int) -> Bool {
  opaque
  power(2, halvings) <= power(multiplier, odd_steps)
}

// Do they after each of these halvings from `number`, which was reached with the earlier steps?
pub spec fn affords_all(
  multiplier: Multiplier,
  number: Int,
  halvings: Int,
  earlier_halvings: Int,
  earlier_odd_steps: Int,
) -> Bool {
  opaque
  every at in 1..halvings + 1 {
    affords(
      multiplier,
      earlier_halvings + at,
      earlier_odd_steps + odd_steps_in(multiplier, number, at),
    )
  }
}

// Is the number at least 2^floor_bits at first, and after each of these halvings?
pub spec fn stays_above(
  multiplier: Multiplier,
  start: Int,
  halvings: Int,
  floor_bits: Int,
) -> Bool {
  opaque
  every at in 0..halvings + 1 {
    after_halvings(multiplier, start, at) >= power(2, floor_bits)
  }
}
