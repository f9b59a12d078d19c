// Facts about every flight. In all of the lemmas, `m` is the multiplier.
part of model

pub proof fn halvings_are_steps(m: Multiplier, start: Int, halvings: Int) {
  require start >= 0, halvings >= 0

  spec odd_steps = odd_steps_in(m, start, halvings)
  claim number_at(m, start, halvings + odd_steps) == after_halvings(m, start, halvings)
  claim odd_steps_at(m, start, halvings + odd_steps) == odd_steps

  if halvings > 0 { halvings_are_steps(m, start, halvings - 1) }
}

pub proof fn halvings_add(m: Multiplier, start: Int, first: Int, more: Int) {
  require first >= 0, more >= 0

  spec middle = after_halvings(m, start, first)
  claim after_halvings(m, start, first + more) == after_halvings(m, middle, more)
  claim odd_steps_in(m, start, first + more)
    == odd_steps_in(m, start, first) + odd_steps_in(m, middle, more)

  if more > 0 { halvings_add(m, start, first, more - 1) }
}

// The bits above those that are halved away don't change the steps, and are only multiplied.
pub proof fn low_bits_decide(m: Multiplier, high: Int, low: Int, halvings: Int) {
  require high >= 0, low >= 0, halvings >= 0
  decreases halvings

  spec whole = high * power(2, halvings) + low
  spec odd_steps = odd_steps_in(m, low, halvings)
  claim odd_steps_in(m, whole, halvings) == odd_steps
  claim after_halvings(m, whole, halvings)
    == high * power(m, odd_steps) + after_halvings(m, low, halvings)

  if halvings > 0 { low_bits_decide(m, 2 * high, low, halvings - 1) }
}

pub proof fn odd_steps_grow(m: Multiplier, start: Int, early: Int, late: Int) {
  require 0 <= early <= late
  claim 0 <= odd_steps_in(m, start, late) - odd_steps_in(m, start, early) <= late - early

  if late > early { odd_steps_grow(m, start, early, late - 1) }
}

proof fn halvings_take_a_bit_each(m: Multiplier, start: Int, halvings: Int, bits_left: Int) {
  require halvings >= 0, bits_left >= 0, start >= power(2, halvings + bits_left)
  decreases halvings
  claim after_halvings(m, start, halvings) >= power(2, bits_left)

  if halvings > 0 {
    halvings_take_a_bit_each(m, start, halvings - 1, bits_left + 1)
  }
}

pub proof fn fewer_low_bits(number: Int, many: Int, few: Int) {
  require number >= 0, 0 <= few <= many
  claim number % power(2, many) % power(2, few) == number % power(2, few)

  big.exponents_add(2, many - few, few)
}

// Two numbers take the same steps while they share low bits, and each halving costs one of those.
pub proof fn shared_bits_wear_off(m: Multiplier, a: Int, b: Int, bits: Int, halvings: Int) {
  require a >= 0, b >= 0, 0 <= halvings <= bits, share_low_bits(a, b, bits)
  claim odd_steps_in(m, a, halvings) == odd_steps_in(m, b, halvings)
  claim share_low_bits(
    after_halvings(m, a, halvings),
    after_halvings(m, b, halvings),
    bits - halvings,
  )

  follows_its_low_bits(m, a, bits, halvings)
  follows_its_low_bits(m, b, bits, halvings)
}

proof fn follows_its_low_bits(m: Multiplier, number: Int, bits: Int, halvings: Int) {
  require number >= 0, 0 <= halvings <= bits

  spec low = number % power(2, bits)
  spec reached = after_halvings(m, low, halvings)
  claim odd_steps_in(m, number, halvings) == odd_steps_in(m, low, halvings)
  claim share_low_bits(after_halvings(m, number, halvings), reached, bits - halvings)

  (high, unit) = (number / power(2, bits), power(2, bits - halvings))
  big.exponents_add(2, bits - halvings, halvings)
  low_bits_decide(m, high * unit, low, halvings)
}

pub proof fn steps_add(m: Multiplier, start: Int, first: Int, more: Int) {
  require first >= 0, more >= 0

  spec middle = number_at(m, start, first)
  claim number_at(m, start, first + more) == number_at(m, middle, more)
  claim odd_steps_at(m, start, first + more)
    == odd_steps_at(m, start, first) + odd_steps_at(m, middle, more)

  if more > 0 { steps_add(m, start, first, more - 1) }
}

pub proof fn zeros_are_steps(m: Multiplier, high: Int, zeros: Int, step: Int) {
  require 0 <= step <= zeros

  spec start = high * power(2, zeros)
  claim number_at(m, start, step) == high * power(2, zeros - step)
  claim odd_steps_at(m, start, step) == 0

  if step > 0 { zeros_are_steps(m, high, zeros, step - 1) }
}

pub proof fn spare_bits_keep_above(
  m: Multiplier,
  start: Int,
  spare: Int,
  halvings: Int,
  floor_bits: Int,
) {
  require halvings <= spare, floor_bits >= 0, start >= power(2, spare + floor_bits)
  claim stays_above(m, start, halvings, floor_bits)

  prove every at in 0..halvings + 1 { after_halvings(m, start, at) >= power(2, floor_bits) } by {
    halvings_take_a_bit_each(m, start, at, floor_bits)
  }
}

pub proof fn is_above_sooner(m: Multiplier, start: Int, halvings: Int, floor_bits: Int, at: Int) {
  require stays_above(m, start, halvings, floor_bits), 0 <= at <= halvings
  claim stays_above(m, start, at, floor_bits)
    and after_halvings(m, start, at) >= power(2, floor_bits)
}

pub proof fn floors_join(m: Multiplier, start: Int, first: Int, more: Int, floor_bits: Int) {
  spec middle = after_halvings(m, start, first)

  require first >= 0,
    stays_above(m, start, first, floor_bits),
    stays_above(m, middle, more, floor_bits)

  claim stays_above(m, start, first + more, floor_bits)

  prove every at in 0..first + more + 1 {
    after_halvings(m, start, at) >= power(2, floor_bits)
  } by {
    if at > first { halvings_add(m, start, first, at - first) }
  }
}

// Only an odd step leads upward.
pub proof fn tops_bound_all(m: Multiplier, start: Int, halvings: Int, bound: Int, step: Int) {
  require start >= 0, halvings >= 0, are_tops_below(m, start, halvings, bound)
  require 0 <= step <= halvings + odd_steps_in(m, start, halvings)
  decreases halvings
  claim number_at(m, start, step) < max(bound, start + 1)

  if halvings > 0 {
    earlier = halvings - 1 + odd_steps_in(m, start, halvings - 1)
    tops_bound_all(m, start, halvings - 1, bound, min(step, earlier))
    halvings_are_steps(m, start, halvings - 1)
  }
}

pub proof fn floor_bounds_all(
  m: Multiplier,
  start: Int,
  room: Int,
  floor_bits: Int,
  halvings: Int,
  step: Int,
) {
  require start >= 0, 0 <= halvings <= room, floor_bits > 0, stays_above(m, start, room, floor_bits)
  require 0 <= step <= halvings + odd_steps_in(m, start, halvings)
  decreases halvings
  claim number_at(m, start, step) > 1

  is_above_sooner(m, start, room, floor_bits, halvings)
  if halvings > 0 {
    earlier = halvings - 1 + odd_steps_in(m, start, halvings - 1)
    floor_bounds_all(m, start, room, floor_bits, halvings - 1, min(step, earlier))
    halvings_are_steps(m, start, halvings - 1)
  }
}

pub proof fn affords_less(m: Multiplier, most: Int, least: Int, halvings: Int, odd_steps: Int) {
  require 0 <= halvings <= most, 0 <= least <= odd_steps, power(2, most) <= power(m, least)
  claim affords(m, halvings, odd_steps)
}

proof fn added_ones_only_raise(m: Multiplier, start: Int, step: Int) {
  require start >= 0, step >= 0

  spec odd_steps = odd_steps_at(m, start, step)
  claim 0 <= odd_steps <= step
  claim number_at(m, start, step) * power(2, step - odd_steps) >= start * power(m, odd_steps)

  if step > 0 { added_ones_only_raise(m, start, step - 1) }
}

pub proof fn afforded_is_no_drop(m: Multiplier, start: Int, step: Int) {
  spec odd_steps = odd_steps_at(m, start, step)

  require start >= 0, step >= 0, affords(m, step - odd_steps, odd_steps)

  claim number_at(m, start, step) >= start

  added_ones_only_raise(m, start, step)
}

// Only a halving leads downward.
pub proof fn landings_bound_all(m: Multiplier, start: Int, halvings: Int, bound: Int, step: Int) {
  require start >= 0, halvings >= 0, 0 <= step <= halvings + odd_steps_in(m, start, halvings)
  require every at in 0..halvings + 1 { after_halvings(m, start, at) >= bound }
  decreases halvings
  claim number_at(m, start, step) >= bound

  if halvings > 0 {
    earlier = halvings - 1 + odd_steps_in(m, start, halvings - 1)
    landings_bound_all(m, start, halvings - 1, bound, min(step, earlier))
    halvings_are_steps(m, start, halvings - 1)
    halvings_are_steps(m, start, halvings)
  }
}
