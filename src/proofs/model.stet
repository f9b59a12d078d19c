// Facts about every flight. In all of the lemmas, `m` is the multiplier.
part of model

pub proof fn odd_factor_keeps_parity(factor: Int, number: Int) {
  require factor % 2 == 1
  claim (factor * number % 2 == 0) == (number % 2 == 0)

  prove factor * number == 2 * (factor / 2 * number) + number
}

pub proof fn halvings_are_steps(m: Multiplier, start: Int, halvings: Int) {
  require start >= 0, halvings >= 0

  spec odd_steps = odd_steps_in(m, start, halvings)
  claim number_at(m, start, halvings + odd_steps) == after_halvings(m, start, halvings)
  claim odd_steps_at(m, start, halvings + odd_steps) == odd_steps

  if halvings > 0 {
    halvings_are_steps(m, start, halvings - 1)
    odd_factor_keeps_parity(m, after_halvings(m, start, halvings - 1))
  }
}

pub proof fn halvings_add(m: Multiplier, start: Int, first: Int, more: Int) {
  require first >= 0, more >= 0

  spec middle = after_halvings(m, start, first)
  claim after_halvings(m, start, first + more) == after_halvings(m, middle, more)
  claim odd_steps_in(m, start, first + more)
    == odd_steps_in(m, start, first) + odd_steps_in(m, middle, more)

  if more > 0 { halvings_add(m, start, first, more - 1) }
}

// The bits above those that are halved away don't change the steps, and are only multiplied.
pub proof fn low_bits_decide(m: Multiplier, high: Int, low: Int, halvings: Int) {
  require high >= 0, low >= 0, halvings >= 0
  decreases halvings

  spec whole = high * power(2, halvings) + low
  spec odd_steps = odd_steps_in(m, low, halvings)
  claim odd_steps_in(m, whole, halvings) == odd_steps
  claim after_halvings(m, whole, halvings)
    == high * power(m, odd_steps) + after_halvings(m, low, halvings)

  if halvings > 0 {
    low_bits_decide(m, 2 * high, low, halvings - 1)
    prove 2 * high * power(2, halvings - 1) + low == whole
    gap = high * power(m, odd_steps_in(m, low, halvings - 1))
    before = after_halvings(m, low, halvings - 1)
    prove gap >= 0 and after_halvings(m, whole, halvings - 1) == 2 * gap + before
    prove m * after_halvings(m, whole, halvings - 1) == 2 * (m * gap) + m * before
  }
}

pub proof fn odd_steps_grow(m: Multiplier, start: Int, early: Int, late: Int) {
  require 0 <= early <= late
  claim 0 <= odd_steps_in(m, start, late) - odd_steps_in(m, start, early) <= late - early

  if late > early { odd_steps_grow(m, start, early, late - 1) }
}

pub proof fn halvings_take_a_bit_each(m: Multiplier, start: Int, halvings: Int, bits_left: Int) {
  require halvings >= 0, bits_left >= 0, start >= power(2, halvings + bits_left)
  decreases halvings
  claim after_halvings(m, start, halvings) >= power(2, bits_left)

  if halvings > 0 {
    halvings_take_a_bit_each(m, start, halvings - 1, bits_left + 1)
    mul_monotonic(1, m, after_halvings(m, start, halvings - 1))
  }
}

pub proof fn fewer_low_bits(number: Int, many: Int, few: Int) {
  require number >= 0, 0 <= few <= many
  claim number % power(2, many) % power(2, few) == number % power(2, few)

  big.exponents_add(2, many - few, few)
  (high, low) = (number / power(2, many), number % power(2, many))
  unit = power(2, few)
  division_is_unique(number, unit, high * power(2, many - few) + low / unit, low % unit)
}

// Two numbers take the same steps while they share low bits, and each halving costs one of those.
pub proof fn shared_bits_wear_off(m: Multiplier, a: Int, b: Int, bits: Int, halvings: Int) {
  require a >= 0, b >= 0, 0 <= halvings <= bits, share_low_bits(a, b, bits)
  claim odd_steps_in(m, a, halvings) == odd_steps_in(m, b, halvings)
  claim share_low_bits(
    after_halvings(m, a, halvings),
    after_halvings(m, b, halvings),
    bits - halvings,
  )

  follows_its_low_bits(m, a, bits, halvings)
  follows_its_low_bits(m, b, bits, halvings)
}

proof fn follows_its_low_bits(m: Multiplier, number: Int, bits: Int, halvings: Int) {
  require number >= 0, 0 <= halvings <= bits

  spec low = number % power(2, bits)
  spec reached = after_halvings(m, low, halvings)
  claim odd_steps_in(m, number, halvings) == odd_steps_in(m, low, halvings)
  claim share_low_bits(after_halvings(m, number, halvings), reached, bits - halvings)

  (high, unit) = (number / power(2, bits), power(2, bits - halvings))
  big.exponents_add(2, bits - halvings, halvings)
  prove number == high * unit * power(2, halvings) + low
  low_bits_decide(m, high * unit, low, halvings)
  quotient = high * power(m, odd_steps_in(m, low, halvings)) + reached / unit
  division_is_unique(after_halvings(m, number, halvings), unit, quotient, reached % unit)
}

pub proof fn steps_add(m: Multiplier, start: Int, first: Int, more: Int) {
  require first >= 0, more >= 0

  spec middle = number_at(m, start, first)
  claim number_at(m, start, first + more) == number_at(m, middle, more)
  claim odd_steps_at(m, start, first + more)
    == odd_steps_at(m, start, first) + odd_steps_at(m, middle, more)

  if more > 0 { steps_add(m, start, first, more - 1) }
}
