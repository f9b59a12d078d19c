// Why a ledger stays sound, and keeps its audit's residue.
part of audit

spec fn moved_residue(number: Int, low: Int, inverse: Int, factor: Int, addend: Int) -> Int {
  opaque
  ((number + prime - low) * inverse % prime * factor + addend) % prime
}

proof fn ledger_moves(ledger: Ledger, expected: Residue, low: Int, halvings: Int) {
  require ledger.is_sound(), ledger.has_residue(expected)
  require halvings >= 0, 0 <= low < power(2, halvings)

  spec factor = power(ledger.multiplier, odd_steps_in(ledger.multiplier, low, halvings))
  spec addend = after_halvings(ledger.multiplier, low, halvings)
  spec inverse = power(half, halvings)
  spec next = moved_residue(expected, low % prime, inverse % prime, factor % prime, addend % prime)
  claim ledger.after(low, halvings).is_sound()
  claim ledger.after(low, halvings).has_residue(next)

  stays_sound(ledger, low, halvings)
  big.exponents_add(2, ledger.halvings, halvings)
  half_undoes_two(halvings)
  residues_stand_in(expected, low, inverse, factor, addend)
  (scale, unit) = (power(2, ledger.halvings), power(2, halvings))
  errors_stay_multiples(
    ledger.scaled - low * scale,
    expected - low,
    next - addend,
    scale,
    unit,
    inverse,
    factor,
  )
}

proof fn half_undoes_two(count: Int) {
  require count >= 0
  claim (power(half, count) * power(2, count) - 1) % prime == 0

  if count > 0 { half_undoes_two(count - 1) }
}

proof fn residues_stand_in(number: Residue, low: Int, inverse: Int, factor: Int, addend: Int) {
  require low >= 0, inverse >= 0, factor >= 0, addend >= 0

  spec next = moved_residue(number, low % prime, inverse % prime, factor % prime, addend % prime)
  claim (next - addend - (number - low) * inverse * factor) % prime == 0
}

proof fn errors_stay_multiples(
  scaled: Int,
  before: Int,
  after: Int,
  scale: Int,
  unit: Int,
  inverse: Int,
  factor: Int,
) {
  spec old_error = before * scale - scaled
  spec halving_error = inverse * unit - 1
  spec step_error = after - before * inverse * factor

  require old_error % prime == 0, halving_error % prime == 0, step_error % prime == 0

  claim (after * scale * unit - scaled * factor) % prime == 0
}

proof fn stays_sound(ledger: Ledger, low: Int, halvings: Int) {
  require ledger.is_sound(), halvings >= 0, 0 <= low < power(2, halvings)
  claim ledger.after(low, halvings).is_sound()

  (m, next) = (ledger.multiplier, ledger.after(low, halvings))
  (scale, unit) = (power(2, ledger.halvings), power(2, halvings))
  factor = power(m, odd_steps_in(m, low, halvings))
  addend = after_halvings(m, low, halvings)
  big.exponents_add(2, ledger.halvings, halvings)
  if next.is_on_course {
    high = ledger.true_number() / unit
    model.low_bits_decide(m, high, low, halvings)
    model.halvings_add(m, ledger.start, ledger.halvings, halvings)
    multiply_both_sides(ledger.scaled - low * scale, high * unit * scale, factor)
  } else if not next.is_fraction() {
    both = power(2, next.halvings)
    powers_are_odd(m, odd_steps_in(m, low, halvings))
    cleared = ledger.scaled - low * scale
    odd_factor_cancels(factor, cleared, next.scaled / both - addend, next.halvings)
    high = cleared / both
    big.congruent_by_multiple(ledger.scaled, 0, high * unit + low, scale)
    prove ledger.true_number() == high * unit + low
  }
}

proof fn powers_are_odd(m: Multiplier, count: Int) {
  claim power(m, count) % 2 == 1

  if count > 0 { powers_are_odd(m, count - 1) }
}

// This is why no later hop can clear a fraction.
proof fn odd_factor_cancels(factor: Int, number: Int, quotient: Int, twos: Int) {
  require factor % 2 == 1, twos >= 0, number * factor == quotient * power(2, twos)
  decreases twos
  claim number % power(2, twos) == 0

  if twos > 0 { odd_factor_cancels(factor, number / 2, quotient, twos - 1) }
}

proof fn hop_in_ledger(hop: Hop, m: Multiplier, lowest: Size) {
  require hop.is_right_for(m, lowest)

  spec low = lowest & ((1 << hop.halvings) - 1)
  claim low == lowest % power(2, hop.halvings) and low < prime
  claim hop.odd_steps == odd_steps_in(m, low, hop.halvings)
  claim hop.addend == after_halvings(m, low, hop.halvings)

  lookup.shift_and_mask(lowest, hop.halvings)
  lookup.hop_carries_over(hop, m, lowest, low)
}

proof fn streak_in_ledger(run: Streak, m: Multiplier) {
  require m == 3 or not run.is_ones

  spec ones = run.span().odd_steps
  claim odd_steps_in(m, power(2, ones) - 1, run.count) == ones
  claim after_halvings(m, power(2, ones) - 1, run.count) == power(3, ones) - 1
  claim power(m, ones) == power(3, ones)

  if run.is_ones { ones_climb(1, run.count) } else { zeros_stay(m, run.count) }
}

proof fn zeros_stay(m: Multiplier, count: Int) {
  claim after_halvings(m, 0, count) == 0 and odd_steps_in(m, 0, count) == 0
}

proof fn ones_climb(high: Int, count: Int) {
  require high > 0, count >= 0
  decreases count
  claim after_halvings(3, high * power(2, count) - 1, count) == high * power(3, count) - 1
  claim odd_steps_in(3, high * power(2, count) - 1, count) == count

  if count > 0 { ones_climb(2 * high, count - 1) }
}

proof fn walks_agree(first: Ledger, second: Ledger, expected: Residue) {
  require first.halvings == second.halvings, first.is_sound(), second.is_sound()
  require first.has_residue(expected), second.has_residue(expected)
  claim (second.scaled - first.scaled) % prime == 0
  claim if first.scaled == second.scaled { first.is_on_course == second.is_on_course }

  unfold first.is_fraction()
}
