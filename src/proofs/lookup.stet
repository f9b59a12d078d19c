// Why a hop has the effect of its single steps.
part of lookup

pub proof fn shift_and_mask(number: Int, bits: BitCount) {
  require 0 <= number <= Int.max_value()
  claim number >> bits == number / power(2, bits)
  claim number & ((1 << bits) - 1) == number % power(2, bits)

  big.power_of_two_is_shift(bits)
}

// A hop that's right for one number is right for every other that has the same low bits.
pub proof fn hop_carries_over(hop: Hop, m: Multiplier, known: Int, other: Int) {
  spec unit = power(2, hop.halvings)

  require known >= 0, other >= 0, hop.is_right_for(m, known), known % unit == other % unit

  claim hop.is_right_for(m, other)

  model.low_bits_decide(m, known / unit, known % unit, hop.halvings)
  model.low_bits_decide(m, other / unit, known % unit, hop.halvings)
}

proof fn masked_hop_carries_over(hop: Hop, m: Multiplier, lowest: Size) {
  spec low = lowest & ((1 << hop.halvings) - 1)

  require hop.addend == after_halvings(m, low, hop.halvings)
  require hop.odd_steps == odd_steps_in(m, low, hop.halvings), hop.factor == power(m, hop.odd_steps)

  claim hop.is_right_for(m, lowest)

  shift_and_mask(lowest, hop.halvings)
  hop_carries_over(hop, m, low, lowest)
}

// The entry for the number that's been reached adds its own steps to those so far.
proof fn entry_joins(tables: Tables, low: Int, halvings: Int, reached: Int) {
  spec m = tables.multiplier

  require low >= 0, halvings >= 0, m <= u32.max_value()
  require reached <= Int.max_value(), reached == after_halvings(m, low, halvings)

  spec index = reached & ((1 << tables.bits) - 1)
  spec entry = tables.entries[index]
  spec odd_steps = odd_steps_in(m, low, halvings)
  claim after_halvings(m, low, halvings + tables.bits)
    == (reached >> tables.bits) * entry.factor + entry.addend
  claim odd_steps_in(m, low, halvings + tables.bits) == odd_steps + tables.odd_steps[index]
  claim power(m, odd_steps + tables.odd_steps[index]) == power(m, odd_steps) * entry.factor

  shift_and_mask(reached, tables.bits)
  prove is_entry_for(entry, tables.odd_steps[index], m, index, tables.bits)
  model.low_bits_decide(m, reached >> tables.bits, index, tables.bits)
  model.halvings_add(m, low, halvings, tables.bits)
  big.exponents_add(m, odd_steps, tables.odd_steps[index])
}

// What one more halving does to a hop, in terms of the number's next bit.
proof fn hop_grows(hop: Hop, m: Multiplier, low: Size) {
  require hop.is_right_for(m, low)

  spec reached = hop.factor * ((low >> hop.halvings) & 1) + hop.addend
  spec high = low / power(2, hop.halvings + 1)
  claim odd_steps_in(m, low, hop.halvings + 1) == hop.odd_steps + reached % 2
  claim after_halvings(m, low, hop.halvings + 1)
    == if reached % 2 == 0 {
      high * hop.factor + reached / 2
    } else {
      high * (hop.factor * m) + m * (reached / 2) + m / 2 + 1
    }

  shift_and_mask(low, hop.halvings)
  big.division_by_product(low, power(2, hop.halvings), 2)
  prove low / power(2, hop.halvings) == 2 * high + ((low >> hop.halvings) & 1)
  now = after_halvings(m, low, hop.halvings)
  prove now == 2 * (high * hop.factor) + reached
}
