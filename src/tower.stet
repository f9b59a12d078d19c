// Sizes up a tower of powers, such as 10^10^10, before any of it is worked out.
part proofs/tower

import big { Nat, bit_size, power }
import ./product

// No machine has the memory for this many bits.
const impossible_bits = 1 << 48

// What a tower comes down to. Its base is the lowest operand.
pub type Power { base: Nat, exponent: Size }

// The value of the tower that stands on the operand at this place.
spec fn value_from(operands: [Nat], at: Int) -> Int {
  decreases operands.size - at
  claim result >= 0

  if 0 <= at < operands.size {
    power(operands[at].value(), value_from(operands, at + 1))
  } else {
    1
  }
}

// The operands are listed lowest first. Returns none if the tower or a part of it is too large.
pub fn Power.of(take operands: List<Nat>) -> Power? {
  require not operands.is_empty()
  spec tower = old operands
  claim if result is some(found) {
    power(found.base.value(), found.exponent) == value_from(tower, 0)
      and every at in 0..tower.size { bit_size(value_from(tower, at)) < 1 << 48 }
  }

  claim result is not none or any at in 0..tower.size { bit_size(value_from(tower, at)) > 1 << 47 }

  var exponent: Size = 1
  for at in reverse 1..operands.size {
    invariant exponent == min(value_from(tower, at), impossible_bits)
    invariant every above in at..tower.size { bit_size(value_from(tower, above)) < impossible_bits }

    proof size_is_known(operands[at].value(), value_from(tower, at + 1))
    if is_too_large(operands[at], exponent) { return none }
    exponent = capped_power(operands[at], exponent)
  }

  proof size_is_known(operands[0].value(), value_from(tower, 1))
  if is_too_large(operands[0], exponent) { return none }
  Power { base: operands.swap_remove(0), exponent }
}

// The product is at least the power's length in bits, and less than twice that.
fn is_too_large(base: Nat, exponent: Size) -> Bool {
  base.bit_length() > 1 and i128(exponent) * base.bit_length() >= impossible_bits
}

// An exponent that reaches the cap is too large for any base but 0 or 1, where it's as good as any.
fn capped_power(base: Nat, exponent: Size) -> Size {
  claim result == min(power(base.value(), exponent), impossible_bits)

  if exponent == 0 { return 1 }

  small = Int.of(base.to_u64() else return impossible_bits) else return impossible_bits
  proof powers_agree(small, exponent)
  min(small.checked_pow(exponent) else impossible_bits, impossible_bits)
}

pub fn Power.value(take self) -> Nat {
  if @exponent == 0 { return Nat.from_u64(1) }
  if @exponent == 1 or @base.bit_length() <= 1 { return @base }
  if @base.to_u64() == 2 { Nat.from_u64(1).shl(@exponent) } else { product.power(@base, @exponent) }
}
