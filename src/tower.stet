// Sizes up a tower of powers, such as 10^10^10, before any of it is worked out.
import big { Nat }
import ./product

// No machine has the memory for this many bits.
const impossible_bits = 1 << 48

// What a tower comes down to. Its base is the lowest operand.
pub type Power { base: Nat, exponent: Size }

// The operands are listed lowest first. Returns none if the tower or a part of it is too large.
pub fn Power.of(take operands: List<Nat>) -> Power? {
  require not operands.is_empty()

  var exponent: Size = 1
  for at in reverse 1..operands.size {
    if is_too_large(operands[at], exponent) { return none }
    exponent = capped_power(operands[at], exponent)
  }

  if is_too_large(operands[0], exponent) { return none }
  Power { base: operands.swap_remove(0), exponent }
}

// The product is at least the power's length in bits, and less than twice that.
fn is_too_large(base: Nat, exponent: Size) -> Bool {
  base.bit_length() > 1 and i128(exponent) * base.bit_length() >= impossible_bits
}

// An exponent that reaches the cap is too large for any base but 0 or 1, where it's as good as any.
fn capped_power(base: Nat, exponent: Size) -> Size {
  if exponent == 0 { return 1 }

  exact = base.to_u64()?.checked_pow(exponent) else return impossible_bits
  Int(min(exact, impossible_bits))
}

pub fn Power.value(take self) -> Nat {
  if @exponent == 0 { return Nat.from_u64(1) }
  if @exponent == 1 or @base.bit_length() <= 1 { return @base }
  if @base.to_u64() == 2 { Nat.from_u64(1).shl(@exponent) } else { product.power(@base, @exponent) }
}
