// Builds starts whose flights are hard to jump through.
import big { Integer, Nat }
import ./plain
import ./rule { Multiplier }

// This is 2^(443/7), rounded up. Seven odd steps and 443 halvings gain under one part in 2^66.
pub const barely_rising: Multiplier = 11_243_416_450_733_715_989

// Returns a long start whose halvings follow an odd step just where these say so.
pub fn with_parities(multiplier: Multiplier, parities: [Bool]) -> Nat {
  one = Nat.from_u64(1)
  var low = Nat.zero(), reached = Nat.zero(), factor = one
  for done, is_odd in parities {
    if reached.is_odd() != is_odd {
      (low, reached) = (low.add(one.shl(done)), reached.add(factor))
    }

    if is_odd { factor = factor.mul(Nat.from_u64(multiplier)) }
    reached = plain.after_halvings(reached, multiplier, 1).0
  }

  low.add(one.shl(parities.size + 200))
}

// Returns a start whose flight climbs this many bits, comes back, and keeps as little above its
// start as it can. After `halvings` in all, it falls.
pub fn skimming(multiplier: Multiplier, bits_up: Size, halvings: Size) -> Nat {
  var parities = List<Bool>(), factor = Nat.from_u64(1), is_rising = true
  for done in 0..halvings {
    spare_bits = factor.bit_length() - 1 - done
    if spare_bits >= bits_up { is_rising = false }
    parities.push(is_rising or spare_bits == 0)
    if parities[done] { factor = factor.mul(Nat.from_u64(multiplier)) }
  }

  with_parities(multiplier, parities + List.filled(bits_up + 128, false))
}

// Returns a start whose flight under 2^bits + gap has one odd step and `bits` halvings, `turns`
// times over. Its low bits are those of -1 / gap, which such a turn leaves as it is.
pub fn one_odd_step_a_turn(bits: Size, gap: Int, turns: Size) -> Nat {
  for high in 1..=gap.abs() {
    above = Integer.from_int(high).shl(bits * turns + 100).sub_int(gap.sign())
    division = above.magnitude.long_div_rem(Nat.from_u64(u64(gap.abs()))) else panic("it's odd")
    if division.remainder.is_zero() { return division.quotient }
  }

  panic("an odd gap has no factor in common with a power of 2")
}
