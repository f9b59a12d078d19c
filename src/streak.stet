// Runs of equal low bits, whose steps are all alike and so need no lookups.
import big { Nat }
import ./limbs
import ./product
import ./rule { Multiplier, Span }

// Zeros are just halved away. Under 3n+1, ones take n * 2^count - 1 straight up to n * 3^count - 1.
pub data Streak { is_ones: Bool, count: Size }

// Returns the streak that a number's low words make. It may be empty.
pub fn find(number: Nat, multiplier: Multiplier) -> Streak {
  is_ones = multiplier == 3 and number.is_odd()
  pattern = if is_ones { u64.max_value() } else { 0 }
  words = number.limbs
  at = words.find_where(word => word != pattern)
    else return Streak { is_ones, count: 64 * words.size }
  Streak { is_ones, count: 64 * at + (words[at] ^ pattern).trailing_zeros() }
}

pub fn Streak.span(self) -> Span {
  Span { halvings: @count, odd_steps: if @is_ones { @count } else { 0 } }
}

// Returns where the streak's steps take a number that ends in it.
pub fn Streak.landing(self, number: Nat) -> Nat {
  high = number.shr(@count)
  if not @is_ones { return high }

  power = product.power(Nat.from_u64(3), @count)
  var words = product.multiply(high.add(Nat.from_u64(1)).limbs, power.limbs)
  limbs.subtract(edit words, [1])
  limbs.to_nat(words)
}
