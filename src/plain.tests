// The plain versions that the fast code is compared with. They call none of it.
import big { Nat }

pub fn next(number: Nat, multiplier: u64) -> Nat {
  if number.has_bit(0) {
    Nat.from_u64(multiplier).mul(number).add(Nat.from_u64(1))
  } else {
    number.shr(1)
  }
}

// Returns the number just after this many halvings, and how many odd steps there were on the way.
pub fn after_halvings(start: Nat, multiplier: u64, halvings: Size) -> (Nat, Int) {
  var number = start, even_steps = 0, odd_steps = 0
  while even_steps < halvings {
    if number.has_bit(0) { odd_steps += 1 } else { even_steps += 1 }
    number = next(number, multiplier)
  }

  (number, odd_steps)
}
