// The arithmetic of single steps, done in a number's own words. For a short number, making a new
// one would cost more than the step.
import big { Nat, limbs_value, power }
import ./limbs
import ./rule { Multiplier }

pub type Shift = Int where 1 <= it <= 63

pub inline fn multiply_and_add_one(edit number: Nat, multiplier: Multiplier) {
  claim number.value() == multiplier * (old number).value() + 1

  var words = replace(edit number, Nat.zero()).limbs
  carry = limbs.multiply_add(edit words, multiplier, 1)
  if carry != 0 { words.push(carry) }
  number = Nat { limbs: words }
}

pub inline fn shift_down(edit number: Nat, shift: Shift) {
  claim number.value() == (old number).value() / power(2, shift)

  var words = replace(edit number, Nat.zero()).limbs, above: u64 = 0
  for at in reverse 0..words.size {
    (words[at], above) = ((words[at] >> shift) | (above <<% (64 - shift)), words[at])
  }

  if words.last() == 0 { words.pop() }
  number = Nat { limbs: words }
}
