// The arithmetic of single steps, done in a number's own words. For a short number, making a new
// one would cost more than the step.
part proofs/in_place

import big { Nat, limbs_value, power }
import ./limbs
import ./model
import ./rule { Multiplier }

pub type Shift = Int where 1 <= it <= 63

pub inline fn multiply_and_add_one(edit number: Nat, multiplier: Multiplier) {
  claim number.value() == multiplier * (old number).value() + 1

  var words = replace(edit number, Nat.zero()).limbs
  carry = limbs.multiply_add(edit words, multiplier, 1)
  proof big.value_after_push(words, carry)
  if carry != 0 { words.push(carry) }
  number = Nat { limbs: words }
}

// Counts the zeros at the number's low end, up to `most` or the longest shift.
pub inline fn low_zeros(number: Nat, most: Size) -> Size {
  claim result <= most and number.value() % power(2, result) == 0

  count = min(min(number.limbs[0].trailing_zeros(), 63), most)
  proof zeros_divide(number.limbs[0], limbs_value(number.limbs[1..]), count)
  count
}

pub inline fn shift_down(edit number: Nat, shift: Shift) {
  claim number.value() == (old number).value() / power(2, shift)

  spec first = number.limbs
  var words = replace(edit number, Nat.zero()).limbs, above: u64 = 0
  for at in reverse 0..words.size {
    // The words that are done, with the bits that they've lost, make up what was there.
    invariant limbs_value(words[at..]) * power(2, shift) + above % (1 << shift)
      == limbs_value(first[at..])

    proof word_shifts(words[at], above, shift)
    (words[at], above) = ((words[at] >> shift) | (above <<% (64 - shift)), words[at])
  }

  proof big.power_of_two_is_shift(shift)
  proof if words.size > 0 { big.prefix_value_step(words, words.size - 1) }

  if words.last() == 0 { words.pop() }
  number = Nat { limbs: words }
}
