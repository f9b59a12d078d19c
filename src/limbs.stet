// Arithmetic that takes one pass over a number's words, which are listed lowest first.
import big { Nat }
import u128 { U128 }

pub fn trim(edit words: List<u64>) {
  while words.last() == 0 { words.pop() }
}

pub fn to_nat(take words: List<u64>) -> Nat {
  trim(edit words)
  Nat { limbs: words }
}

// Sets the number to `number * factor + addend`, and returns the word that's carried out.
pub inline fn multiply_add(edit words: [u64], factor: u64, addend: u64) -> u64 {
  var carry = addend
  for edit word in words { (word, carry) = word_multiply_add(word, factor, carry) }
  carry
}

// Adds `words * factor` to the total, and returns the word that's carried out.
pub inline fn add_multiple(edit total: [u64], words: [u64], factor: u64) -> u64 {
  require total.size == words.size

  var carry: u64 = 0
  for at, word in words {
    (low, high) = word_multiply_add(word, factor, total[at])
    sum = U128 { low, high }.wrapping_add(U128 { low: carry })
    (total[at], carry) = (sum.low, sum.high)
  }

  carry
}

// Returns the low and high words of `word * factor + carry`, which always fits two.
pub inline fn word_multiply_add(word: u64, factor: u64, carry: u64) -> (u64, u64) {
  claim result.0 + result.1 * 0x1_0000_0000_0000_0000 == word * factor + carry

  sum = u128.mul_wide(word, factor).wrapping_add(U128 { low: carry })
  (sum.low, sum.high)
}

// The total has to have room for the sum.
pub simd fn add(edit total: [u64], words: [u64]) {
  require words.size <= total.size

  var carry: u64 = 0
  for at, word in words {
    sum = U128 { low: total[at] }.wrapping_add(U128 { low: word }).wrapping_add(U128 { low: carry })
    (total[at], carry) = (sum.low, sum.high)
  }

  var above = words.size
  while carry != 0 {
    total[above] +%= 1
    (carry, above) = (u64(total[above] == 0), above + 1)
  }
}
