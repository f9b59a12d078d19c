// Arithmetic that takes one pass over a number's words, which are listed lowest first.
import big { Nat }
import u128 { U128 }

pub fn trim(edit words: List<u64>) {
  while words.last() == 0 { words.pop() }
}

pub fn to_nat(take words: List<u64>) -> Nat {
  trim(edit words)
  Nat { limbs: words }
}

// Sets the number to `number * factor + addend`, and returns the word that's carried out.
pub inline fn multiply_add(edit words: [u64], factor: u64, addend: u64) -> u64 {
  var carry = addend
  for edit word in words { (word, carry) = word_multiply_add(word, factor, carry) }
  carry
}

// Adds `words * factor` to the total, and returns the word that's carried out.
pub inline fn add_multiple(edit total: [u64], words: [u64], factor: u64) -> u64 {
  require total.size == words.size

  var carry: u64 = 0
  for at, word in words {
    (low, high) = word_multiply_add(word, factor, total[at])
    sum = U128 { low, high }.wrapping_add(U128 { low: carry })
    (total[at], carry) = (sum.low, sum.high)
  }

  carry
}

// Returns the low and high words of `word * factor + carry`, which always fits two.
pub inline fn word_multiply_add(word: u64, factor: u64, carry: u64) -> (u64, u64) {
  claim result.0 + result.1 * 0x1_0000_0000_0000_0000 == word * factor + carry

  sum = u128.mul_wide(word, factor).wrapping_add(U128 { low: carry })
  (sum.low, sum.high)
}

// The total has to have room for the sum.
pub simd fn add(edit total: [u64], words: [u64]) {
  require words.size <= total.size

  var carry: u64 = 0
  for at, word in words {
    sum = U128 { low: total[at] }.wrapping_add(U128 { low: word }).wrapping_add(U128 { low: carry })
    (total[at], carry) = (sum.low, sum.high)
  }

  var above = words.size
  while carry != 0 {
    total[above] +%= 1
    (carry, above) = (u64(total[above] == 0), above + 1)
  }
}

// The total mustn't be the smaller.
pub simd fn subtract(edit total: [u64], words: [u64]) {
  require words.size <= total.size

  var borrow: u64 = 0
  for at, word in words {
    gap = U128 { low: total[at] }
      .wrapping_sub(U128 { low: word })
      .wrapping_sub(U128 { low: borrow })
    (total[at], borrow) = (gap.low, gap.high & 1)
  }

  var above = words.size
  while borrow != 0 {
    borrow = u64(total[above] == 0)
    total[above] -%= 1
    above += 1
  }
}

// Returns `high * 2^shift + low`, with no zeros at its top.
pub simd fn shift_and_add(high: [u64], shift: Size, low: [u64]) -> List<u64> {
  var total = List<u64>.filled(max(shift / 64 + high.size, low.size) + 1, 0)
  if not high.is_empty() {
    edit moved = total[shift / 64..][..high.size + 1]
    bits = shift % 64
    moved[0] = high[0] <<% bits
    for at in 1..high.size {
      moved[at] = (high[at] <<% bits) | top_bits(high[at - 1], bits)
    }

    moved[high.size] = top_bits(high[high.size - 1], bits)
  }

  add(edit total, low)
  trim(edit total)
  total
}

// The shift is made in two parts, since it's by 64 if `count` is 0.
pub inline fn top_bits(word: u64, count: Int) -> u64 { word >> 1 >> (63 - count) }

// Divides by 2^shift, and leaves no zeros at the top.
pub simd fn shift_down(edit words: List<u64>, shift: Size) {
  skipped = min(shift / 64, words.size)
  size = words.size - skipped
  bits = shift % 64
  var at = 0
  while at + 8 < size {
    var row = [u64(0); 8]
    for k in 0..8 {
      row[k] = straddle(words[skipped + at + k], words[skipped + at + k + 1], bits)
    }

    for k in 0..8 { words[at + k] = row[k] }
    at += 8
  }

  for k in at..size {
    words[k] = straddle(words[skipped + k], words.get(skipped + k + 1) else 0, bits)
  }

  words.truncate(size)
  trim(edit words)
}

// Returns the word that starts at this bit of `low`, and goes on into `high`.
pub inline fn straddle(low: u64, high: u64, bit: Int) -> u64 {
  (low >> bit) | (high <<% 1 <<% (63 - bit))
}

// Returns the 64 bits from this one up. Those outside the number are 0.
pub inline fn word_at(words: [u64], bit: Int) -> u64 {
  straddle(words.get(bit >> 6) else 0, words.get((bit >> 6) + 1) else 0, bit & 63)
}

pub fn is_below(a: [u64], b: [u64]) -> Bool {
  for at in reverse 0..max(a.size, b.size) {
    (first, second) = (a.get(at) else 0, b.get(at) else 0)
    if first != second { return first < second }
  }

  false
}
