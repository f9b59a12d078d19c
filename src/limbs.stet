// Arithmetic that takes one pass over a number's words, which are listed lowest first.
import big { Nat, limbs_value, place_value }
import u128 { U128 }

// Eight words, which compile to a vector.
pub type Row = [u64; 8]

// Words outside the number are 0.
pub inline fn row_at(words: [u64], at: Int) -> Row {
  var row = [u64(0); 8]
  if 0 <= at <= words.size - 8 {
    for k in 0..8 { row[k] = words[at + k] }
  } else if -8 < at < words.size {
    row = edge_row(words, at)
  }

  row
}

inline fn edge_row(words: [u64], at: Int) -> Row {
  var row = [u64(0); 8]
  for k in 0..8 { row[k] = words.get(at + k) else 0 }
  row
}

// Returns the row that starts one word lower.
pub inline fn shifted_in(before: Row, own: Row) -> Row {
  [before[7], own[0], own[1], own[2], own[3], own[4], own[5], own[6]]
}

pub fn trim(edit words: List<u64>) {
  while words.last() == 0 { words.pop() }
}

pub fn to_nat(take words: List<u64>) -> Nat {
  trim(edit words)
  Nat { limbs: words }
}

// Sets the number to `number * factor + addend`, and returns the word that's carried out.
pub inline fn multiply_add(edit words: [u64], factor: u64, addend: u64) -> u64 {
  spec first = old words
  claim limbs_value(words) + place_value(2 * words.size) * result
    == limbs_value(first) * factor + addend

  var carry = addend
  for at in 0..words.size {
    invariant words[at..] == first[at..]
    invariant limbs_value(words[..at]) + place_value(2 * at) * carry
      == limbs_value(first[..at]) * factor + addend

    spec before = words
    (words[at], carry) = word_multiply_add(words[at], factor, carry)
    prove words[..at] == before[..at]
    proof big.prefix_value_step(words, at)
    proof big.prefix_value_step(first, at)
    proof big.limb_place_value(at)
  }

  carry
}

// Adds `words * factor` to the total, and returns the word that's carried out.
pub inline fn add_multiple(edit total: [u64], words: [u64], factor: u64) -> u64 {
  require total.size == words.size

  var carry: u64 = 0
  for at, word in words {
    (low, high) = word_multiply_add(word, factor, total[at])
    sum = U128 { low, high }.wrapping_add(U128 { low: carry })
    (total[at], carry) = (sum.low, sum.high)
  }

  carry
}

// Returns the low and high words of `word * factor + carry`, which always fits two.
pub inline fn word_multiply_add(word: u64, factor: u64, carry: u64) -> (u64, u64) {
  claim result.0 + result.1 * 0x1_0000_0000_0000_0000 == word * factor + carry

  sum = u128.mul_wide(word, factor).wrapping_add(U128 { low: carry })
  (sum.low, sum.high)
}

// The total has to have room for the sum.
pub simd fn add(edit total: [u64], words: [u64]) {
  require words.size <= total.size

  var carries = [u64(0); 8]
  whole_rows = words.size / 8 * 8
  for at in 0..whole_rows by 8 {
    sums = add_rows(row_at(total, at), row_at(words, at), edit carries)
    for k in 0..8 { total[at + k] = sums[k] }
  }

  var carry = carries[7], above = whole_rows
  while above < words.size or carry != 0 {
    (total[above], carry) = add_words(total[above], words.get(above) else 0, carry)
    above += 1
  }
}

inline fn add_words(a: u64, b: u64, carry: u64) -> (u64, u64) {
  sum = U128 { low: a }.wrapping_add(U128 { low: b }).wrapping_add(U128 { low: carry })
  (sum.low, sum.high)
}

// The last of `carries` is the one that comes into the row, and then the one that leaves it.
inline fn add_rows(a: Row, b: Row, edit carries: Row) -> Row {
  var sums = [u64(0); 8], outgoing = [u64(0); 8], full: u32 = 0
  for k in 0..8 { sums[k] = a[k] +% b[k] }
  for k in 0..8 {
    outgoing[k] = if sums[k] < a[k] { 1 } else { 0 }
  }

  for k in 0..8 {
    full |= if sums[k] == u64.max_value() { u32(1) << k } else { 0 }
  }

  // Only a word of all ones passes a carry on.
  if full != 0 {
    for _ in 0..8 {
      passed = shifted_in(carries, outgoing)
      for k in 0..8 {
        outgoing[k] |= if sums[k] == u64.max_value() { passed[k] } else { 0 }
      }
    }
  }

  incoming = shifted_in(carries, outgoing)
  for k in 0..8 { sums[k] +%= incoming[k] }
  carries = outgoing
  sums
}

// The total mustn't be the smaller.
pub simd fn subtract(edit total: [u64], words: [u64]) {
  require words.size <= total.size

  var borrow: u64 = 0
  for at, word in words {
    gap = U128 { low: total[at] }
      .wrapping_sub(U128 { low: word })
      .wrapping_sub(U128 { low: borrow })
    (total[at], borrow) = (gap.low, gap.high & 1)
  }

  var above = words.size
  while borrow != 0 {
    borrow = u64(total[above] == 0)
    total[above] -%= 1
    above += 1
  }
}

// Returns `high * 2^shift + low`, with no zeros at its top.
pub simd fn shift_and_add(high: [u64], shift: Size, low: [u64]) -> List<u64> {
  size = max(shift / 64 + high.size, low.size) + 1
  var total = List<u64>(), carries = [u64(0); 8], before = [u64(0); 8]
  total.reserve_exact(size + 8)
  bits = shift % 64
  for at in 0..size by 8 {
    high.prefetch(at + 192)  // It has often just been written by another core.
    own = row_at(high, at - shift / 64)
    below = shifted_in(before, own)
    var moved = [u64(0); 8]
    for k in 0..8 { moved[k] = (own[k] <<% bits) | top_bits(below[k], bits) }
    total.extend(add_rows(moved, row_at(low, at), edit carries))
    before = own
  }

  trim(edit total)
  total
}

// The shift is made in two parts, since it's by 64 if `count` is 0.
pub inline fn top_bits(word: u64, count: Int) -> u64 { word >> 1 >> (63 - count) }

// Divides by 2^shift, and leaves no zeros at the top.
pub simd fn shift_down(edit words: List<u64>, shift: Size) {
  skipped = min(shift / 64, words.size)
  size = words.size - skipped
  bits = shift % 64
  var at = 0
  while at + 8 < size {
    var row = [u64(0); 8]
    for k in 0..8 {
      row[k] = straddle(words[skipped + at + k], words[skipped + at + k + 1], bits)
    }

    for k in 0..8 { words[at + k] = row[k] }
    at += 8
  }

  for k in at..size {
    words[k] = straddle(words[skipped + k], words.get(skipped + k + 1) else 0, bits)
  }

  words.truncate(size)
  trim(edit words)
}

// Returns the word that starts at this bit of `low`, and goes on into `high`.
pub inline fn straddle(low: u64, high: u64, bit: Int) -> u64 {
  (low >> bit) | (high <<% 1 <<% (63 - bit))
}

// Returns the 64 bits from this one up. Those outside the number are 0.
pub inline fn word_at(words: [u64], bit: Int) -> u64 {
  straddle(words.get(bit >> 6) else 0, words.get((bit >> 6) + 1) else 0, bit & 63)
}

pub fn is_below(a: [u64], b: [u64]) -> Bool {
  for at in reverse 0..max(a.size, b.size) {
    (first, second) = (a.get(at) else 0, b.get(at) else 0)
    if first != second { return first < second }
  }

  false
}
