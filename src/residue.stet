// Remainders modulo one prime, which check long arithmetic as casting out nines does. They use no
// floats, and none of the arithmetic that they check.
part proofs/residue

import big { limbs_value }
import parallel

// No two of the first 2^52 powers of 2 have equal or opposite residues. So in a number that fits in
// memory, two wrong bits can't cancel each other.
pub const prime = (1 << 56) - gap
const gap = 5

const block_words = 96
const share_above_words = 256 * block_words

// The residues of the first powers of 2^64.
const place_values = Powers(2, 64)

pub type Residue = u64 where it < prime

// A table of the first powers of base^stride.
pub type Powers {
  pub readonly base: Residue,
  pub readonly stride: u8,
  pub readonly items: [Residue; 128],
}
  claim every at in 0..128 { @items[at] == big.power(@base, @stride * at) % prime }

pub fn Powers.new(base: Residue, stride: u8) -> Powers {
  var items: [Residue; 128] = [0; 128]
  for at in 0..128 { items[at] = power(base, Int(stride) * at) }
  Powers { base, stride, items }
}

pub inline fn of_word(word: u64) -> Residue {
  claim result == word % prime

  if word < prime { word } else { word % prime }
}

// Returns a word with the same residue, since each 2^56 counts for as much as `gap`.
pub inline fn fold(number: i128) -> u64 {
  require 0 <= number < i128(1) << 116
  claim result % prime == number % prime

  u64(number >> 56) * gap + u64.wrap(number) % (1 << 56)
}

pub inline fn multiply_add(number: u64, factor: Residue, addend: u64 = 0) -> Residue {
  require number < 1 << 60
  claim result == (number * factor + addend) % prime

  of_word(fold(fold(i128(number) * factor + addend)))
}

pub fn power(base: Residue, exponent: Size) -> Residue {
  claim result == big.power(base, exponent) % prime

  if exponent == 0 { return 1 }

  proof power_splits(base, exponent)
  root = power(base, exponent / 2)
  square = multiply_add(root, root)
  if exponent % 2 == 0 { square } else { multiply_add(square, base) }
}

// The lowest word comes first.
pub fn of_words(words: [u64]) -> Residue {
  claim result == limbs_value(words) % prime

  if words.size <= share_above_words { return of_blocks(words) }

  half = words.size / 2
  proof words_split(words, half, words.size)
  (low, high) = parallel.both_complete(() => of_words(words[..half]), () => of_words(words[half..]))
  multiply_add(high, power(2, 64 * half), low)
}

simd fn of_blocks(words: [u64]) -> Residue {
  claim result == limbs_value(words) % prime

  var total: Residue = 0, place: Residue = 1, at: Size = 0
  while at < words.size {
    // The total is that of the words so far.
    invariant at <= words.size and total == limbs_value(words[..at]) % prime
    invariant place == big.power(2, 64 * at) % prime

    end = min(at + block_words, words.size)
    proof words_split(words, at, end)
    proof places_multiply(at, end)
    total = multiply_add(of_block(words[at..end]), place, total)
    place = multiply_add(place, place_values.items[end - at])
    at = end
  }

  total
}

inline fn of_block(words: [u64]) -> Residue {
  require words.size <= block_words
  claim result == limbs_value(words) % prime

  var sum: i128 = 0
  for at, word in words {
    invariant 0 <= sum <= i128(at) << 120
    invariant sum % prime == limbs_value(words[..at]) % prime

    proof word_joins(words, at, sum)
    sum += i128(word) * place_values.items[at]
  }

  folded = (sum >> 56) * gap + sum % (1 << 56)
  prove folded % prime == sum % prime
  prove words[..words.size] == words
  of_word(fold(folded))
}

// Ends the program, since any figure that it went on to print might be wrong.
pub fn confirm(found: Residue, expected: Residue) {
  claim found == expected

  if found != expected {
    panic("a long calculation failed its check, so there is no answer")
  }
}
