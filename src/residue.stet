// Remainders modulo one prime, which check long arithmetic as casting out nines does. They use no
// floats, and none of the arithmetic that they check.
import parallel

// No two of the first 2^52 powers of 2 have equal or opposite residues. So in a number that fits in
// memory, two wrong bits can't cancel each other.
pub const prime = (1 << 56) - gap
const gap = 5

const block_words = 96
const share_above_words = 256 * block_words

// The residues of the first powers of 2^64.
const place_values = List.filled_by(block_words + 1, at => power(2, 64 * at))

pub type Residue = u64 where it < prime

pub inline fn of_word(word: u64) -> Residue {
  if word < prime { word } else { word % prime }
}

// Returns a word with the same residue, since each 2^56 counts for as much as `gap`.
pub inline fn fold(number: i128) -> u64 {
  require 0 <= number < i128(1) << 116

  u64(number >> 56) * gap + u64.wrap(number) % (1 << 56)
}

pub inline fn multiply_add(number: u64, factor: Residue, addend: u64 = 0) -> Residue {
  require number < 1 << 60

  of_word(fold(fold(i128(number) * factor + addend)))
}

pub fn power(base: Residue, exponent: Size) -> Residue {
  if exponent == 0 { return 1 }

  root = power(base, exponent / 2)
  square = multiply_add(root, root)
  if exponent % 2 == 0 { square } else { multiply_add(square, base) }
}

// The lowest word comes first.
pub fn of_words(words: [u64]) -> Residue {
  if words.size <= share_above_words { return of_blocks(words) }

  half = words.size / 2
  (low, high) = parallel.both_complete(() => of_words(words[..half]), () => of_words(words[half..]))
  multiply_add(high, power(2, 64 * half), low)
}

simd fn of_blocks(words: [u64]) -> Residue {
  var total: Residue = 0, place: Residue = 1, at: Size = 0
  while at < words.size {
    end = min(at + block_words, words.size)
    total = multiply_add(of_block(words[at..end]), place, total)
    place = multiply_add(place, place_values[end - at])
    at = end
  }

  total
}

inline fn of_block(words: [u64]) -> Residue {
  require words.size <= block_words

  var sum: i128 = 0
  for at, word in words {
    invariant 0 <= sum <= i128(at) << 120

    sum += i128(word) * place_values[at]
  }

  of_word(fold((sum >> 56) * gap + u64.wrap(sum) % (1 << 56)))
}

// Ends the program, since any figure that it went on to print might be wrong.
pub fn confirm(found: Residue, expected: Residue) {
  claim found == expected

  if found != expected {
    panic("a long calculation failed its check, so there is no answer")
  }
}
