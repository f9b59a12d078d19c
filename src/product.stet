// Products and powers of long numbers. Where a transform's rounding is in doubt, which takes two
// numbers that both repeat a pattern, lib big works the product out in whole numbers instead.
import big { Nat }
import parallel
import ./limbs
import ./residue { prime }
import ./spectrum { Spectrum, TransformSize }

// Long multiplication is the quicker way if either number has no more words than this.
const few_words = 12

// A product's blocks are shared between cores in batches of at least this many words.
const batch_words = 4096

// A number that's ready to multiply many others.
pub type Factor { pub readonly number: Nat, spectrum: Spectrum }
  where number.limbs.size + 1 < spectrum.size

// The factor takes up to `other_words` in one transform, and more than that in blocks.
pub fn Factor.new(take number: Nat, other_words: Size) -> Factor {
  ready = Spectrum(number.limbs, size_above(number.limbs.size + max(other_words, 1)))
  Factor { number, spectrum: ready }
}

fn size_above(words: Size) -> TransformSize { max(32, 1 << words.bit_width()) }

// The product has as many words as the two numbers together.
pub fn Factor.times(self, words: [u64]) -> List<u64> {
  own = @number.limbs
  block = @spectrum.size - 1 - own.size
  if min(words.size, own.size) <= few_words { return long_multiply(own, words) }
  if words.size <= block {
    return @spectrum.times(words, 0, words.size + own.size) else multiply_without_floats(own, words)
  }

  var total = List<u64>.filled(words.size + own.size, 0)
  batch = batch_words.round_up(block)

  // A large transform already uses every core, and several at once would only take more memory.
  if words.size <= batch or @spectrum.size > spectrum.most_for_one_part {
    for at in 0..words.size by block {
      limbs.add(edit total[at..], @times(words[at..].first_items(block)))
    }

    return total
  }

  var overlaps = List<List<u64>>.filled(total.size.ceil_div(batch), [])
  parallel.each_index(words.size.ceil_div(batch), k => {
    part = @times(words.chunk_up_to(k, batch))
    edit place = total.chunk_up_to(k, batch)
    place.copy_from(part[..place.size])
    overlaps[k] = part[place.size..]
  })

  for k in 1..overlaps.size { limbs.add(edit total[k * batch..], overlaps[k - 1]) }
  total
}

// Returns the product's words from `from` up to `words.size`, which may be off by up to 4 in the
// lowest of them. That takes a shorter transform than the whole product does.
pub fn Factor.middle(self, words: [u64], from: Size) -> List<u64> {
  count = words.size - from
  near = words.last_items(count + @number.limbs.size)
  wrapped = if count + @number.limbs.size < @spectrum.size {
    @spectrum.times(near, max(0, near.size - count - 1) / 8 * 8, near.size)
  } else {
    none
  }

  var low = wrapped else copy @times(near)[..near.size]
  low.remove_range(0, low.size - count)
  low
}

pub fn multiply(a: [u64], b: [u64]) -> List<u64> {
  if a.size > b.size { return multiply(b, a) }
  if a.size <= few_words { return long_multiply(a, b) }
  Factor(Nat.from_limbs(a), min(b.size, 2 * a.size)).times(b)
}

pub fn square(number: Nat) -> Nat {
  words = number.limbs
  if words.size <= few_words { return number.mul(number) }
  limbs.to_nat(spectrum.square(words, size_above(2 * words.size)) else return number.mul(number))
}

pub fn power(base: Nat, exponent: Size) -> Nat {
  claim result.value() % prime == big.power(base.value() % prime, exponent) % prime

  var total = Nat.from_u64(1)
  for bit in reverse 0..exponent.bit_width() {
    total = square(total)
    if (exponent >> bit) % 2 == 1 { total = limbs.to_nat(multiply(base.limbs, total.limbs)) }
  }

  expected = residue.power(residue.of_words(base.limbs), exponent)
  residue.confirm(residue.of_words(total.limbs), expected)
  total
}

// For a product that no later check covers.
pub fn checked_multiply(a: Nat, b: Nat) -> Nat {
  claim result.value() % prime == a.value() * b.value() % prime

  total = limbs.to_nat(multiply(a.limbs, b.limbs))
  expected = residue.multiply_add(residue.of_words(a.limbs), residue.of_words(b.limbs))
  residue.confirm(residue.of_words(total.limbs), expected)
  total
}

simd fn long_multiply(a: [u64], b: [u64]) -> List<u64> {
  if a.size > b.size { return long_multiply(b, a) }

  var total = List<u64>.filled(a.size + b.size, 0)
  for at, word in a {
    total[at + b.size] = limbs.add_multiple(edit total[at..at + b.size], b, word)
  }

  total
}

fn multiply_without_floats(a: [u64], b: [u64]) -> List<u64> {
  Nat.from_limbs(a).mul(Nat.from_limbs(b)).low_limbs(a.size + b.size)
}
