// Tables that give the effect of many steps from a number's lowest bits.
//
// The low h bits decide every step up to the h-th halving. Those steps take `high * 2^h + low` to
// `factor * high + addend`, where `factor` is a power of the multiplier and `addend` is where they
// take `low` by itself. The addend is never above the factor.
import ./limbs { word_multiply_add }
import ./profile { Profile }
import ./rule { Multiplier }

const max_hop_halvings = 63

pub type IndexBits = Int where 1 <= it <= 16

// A stretch of steps that's short enough for its factor to fit a word.
pub data Hop { factor: u64 = 1, addend: u64 = 0, profile: Profile = Profile {} }

// Has the hop of `bits` halvings for each value of that many low bits.
type Table { bits: IndexBits, hops: List<Hop> } where hops.size == 1 << bits

pub type Tables { wide: Table, narrow: Table }

// The wide table is indexed by `most_bits` bits, or by fewer if a factor might not fit a word.
pub fn Tables.new(multiplier: Multiplier, most_bits: IndexBits) -> Tables {
  even = Hop { profile: Profile.of_even() }
  odd = Hop { factor: multiplier, addend: multiplier / 2 + 1, profile: Profile.of_odd(multiplier) }
  narrow = Table { bits: 1, hops: [even, odd] }

  var bits = most_bits
  while multiplier.checked_pow(bits) is none { bits -= 1 }
  hops = List.filled_by(1 << bits, low => narrow.chain(u64(low), bits))
  Tables { wide: Table { bits, hops }, narrow }
}

// Returns a hop of 1 to `most` halvings, for any number whose lowest word is `word`.
pub fn Tables.look_up(self, word: u64, most: Int) -> Hop {
  require most >= 1

  if most < @wide.bits {
    @narrow.chain(word, most)
  } else {
    @wide.chain(word, min(most, max_hop_halvings))
  }
}

// Joins entries into one hop, for as long as it stays within `most` halvings and a word's factor.
fn Table.chain(self, word: u64, most: Int) -> Hop {
  require most <= max_hop_halvings

  mask = (u64(1) << @bits) - 1
  var hop = Hop {}
  while hop.profile.halvings + @bits <= most {
    // This is where the hop so far takes the bits that it has used together with the next few.
    reached = i128(hop.factor) * ((word >> hop.profile.halvings) & mask) + hop.addend
    entry = @hops[Int(u64.wrap(reached) & mask)]
    hop.factor = hop.factor.checked_mul(entry.factor) else break
    hop.addend = entry.factor * u64(reached >> @bits) + entry.addend
    hop.profile.extend(entry.profile)
  }

  hop
}

// Takes the hop, on a number whose words are listed lowest first. The last may be left as 0.
pub fn Hop.apply(self, edit words: List<u64>) {
  multiply_add(edit words, @profile.halvings, @factor, @addend)
}

// Sets the number to `(number >> shift) * factor + addend`, in one pass over its words.
pub fn multiply_add(edit words: List<u64>, shift: Int, factor: u64, addend: u64) {
  require 0 <= shift < 64, words.size > 0

  last = words.size - 1
  var carry = addend
  for at in 0..last {
    // The shift of the word above is made in two parts, since it's by 64 if `shift` is 0.
    word = (words[at] >> shift) | (words[at + 1] <<% 1 <<% (63 - shift))
    (words[at], carry) = word_multiply_add(word, factor, carry)
  }

  (words[last], carry) = word_multiply_add(words[last] >> shift, factor, carry)
  if carry != 0 { words.push(carry) } else if last > 0 and words[last] == 0 { words.truncate(last) }
}
