// Tables that give the effect of many steps from a number's lowest bits.
//
// The low h bits decide every step up to the h-th halving. Those steps take `high * 2^h + low` to
// `factor * high + addend`, where `factor` is a power of the multiplier and `addend` is where they
// take `low` by itself. The addend is never above the factor.
import ./limbs { straddle, top_bits, word_multiply_add }
import ./rule { Multiplier, Span }

const max_hop_halvings = 63

// A hop is planned for a factor of about this many bits, so that few are cut short by an overflow.
const usual_factor_bits = 56.0

pub type IndexBits = Int where 1 <= it <= 16
type HopCount = Int where 0 <= it <= max_hop_halvings

// A stretch of steps that's short enough for its factor to fit a word.
pub data Hop { factor: u64 = 1, addend: u64 = 0, halvings: HopCount = 0, odd_steps: Size = 0 }

// Entries are narrow, so that a table stays in the fastest cache.
type Entry { factor: u32, addend: u32 }

// Has the hop of `bits` halvings for each value of that many low bits. A multiplier that doesn't
// fit an entry has a `hop_halvings` of 0, so that its table is never read.
pub type Tables {
  pub readonly multiplier: Multiplier,
  bits: IndexBits,
  hop_halvings: HopCount,
  entries: List<Entry>,
  odd_steps: List<u8>,
} where entries.size == 1 << bits, odd_steps.size == entries.size

// The table is indexed by `most_bits` bits, or by fewer if a factor might not fit an entry.
pub fn Tables.new(multiplier: Multiplier, most_bits: IndexBits) -> Tables {
  if multiplier > u32.max_value() {
    unused = Entry { factor: 1, addend: 0 }
    return Tables {
      multiplier,
      bits: 1,
      hop_halvings: 0,
      entries: [unused, unused],
      odd_steps: [0, 0],
    }
  }

  var bits = most_bits
  while multiplier.checked_pow(bits) is not some(factor) or factor > u32.max_value() { bits -= 1 }

  var entries = List<Entry>(), odd_steps = List<u8>()
  for low in 0..1 << bits {
    hop = step_by_step(multiplier, u64(low), Span.of_halvings(bits))
    entries.push(Entry { factor: u32(hop.factor), addend: u32(hop.addend) })
    odd_steps.push(u8(hop.odd_steps))
  }

  // About half of the halvings follow an odd step.
  planned =
    (2.0 * usual_factor_bits / F64(multiplier).log2()).to_int_clamped(bits, max_hop_halvings)
  Tables { multiplier, bits, hop_halvings: planned / bits * bits, entries, odd_steps }
}

// Returns a hop of at least one halving and at most `most`, for any number whose lowest word is
// `word`. It joins entries for as long as their effect fits a word.
inline fn Tables.look_up(self, word: u64, most: Span) -> Hop {
  width = min(most.halvings, @hop_halvings)
  low = word & ((u64(1) << width) - 1)
  var hop = Hop {}, reached = low
  while hop.halvings + @bits <= width {
    index = Int(reached & u64(@entries.size - 1))
    odd_steps = hop.odd_steps + @odd_steps[index]
    if odd_steps > most.odd_steps { break }

    entry = @entries[index]
    factor = hop.factor.checked_mul(entry.factor) else break
    scaled = (reached >> @bits).checked_mul(entry.factor) else break
    reached = scaled.checked_add(entry.addend) else break
    hop = Hop { factor, halvings: hop.halvings + @bits, odd_steps }
  }

  if hop.halvings == 0 { return step_by_step(@multiplier, word, most) }
  Hop { ..hop, addend: reached - hop.factor * (low >> hop.halvings) }
}

inline fn step_by_step(multiplier: Multiplier, word: u64, most: Span) -> Hop {
  var hop = Hop {}
  while hop.halvings < min(most.halvings, max_hop_halvings) and hop.odd_steps < most.odd_steps {
    // This is where the hop so far takes the bits that it has used together with the next one.
    reached = i128(hop.factor * ((word >> hop.halvings) & 1)) + hop.addend
    odd = u64.wrap(reached) & 1
    step_factor = 1 + odd * (multiplier - 1)
    hop.factor = hop.factor.checked_mul(step_factor) else break
    hop.addend = step_factor * u64(reached >> 1) + odd * (multiplier / 2 + 1)
    hop.halvings += 1
    hop.odd_steps += Int(odd)
  }

  hop
}

// Takes hops until either count of `most` is used up, each in one multiply-and-add pass, and shows
// each to `visit` with the word that chose it. Returns the span that they cover.
//
// Nothing is shifted, so the number is left starting at the bit `result.halvings`. It has `used`
// words at first and may grow into all but the last, beyond which it wraps around.
pub inline fn Tables.walk(
  self,
  edit words: [u64],
  used: Size,
  most: Span,
  visit: fn(u64, Hop),
) -> Span {
  require most.halvings / 64 < used < words.size

  var left = most, word = words[0], end = used
  while not left.is_empty() {
    hop = @look_up(word, left)
    visit(word, hop)
    left = left.minus(hop.span())

    at = (most.halvings - left.halvings) / 64
    shift = (most.halvings - left.halvings) % 64

    // The next lookups needn't wait for the pass.
    word = straddle(words[at], words[at + 1], shift) *% hop.factor +% hop.addend

    (low, high) = word_multiply_add(words[at] >> shift, hop.factor, hop.addend)
    words[at] = low <<% shift
    carry = limbs.multiply_add(
      edit words[at + 1..end],
      hop.factor,
      (high <<% shift) | top_bits(low, shift),
    )
    if end < words.size - 1 {
      words[end] = carry
      end += Int(carry != 0)
    }
  }

  most.minus(left)
}

pub inline fn Hop.span(self) -> Span { Span { halvings: @halvings, odd_steps: @odd_steps } }
