// Tables that give the effect of many steps from a number's lowest bits.
//
// The low h bits decide every step up to the h-th halving. Those steps take `high * 2^h + low` to
// `factor * high + addend`, where `factor` is a power of the multiplier and `addend` is where they
// take `low` by itself. The addend is never above the factor.
part proofs/lookup

import big { power }
import ./audit { Audit }
import ./model { after_halvings, odd_steps_in }
import ./reel { BitCount, Reel, digit_bits, max_quick_factor }
import ./rule { Multiplier, Span }

// A hop is planned for a factor of up to about this many bits, so that few are cut short.
const usual_factor_bits = 40.0

// Tables of this width, which are those of the multipliers up to 5, have a loop of their own.
const sprint_bits = 12
const sprint_halvings = 16 * digit_bits

pub type IndexBits = Int where 1 <= it <= 16

// A stretch of steps that's short enough for its factor to fit a word.
pub data Hop { factor: u64 = 1, addend: u64 = 0, halvings: BitCount = 0, odd_steps: BitCount = 0 }

// Does its multiply-and-add take this number where single steps would, and count them rightly?
pub spec fn Hop.is_right_for(self, multiplier: Multiplier, number: Int) -> Bool {
  after_halvings(multiplier, number, @halvings) == number / power(2, @halvings) * @factor + @addend
    and odd_steps_in(multiplier, number, @halvings) == @odd_steps
    and @factor == power(multiplier, @odd_steps)
}

// Entries are narrow, so that a table stays in the fastest cache.
type Entry { factor: u32, addend: u32 }

spec fn is_entry_for(
  entry: Entry,
  odd_steps: Int,
  multiplier: Multiplier,
  low: Int,
  bits: Int,
) -> Bool {
  entry.addend == after_halvings(multiplier, low, bits)
    and odd_steps == odd_steps_in(multiplier, low, bits)
    and entry.factor == power(multiplier, odd_steps)
}

// Has the hop of `bits` halvings for each value of that many low bits. Entries are joined into hops
// of up to `hop_halvings` and `hop_odd_steps`. Those are 0 if the multiplier doesn't fit an entry.
pub type Tables {
  pub readonly multiplier: Multiplier,
  bits: IndexBits = 1,
  hop_halvings: BitCount = 0,
  hop_odd_steps: BitCount = 0,
  entries: List<Entry> = List.filled(2, Entry { factor: 1, addend: 0 }),
  odd_steps: List<u8> = [0, 0],
} where entries.size == 1 << bits, odd_steps.size == entries.size
  // Each entry has the effect of its single steps, or else none is ever used.
  claim if @multiplier <= u32.max_value() {
    every low in 0..@entries.size {
      is_entry_for(@entries[low], @odd_steps[low], @multiplier, low, @bits)
    }
  } else {
    @bits == 1 and @hop_halvings == 0
  }

// The table is indexed by `most_bits` bits, or by fewer if a factor might not fit an entry.
pub fn Tables.new(multiplier: Multiplier, most_bits: IndexBits) -> Tables {
  claim result.multiplier == multiplier

  if multiplier > u32.max_value() { return Tables { multiplier } }

  // A hop stays within one of a reel's digits, so its length and an entry's should divide that.
  var bits = min(most_bits, most_odd_steps(multiplier, u32.max_value()))
  while digit_bits % bits != 0 { bits -= 1 }

  var hop_halvings = digit_bits
  while hop_halvings > bits and not suits_hops(multiplier, bits, hop_halvings) {
    hop_halvings -= bits
  }

  var entries = List<Entry>(), odd_steps = List<u8>()
  for low in 0..1 << bits {
    invariant entries.size == low and odd_steps.size == low
    invariant every k in 0..low { is_entry_for(entries[k], odd_steps[k], multiplier, k, bits) }

    hop = step_by_step(multiplier, low, Span.of_halvings(bits))
    if hop.halvings < bits { panic("an entry's factor fits a word") }
    entries.push(Entry { factor: u32(hop.factor), addend: u32(hop.addend) })
    odd_steps.push(u8(hop.odd_steps))
  }

  hop_odd_steps = most_odd_steps(multiplier, max_quick_factor)
  Tables { multiplier, bits, hop_halvings, hop_odd_steps, entries, odd_steps }
}

fn most_odd_steps(multiplier: Multiplier, max_factor: u64) -> BitCount {
  var count = digit_bits
  while multiplier.checked_pow(count) is not some(factor) or factor > max_factor { count -= 1 }
  count
}

// About half of a hop's halvings follow an odd step. But even if all do, what its low bits have
// become after each entry has to fit an Int.
fn suits_hops(multiplier: Multiplier, bits: IndexBits, halvings: BitCount) -> Bool {
  if F64(halvings / 2) * F64(multiplier).log2() > usual_factor_bits { return false }
  for done in bits..halvings by bits {
    factor = multiplier.pow(min(done, most_odd_steps(multiplier, max_quick_factor)))
    if factor.bit_width() + halvings - done > 63 { return false }
  }

  digit_bits % halvings == 0
}

// Takes hops until either count of `most` is used up, each in one multiply-and-add pass, and shows
// each to `visit` with the low bits that chose it. Returns the span that they cover. Unless the
// whole number is wanted afterward, it keeps only the bits that are still to be looked at.
pub inline fn Tables.walk(
  self,
  edit number: Reel,
  edit audit: Audit,
  most: Span,
  is_wanted: Bool,
  visit: fn(Size, Hop),
) -> Span {
  proved require audit.ledger.multiplier == @multiplier
  claim most.is_used_up_by(result.halvings, result.odd_steps)
  claim audit.ledger.follows(old audit.ledger, result)

  var left = most
  while not left.is_empty() {
    invariant left.fits(most) and audit.ledger.follows(old audit.ledger, most.minus(left))

    if not is_wanted { number.keep(left.halvings) }

    // Nearly all of the work is done in sprints, which stay well within both counts.
    room = min(min(left.halvings, left.odd_steps), sprint_halvings)
    if @bits == sprint_bits and room >= @hop_halvings and number.low_bits == digit_bits {
      covered = if @hop_halvings == 4 * sprint_bits {
        @sprint<4>(edit number, edit audit, room, visit)
      } else {
        @sprint<2>(edit number, edit audit, room, visit)
      }

      left = left.minus(covered)
      if covered.halvings + @hop_halvings > room { continue }
    }

    hop = @look_up(number.low, Span { ..left, halvings: min(left.halvings, number.low_bits) })
    visit(number.low, hop)
    audit.hop(number.low, hop)
    take_hop(edit number, hop)
    left = left.minus(hop.span())
  }

  most.minus(left)
}

// Takes hops of `count` entries each, until there's no more room or one has too large a factor.
inline fn Tables.sprint<count>(
  self,
  edit number: Reel,
  edit audit: Audit,
  room: Size,
  visit: fn(Size, Hop),
) -> Span {
  require room <= sprint_halvings
  proved require audit.ledger.multiplier == @multiplier, @bits == sprint_bits
  claim audit.ledger.follows(old audit.ledger, result)

  (entries, odd_counts) = (@entries[..1 << sprint_bits], @odd_steps[..1 << sprint_bits])
  width = count * sprint_bits
  var halvings = 0, total_odd = 0
  while halvings + width <= room {
    invariant 0 <= total_odd <= halvings <= room
    invariant audit.ledger.follows(old audit.ledger, Span { halvings, odd_steps: total_odd })

    low = number.low & ((1 << width) - 1)
    var reached = low, factor = 1, odd_steps = 0
    for k in 0..count {
      invariant reached == after_halvings(@multiplier, low, k * sprint_bits)
      invariant odd_steps == odd_steps_in(@multiplier, low, k * sprint_bits)
      invariant factor == power(@multiplier, odd_steps)

      proof entry_joins(self, low, k * sprint_bits, reached)
      index = reached & ((1 << sprint_bits) - 1)
      odd_steps += odd_counts[index]

      // The first half of a hop never has too many.
      if 2 * k >= count and odd_steps > @hop_odd_steps {
        return Span { halvings, odd_steps: total_odd }
      }

      reached = (reached >> sprint_bits) * entries[index].factor + entries[index].addend
      factor *= entries[index].factor
    }

    hop = Hop { factor: u64(factor), addend: u64(reached), halvings: width, odd_steps }
    proof masked_hop_carries_over(hop, @multiplier, number.low)
    visit(number.low, hop)
    audit.hop(number.low, hop)
    number.multiply_add(width, factor, reached)
    (halvings, total_odd) = (halvings + width, total_odd + odd_steps)
  }

  Span { halvings, odd_steps: total_odd }
}

simd fn take_hop(edit number: Reel, hop: Hop) {
  if hop.factor <= max_quick_factor {
    number.multiply_add(hop.halvings, Int(hop.factor), Int(hop.addend))
  } else {
    number.multiply_add_wide(hop.halvings, hop.factor, hop.addend)
  }
}

// Returns a hop of at least one halving, by joining as many entries as stay within both counts.
fn Tables.look_up(self, lowest: Size, most: Span) -> Hop {
  claim result.is_right_for(@multiplier, lowest) and result.span().fits(most)

  width = min(most.halvings, @hop_halvings)
  most_odd = min(most.odd_steps, @hop_odd_steps)
  low = lowest & ((1 << width) - 1)
  proof shift_and_mask(lowest, width)
  var reached = low, factor = 1, halvings = 0, odd_steps = 0
  while halvings + @bits <= width {
    invariant 0 <= halvings <= width and reached == after_halvings(@multiplier, low, halvings)
    invariant odd_steps == odd_steps_in(@multiplier, low, halvings)
    invariant factor == power(@multiplier, odd_steps)

    proof entry_joins(self, low, halvings, reached)
    index = reached & (@entries.size - 1)
    if odd_steps + @odd_steps[index] > most_odd { break }

    reached = (reached >> @bits) * @entries[index].factor + @entries[index].addend
    factor *= @entries[index].factor
    (halvings, odd_steps) = (halvings + @bits, odd_steps + @odd_steps[index])
  }

  if halvings == 0 { return step_by_step(@multiplier, lowest, most) }
  hop = Hop {
    factor: u64(factor),
    addend: u64(reached - factor * (low >> halvings)),
    halvings,
    odd_steps,
  }

  proof model.fewer_low_bits(lowest, width, halvings)
  proof hop_carries_over(hop, @multiplier, low, lowest)
  hop
}

fn step_by_step(multiplier: Multiplier, low: Size, most: Span) -> Hop {
  claim result.is_right_for(multiplier, low) and result.span().fits(most)

  var hop = Hop {}
  while hop.halvings < most.halvings and hop.odd_steps < most.odd_steps {
    invariant hop.is_right_for(multiplier, low)

    proof hop_grows(hop, multiplier, low)

    // This is where the hop so far takes the bits that it has used together with the next one.
    reached = i128(hop.factor * u64((low >> hop.halvings) & 1)) + hop.addend
    odd = u64.wrap(reached) & 1
    step_factor = 1 + odd * (multiplier - 1)
    hop.factor = hop.factor.checked_mul(step_factor) else break
    hop.addend = step_factor * u64(reached >> 1) + odd * (multiplier / 2 + 1)
    hop.halvings += 1
    hop.odd_steps += Int(odd)
  }

  hop
}

pub inline fn Hop.span(self) -> Span { Span { halvings: @halvings, odd_steps: @odd_steps } }
