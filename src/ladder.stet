// The standard lengths of a jump, each twice the one before.
//
// A jump's factor is the multiplier to the power of its odd steps. So all jumps with the same count
// of those share one factor, which is transformed just once, and is known before the jump is.
import big { Nat }
import ./product { Factor }
import ./rule { Multiplier, Span }

// The products of the lowest rung should have about this many bits. With what's added for rounding
// and for luck, they then just fill a transform, and so do those of each rung above it.
const lowest_product_bits = 7560.0

// A number gets the long rungs that are up to this fraction of its length. A higher one would save
// a few passes over the number, but its transforms would need more cache and memory.
const number_to_rung = 3.5
const long_rung_bits = 200_000

// A stretch nearly always uses up the span's odd steps before its halvings.
pub data Rung { span: Span, factor: Factor } where not span.is_empty()

pub type Ladder { multiplier: Multiplier, lowest_odd_steps: Size, pub readonly rungs: List<Rung> }

pub fn Ladder.new(multiplier: Multiplier, most_lowest_halvings: Int) -> Ladder {
  bits_per_odd_step = F64(multiplier).log2()
  fitting = lowest_product_bits / (bits_per_odd_step + max(2.0, bits_per_odd_step))
  lowest_odd_steps = fitting.to_int_clamped(1, max(1, most_lowest_halvings / 2))
  Ladder { multiplier, lowest_odd_steps, rungs: [] }
}

// Adds the rungs that a number of this many bits calls for.
pub fn Ladder.extend(edit self, bits: Size, most_odd_steps: Int) {
  loop {
    odd_steps = @lowest_odd_steps << @rungs.size
    if odd_steps > most_odd_steps { return }

    span = Span { halvings: 2 * odd_steps + slack(odd_steps), odd_steps }
    rung_bits = odd_steps * max(2, @multiplier.bit_width() - 1)
    if rung_bits > min(bits, long_rung_bits) and number_to_rung * F64(rung_bits) > F64(bits) {
      return
    }

    power = if @rungs.last() is some(below) {
      product.square(below.factor.number)
    } else {
      @power(odd_steps)
    }

    @rungs.push(Rung { span, factor: Factor(power, max(span.halvings / 64 + 3, power.limbs.size)) })
  }
}

// An odd step has two halvings on average. This is three standard deviations of their total.
pub fn slack(odd_steps: Size) -> Size { (18 * odd_steps).isqrt() }

pub fn Ladder.power(self, odd_steps: Size) -> Nat {
  product.power(Nat.from_u64(@multiplier), odd_steps)
}

// Returns how many rungs are shorter than the span, and so may be parts of it.
pub fn Ladder.level(self, span: Span) -> Size {
  @rungs.count(rung => rung.span.odd_steps < span.odd_steps and rung.span.halvings < span.halvings)
}
