// How high a stretch of a flight climbs, worked out from its odd and even steps alone.
//
// A height is log2(number / the stretch's first number), to 112 places. A halving
// lowers it by one bit, and an odd step raises it by log2(multiplier) and a little more, because of
// the added one. The heights here leave that out and round down, so they're never too high, and
// `max_error` says how much too low they can be. What's left out only grows along a stretch, so a
// number with a greater height than an earlier one is truly the higher, however slight the gap.
part course, proofs/profile

import big { power }
import ./height { Height, one_bit }
import ./logarithm { log2, true_log2 }
import ./model
import ./rule { Multiplier, Span }

// Every number in a stretch is at least 2 to this power, which keeps the added ones negligible.
pub type FloorBits = Int where 1 <= it <= height.places

// The highest number that any odd step of a stretch leads to. No other number can set a record.
pub data Summit {
  height: Height,
  halvings_before: Size,  // Where the odd step is.
}

// A stretch is measured in halvings, since each of them uses up one low bit of its first number.
// It ends with one, as every odd step is followed by one.
pub data Profile {
  halvings: Size = 0,
  odd_steps: Size = 0,
  rise: Height = Height {},
  summit: Summit? = none,
}

pub fn Profile.of_even() -> Profile { Profile { halvings: 1, rise: Height { bits: -1 } } }

// An odd step, and the halving that follows it.
pub fn Profile.of_odd(multiplier: Multiplier) -> Profile {
  claim result.is_odd_step(multiplier)

  lift = log2(multiplier)
  summit = Summit { height: lift, halvings_before: 0 }
  Profile { halvings: 1, odd_steps: 1, rise: lift.plus_bits(-1), summit }
}

pub fn Profile.span(self) -> Span { Span { halvings: @halvings, odd_steps: @odd_steps } }

// Adds the stretch that comes next.
pub inline fn Profile.extend(edit self, next: Profile) {
  claim @is_join_of(old self, next)

  if next.summit is some(later) {
    top = @rise.plus(later.height)
    if @summit is not some(earlier) or earlier.height.is_below(top) {
      @summit = Summit { height: top, halvings_before: @halvings + later.halvings_before }
    }
  }

  @halvings += next.halvings
  @odd_steps += next.odd_steps
  @rise = @rise.plus(next.rise)
}

// The profile of this stretch, taken `count` times in a row.
pub fn Profile.repeated(self, count: Size) -> Profile {
  proved require @halvings == 1
  claim result.halvings == count
  claim every course: Course {
    if @describes_all_along(course, count) { result.describes_all_along(course, count) }
  }

  var total = Profile {}
  for bit in reverse 0..count.bit_width() {
    invariant total.halvings == count >> bit

    half = total
    total.extend(half)
    proof joining_all_along(total, half, half, count)
    if (count >> bit) % 2 == 1 {
      spec doubled = total
      total.extend(self)
      proof joining_all_along(total, doubled, self, count)
    }
  }

  total
}

fn Profile.max_error(self, floor_bits: FloorBits) -> Height {
  odd_step_error(floor_bits).times(@odd_steps)
}

// For each odd step, `log2` is under 2 units too low. The added one multiplies a number of at least
// 2^floor_bits by at most 1 + 2^-floor_bits, which is under 2^(1 - floor_bits) of a bit.
fn odd_step_error(floor_bits: FloorBits) -> Height {
  claim result.units() == error_per_odd_step(floor_bits)

  proof logarithm.units_split(floor_bits - 1)
  Height.of_units(2 + (one_bit >> (floor_bits - 1)))
}

pub type Verdict =
  | clear             // Nothing in the stretch is above the peak.
  | stop_after(Size)  // The odd step after this many halvings leads higher than all before it.

// Says how much of the stretch may be jumped, if the peak so far is at least `headroom` above its
// first number.
pub fn Profile.judge(self, headroom: Height, floor_bits: FloorBits) -> Verdict {
  claim @warrants(result, headroom, floor_bits)

  summit = @summit else return :clear
  if not headroom.is_below(summit.height.plus(@max_error(floor_bits))) { return :clear }
  :stop_after(summit.halvings_before)
}
