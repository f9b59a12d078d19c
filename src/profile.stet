// How high a stretch of a flight climbs, worked out from its odd and even steps alone.
//
// A height is log2(number / the stretch's first number), in units of 2^-64 of a bit. A halving
// lowers it by one bit, and an odd step raises it by log2(multiplier) and a little more, because of
// the added one. The heights here leave that out and round down, so they're never too high, and
// `max_error` says how much too low they can be.
import big { Nat }
import ./rule { Multiplier, Span }

pub type Height = i128

// Every number in a stretch is at least 2 to this power, which keeps the added ones negligible.
pub type FloorBits = Int where 1 <= it <= 64

pub const one_bit: Height = 0x1_0000_0000_0000_0000

// The highest number that any odd step of a stretch leads to. No other number can set a record.
pub data Summit {
  height: Height,
  halvings_before: Size,  // Where the odd step is.
  rival: Height?,         // The highest that an earlier odd step of the stretch got.
}

// A stretch is measured in halvings, since each of them uses up one low bit of its first number.
// It ends with one, as every odd step is followed by one.
pub data Profile {
  halvings: Size = 0,
  odd_steps: Size = 0,
  rise: Height = 0,
  summit: Summit? = none,
}

pub fn Profile.of_even() -> Profile { Profile { halvings: 1, rise: -one_bit } }

// An odd step, and the halving that follows it.
pub fn Profile.of_odd(multiplier: Multiplier) -> Profile {
  height = log2(multiplier)
  summit = Summit { height, halvings_before: 0, rival: none }
  Profile { halvings: 1, odd_steps: 1, rise: height - one_bit, summit }
}

pub fn Profile.span(self) -> Span { Span { halvings: @halvings, odd_steps: @odd_steps } }

// Adds the stretch that comes next.
pub inline fn Profile.extend(edit self, next: Profile) {
  if next.summit is some(later) {
    height = @rise + later.height
    earlier = @summit?.height
    if earlier is not some(top) or height > top {
      rival = higher(earlier, later.rival.map(it => @rise + it))
      @summit = Summit { height, halvings_before: @halvings + later.halvings_before, rival }
    }
  }

  @halvings += next.halvings
  @odd_steps += next.odd_steps
  @rise += next.rise
}

// The profile of this stretch, taken `count` times in a row.
pub fn Profile.repeated(self, count: Size) -> Profile {
  var total = Profile {}
  for bit in reverse 0..count.bit_width() {
    total.extend(copy total)
    if (count >> bit) % 2 == 1 { total.extend(self) }
  }

  total
}

fn higher(a: Height?, b: Height?) -> Height? {
  if a is some(first) and b is some(second) { max(first, second) } else { a else b }
}

// For each odd step, `log2` is under 2 units too low. The added one multiplies a number of at least
// 2^floor_bits by at most 1 + 2^-floor_bits, which is under 2^(1 - floor_bits) of a bit.
fn Profile.max_error(self, floor_bits: FloorBits) -> Height {
  i128(@odd_steps) * (2 + ((2 * one_bit) >> floor_bits))
}

pub type Verdict =
  | clear             // Nothing in the stretch is above the peak.
  | stop_after(Size)  // The odd step after this many halvings leads higher than all before it.
  | too_close         // The heights can't tell which of two numbers is the higher.

// Says how much of the stretch may be jumped, if the peak so far is at least `headroom` above its
// first number.
pub fn Profile.judge(self, headroom: Height, floor_bits: FloorBits) -> Verdict {
  summit = @summit else return :clear
  error = @max_error(floor_bits)
  if summit.height + error <= headroom { return :clear }
  if summit.rival is some(rival) and rival + error >= summit.height { return :too_close }
  :stop_after(summit.halvings_before)
}

// Returns a height that's not above log2(peak / number). It's about 2^-32 of a bit lower, which is
// far more than the floats can be off.
pub fn headroom(peak: Nat, number: Nat) -> Height {
  fraction = (leading_word(peak) / leading_word(number)).log2().ldexp(32).floor()
  parts = fraction.to_int() else panic("neither number is 0")
  (peak.bit_length() - number.bit_length()) * one_bit + (parts - 1) * (one_bit >> 32)
}

fn leading_word(number: Nat) -> F64 {
  top = Nat.from_limbs(number.limbs.last_items(2))
  F64(top.shl(64).shr(top.bit_length()).limbs[0])
}

// Returns a height that's not above log2(multiplier), and is less than 2 units below it.
//
// Squaring a number in [1, 2) doubles its logarithm, and so shows that logarithm's next bit. With
// 128 bits after the point, all of the rounding costs far less than a unit.
fn log2(multiplier: Multiplier) -> Height {
  whole_bits = multiplier.bit_width() - 1
  var mantissa = Nat.from_u64(multiplier).shl(128 - whole_bits), height = i128(whole_bits)
  for _ in 0..64 {
    mantissa = mantissa.mul(mantissa).shr(128)
    height *= 2
    if mantissa.has_bit(129) {
      mantissa = mantissa.shr(1)
      height += 1
    }
  }

  height
}
