// A quicker way through a stretch that never climbs far, which is nearly any under 3n+1.
//
// After k odd steps and h halvings, x has become x * multiplier^k / 2^h, plus a *drift* that comes
// from the added ones. While the flight falls, the drift stays small enough for a float. So there's
// no addend to work out, and of each product only the bits that decide the next steps. Those are
// found by rounding, since the sum is known to be a whole number.
import parallel
import ./ladder { Ladder }
import ./limbs
import ./lookup { Hop, Tables }
import ./product
import ./rule { Span }
import ./trail { Trail }
import ./reel { Reel }

// An error grows as the flight climbs, but so does the drift. Each hop's rounding costs under 2^-50
// of the drift, and each window's far less. So if the drift times the count of halvings is below
// this, they come to less than a quarter, and the rounding is right. That's only tested, but the
// jump's audit would catch a miss.
const most_drift_by_halvings = F64(1 << 47)

// The stretch climbed too far for a float to hold its drift.
pub type TooSteep {}

// Some bits of x * multiplier^k / 2^h, whose binary point is at bit `point`. It's exact, or else it
// has 64 bits or more after the point, and is off by a few in the last of them.
type Window { words: [u64], point: Size }

// The word that holds the 64th bit after a point.
fn first_word(point: Int) -> Size { max(0, point / 64 - 1) }

fn Window.narrowed(self, halvings: Size) -> Window {
  first = first_word(@point)
  Window { words: @words[first..(@point + halvings).ceil_div(64)], point: @point - 64 * first }
}

pub data Glider { tables: read Tables, ladder: read Ladder, share_above: Size }

// Follows a number until either count of `most` is used up, and returns the drift.
pub fn Glider.glide(self, words: [u64], most: Span, edit trail: Trail) -> F64 fails TooSteep {
  claim if succeeds { trail.continues(old trail, most) }

  @cross(@ladder.level(most), Window { words, point: 0 }, most, 0.0, edit trail)
}

// Turns x * multiplier^k into the number that's reached after `halvings`.
pub fn settle(edit words: List<u64>, halvings: Size, drift: F64) {
  addend = Window { words, point: halvings }.addend(drift)
  limbs.shift_down(edit words, halvings)
  words.push(0)
  limbs.add(edit words, [u64(addend)])
}

// Returns how much the true number is above the window's whole part.
fn Window.addend(self, drift: F64) -> Size {
  fraction = F64(limbs.word_at(@words, @point - 64)) * two_to_minus(64)
  (fraction + drift + 0.5).to_int() else panic("the drift is small")
}

fn Glider.cross(
  self,
  level: Size,
  wide: Window,
  most: Span,
  first_drift: F64,
  edit trail: Trail,
) -> F64 fails TooSteep {
  claim if succeeds { trail.continues(old trail, most) }

  window = wide.narrowed(most.halvings)
  if level == 0 { return @hop_through(window, most, first_drift, edit trail) }

  // While the first part is followed, another core works out all that the second is likely to need.
  rung = @ladder.rungs[level - 1]
  start = trail.done
  first = most.within(rung.span)
  var (drift, ready) = if first == rung.span and first.halvings > @share_above {
    earliest = window.point + 2 * first.odd_steps - ladder.slack(first.odd_steps)
    parallel.both_complete(
      () => @cross(level - 1, window, first, first_drift, edit trail),
      () => rung.factor.middle(window.words, first_word(earliest)),
    )
  } else {
    (@cross(level - 1, window, first, first_drift, edit trail), List<u64>())
  }

  loop {
    covered = trail.done.minus(start)
    next = most.minus(covered).within(rung.span)
    if next.is_empty() { return drift }

    point = window.point + covered.halvings
    var end = window.words.size
    if covered.odd_steps != rung.span.odd_steps {
      ready = product.multiply(@ladder.power(covered.odd_steps).limbs, window.words)
      ready.truncate(end)
    } else if ready.size < end - first_word(point) {
      end = (point + next.halvings).ceil_div(64)
      ready = rung.factor.middle(window.words[..end], first_word(point))
    }

    later = Window { words: ready, point: point - 64 * (end - ready.size) }
    drift = @cross(level - 1, later, next, drift, edit trail)
    ready.clear()
  }
}

simd fn Glider.hop_through(
  self,
  window: Window,
  most: Span,
  first_drift: F64,
  edit trail: Trail,
) -> F64 fails TooSteep {
  require trail.multiplier == @tables.multiplier
  claim if succeeds { trail.continues(old trail, most) }

  addend = window.addend(first_drift)
  var number = Reel(window.words, window.point, addend)
  var drift = first_drift
  var audit = copy trail.audit
  covered = @tables.walk(edit number, edit audit, most, is_wanted: false, (low, hop) => {
    drift = drift_after(hop, low, drift)
  })

  trail.add(@tables, covered, audit, () => Reel(window.words, window.point, addend))
  if not (drift * F64(trail.done.halvings) < most_drift_by_halvings) { fail TooSteep {} }
  drift
}

// A hop scales the drift so far, and adds whatever its addend has above its scaled low bits.
inline fn drift_after(hop: Hop, low: Int, drift: F64) -> F64 {
  scale = F64(Int(hop.factor)) * two_to_minus(hop.halvings)
  own = F64(low & ((1 << hop.halvings) - 1)).mul_add(-scale, F64(Int(hop.addend)))
  drift.mul_add(scale, own)
}

inline fn two_to_minus(exponent: Int) -> F64 { F64.from_bits(u64(1023 - exponent) << 52) }
