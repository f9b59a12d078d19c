// A quicker way through a stretch that never climbs far, which is nearly any under 3n+1.
//
// After k odd steps and h halvings, x has become x * multiplier^k / 2^h, plus a *drift* that comes
// from the added ones. While the flight falls, the drift stays small enough for a float. So there's
// no addend to work out, and of each product only the bits that decide the next steps. Those are
// found by rounding, since the sum is known to be a whole number.
import parallel
import ./ladder { Ladder }
import ./limbs
import ./lookup { Hop, Tables }
import ./product
import ./rule { Span }
import ./trail { Trail }

// An error grows as the flight climbs, but so does the drift. Each hop's rounding costs under 2^-50
// of the drift, and each window's far less. So if the drift times the count of halvings is below
// this, they come to less than a quarter, and the rounding is right.
const most_drift_by_halvings = F64(1 << 47)

// The stretch climbed too far for a float to hold its drift.
pub type TooSteep {}

// Some bits of x * multiplier^k / 2^h, whose binary point is at bit `point`. It's exact, or else it
// has 64 bits or more after the point, and is off by a few in the last of them.
type Window { words: [u64], point: Size }

// The word that holds the 64th bit after a point.
fn first_word(point: Int) -> Size { max(0, point / 64 - 1) }

fn Window.narrowed(self, halvings: Size) -> Window {
  first = first_word(@point)
  Window { words: @words[first..(@point + halvings).ceil_div(64)], point: @point - 64 * first }
}

pub data Glider { tables: read Tables, ladder: read Ladder, share_above: Size }

// Follows a number until either count of `most` is used up, and returns the drift.
pub fn Glider.glide(self, words: [u64], most: Span, edit trail: Trail) -> F64 fails TooSteep {
  @cross(@ladder.level(most), Window { words, point: 0 }, most, 0.0, edit trail)
}

// Turns x * multiplier^k into the number that's reached after `halvings`.
pub fn settle(edit words: List<u64>, halvings: Size, drift: F64) {
  at = halvings / 64
  fraction = limbs.straddle(words.get(at - 1) else 0, words.get(at) else 0, halvings % 64)
  whole = F64(fraction >> 11).mul_add(two_to_minus(53), drift + 0.5).to_int()
  limbs.shift_down(edit words, halvings)
  words.push(0)
  limbs.add(edit words, [u64(whole else panic("the drift is small"))])
}

fn Glider.cross(
  self,
  level: Size,
  wide: Window,
  most: Span,
  first_drift: F64,
  edit trail: Trail,
) -> F64 fails TooSteep {
  window = wide.narrowed(most.halvings)
  if level == 0 { return @hop_through(window, most, first_drift, edit trail) }

  // While the first part is followed, another core works out all that the second is likely to need.
  rung = @ladder.rungs[level - 1]
  start = trail.done
  first = most.within(rung.span)
  var (drift, ready) = if first == rung.span and first.halvings > @share_above {
    earliest = window.point + 2 * first.odd_steps - ladder.slack(first.odd_steps)
    parallel.both_complete(
      () => @cross(level - 1, window, first, first_drift, edit trail),
      () => rung.factor.middle(window.words, first_word(earliest)),
    )
  } else {
    (@cross(level - 1, window, first, first_drift, edit trail), List<u64>())
  }

  loop {
    covered = trail.done.minus(start)
    next = most.minus(covered).within(rung.span)
    if next.is_empty() { return drift }

    point = window.point + covered.halvings
    var end = window.words.size
    if covered.odd_steps != rung.span.odd_steps {
      ready = product.multiply(@ladder.power(covered.odd_steps).limbs, window.words)
      ready.truncate(end)
    } else if ready.size < end - first_word(point) {
      end = (point + next.halvings).ceil_div(64)
      ready = rung.factor.middle(window.words[..end], first_word(point))
    }

    later = Window { words: ready, point: point - 64 * (end - ready.size) }
    drift = @cross(level - 1, later, next, drift, edit trail)
    ready.clear()
  }
}

simd fn Glider.hop_through(
  self,
  window: Window,
  most: Span,
  first_drift: F64,
  edit trail: Trail,
) -> F64 fails TooSteep {
  used = most.halvings / 64 + 1
  var words = window.whole_words(first_drift, used + 1), drift = first_drift
  covered =
    @tables.walk(edit words, used, most, (word, hop) => { drift = drift_after(hop, word, drift) })
  trail.add(covered, () => window.whole_words(first_drift, used))
  if not (drift * F64(trail.done.halvings) < most_drift_by_halvings) { fail TooSteep {} }
  drift
}

// Returns the low words of the number itself.
fn Window.whole_words(self, drift: F64, count: Size) -> List<u64> {
  var words = List<u64>()
  words.reserve_exact(@words.size + 2)
  words.extend(@words)
  settle(edit words, @point, drift)
  words.grow_to(count, 0)
  words.truncate(count)
  words
}

// A hop scales the drift so far, and adds whatever its addend has above its scaled low bits.
inline fn drift_after(hop: Hop, word: u64, drift: F64) -> F64 {
  (fraction, whole) = limbs.word_multiply_add(word <<% (64 - hop.halvings), hop.factor, 0)
  own = F64(fraction >> 11).mul_add(-two_to_minus(53), F64(Int(hop.addend - whole)))
  drift.mul_add(F64(hop.factor) * two_to_minus(hop.halvings), own)
}

inline fn two_to_minus(exponent: Int) -> F64 { F64.from_bits(u64(1023 - exponent) << 52) }
