// Finds how far a jump can go before its flight might drop below its start.
//
// The added ones only ever raise a number. So after k odd steps and h halvings a flight is still at
// or above its start if multiplier^k >= 2^h, and a long one nearly always drops once that fails.
import ./audit { Audit }
import ./logarithm { FineLog }
import ./lookup { Hop, Tables }
import ./model { odd_steps_in }
import ./reel { Reel }
import ./rule { Multiplier, Point, Span }
import ./streak { Streak }

// The level of a flight's start, as seen from where a jump begins. `behind` is the flight so far.
pub data Ground { log: FineLog, behind: Span }

pub fn Ground.new(log: FineLog, from: Point) -> Ground {
  Ground { log, behind: Span { halvings: from.steps - from.odd_steps, odd_steps: from.odd_steps } }
}

// Returns the most halvings that the jump can afford, once it has had this many odd steps.
pub inline fn Ground.allowance(self, odd_steps: Size) -> Int {
  @log.times(@behind.odd_steps + odd_steps) - @behind.halvings
}

// Returns how many of a streak's halvings are safe, unless all are. A run of ones only climbs.
pub fn Ground.limit_streak(self, run: Streak) -> Size? {
  allowance = @allowance(0)
  if allowance >= run.count or (run.is_ones and allowance >= 0) { none } else { max(0, allowance) }
}

// Walks a leg that begins `start` into the jump, and returns how many of the jump's halvings are
// safe, unless all are so far.
pub simd fn Ground.limit_leg(
  self,
  tables: Tables,
  take number: Reel,
  edit audit: Audit,
  start: Span,
  length: Span,
) -> Size? {
  proved require audit.ledger.multiplier == tables.multiplier
  claim audit.ledger.follows(old audit.ledger, length)

  var at = start, safe: Size? = none
  most = Span.of_halvings(length.halvings)
  covered = tables.walk(edit number, edit audit, most, is_wanted: false, (low, hop) => {
    if safe is none and at.halvings + hop.halvings > @allowance(at.odd_steps) {
      safe = @limit_hop(at, u64(low), hop.halvings)
    }

    at = at.plus(hop.span())
  })

  if covered != length { panic("a second walk takes the same steps") }
  safe
}

// The same for a hop, which is chosen by the word's low bits.
inline fn Ground.limit_hop(self, start: Span, word: u64, halvings: Size) -> Size? {
  end = start.halvings + halvings
  var low = word, at = start
  loop {
    zeros = min(low.trailing_zeros(), end - at.halvings)
    allowance = @allowance(at.odd_steps)
    if at.halvings + zeros > allowance { return max(max(0, at.halvings - 1), allowance) }
    if at.halvings + zeros == end { return none }

    low = ((low >> zeros) *% @log.word +% 1) >> 1
    at = at.plus(Span { halvings: zeros + 1, odd_steps: 1 })
  }
}
