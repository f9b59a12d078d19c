// Finds how far a jump can go before its flight might drop below its start.
//
// The added ones only ever raise a number. So after k odd steps and h halvings a flight is still at
// or above its start if multiplier^k >= 2^h, and a long one nearly always drops once that fails.
part proofs/ground

import big { Nat, power }
import ./audit { Audit }
import ./logarithm { MultiplierLog }
import ./lookup { Tables }
import ./model { after_halvings, odd_steps_in }
import ./reel { BitCount, Reel }
import ./rule { Multiplier, Point, Span }
import ./streak { Streak }
import ./trail

// The height of a flight's start, as seen from where a jump begins. `behind` is the flight so far.
pub data Ground { log: MultiplierLog, behind: Span }

pub fn Ground.new(log: MultiplierLog, from: Point) -> Ground {
  Ground { log, behind: Span { halvings: from.steps - from.odd_steps, odd_steps: from.odd_steps } }
}

// Can a jump from this number afford each of these halvings?
pub spec fn Ground.is_safe_for(self, number: Int, halvings: Int) -> Bool {
  model.affords_all(@log.multiplier, number, halvings, @behind.halvings, @behind.odd_steps)
}

// Returns the most halvings that the jump can afford, once it has had this many odd steps.
pub inline fn Ground.allowance(self, odd_steps: Size) -> Int {
  claim power(2, @behind.halvings + result) <= power(@log.multiplier, @behind.odd_steps + odd_steps)

  @log.times(@behind.odd_steps + odd_steps) - @behind.halvings
}

// Returns how many of a streak's halvings are safe, unless all are. A run of ones only climbs.
pub fn Ground.limit_streak(self, run: Streak, number: ProofOnly<Nat>) -> Size? {
  proved require @log.multiplier == 3 or not run.is_ones
  spec first = number.value()
  spec is_its_own = odd_steps_in(@log.multiplier, first, run.count) == run.span().odd_steps
  claim (result else 0) <= run.count
  claim if is_its_own { @is_safe_for(first, result else run.count) }

  allowance = @allowance(0)
  if run.is_ones and allowance >= 0 {
    proof if is_its_own {
      ones_are_safe(self, first, run.count, @behind.halvings + allowance)
    }

    return none
  }

  proof allowance_covers(self, first, 0, min(run.count, allowance), @behind.halvings + allowance)
  if allowance >= run.count { none } else { max(0, allowance) }
}

// Walks a segment that begins `start` into the jump, and returns how many of the jump's halvings
// are safe, unless all are so far.
pub simd fn Ground.limit_segment(
  self,
  tables: Tables,
  take number: Reel,
  edit audit: Audit,
  start: Span,
  length: Span,
) -> Size? {
  spec first = (old audit.ledger).start
  spec end = start.halvings + length.halvings
  proved require audit.ledger.multiplier == tables.multiplier, tables.multiplier == @log.multiplier
  proved require audit.ledger.halvings == start.halvings, audit.ledger.odd_steps == start.odd_steps
  proved require if audit.ledger.is_on_course { @is_safe_for(audit.ledger.start, start.halvings) }
  claim audit.ledger.follows(old audit.ledger, length) and (result else end) <= end
  claim if audit.ledger.is_on_course { @is_safe_for(first, result else end) }

  var at = start, safe: Size? = none
  most = Span.of_halvings(length.halvings)
  covered = tables.walk(edit number, edit audit, most, is_wanted: false, (low, hop) => {
    invariant at.halvings == audit.ledger.halvings and at.odd_steps == audit.ledger.odd_steps
    invariant (safe else at.halvings) <= at.halvings
    invariant if audit.ledger.is_on_course { @is_safe_for(first, safe else at.halvings) }

    if safe is none {
      here = Ground { ..self, behind: @behind.plus(at) }
      within = here.limit_hop(u64(low), hop.halvings)
      proof if @is_safe_for(first, at.halvings)
          and at.odd_steps == odd_steps_in(@log.multiplier, first, at.halvings)
          and model.share_low_bits(
            after_halvings(@log.multiplier, first, at.halvings),
            low,
            hop.halvings,
          ) {
        stretches_join(self, first, at.halvings, here, low, hop.halvings, within else hop.halvings)
      }

      if within is some(halvings) { safe = at.halvings + halvings }
    }

    at = at.plus(hop.span())
  })

  if covered != length { panic("a second walk takes the same steps") }
  safe
}

// The same for a hop, which is chosen by the word's low bits.
inline fn Ground.limit_hop(self, word: u64, halvings: BitCount) -> Size? {
  claim (result else halvings) <= halvings and @is_safe_for(word, result else halvings)

  spec m = @log.multiplier
  var low = word, at = Span {}
  loop {
    invariant is_stepping(m, word, at.halvings, at.odd_steps, low, halvings - at.halvings)

    // The halving after an odd step is only judged on the next turn, with the zeros that follow it.
    invariant @is_safe_for(word, at.halvings - 1)

    allowance = @allowance(at.odd_steps)
    zeros = min(low.trailing_zeros(), halvings - at.halvings)
    proof allowance_covers(
      self,
      word,
      at.halvings,
      min(allowance, halvings),
      @behind.halvings + allowance,
    )
    if halvings <= allowance { return none }
    if at.halvings + zeros > allowance { return max(max(0, at.halvings - 1), allowance) }

    proof stepping_goes_on(m, word, at.halvings, at.odd_steps, low, halvings - at.halvings)
    low = ((low >> zeros) *% @log.multiplier +% 1) >> 1
    at = at.plus(Span { halvings: zeros + 1, odd_steps: 1 })
  }
}
