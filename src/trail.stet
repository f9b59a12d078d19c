// Counts a jump's steps as it goes, and finds its profile afterward.
//
// Heights are too slow to keep at every step. But the counts alone bound how high a leg can have
// climbed, which rules out nearly all of them. The others are kept, and walked again at the end.
import big { limbs_value }
import ./audit { Audit, Luck }
import ./logarithm { Height, one_bit }
import ./lookup { Tables }
import ./profile { Profile }
import ./reel { Reel }
import ./rule { Multiplier, Span }

// The odd step before the summit got to within a multiplier of it. So nothing that's lower than
// this can be the summit, or its rival.
const margin = 64 * one_bit

type Leg {
  start: Span,
  length: Span,
  ceiling: Height,
  number: Reel,  // The low bits of the one that the leg began with.
  first_audit: Audit,
  last_audit: Audit,
}

// `bar` is a margin below some odd step's height.
pub type Trail {
  pub readonly multiplier: Multiplier,
  pub readonly done: Span = Span {},
  pub readonly audit: Audit,
  odd: Profile,
  bar: Height = i128.min_value(),
  high_legs: Deque<Leg> = Deque(),
}
  claim @audit.ledger.multiplier == @multiplier
  claim @audit.ledger.halvings == @done.halvings and @audit.ledger.odd_steps == @done.odd_steps
  claim every leg in @high_legs {
    leg.first_audit.ledger.multiplier == @audit.ledger.multiplier
      and leg.last_audit.ledger.follows(leg.first_audit.ledger, leg.length)
  }

// Is it the same jump's trail, once it has gone on until either count of `most` is used up?
pub spec fn Trail.continues(self, earlier: Trail, most: Span) -> Bool {
  @multiplier == earlier.multiplier
    and @audit.ledger.start == earlier.audit.ledger.start
    and most.is_used_up_by(
      @done.halvings - earlier.done.halvings,
      @done.odd_steps - earlier.done.odd_steps,
    )
}

// `odd` is the profile of one odd step.
pub fn Trail.new(multiplier: Multiplier, odd: Profile, words: [u64]) -> Trail {
  claim result.multiplier == multiplier and result.audit.ledger.start == limbs_value(words)
  claim result.done == Span {}

  Trail { multiplier, odd, audit: Audit(multiplier, words) }
}

// `audit` has been carried on to the end of the new leg.
pub inline fn Trail.add(edit self, length: Span, audit: Audit, first_number: fn() -> Reel) {
  proved require audit.ledger.follows(@audit.ledger, length)
  claim @audit.ledger == audit.ledger

  (start, first_audit) = (@done, @audit)
  (@done, @audit) = (start.plus(length), audit)
  if length.odd_steps == 0 { return }

  ceiling = @ceiling(@rise(start), length)
  if ceiling < @bar { return }

  @bar = max(@bar, @rise(@done) - margin)
  while @high_legs.first() is some(leg) and leg.ceiling < @bar { _ = @high_legs.pop_front() }
  @high_legs.push_back(Leg {
    start,
    length,
    ceiling,
    number: first_number(),
    first_audit,
    last_audit: audit,
  })
}

inline fn Trail.rise(self, span: Span) -> Height {
  (@odd.rise + one_bit) * span.odd_steps - one_bit * span.halvings
}

// A stretch climbs highest if all of its odd steps come first.
inline fn Trail.ceiling(self, from: Height, length: Span) -> Height {
  from + max(@odd.rise, 0) * length.odd_steps + one_bit
}

// Returns the same profile as single steps would.
pub simd fn Trail.profile(self, tables: Tables, edit luck: Luck) -> Profile {
  proved require tables.multiplier == @multiplier
  claim old luck.holds or not luck.holds

  var total = Profile {}
  for leg in @high_legs {
    @skip_to(leg.start, edit total)
    var number = copy leg.number, audit = copy leg.first_audit
    _ = tables.walk(
      edit number,
      edit audit,
      Span.of_halvings(leg.length.halvings),
      is_wanted: false,
      (low, hop) => {
        bar = max(@bar, total.summit.map(it => it.height - margin) else @bar)
        if @ceiling(total.rise, hop.span()) < bar {
          @skip_to(total.span().plus(hop.span()), edit total)
        } else {
          @step_through(u64(low), hop.halvings, edit total)
        }
      },
    )

    leg.last_audit.confirm_again(audit, edit luck)
  }

  @skip_to(@done, edit total)
  total
}

fn Trail.skip_to(self, place: Span, edit total: Profile) {
  (total.halvings, total.odd_steps, total.rise) = (place.halvings, place.odd_steps, @rise(place))
}

fn Trail.step_through(self, word: u64, halvings: Size, edit total: Profile) {
  var low = word, left = halvings
  loop {
    zeros = min(low.trailing_zeros(), left)
    total.extend(Profile { halvings: zeros, rise: -one_bit * zeros })
    if zeros == left { return }

    total.extend(@odd)
    low = ((low >> zeros) *% @multiplier +% 1) >> 1
    left -= zeros + 1
  }
}
