// Counts a jump's steps as it goes, and finds its profile afterward.
//
// Heights are too slow to keep at every step. But the counts alone bound how high a leg can have
// climbed, which rules out nearly all of them. The others are kept, and walked again at the end.
import ./audit { Audit }
import ./lookup { Tables }
import ./profile { Height, Profile, one_bit }
import ./reel { Reel }
import ./residue { Residue }
import ./rule { Span }

// The odd step before the summit got to within a multiplier of it. So nothing that's lower than
// this can be the summit, or its rival.
const margin = 64 * one_bit

type Leg {
  start: Span,
  length: Span,
  ceiling: Height,
  number: Reel,  // The low bits of the one that the leg began with.
  audit: Audit,  // As it was then.
  last_residue: Residue,
}

// `bar` is a margin below some odd step's height.
pub type Trail {
  pub readonly done: Span = Span {},
  pub readonly audit: Audit,
  odd: Profile,
  bar: Height = i128.min_value(),
  high_legs: Deque<Leg> = Deque(),
}

// `odd` is the profile of one odd step.
pub fn Trail.new(odd: Profile, words: [u64]) -> Trail { Trail { odd, audit: Audit(words) } }

// `audit` has been carried on to the end of the new leg.
pub inline fn Trail.add(edit self, length: Span, audit: Audit, first_number: fn() -> Reel) {
  (start, first_audit) = (@done, @audit)
  (@done, @audit) = (start.plus(length), audit)
  if length.odd_steps == 0 { return }

  ceiling = @ceiling(@rise(start), length)
  if ceiling < @bar { return }

  @bar = max(@bar, @rise(@done) - margin)
  while @high_legs.first() is some(leg) and leg.ceiling < @bar { _ = @high_legs.pop_front() }
  @high_legs.push_back(Leg {
    start,
    length,
    ceiling,
    number: first_number(),
    audit: first_audit,
    last_residue: audit.expected,
  })
}

inline fn Trail.rise(self, span: Span) -> Height {
  (@odd.rise + one_bit) * span.odd_steps - one_bit * span.halvings
}

// A stretch climbs highest if all of its odd steps come first.
inline fn Trail.ceiling(self, from: Height, length: Span) -> Height {
  from + max(@odd.rise, 0) * length.odd_steps + one_bit
}

// Returns the same profile as single steps would.
pub simd fn Trail.profile(self, tables: Tables) -> Profile {
  var total = Profile {}
  for leg in @high_legs {
    @skip_to(leg.start, edit total)
    var number = copy leg.number, audit = copy leg.audit
    _ = tables.walk(
      edit number,
      edit audit,
      Span.of_halvings(leg.length.halvings),
      is_wanted: false,
      (low, hop) => {
        bar = max(@bar, total.summit.map(it => it.height - margin) else @bar)
        if @ceiling(total.rise, hop.span()) < bar {
          @skip_to(total.span().plus(hop.span()), edit total)
        } else {
          @step_through(u64(low), hop.halvings, tables.multiplier, edit total)
        }
      },
    )

    residue.confirm(audit.expected, leg.last_residue)
  }

  @skip_to(@done, edit total)
  total
}

fn Trail.skip_to(self, place: Span, edit total: Profile) {
  (total.halvings, total.odd_steps, total.rise) = (place.halvings, place.odd_steps, @rise(place))
}

fn Trail.step_through(self, word: u64, halvings: Size, multiplier: u64, edit total: Profile) {
  var low = word, left = halvings
  loop {
    zeros = min(low.trailing_zeros(), left)
    total.extend(Profile { halvings: zeros, rise: -one_bit * zeros })
    if zeros == left { return }

    total.extend(@odd)
    low = ((low >> zeros) *% multiplier +% 1) >> 1
    left -= zeros + 1
  }
}
