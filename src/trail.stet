// Counts a jump's steps as it goes, and finds its profile afterward.
//
// Heights are too slow to keep at every step. But the counts alone bound how high a segment of the
// jump can have climbed, which rules out nearly all of them. The others are kept, and walked again
// at the end.
part proofs/trail

import big { limbs_value }
import ./audit { Audit, Ledger, Luck }
import ./ground { Ground, allowance_covers }
import ./height { Height, higher, one_bit }
import ./lookup { Hop, Tables }
import ./model
import ./profile { Course, Profile }
import ./reel { BitCount, Reel }
import ./rule { Multiplier, Span }

// The part of a jump that one run of hops covers.
type Segment {
  start: Span,
  length: Span,
  ceiling: Height,
  number: Reel,  // The low bits of the one that the segment began with.
  first_audit: Audit,
  last_audit: Audit,
}

// `bar` is no higher than some odd step's height, and so than the summit's. If there's a `ground`,
// `safe_halvings` is set once the flight might have dropped, to the halvings before that.
pub type Trail {
  pub readonly multiplier: Multiplier,
  pub readonly done: Span = Span {},
  pub readonly audit: Audit,
  pub readonly safe_halvings: Size? = none,
  pub readonly ground: Ground?,
  odd: Profile,
  bar: Height = height.lowest,
  high_segments: Deque<Segment> = Deque(),
}
  claim @audit.ledger.multiplier == @multiplier and @odd.is_odd_step(@multiplier)
  claim @audit.ledger.halvings == @done.halvings and @audit.ledger.odd_steps == @done.odd_steps
  claim (@safe_halvings else 0) <= @done.halvings
  claim if @ground is some(ground) {
    ground.log.multiplier == @multiplier
      and if @audit.ledger.is_on_course {
        ground.is_safe_for(@audit.ledger.start, @safe_halvings else @done.halvings)
      }
  }
  claim every segment in @high_segments { segment.is_part_of(@audit.ledger) }
  claim if @audit.ledger.is_on_course {
    is_fair_bar(@bar.units(), @course(), @done.halvings)
      and are_all_high_segments(@high_segments.items(), @course(), @bar.units(), @done.halvings)
  }

pub spec fn Trail.course(self) -> Course {
  Course { multiplier: @multiplier, lift: @odd.rise.units() + one_bit, start: @audit.ledger.start }
}

// Is it the same jump's trail, once it has gone on until either count of `most` is used up?
pub spec fn Trail.continues(self, earlier: Trail, most: Span) -> Bool {
  @course() == earlier.course()
    and @ground == earlier.ground
    and most.is_used_up_by(
      @done.halvings - earlier.done.halvings,
      @done.odd_steps - earlier.done.odd_steps,
    )
}

// `odd` is the profile of one odd step.
pub fn Trail.new(
  multiplier: Multiplier,
  odd: Profile,
  words: [u64],
  ground: Ground? = none,
) -> Trail {
  proved require odd.is_odd_step(multiplier)
  proved require if ground is some(watched) { watched.log.multiplier == multiplier }
  claim result.course()
    == Course { multiplier, lift: odd.rise.units() + one_bit, start: limbs_value(words) }
  claim result.done == Span {} and result.ground == ground

  Trail { multiplier, ground, odd, audit: Audit(multiplier, words) }
}

// `audit` has been carried on to the end of the new segment.
pub inline fn Trail.add(
  edit self,
  tables: Tables,
  length: Span,
  take audit: Audit,
  first_number: fn() -> Reel,
) {
  proved require audit.ledger.follows(@audit.ledger, length), tables.multiplier == @multiplier
  claim @audit.ledger.follows(old @audit.ledger, length) and @course() == (old self).course()
  claim @ground == old @ground

  (start, first_audit) = (@done, @audit)
  end = start.plus(length)

  // A segment that's near the ground is walked again. The jump's check has to cover that walk.
  var safe_halvings = @safe_halvings
  if @ground is some(ground)
      and safe_halvings is none
      and end.halvings > ground.allowance(start.odd_steps) {
    audit = first_audit
    safe_halvings = ground.limit_segment(tables, first_number(), edit audit, start, length)
  } else {
    proof if @ground is some(ground) and safe_halvings is none and audit.ledger.is_on_course {
      allowance_covers(
        ground,
        @audit.ledger.start,
        start.halvings,
        end.halvings,
        ground.behind.halvings + ground.allowance(start.odd_steps),
      )
    }
  }

  ceiling = @ceiling(@rise(start), length)
  bar = higher(@bar, @rise(end))
  spec course = @course()
  spec is_right = audit.ledger.is_on_course
  proof if is_right {
    new_segment_is_bounded(self, audit, length, ceiling.units(), bar.units())
  }

  (@done, @audit, @safe_halvings) = (end, audit, safe_halvings)
  if length.odd_steps == 0 or ceiling.is_below(@bar) { return }

  @bar = bar
  segment = Segment {
    start,
    length,
    ceiling,
    number: first_number(),
    first_audit,
    last_audit: audit,
  }

  while @high_segments.first() is some(first) and first.ceiling.is_below(bar) {
    proof if is_right {
      low_segment_may_go(@high_segments.items(), course, bar.units(), start.halvings)
    }

    _ = @high_segments.pop_front()
  }

  proof if is_right {
    new_segment_is_kept(@high_segments.items(), segment, course, bar.units())
  }

  @high_segments.push_back(segment)
}

inline fn Trail.rise(self, span: Span) -> Height {
  @odd.rise.times(span.odd_steps).plus_bits(span.odd_steps - span.halvings)
}

// A stretch climbs highest if all of its odd steps come first.
inline fn Trail.ceiling(self, from: Height, length: Span) -> Height {
  from.plus(higher(@odd.rise, Height {}).times(length.odd_steps)).plus_bits(1)
}

// Returns the same profile as single steps would.
pub simd fn Trail.profile(self, tables: Tables, edit luck: Luck) -> Profile {
  proved require tables.multiplier == @multiplier
  proved require if luck.holds { @audit.ledger.is_on_course }
  claim result.span() == @done
  claim if luck.holds { old luck.holds and result.describes(@course()) }

  var total = Profile {}
  for at, segment in @high_segments {
    invariant if luck.holds {
      old luck.holds and @is_profiled(total, gap_start(@high_segments.items(), at))
    }

    spec before = total
    @skip_to(segment.start, edit total)
    proof if luck.holds { gap_may_be_skipped(self, at, before, total) }
    @walk_again(segment, tables, edit total, edit luck)
  }

  spec last = total
  @skip_to(@done, edit total)
  proof if luck.holds {
    gap_may_be_skipped(self, @high_segments.size, last, total)
    cutoff_hides_nothing(self, total)
  }

  total
}

inline fn Trail.walk_again(
  self,
  segment: Segment,
  tables: Tables,
  edit total: Profile,
  edit luck: Luck,
) {
  proved require tables.multiplier == @multiplier, segment.is_part_of(@audit.ledger)
  proved require if luck.holds {
    segment.last_audit.ledger.is_on_course and @is_profiled(total, segment.start.halvings)
  }

  claim if luck.holds { old luck.holds and @is_profiled(total, segment.end()) }

  var number = copy segment.number, again = copy segment.first_audit
  most = Span.of_halvings(segment.length.halvings)
  _ = tables.walk(edit number, edit again, most, is_wanted: false, (low, hop) => {
    invariant if luck.holds and again.ledger.is_on_course {
      @is_profiled(total, again.ledger.halvings)
    }

    @profile_hop(low, hop, edit total)
  })

  segment.last_audit.confirm_again(again, edit luck)
}

// Adds a hop to the profile. Only a high one has its steps looked at.
inline fn Trail.profile_hop(self, low: Size, hop: Hop, edit total: Profile) {
  spec at = old total.halvings
  claim if @is_next_hop(old total, low, hop) { @is_profiled(total, at + hop.halvings) }

  if @ceiling(total.rise, hop.span()).is_below(@cutoff(total)) {
    @skip_to(total.span().plus(hop.span()), edit total)
    proof hop_may_be_skipped(self, low, hop, old total, total)
  } else {
    @step_through(u64(low), hop.halvings, edit total)
  }
}

// An odd step that's lower than this isn't the summit.
inline fn Trail.cutoff(self, total: Profile) -> Height {
  if total.summit is some(summit) { higher(@bar, summit.height) } else { @bar }
}

fn Trail.skip_to(self, place: Span, edit total: Profile) {
  (total.halvings, total.odd_steps, total.rise) = (place.halvings, place.odd_steps, @rise(place))
}

fn Trail.step_through(self, word: u64, halvings: BitCount, edit total: Profile) {
  spec end = old total.halvings + halvings
  spec is_right = @is_stepping(old total, end, word, halvings)
  claim if is_right { @is_profiled(total, end) }

  var low = word, left = halvings
  loop {
    invariant if is_right { @is_stepping(total, end, low, left) }

    zeros = min(low.trailing_zeros(), left)
    evens = Profile { halvings: zeros, rise: Height { bits: -zeros } }
    spec before = total
    total.extend(evens)
    proof if is_right { zeros_are_profiled(self, before, evens, total, low, left) }
    if zeros == left { return }

    spec halved = total
    total.extend(@odd)
    proof if is_right {
      odd_step_is_profiled(self, halved, total, low >> zeros, left - zeros)
    }

    low = ((low >> zeros) *% @multiplier +% 1) >> 1
    left -= zeros + 1
  }
}
