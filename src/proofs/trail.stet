// Why nothing that a trail passes over can be a jump's summit.
part of trail

spec fn Segment.end(self) -> Int { @start.halvings + @length.halvings }

spec fn Segment.is_part_of(self, whole: Ledger) -> Bool {
  first = @first_audit.ledger
  first.multiplier == whole.multiplier
    and first.start == whole.start
    and first.halvings == @start.halvings
    and first.odd_steps == @start.odd_steps
    and @last_audit.ledger.follows(first, @length)
}

spec fn is_low(course: Course, from: Int, to: Int, bar: Int) -> Bool {
  opaque
  from <= to and every at in from..to { not course.is_odd(at) or course.top_height(at) < bar }
}

spec fn is_fair_bar(bar: Int, course: Course, end: Int) -> Bool {
  opaque
  if course.odd_steps(end) == 0 { return bar == height.lowest.units() }
  any at in 0..end { course.is_odd(at) and bar <= course.top_height(at) }
}

// Each segment has a gap before it, and there's one after the last.
spec fn gap_start(segments: [Segment], at: Int) -> Int {
  if 0 < at <= segments.size { segments[at - 1].end() } else { 0 }
}

spec fn is_gap_right(segments: [Segment], at: Int, course: Course, bar: Int, end: Int) -> Bool {
  segment = segments.get(at) else return is_low(course, gap_start(segments, at), end, bar)
  is_low(course, gap_start(segments, at), segment.start.halvings, bar)
    and is_low(course, segment.start.halvings, segment.end(), segment.ceiling.units() + 1)
    and segment.last_audit.ledger.is_on_course
}

spec fn are_all_high_segments(segments: [Segment], course: Course, bar: Int, end: Int) -> Bool {
  opaque
  every at in 0..segments.size + 1 { is_gap_right(segments, at, course, bar, end) }
}

spec fn Trail.least_wanted(self, total: Profile) -> Int {
  if total.summit is some(summit) { max(@bar.units(), summit.height.units()) } else { @bar.units() }
}

// `total` is the profile of the jump's first halvings, but for odd steps that are too low to
// matter.
spec fn Trail.is_profiled(self, total: Profile, halvings: Int) -> Bool {
  opaque
  total.halvings == halvings and total.covers(@course(), @least_wanted(total))
}

// The word's low bits are right for the halvings that are left before `end`.
spec fn Trail.is_stepping(self, total: Profile, end: Int, word: Int, left: Int) -> Bool {
  total.halvings == end - left
    and @is_profiled(total, end - left)
    and model.share_low_bits(@course().number(end - left), word, left)
}

spec fn Trail.is_next_hop(self, total: Profile, low: Size, hop: Hop) -> Bool {
  hop.is_right_for(@multiplier, low)
    and @is_stepping(total, total.halvings + hop.halvings, low, hop.halvings)
}

proof fn rise_is_bounded(course: Course, from: Int, to: Int) {
  require 0 <= from <= to
  claim course.rise(to) <= ceiling_of(course, from, to) - one_bit

  if to > from { rise_is_bounded(course, from, to - 1) }
}

spec fn ceiling_of(course: Course, from: Int, to: Int) -> Int {
  odd_steps = course.odd_steps(to) - course.odd_steps(from)
  course.rise(from) + max(course.lift - one_bit, 0) * odd_steps + one_bit
}

proof fn ceiling_holds(course: Course, from: Int, to: Int, bar: Int) {
  require 0 <= from <= to
  require ceiling_of(course, from, to) < bar or course.odd_steps(from) == course.odd_steps(to)
  claim is_low(course, from, to, bar)

  prove every at in from..to {
    if course.is_odd(at) { course.top_height(at) < bar }
  } by {
    rise_is_bounded(course, from, at + 1)
    model.odd_steps_grow(course.multiplier, course.start, from, at)
  }
}

proof fn new_segment_is_bounded(trail: Trail, audit: Audit, length: Span, ceiling: Int, bar: Int) {
  spec course = trail.course()
  spec start = trail.done.halvings
  spec end = start + length.halvings
  spec segments = trail.high_segments.items()
  spec lowered = course.lift * audit.ledger.odd_steps - one_bit * end

  require audit.ledger.follows(trail.audit.ledger, length), audit.ledger.is_on_course
  require ceiling
    == course.lift * trail.done.odd_steps
      - one_bit * start
      + max(trail.odd.rise.units(), 0) * length.odd_steps
      + one_bit
  require bar == max(trail.bar.units(), lowered), lowered >= height.lowest.units()

  claim if length.odd_steps == 0 or ceiling < trail.bar.units() {
    is_fair_bar(trail.bar.units(), course, end)
      and are_all_high_segments(segments, course, trail.bar.units(), end)
  } else {
    is_fair_bar(bar, course, end)
      and are_all_high_segments(segments, course, bar, start)
      and is_low(course, start, end, ceiling + 1)
  }

  profile.rise_from_counts(course, start)
  prove ceiling == ceiling_of(course, start, end)
  if length.odd_steps == 0 or ceiling < trail.bar.units() {
    ceiling_holds(course, start, end, trail.bar.units())
    gaps_stay_low(segments, course, trail.bar.units(), start, trail.bar.units(), end)
  } else {
    gaps_stay_low(segments, course, trail.bar.units(), start, bar, start)
    bar_stays_fair(course, trail.bar.units(), start, end)
  }
}

proof fn bar_stays_fair(course: Course, bar: Int, start: Int, end: Int) {
  require is_fair_bar(bar, course, start), start <= end, course.odd_steps(end) > 0
  require course.rise(end) >= height.lowest.units()

  spec raised = max(bar, course.rise(end))
  claim is_fair_bar(raised, course, end)
}

proof fn gaps_stay_low(
  segments: [Segment],
  course: Course,
  old_bar: Int,
  old_end: Int,
  bar: Int,
  end: Int,
) {
  require are_all_high_segments(segments, course, old_bar, old_end), old_bar <= bar
  require end == old_end or is_low(course, old_end, end, bar)
  claim are_all_high_segments(segments, course, bar, end)
}

proof fn low_segment_may_go(segments: [Segment], course: Course, bar: Int, end: Int) {
  require are_all_high_segments(segments, course, bar, end),
    segments.size > 0,
    segments[0].ceiling.units() < bar
  claim are_all_high_segments(segments[1..], course, bar, end)
}

proof fn new_segment_is_kept(segments: [Segment], segment: Segment, course: Course, bar: Int) {
  require are_all_high_segments(segments, course, bar, segment.start.halvings),
    segment.last_audit.ledger.is_on_course
  require is_low(course, segment.start.halvings, segment.end(), segment.ceiling.units() + 1)
  claim are_all_high_segments(segments + [segment], course, bar, segment.end())
}

proof fn cutoff_may_rise(total: Profile, course: Course, from: Int?, to: Int) {
  require total.covers(course, from), from is not some(least) or least <= to
  claim total.covers(course, to)
}

// What `skip_to` does.
spec fn Trail.skips(self, before: Profile, total: Profile, halvings: Int, odd_steps: Int) -> Bool {
  total.summit == before.summit
    and total.halvings == halvings
    and total.odd_steps == odd_steps
    and total.rise.units() == @course().lift * odd_steps - one_bit * halvings
}

proof fn low_stretch_may_be_skipped(trail: Trail, before: Profile, total: Profile, bar: Int) {
  spec course = trail.course()

  require trail.is_profiled(before, before.halvings), bar <= trail.least_wanted(before)
  require trail.skips(before, total, total.halvings, course.odd_steps(total.halvings))
  require is_low(course, before.halvings, total.halvings, bar)

  claim trail.is_profiled(total, total.halvings)

  cutoff = trail.least_wanted(before)
  profile.rise_from_counts(course, total.halvings)
  prove every at in 0..total.halvings { total.bounds(course, at, cutoff) }
}

proof fn gap_may_be_skipped(trail: Trail, at: Int, before: Profile, total: Profile) {
  spec segments = trail.high_segments.items()

  require trail.audit.ledger.is_on_course, 0 <= at <= segments.size

  spec place = if at < segments.size { segments[at].start } else { trail.done }

  require trail.is_profiled(before, gap_start(segments, at)),
    trail.skips(before, total, place.halvings, place.odd_steps)

  claim trail.is_profiled(total, place.halvings)
  claim at == segments.size or segments[at].last_audit.ledger.is_on_course

  low_stretch_may_be_skipped(trail, before, total, trail.bar.units())
}

proof fn hop_may_be_skipped(trail: Trail, low: Size, hop: Hop, before: Profile, total: Profile) {
  spec course = trail.course()
  spec at = before.halvings

  require trail.skips(before, total, at + hop.halvings, before.odd_steps + hop.odd_steps)
  require before.rise.units() + max(trail.odd.rise.units(), 0) * hop.odd_steps + one_bit
    < trail.least_wanted(before)

  claim if trail.is_next_hop(before, low, hop) { trail.is_profiled(total, total.halvings) } by {
    model.shared_bits_wear_off(trail.multiplier, course.number(at), low, hop.halvings, hop.halvings)
    profile.course_goes_on(course, at, hop.halvings)
    ceiling_holds(course, at, total.halvings, trail.least_wanted(before))
    low_stretch_may_be_skipped(trail, before, total, trail.least_wanted(before))
  }
}

proof fn profile_goes_on(trail: Trail, before: Profile, next: Profile, total: Profile) {
  require trail.is_profiled(before, before.halvings), total.is_join_of(before, next)
  require next.describes(trail.course().after(before.halvings))
  claim total.halvings == before.halvings + next.halvings
    and trail.is_profiled(total, total.halvings)

  profile.joining_covers(total, before, next, trail.course(), trail.least_wanted(before))
  cutoff_may_rise(total, trail.course(), trail.least_wanted(before), trail.least_wanted(total))
}

pub proof fn zeros_are_halved(m: Multiplier, word: u64, zeros: Int) {
  require 0 <= zeros <= word.trailing_zeros(), zeros < 64
  claim model.after_halvings(m, word, zeros) == word >> zeros
    and model.odd_steps_in(m, word, zeros) == 0
  claim ((word >> zeros) % 2 == 1) == (zeros == word.trailing_zeros())

  if zeros > 0 { zeros_are_halved(m, word, zeros - 1) }
}

proof fn zeros_are_profiled(
  trail: Trail,
  before: Profile,
  evens: Profile,
  total: Profile,
  low: u64,
  left: BitCount,
) {
  spec end = before.halvings + left
  spec zeros = min(low.trailing_zeros(), left)

  require trail.is_stepping(before, end, low, left), total.is_join_of(before, evens)
  require evens == Profile { halvings: zeros, rise: Height { bits: -zeros } }

  claim trail.is_stepping(total, end, low >> zeros, left - zeros)
  claim zeros == left or (low >> zeros) % 2 == 1

  rest = trail.course().after(before.halvings)
  zeros_are_halved(trail.multiplier, low, zeros)
  model.shared_bits_wear_off(trail.multiplier, rest.start, low, left, zeros)
  profile.course_goes_on(trail.course(), before.halvings, zeros)
  profile.halvings_are_described(evens, rest)
  profile_goes_on(trail, before, evens, total)
}

proof fn odd_step_is_profiled(
  trail: Trail,
  before: Profile,
  total: Profile,
  low: u64,
  left: BitCount,
) {
  spec end = before.halvings + left
  spec next = (low *% trail.multiplier +% 1) >> 1

  require trail.is_stepping(before, end, low, left), total.is_join_of(before, trail.odd)
  require left > 0, low % 2 == 1

  claim trail.is_stepping(total, end, next, left - 1)

  rest = trail.course().after(before.halvings)
  model.shared_bits_wear_off(trail.multiplier, rest.start, low, left, 1)
  wrapping_keeps_low_bits(trail.multiplier, low, left - 1)
  profile_goes_on(trail, before, trail.odd, total)
}

pub proof fn wrapping_keeps_low_bits(m: Multiplier, low: u64, bits: BitCount) {
  require low % 2 == 1

  spec exact = model.after_halvings(m, low, 1)
  claim model.share_low_bits(exact, (low *% m +% 1) >> 1, bits)

  model.fewer_low_bits(exact, 63, bits)
}

// The summit isn't below the bar, so whatever is below the cutoff is below the summit.
proof fn cutoff_hides_nothing(trail: Trail, total: Profile) {
  spec end = trail.done.halvings

  require trail.audit.ledger.is_on_course, trail.is_profiled(total, end)

  claim total.describes(trail.course())

  prove every at in 0..end { total.bounds(trail.course(), at, none) } by {
    low_step_is_bounded(total, trail.course(), trail.bar.units(), trail.least_wanted(total), at)
  }
}

proof fn low_step_is_bounded(total: Profile, course: Course, bar: Int, cutoff: Int, at: Int) {
  require cutoff == if total.summit is some(top) { max(bar, top.height.units()) } else { bar }
  require total.covers(course, cutoff), is_fair_bar(bar, course, total.halvings)
  require course.has_true_lift(), 0 <= at < total.halvings
  claim total.bounds(course, at, none)

  if course.is_odd(at) {
    model.odd_steps_grow(course.multiplier, course.start, at + 1, total.halvings)
  }
}
