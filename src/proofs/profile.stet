// Why profiles can be joined, and why a verdict on one holds for the true numbers.
part of profile

pub proof fn rise_from_counts(course: Course, at: Int) {
  require at >= 0
  claim course.rise(at) == course.lift * course.odd_steps(at) - one_bit * at

  if at > 0 { rise_from_counts(course, at - 1) }
}

pub proof fn course_goes_on(course: Course, first: Int, more: Int) {
  require first >= 0, more >= 0
  claim course.rise(first + more) == course.rise(first) + course.after(first).rise(more)
  claim course.number(first + more) == course.after(first).number(more)
  claim course.odd_steps(first + more)
    == course.odd_steps(first) + course.after(first).odd_steps(more)

  if more > 0 { course_goes_on(course, first, more - 1) }
}

pub spec fn Profile.is_join_of(self, first: Profile, next: Profile) -> Bool {
  opaque
  @halvings == first.halvings + next.halvings
    and @odd_steps == first.odd_steps + next.odd_steps
    and @rise.units() == first.rise.units() + next.rise.units()
    and if next.summit is some(later)
        and (first.summit is not some(top)
          or first.rise.units() + later.height.units() > top.height.units()) {
            @summit is some(summit)
              and summit.height.units() == first.rise.units() + later.height.units()
              and summit.halvings_before == first.halvings + later.halvings_before
          } else {
            @summit == first.summit
          }
}

pub proof fn joining_covers(
  both: Profile,
  first: Profile,
  next: Profile,
  course: Course,
  cutoff: Int?,
) {
  require both.is_join_of(first, next)
  require first.covers(course, cutoff), next.describes(course.after(first.halvings))
  claim both.covers(course, cutoff) and both.halvings == first.halvings + next.halvings

  rest = course.after(first.halvings)
  course_goes_on(course, first.halvings, next.halvings)
  if next.summit is some(later) {
    course_goes_on(course, first.halvings, later.halvings_before)
  }

  prove every at in 0..both.halvings { both.bounds(course, at, cutoff) } by {
    if at >= first.halvings {
      course_goes_on(course, first.halvings, at - first.halvings)
      bounds_one(next, rest, at - first.halvings, none)
    }
  }
}

pub proof fn bounds_one(profile: Profile, course: Course, at: Int, cutoff: Int?) {
  require profile.bounds_all(course, cutoff), 0 <= at < profile.halvings
  claim profile.bounds(course, at, cutoff)
}

pub proof fn halvings_are_described(evens: Profile, course: Course) {
  require course.odd_steps(evens.halvings) == 0
  require evens.odd_steps == 0,
    evens.summit is none,
    evens.rise.units() == -one_bit * evens.halvings
  claim evens.describes(course)

  rise_from_counts(course, evens.halvings)
}

// Does it fit wherever it's put, within the first `count` halvings?
pub spec fn Profile.describes_all_along(self, course: Course, count: Int) -> Bool {
  opaque
  every at in 0..count - @halvings + 1 { @describes(course.after(at)) }
}

proof fn joining_all_along(both: Profile, first: Profile, next: Profile, count: Int) {
  require both.is_join_of(first, next)
  claim both.halvings == first.halvings + next.halvings
  claim every course: Course {
    if first.describes_all_along(course, count) and next.describes_all_along(course, count) {
      both.describes_all_along(course, count)
    }
  } by {
    joining_along_one(both, first, next, course, count)
  }
}

proof fn joining_along_one(
  both: Profile,
  first: Profile,
  next: Profile,
  course: Course,
  count: Int,
) {
  require both.is_join_of(first, next)
  require first.describes_all_along(course, count), next.describes_all_along(course, count)
  claim both.describes_all_along(course, count)

  prove every at in 0..count - both.halvings + 1 { both.describes(course.after(at)) } by {
    course_goes_on(course, at, first.halvings)
    joining_covers(both, first, next, course.after(at), none)
  }
}

pub proof fn describes_there(profile: Profile, course: Course, count: Int, at: Int) {
  require profile.describes_all_along(course, count), 0 <= at <= count - profile.halvings
  claim profile.describes(course.after(at))
}

// A stretch whose count of odd steps is the most or the least possible has only one kind of step.
pub proof fn streak_is_uniform(step: Profile, course: Course, count: Int) {
  require count >= 0, course.odd_steps(count) == if step == Profile.of_even() { 0 } else { count }
  require step == Profile.of_even()
    or (step.is_odd_step(course.multiplier) and course.lift == step.rise.units() + one_bit)
  claim step.describes_all_along(course, count)
}

pub proof fn same_low_bits_same_profile(profile: Profile, course: Course, high: Int, bits: Int) {
  require profile.describes(course), course.start >= 0, high >= 0, bits >= profile.halvings

  spec whole = Course { ..course, start: high * power(2, bits) + course.start }
  claim profile.describes(whole)

  same_rise(course, high, bits, profile.halvings)
  if profile.summit is some(summit) {
    same_rise(course, high, bits, summit.halvings_before)
    same_rise(course, high, bits, summit.halvings_before + 1)
  }

  prove every at in 0..profile.halvings { profile.bounds(whole, at, none) } by {
    same_rise(course, high, bits, at)
    same_rise(course, high, bits, at + 1)
  }
}

proof fn same_rise(course: Course, high: Int, bits: Int, at: Int) {
  require course.start >= 0, high >= 0, 0 <= at <= bits

  spec whole = Course { ..course, start: high * power(2, bits) + course.start }
  claim whole.odd_steps(at) == course.odd_steps(at) and whole.rise(at) == course.rise(at)

  big.exponents_add(2, bits - at, at)
  model.low_bits_decide(course.multiplier, high * power(2, bits - at), course.start, at)
  rise_from_counts(course, at)
  rise_from_counts(whole, at)
}

spec fn error_per_odd_step(floor_bits: FloorBits) -> Int { 2 + power(2, 113 - floor_bits) }

// A true height is at least its estimate, and no more than the error above that.
proof fn height_is_close(course: Course, at: Int, floor_bits: FloorBits) {
  require at >= 0, course.has_true_lift(), course.stays_above(at, floor_bits)

  spec excess = true_log2(course.number(at)) - true_log2(course.start) - course.rise(at)
  claim 0 <= excess <= course.odd_steps(at) * error_per_odd_step(floor_bits)

  if at > 0 {
    (m, before) = (course.multiplier, course.number(at - 1))
    height_is_close(course, at - 1, floor_bits)
    logarithm.log_of_double(course.number(at))
    if course.is_odd(at - 1) {
      logarithm.log_of_product(m, before)
      logarithm.log_of_next(m * before, floor_bits)
    }
  }
}

// Between any two places, the true height gains at least as much as the estimate.
proof fn shortfall_grows(course: Course, from: Int, to: Int, floor_bits: FloorBits) {
  require 0 <= from <= to, course.has_true_lift(), course.stays_above(to, floor_bits)
  claim true_log2(course.number(to)) - true_log2(course.number(from))
    >= course.rise(to) - course.rise(from)

  if to > from {
    (m, before) = (course.multiplier, course.number(to - 1))
    shortfall_grows(course, from, to - 1, floor_bits)
    logarithm.log_of_double(course.number(to))
    if course.is_odd(to - 1) {
      // The multiplier adds at least the lift, and the added one never takes any away.
      logarithm.log_of_product(m, before)
      logarithm.log_of_next(m * before, floor_bits)
    }
  }
}

proof fn top_is_close(course: Course, at: Int, halvings: Int, floor_bits: FloorBits) {
  require 0 <= at < halvings, course.is_odd(at)
  require course.has_true_lift(), course.stays_above(halvings, floor_bits)

  spec excess = true_log2(course.top(at)) - true_log2(course.start) - course.top_height(at)
  claim course.top(at) > 0
    and 0 <= excess <= course.odd_steps(halvings) * error_per_odd_step(floor_bits)

  model.is_above_sooner(course.multiplier, course.start, halvings, floor_bits, at + 1)
  height_is_close(course, at + 1, floor_bits)
  logarithm.log_of_double(course.number(at + 1))
  model.odd_steps_grow(course.multiplier, course.start, at + 1, halvings)
}

// No odd step of a stretch that's judged clear leads above the peak.
pub proof fn clear_is_right(
  profile: Profile,
  course: Course,
  headroom: Height,
  floor_bits: FloorBits,
  peak: Int,
) {
  require profile.may_be_judged(course, floor_bits), profile.warrants(:clear, headroom, floor_bits)
  require peak > 0, headroom.units() < true_log2(peak) - true_log2(course.start)
  claim model.are_tops_below(course.multiplier, course.start, profile.halvings, peak)

  prove every at in 0..profile.halvings {
    if course.is_odd(at) { course.top(at) < peak }
  } by {
    top_is_close(course, at, profile.halvings, floor_bits)
    logarithm.log_is_monotonic(peak, course.top(at))
  }
}

// A stop is just before an odd step that leads higher than every earlier one of the stretch.
pub proof fn stop_is_right(
  profile: Profile,
  course: Course,
  headroom: Height,
  floor_bits: FloorBits,
  stop: Size,
) {
  require profile.may_be_judged(course, floor_bits)
  require profile.warrants(:stop_after(stop), headroom, floor_bits)
  claim stop < profile.halvings and course.is_odd(stop)
  claim model.are_tops_below(course.multiplier, course.start, stop, course.top(stop))

  top_is_close(course, stop, profile.halvings, floor_bits)
  prove every at in 0..stop {
    if course.is_odd(at) { course.top(at) < course.top(stop) }
  } by {
    shortfall_grows(course, at + 1, stop + 1, floor_bits)
    logarithm.log_of_double(course.number(at + 1))
    logarithm.log_of_double(course.number(stop + 1))
    logarithm.log_is_monotonic(course.top(stop), course.top(at))
  }
}

// What `judge` found in the heights.
pub spec fn Profile.warrants(
  self,
  verdict: Verdict,
  headroom: Height,
  floor_bits: FloorBits,
) -> Bool {
  error = @odd_steps * error_per_odd_step(floor_bits)
  match verdict {
    :clear => @summit is not some(summit) or summit.height.units() + error <= headroom.units()
    :stop_after(stop) => @summit is some(summit) and stop == summit.halvings_before
  }
}

pub spec fn Profile.may_be_judged(self, course: Course, floor_bits: FloorBits) -> Bool {
  @describes(course) and course.has_true_lift() and course.stays_above(@halvings, floor_bits)
}
