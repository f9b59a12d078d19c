// Why a pilot's moves pass neither the finish, nor the limit, nor the peak, nor the drop.
part of pilot

// The flight is right so far, and its numbers are all below the bound. That's just above the peak,
// except on a climb, when it may be the summit ahead.
spec fn Pilot.is_right(self, m: Multiplier, bound: Int) -> Bool {
  start = @start.value()
  start > 0
    and @here.is_on_flight(m, start)
    and @peak.is_on_flight(m, start)
    and @peak.steps <= @here.steps
    and avoids_one(m, start, @here.steps)
    and are_all_below(m, start, @peak.steps, @peak.number.value())
    and are_all_below(m, start, @here.steps + 1, max(bound, @peak.number.value() + 1))
}

pub spec fn Pilot.knows_its_peak(self, m: Multiplier) -> Bool { @is_right(m, 0) }

spec fn Pilot.may_step(self, m: Multiplier) -> Bool {
  @here.number.value() != 1 and @is_right(m, model.next(m, @here.number.value()))
}

// The number that it's at may be the drop.
pub spec fn Pilot.has_passed_no_drop(self, m: Multiplier) -> Bool {
  not @until_drop or has_no_drop(m, @start.value(), @here.steps)
}

spec fn Pilot.has_not_dropped(self, m: Multiplier) -> Bool {
  not @until_drop or has_no_drop(m, @start.value(), @here.steps + 1)
}

spec fn is_summit(course: Course, stop: Int) -> Bool {
  course.is_odd(stop) and are_tops_below(course.multiplier, course.start, stop, course.top(stop))
}

// The pilot is on its way up to the summit that's `stop` halvings into the leg.
spec fn Pilot.is_bound_for(
  self,
  stop: Int,
  leg: Leg,
  course: Course,
  floor_bits: FloorBits,
  limit: Steps,
) -> Bool {
  course.start == @here.number.value()
    and leg.is_right_from(@here, course, floor_bits, limit)
    and 0 <= stop < leg.profile.halvings
    and is_summit(course, stop)
    and @is_right(course.multiplier, course.top(stop))
}

proof fn jump_passes_nothing(
  pilot: Pilot,
  landing: Point,
  m: Multiplier,
  floor_bits: FloorBits,
  room: Int,
  old_bound: Int,
  bound: Int,
) {
  spec number = pilot.here.number.value()
  spec halvings = landing.halvings_since(pilot.here)

  require pilot.is_right(m, old_bound), old_bound <= bound, landing.is_landing_from(pilot.here, m)
  require halvings <= room, model.stays_above(m, number, room, floor_bits)
  require are_tops_below(m, number, halvings, bound)

  claim Pilot { ..pilot, here: landing }.is_right(m, bound)

  (start, done) = (pilot.start.value(), pilot.here.steps)
  above_peak = pilot.peak.number.value() + 1
  rule.landing_is_reached(landing, pilot.here, m)
  rule.stays_on_flight(pilot.here, landing, m, start)
  prove every step in done..landing.steps + 1 {
    1 < number_at(m, start, step) < max(bound, above_peak)
  } by {
    model.steps_add(m, start, done, step - done)
    model.tops_bound_all(m, number, halvings, bound, step - done)
    model.floor_bounds_all(m, number, room, floor_bits, halvings, step - done)
  }
}

proof fn jump_passes_no_drop(pilot: Pilot, landing: Point, m: Multiplier, room: Int) {
  spec halvings = landing.halvings_since(pilot.here)

  require pilot.here.is_on_flight(m, pilot.start.value()), pilot.has_not_dropped(m)
  require landing.is_landing_from(pilot.here, m), halvings <= room
  require not pilot.until_drop or is_afforded(pilot.here, m, room)

  claim Pilot { ..pilot, here: landing }.has_not_dropped(m)

  (start, number, done) = (pilot.start.value(), pilot.here.number.value(), pilot.here.steps)
  if pilot.until_drop {
    prove every at in 0..halvings + 1 { model.after_halvings(m, number, at) >= start } by {
      count = at + model.odd_steps_in(m, number, at)
      model.halvings_are_steps(m, number, at)
      model.steps_add(m, start, done, count)
      if at > 0 { model.afforded_is_no_drop(m, start, done + count) }
    }

    prove every step in done..landing.steps + 1 { number_at(m, start, step) >= start } by {
      model.steps_add(m, start, done, step - done)
      model.landings_bound_all(m, number, halvings, start, step - done)
    }
  }
}

proof fn legs_may_be_judged_together(
  both: Profile,
  first: Profile,
  next: Profile,
  course: Course,
  floor_bits: FloorBits,
) {
  require both.is_join_of(first, next), first.may_be_judged(course, floor_bits)
  require next.may_be_judged(course.after(first.halvings), floor_bits)
  claim both.may_be_judged(course, floor_bits) and both.halvings == first.halvings + next.halvings

  profile.joining_covers(both, first, next, course, none)
  model.floors_join(course.multiplier, course.start, first.halvings, next.halvings, floor_bits)
}

// A summit beyond the leg's end beats the leg's own, and is still a summit when seen from there.
proof fn later_summit_takes_over(course: Course, stop: Int, end: Int, later: Int) {
  require 0 <= stop < end <= later, course.is_odd(stop), is_summit(course, later)

  spec m = course.multiplier
  spec top = course.top(later)
  claim course.top(stop) < top and are_tops_below(m, course.start, end, top)
  claim is_summit(course.after(end), later - end) and course.after(end).top(later - end) == top

  rest = course.after(end)
  profile.course_goes_on(course, end, later - end)
  prove every at in 0..later - end { not rest.is_odd(at) or rest.top(at) < top } by {
    profile.course_goes_on(course, end, at)
  }
}

proof fn summit_is_next(
  pilot: Pilot,
  landing: Point,
  stop: Int,
  leg: Leg,
  course: Course,
  floor_bits: FloorBits,
  limit: Steps,
) {
  spec m = course.multiplier

  require pilot.is_bound_for(stop, leg, course, floor_bits, limit),
    lands_after(landing, pilot.here, m, stop)

  claim Pilot { ..pilot, here: landing }.may_step(m) and landing.steps < limit

  end = leg.profile.halvings
  jump_passes_nothing(pilot, landing, m, floor_bits, end, course.top(stop), course.top(stop))
}

proof fn step_keeps_right(before: Pilot, after: Pilot, m: Multiplier) {
  require before.may_step(m), after.start == before.start
  require after.here.is_reached_from(before.here, m), after.here.steps == before.here.steps + 1
  require after.peak
    == if after.here.number.value() > before.peak.number.value() { after.here } else { before.peak }
  claim after.knows_its_peak(m)
}

// `lowest` is the least number that doesn't end the flight.
pub spec fn Pilot.may_stroll(self, m: Multiplier, lowest: Int) -> Bool {
  @knows_its_peak(m)
    and @has_passed_no_drop(m)
    and 2 <= lowest <= @here.number.value()
    and (not @until_drop or lowest == @start.value())
}

spec fn Pilot.has_only_halved(self, before: Pilot) -> Bool {
  @here.number.value() * power(2, @here.steps - before.here.steps) == before.here.number.value()
    and @here.odd_steps == before.here.odd_steps
    and @peak == before.peak
    and @start == before.start
    and @until_drop == before.until_drop
}

// Every number before the last is longer than `lowest`, unless there's just one halving.
proof fn halvings_pass_nothing(before: Pilot, after: Pilot, m: Multiplier, lowest: Int) {
  spec number = before.here.number.value()
  spec count = after.here.steps - before.here.steps

  require before.may_stroll(m, lowest), after.has_only_halved(before)
  require 0 < count <= max(1, bit_size(number) - bit_size(lowest))

  claim after.knows_its_peak(m) and after.has_passed_no_drop(m)

  (start, done, last) = (before.start.value(), before.here.steps, after.here.number.value())
  model.steps_add(m, start, done, count)
  model.zeros_are_steps(m, last, count, count)
  prove every step in done..done + count { lowest <= number_at(m, start, step) <= number } by {
    model.steps_add(m, start, done, step - done)
    halving_stays_between(m, last, count, step - done, lowest)
  }
}

proof fn halving_stays_between(m: Multiplier, last: Int, count: Int, at: Int, lowest: Int) {
  spec number = last * power(2, count)

  require 0 < lowest <= number, 0 <= at < count
  require count <= max(1, bit_size(number) - bit_size(lowest))

  claim lowest <= number_at(m, number, at) <= number

  model.zeros_are_steps(m, last, count, at)
  big.exponents_add(2, count - at, at)
  if at > 0 {
    big.bit_size_lower_bound(number)
    big.bit_size_upper_bound(lowest)
    big.power_of_two_is_monotonic(bit_size(lowest) + at, bit_size(number) - 1)
    big.exponents_add(2, bit_size(lowest), at)
  }
}
