// Follows a number until it reaches 1, repeats or runs out of steps, jumping wherever that's safe.
// On request it also stops at its drop, which is its first number below its start.
part proofs/flight

import big { Nat, bit_size, power }
import ./cycle { Cycle, Landmark, Logbook }
import ./height { Height }
import ./in_place
import ./jump { Jumper }
import ./leg { Leg, is_afforded, lands_after }
import ./logarithm
import ./model { are_all_below, are_tops_below, avoids_one, has_no_drop, number_at }
import ./profile { Course, FloorBits, Profile }
import ./rule { Multiplier, Point, Span, Steps }
import ./word

// The headroom to judge by in order to be told of a stretch's summit, however low that is.
const no_headroom = height.lowest

// A headroom to this many places settles all but near ties, in a seventh of the time.
const rough_places = 16

const two = Nat.from_u64(2)

pub type Ending = finished | dropped | cycle(Cycle) | unfinished

// `peak` is the first point at which the flight had its largest number. For a cycle, `last` is the
// first point whose number had been seen before.
pub data Flight { ending: Ending, last: Point, peak: Point }

// What a flight is followed to, unless a cycle or the limit comes first.
pub type Goal = one | drop_below(read Nat)

// A start of 1 is already at the finish. Any other drops by the time that it gets there.
pub fn Goal.new(start: read Nat, until_drop: Bool) -> Goal {
  if until_drop and start.to_u64() != 1 { :drop_below(start) } else { :one }
}

// Returns the least number that doesn't end the flight.
pub fn Goal.lowest(self) -> read Nat {
  match self {
    :one => two
    :drop_below(start) => start
  }
}

fn Goal.is_met_at(self, here: Point) -> Bool {
  match self {
    :one => here.is_finish()
    :drop_below(start) => here.number.compare(start) < 0
  }
}

pub fn Goal.ending(self) -> Ending {
  match self {
    :one => :finished
    :drop_below(_) => :dropped
  }
}

// Under 3n+1 a random number takes about 7 steps for each of its bits, and 2^n - 1 about 13.
pub fn default_limit(start: Nat) -> Steps { 1_000_000 + 50 * start.bit_length() }

pub fn follow(start: Nat, edit jumper: Jumper, limit: Steps, until_drop: Bool = false) -> Flight {
  require not start.is_zero()
  claim if result.ending is :finished { result.last.number.value() == 1 }
  claim if result.ending is :unfinished {
    result.last.steps == limit and result.last.number.value() != 1
  }

  claim if result.ending is :dropped { until_drop and result.last.number.value() < start.value() }

  // The rest hold unless a wrong number has passed its check, as `audit.Luck` explains.
  spec m = old jumper.multiplier
  spec first = start.value()

  // The last number and the counts are those of single steps, and neither 1 nor the limit is
  // passed.
  claim if jumper.luck.holds {
    result.last.is_on_flight(m, first)
      and avoids_one(m, first, result.last.steps)
      and result.last.steps <= limit
  }

  // The peak is one of the flight's points. Every earlier number is lower, and none is higher.
  claim if jumper.luck.holds {
    result.peak.is_on_flight(m, first)
      and result.peak.steps <= result.last.steps
      and are_all_below(m, first, result.peak.steps, result.peak.number.value())
      and are_all_below(m, first, result.last.steps + 1, result.peak.number.value() + 1)
  }

  // No number before the last is below the start, and the last is only if it's called a drop.
  claim if jumper.luck.holds and until_drop {
    has_no_drop(m, first, result.last.steps)
      and (result.ending is :dropped) == (number_at(m, first, result.last.steps) < first)
  }

  claim if jumper.luck.holds and result.ending is :cycle(found) {
    found.is_exact(m, first) and result.last.steps == found.end()
  }

  // A survey has millions of small flights, which are quickest in a machine word.
  if jumper.tuning.never_jumps_in_a_word() {
    if word.follow(start, jumper.multiplier, limit, until_drop) is some(flown) { return flown }
  }

  goal = Goal(start, until_drop)
  var pilot = Pilot.new(start, until_drop), logbook = Logbook.new(start)
  loop {
    invariant if jumper.luck.holds {
      pilot.knows_its_peak(m)
        and pilot.has_passed_no_drop(m)
        and pilot.here.steps <= limit
        and logbook.ends_before(pilot.here.steps)
    }

    if goal.is_met_at(pilot.here) { return pilot.land(goal.ending()) }

    if logbook.closed_cycle(pilot.here, edit jumper) is some(found) {
      last = jumper.travel(found.entry, found.length)
      proof if jumper.luck.holds {
        cycle.no_record_comes_later(found, m, first, pilot.peak.steps)
        rule.stays_on_flight(found.entry, last, m, first)
      }

      return Flight { ending: :cycle(found), last, peak: pilot.peak }
    }

    if pilot.here.steps == limit { return pilot.land(:unfinished) }

    if jumper.tuning.is_short(pilot.here.number) {
      prove if jumper.luck.holds { pilot.may_stroll(m, goal.lowest().value()) }
      pilot.stroll(jumper, limit, goal.lowest())
    } else {
      pilot.advance(edit jumper, limit)
    }
  }
}

type Pilot { here: Point, peak: Point, until_drop: Bool, start: ProofOnly<Nat> }

fn Pilot.new(start: Nat, until_drop: Bool = false) -> Pilot {
  Pilot {
    here: Point { number: start },
    peak: Point { number: start },
    until_drop,
    start: proof_only(start),
  }
}

fn Pilot.land(take self, ending: Ending) -> Flight { Flight { ending, last: @here, peak: @peak } }

// Takes single steps, which are quicker than planning a jump for a number of a few words. Stops at
// the limit, below `lowest`, once the number outgrows those words, or somewhere on a cycle.
fn Pilot.stroll(edit self, jumper: Jumper, limit: Steps, lowest: Nat) {
  require @here.steps < limit
  spec m = jumper.multiplier
  spec is_right = (old self).may_stroll(m, lowest.value())
  claim old @here.steps < @here.steps <= limit
  claim if is_right { @knows_its_peak(m) and @has_passed_no_drop(m) }

  var landmark = Landmark(@here.number)
  lowest_bits = lowest.bit_length()
  loop {
    invariant old @here.steps <= @here.steps < limit
    invariant if is_right { @may_stroll(m, lowest.value()) }

    if @here.number.is_odd() {
      @take_odd_step(jumper.multiplier)
      if @here.steps == limit or not jumper.tuning.is_short(@here.number) { return }
    }

    spec before = self
    @take_halvings(min(limit - @here.steps, max(1, @here.number.bit_length() - lowest_bits)))
    proof if is_right { halvings_pass_nothing(before, self, m, lowest.value()) }
    if @here.steps == limit or @here.number.compare(lowest) < 0 { return }
    if landmark.is_revisited(@here.number) { return }
  }
}

inline fn Pilot.take_odd_step(edit self, multiplier: Multiplier) {
  proved require @here.number.value() % 2 == 1
  claim @here.steps == old @here.steps + 1
  claim @here.number.value() == multiplier * (old @here).number.value() + 1
  claim if (old self).may_step(multiplier) { @knows_its_peak(multiplier) }
  claim if (old self).has_not_dropped(multiplier) { @has_passed_no_drop(multiplier) }

  in_place.multiply_and_add_one(edit @here.number, multiplier)
  @here.steps += 1
  @here.odd_steps += 1
  @update_peak()
}

// Takes one or more of the halvings that come next.
inline fn Pilot.take_halvings(edit self, most: Steps) {
  claim 0 < @here.steps - old @here.steps <= most and @has_only_halved(old self)

  count = in_place.low_zeros(@here.number, most)
  in_place.shift_down(edit @here.number, count)
  @here.steps += count
}

// Moves on by at least one step.
fn Pilot.advance(edit self, edit jumper: Jumper, limit: Steps) {
  require @here.steps < limit
  spec m = old jumper.multiplier
  proved require @here.number.value() != 1 and if jumper.luck.holds { @knows_its_peak(m) }
  proved require if jumper.luck.holds { @has_not_dropped(m) }
  claim if jumper.luck.holds { @has_passed_no_drop(m) }
  claim if jumper.luck.holds {
    old jumper.luck.holds and @knows_its_peak(m) and old @here.steps < @here.steps <= limit
  }

  // The headroom costs far more than a step of a small number does.
  if jumper.reach(@here, limit).is_empty() { return @step(jumper.multiplier) }

  floor_bits = jumper.tuning.floor_bits
  rough = logarithm.headroom(@peak.number, @here.number, rough_places)
  spec course = jumper.course(@here.number.value())
  planned =
    Leg.plan(edit jumper, @here, limit, @until_drop, seen => @headroom_for(seen, rough, floor_bits))
  if take planned is some(leg) {
    headroom = @headroom_for(leg.profile, rough, floor_bits)
    :stop_after(stop) = leg.profile.judge(headroom, floor_bits) else {
      stretch = leg.profile
      landing = leg.landing else jumper.jump(@here, Span.of_halvings(stretch.halvings)).landing
      proof if jumper.luck.holds {
        profile.clear_is_right(stretch, course, headroom, floor_bits, @peak.number.value())
        jump_passes_nothing(self, landing, m, floor_bits, stretch.halvings, 0, @peak.number.value())
        jump_passes_no_drop(self, landing, m, stretch.halvings)
      }

      @here = landing
      return
    }

    proof if jumper.luck.holds {
      profile.stop_is_right(leg.profile, course, headroom, floor_bits, stop)
    }

    @climb(edit jumper, leg, stop, limit)
  }

  @step(jumper.multiplier)
}

// Returns the rough headroom, unless the stretch's summit is too near the peak to be judged by it.
// If that summit is the very next step, it's quicker to take the step.
fn Pilot.headroom_for(self, stretch: Profile, rough: Height, floor_bits: FloorBits) -> Height {
  most = rough.plus(logarithm.headroom_error(rough_places))
  is_near_tie = stretch.judge(rough, floor_bits) is :stop_after(stop)
    and stop > 0
    and stretch.judge(most, floor_bits) is :clear
  if is_near_tie { logarithm.headroom(@peak.number, @here.number) } else { rough }
}

// Takes each leg whose summit is certainly beaten in the next one. Stops just before the first
// summit that isn't.
fn Pilot.climb(edit self, edit jumper: Jumper, take leg: Leg, first_stop: Size, limit: Steps) {
  spec m = old jumper.multiplier
  proved require if jumper.luck.holds {
    @is_bound_for(
      first_stop,
      leg,
      jumper.course(@here.number.value()),
      jumper.tuning.floor_bits,
      limit,
    )
  }

  proved require if jumper.luck.holds {
    @has_not_dropped(m) and leg.is_safe_from(@here, m, @until_drop)
  }

  claim if jumper.luck.holds { @has_not_dropped(m) }
  claim if jumper.luck.holds {
    old jumper.luck.holds and @may_step(m) and old @here.steps <= @here.steps < limit
  }

  floor_bits = jumper.tuning.floor_bits
  var stop = first_stop
  while leg.landing.take() is some(landing) and leg.is_climbing(stop) {
    spec course = jumper.course(@here.number.value())

    invariant if jumper.luck.holds {
      old jumper.luck.holds
        and old @here.steps <= @here.steps
        and @is_bound_for(stop, leg, course, floor_bits, limit)
        and @has_not_dropped(m)
        and leg.is_safe_from(@here, m, @until_drop)
    }

    next = Leg.plan(edit jumper, landing, limit, @until_drop, _ => no_headroom) else break
    var both = copy leg.profile
    both.extend(next.profile)
    :stop_after(later) = both.judge(no_headroom, floor_bits) else break
    if later < leg.profile.halvings { break }

    proof if jumper.luck.holds {
      end = leg.profile.halvings
      legs_may_be_judged_together(both, leg.profile, next.profile, course, floor_bits)
      profile.stop_is_right(both, course, no_headroom, floor_bits, later)
      later_summit_takes_over(course, stop, end, later)
      jump_passes_nothing(self, landing, m, floor_bits, end, course.top(stop), course.top(later))
      jump_passes_no_drop(self, landing, m, end)
    }

    stop = later - leg.profile.halvings
    (@here, leg) = (landing, next)
  }

  spec foot = self
  if stop > 0 { @here = jumper.jump(@here, Span.of_halvings(stop)).landing }
  proof if jumper.luck.holds {
    summit_is_next(
      foot,
      @here,
      stop,
      leg,
      jumper.course(foot.here.number.value()),
      floor_bits,
      limit,
    )
    jump_passes_no_drop(foot, @here, m, leg.profile.halvings)
  }
}

// Only a single step ever sets the peak, and by comparing whole numbers.
inline fn Pilot.update_peak(edit self) {
  if @here.number.compare(@peak.number) > 0 { @peak = @here }
}

fn Pilot.step(edit self, multiplier: Multiplier) {
  claim @peak == if @here.number.value() > (old @peak).number.value() { @here } else { old @peak }
  claim @here.steps == old @here.steps + 1
  claim if (old self).may_step(multiplier) { @knows_its_peak(multiplier) }
  claim if (old self).has_not_dropped(multiplier) { @has_passed_no_drop(multiplier) }

  @here.step(multiplier)
  @update_peak()
  proof if (old self).may_step(multiplier) { step_keeps_right(old self, self, multiplier) }
}
