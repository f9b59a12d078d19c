// Follows a number until it reaches 1, repeats or runs out of steps, jumping wherever that's safe.
import big { Nat }
import ./cycle { Cycle, Logbook }
import ./jump { Jump, Jumper }
import ./profile { Height }
import ./rule { Multiplier, Point, Span, Steps }

// How far to look ahead, in order to choose between a long jump and a short one.
const glance = Span.of_halvings(256)

// The headroom to judge by in order to be told of a stretch's summit, however low that is.
const no_headroom = i128.min_value()

pub type Ending = finished | cycle(Cycle) | unfinished

// `peak` is the first point at which the flight had its largest number. For a cycle, `last` is the
// first point whose number had been seen before.
pub data Flight { ending: Ending, last: Point, peak: Point }

pub fn follow(start: Nat, take jumper: Jumper, limit: Steps) -> Flight {
  require not start.is_zero()
  claim if result.ending is :finished { result.last.number.value() == 1 }
  claim if result.ending is :unfinished {
    result.last.steps == limit and result.last.number.value() != 1
  }

  var pilot = Pilot.new(start), logbook = Logbook.new(start)
  while not pilot.here.is_finish() {
    if logbook.visit(pilot.here, jumper) is some(found) {
      last = jumper.travel(found.entry, found.length)
      return Flight { ending: :cycle(found), last, peak: pilot.peak }
    }

    if pilot.here.steps == limit { return pilot.land(:unfinished) }
    pilot.advance(edit jumper, limit)
  }

  pilot.land(:finished)
}

type Pilot { here: Point, peak: Point }

fn Pilot.new(start: Nat) -> Pilot {
  Pilot { here: Point { number: start }, peak: Point { number: start } }
}

fn Pilot.land(self, ending: Ending) -> Flight { Flight { ending, last: @here, peak: @peak } }

// Moves on by at least one step.
fn Pilot.advance(edit self, edit jumper: Jumper, limit: Steps) {
  require @here.steps < limit

  headroom = profile.headroom(@peak.number, @here.number)
  match take plan_leg(edit jumper, @here, headroom, limit) {
    :none_fits => @step(jumper.multiplier)
    :clear(jump) => @here = take jump.landing
    :has_summit(jump, halvings) => {
      @climb(edit jumper, jump, halvings, limit)
      @step(jumper.multiplier)
    }
  }
}

// Takes each jump whose summit is certainly beaten in the next one. Stops just before the first
// summit that isn't.
fn Pilot.climb(edit self, edit jumper: Jumper, take jump: Jump, first_stop: Size, limit: Steps) {
  var stop = first_stop
  while is_climbing(jump.profile, stop) {
    :has_summit(next, _) = plan_leg(edit jumper, jump.landing, no_headroom, limit) else break
    var both = copy jump.profile
    both.extend(next.profile)
    :stop_after(later) = both.judge(no_headroom, jumper.tuning.floor_bits) else break
    if later < jump.profile.halvings { break }

    stop = later - jump.profile.halvings
    @here = replace(edit jump, next).landing
  }

  if stop > 0 { @here = jumper.jump(@here, Span.of_halvings(stop)).landing }
}

// Is the summit, which comes after `stop` halvings, in the stretch's second half?
fn is_climbing(stretch: profile.Profile, stop: Size) -> Bool { 2 * stop >= stretch.halvings }

type Leg =
  | none_fits
  | clear(Jump)
  | has_summit(Jump, Size)  // The summit may be a record, and comes after this many halvings.

// Works out a jump that can be judged. Whatever lies past a summit is worked out for nothing, so
// it's only a long one if a glance shows the flight keeping below its peak, or climbing.
fn plan_leg(edit jumper: Jumper, from: Point, headroom: Height, limit: Steps) -> Leg {
  var most = jumper.reach(from, limit).within(glance)
  if most.is_empty() { return :none_fits }

  floor_bits = jumper.tuning.floor_bits
  ahead = jumper.scout(from.number, most)
  is_promising = match ahead.judge(headroom, floor_bits) {
    :clear => true
    :stop_after(stop) => is_climbing(ahead, stop)
    :too_close => false
  }

  if is_promising {
    jumper.prepare(from.number)
    most = jumper.stride(from, limit)
  } else {
    most = shorten(jumper, from.number, most, headroom)
  }

  loop {
    jump = jumper.jump(from, most)
    match jump.profile.judge(headroom, floor_bits) {
      :clear => return :clear(jump)
      :stop_after(stop) => return :has_summit(jump, stop)
      :too_close =>
        most = shorten(jumper, from.number, Span.of_halvings(jump.profile.halvings / 2), headroom)
    }
  }
}

// Halves a span until its stretch can be judged, as one of a single halving always can.
fn shorten(jumper: Jumper, number: Nat, most: Span, headroom: Height) -> Span {
  ahead = jumper.scout(number, most)
  if ahead.judge(headroom, jumper.tuning.floor_bits) is not :too_close { return most }
  shorten(jumper, number, Span.of_halvings(ahead.halvings / 2), headroom)
}

// Only a single step ever sets the peak, and by comparing whole numbers.
fn Pilot.step(edit self, multiplier: Multiplier) {
  claim @peak == if @here.number.value() > (old @peak).number.value() { @here } else { old @peak }

  @here.step(multiplier)
  if @here.number.compare(@peak.number) > 0 { @peak = @here }
}
