// Follows a number until it reaches 1, repeats or runs out of steps, jumping wherever that's safe.
import big { Nat }
import ./cycle { Cycle, Logbook }
import ./jump { Jumper }
import ./logarithm { Height }
import ./profile { Profile }
import ./rule { Multiplier, Point, Span, Steps }

// How far to look ahead, in order to choose between a long jump and a short one.
const glance = Span.of_halvings(256)

// The headroom to judge by in order to be told of a stretch's summit, however low that is.
const no_headroom = i128.min_value()

pub type Ending = finished | cycle(Cycle) | unfinished

// `peak` is the first point at which the flight had its largest number. For a cycle, `last` is the
// first point whose number had been seen before.
pub data Flight { ending: Ending, last: Point, peak: Point }

pub fn follow(start: Nat, take jumper: Jumper, limit: Steps) -> Flight {
  require not start.is_zero()
  claim if result.ending is :finished { result.last.number.value() == 1 }
  claim if result.ending is :unfinished {
    result.last.steps == limit and result.last.number.value() != 1
  }

  var pilot = Pilot.new(start), logbook = Logbook.new(start)
  while not pilot.here.is_finish() {
    if logbook.visit(pilot.here, edit jumper) is some(found) {
      last = jumper.travel(found.entry, found.length)
      return Flight { ending: :cycle(found), last, peak: pilot.peak }
    }

    if pilot.here.steps == limit { return pilot.land(:unfinished) }
    pilot.advance(edit jumper, limit)
  }

  pilot.land(:finished)
}

type Pilot { here: Point, peak: Point }

fn Pilot.new(start: Nat) -> Pilot {
  Pilot { here: Point { number: start }, peak: Point { number: start } }
}

fn Pilot.land(take self, ending: Ending) -> Flight { Flight { ending, last: @here, peak: @peak } }

// Moves on by at least one step.
fn Pilot.advance(edit self, edit jumper: Jumper, limit: Steps) {
  require @here.steps < limit

  headroom = logarithm.headroom(@peak.number, @here.number)
  if plan_leg(edit jumper, @here, headroom, limit) is some(leg) {
    :stop_after(stop) = leg.profile.judge(headroom, jumper.tuning.floor_bits) else {
      @here = leg.landing else jumper.jump(@here, Span.of_halvings(leg.profile.halvings)).landing
      return
    }

    @climb(edit jumper, leg, stop, limit)
  }

  @step(jumper.multiplier)
}

// Takes each leg whose summit is certainly beaten in the next one. Stops just before the first
// summit that isn't.
fn Pilot.climb(edit self, edit jumper: Jumper, take leg: Leg, first_stop: Size, limit: Steps) {
  var stop = first_stop
  while leg.landing.take() is some(landing) and is_climbing(leg.profile, stop) {
    next = plan_leg(edit jumper, landing, no_headroom, limit) else break
    var both = copy leg.profile
    both.extend(next.profile)
    :stop_after(later) = both.judge(no_headroom, jumper.tuning.floor_bits) else break
    if later < leg.profile.halvings { break }

    stop = later - leg.profile.halvings
    (@here, leg) = (landing, next)
  }

  if stop > 0 { @here = jumper.jump(@here, Span.of_halvings(stop)).landing }
}

// Is the summit, which comes after `stop` halvings, in the stretch's second half?
fn is_climbing(stretch: Profile, stop: Size) -> Bool { 2 * stop >= stretch.halvings }

// A stretch that isn't too close to judge. It has no landing yet if that's unlikely to be used.
type Leg { profile: Profile, landing: Point? = none }

// Whatever lies past a summit is worked out for nothing. So a leg is only long if a glance shows
// the flight keeping below its peak, or climbing. Returns none if there's no room to jump.
fn plan_leg(edit jumper: Jumper, from: Point, headroom: Height, limit: Steps) -> Leg? {
  near = jumper.reach(from, limit).within(glance)
  if near.is_empty() { return none }

  floor_bits = jumper.tuning.floor_bits
  var leg = Leg { profile: jumper.scout(from.number, near) }
  is_promising = match leg.profile.judge(headroom, floor_bits) {
    :clear => true
    :stop_after(stop) => is_climbing(leg.profile, stop)
    :too_close => false
  }

  if is_promising {
    jumper.prepare(from.number.bit_length(), limit - from.steps)
    jump = jumper.jump(from, jumper.stride(from, limit))
    leg = Leg { profile: jump.profile, landing: jump.landing }
  }

  // A stretch of one halving can always be judged.
  while leg.profile.judge(headroom, floor_bits) is :too_close {
    leg = Leg { profile: jumper.scout(from.number, Span.of_halvings(leg.profile.halvings / 2)) }
  }

  leg
}

// Only a single step ever sets the peak, and by comparing whole numbers.
fn Pilot.step(edit self, multiplier: Multiplier) {
  claim @peak == if @here.number.value() > (old @peak).number.value() { @here } else { old @peak }

  @here.step(multiplier)
  if @here.number.compare(@peak.number) > 0 { @peak = @here }
}
