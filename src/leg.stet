// Plans a leg, which is the stretch of a flight that its next jump may cover.
part proofs/leg

import ./ground { Ground }
import ./height { Height }
import ./jump { Jump, Jumper, Preview }
import ./model
import ./profile { Course, FloorBits, Profile }
import ./rule { Multiplier, Point, Span, Steps }

// How far to look ahead, in order to choose between a long jump and a short one.
const glance = Span.of_halvings(256)

// It has no landing yet if that's unlikely to be used. One that's cut short ends just before a
// halving that might be the drop.
pub data Leg { profile: Profile, landing: Point? = none, is_cut_short: Bool = false }

// Whatever lies past a summit is worked out for nothing. So a leg is only long if a glance shows
// the flight keeping below its peak, or climbing. Under `until_drop` it ends before any halving
// that might be the drop. Returns none if there's no room to jump.
pub fn Leg.plan(
  edit jumper: Jumper,
  from: Point,
  limit: Steps,
  until_drop: Bool,
  headroom_for: fn(Profile) -> Height,
) -> Leg? {
  spec course = (old jumper).course(from.number.value())
  claim old jumper.luck.holds or not jumper.luck.holds
  claim if jumper.luck.holds and result is some(planned) {
    planned.is_right_from(from, course, jumper.tuning.floor_bits, limit)
      and planned.is_safe_from(from, course.multiplier, until_drop)
  }

  reach = jumper.reach(from, limit)
  near = reach.within(glance)
  if near.is_empty() { return none }

  floor_bits = jumper.tuning.floor_bits
  ground = if until_drop { some(jumper.ground(from)) } else { none }
  var leg = try above_ground(edit jumper, :scout, from, near, ground)
  is_promising = match leg.profile.judge(headroom_for(leg.profile), floor_bits) {
    :clear => true
    :stop_after(stop) => leg.is_climbing(stop)
  }

  if is_promising and not leg.is_cut_short {
    jumper.prepare(from.number.bit_length(), limit - from.steps)
    stride = thinned(jumper.stride(from, limit), leg.profile)
    leg = above_ground(edit jumper, :jump, from, stride, ground) else panic("the glance was safe")
  }

  proof if jumper.luck.holds {
    model.spare_bits_keep_above(
      course.multiplier, course.start, reach.halvings, leg.profile.halvings, floor_bits,
    )
  }

  leg
}

// Is the summit, which comes after `stop` halvings, in the leg's second half?
pub fn Leg.is_climbing(self, stop: Size) -> Bool { 2 * stop >= @profile.halvings }

// A scout is the cheaper way to cover a stretch, but only a jump finds its landing.
type Way = scout | jump

// Covers a stretch, and covers it again shorter if it might have gone below the ground. Returns
// none if its very first halving might.
fn above_ground(edit jumper: Jumper, way: Way, from: Point, most: Span, ground: Ground?) -> Leg? {
  proved require jumper.suits(ground), not most.is_empty()
  spec course = (old jumper).course(from.number.value())
  claim old jumper.luck.holds or not jumper.luck.holds
  claim if jumper.luck.holds and result is some(leg) {
    leg.describes(from, course)
      and leg.profile.halvings > 0
      and leg.profile.span().fits(most)
      and jump.is_watched(ground, course.start, none, leg.profile.halvings)
  }

  tried = cover(edit jumper, way, from, most, ground)
  safe = tried.safe_halvings else return tried.leg
  if safe == 0 { return none }

  shorter = cover(edit jumper, way, from, Span.of_halvings(safe), none)
  proof if jumper.luck.holds {
    model.odd_steps_grow(course.multiplier, course.start, safe, tried.leg.profile.halvings)
  }

  Leg { ..shorter.leg, is_cut_short: true }
}

type Attempt { leg: Leg, safe_halvings: Size? }

fn cover(edit jumper: Jumper, way: Way, from: Point, most: Span, ground: Ground?) -> Attempt {
  proved require jumper.suits(ground)

  match way {
    :scout => {
      Preview { profile, safe_halvings } = jumper.scout(from.number, most, ground)
      Attempt { leg: Leg { profile }, safe_halvings }
    }
    :jump => {
      Jump { landing, profile, safe_halvings } = jumper.jump(from, most, ground)
      Attempt { leg: Leg { profile, landing }, safe_halvings }
    }
  }
}

// A stride expects an odd step for every two halvings, and other cores start on that factor. If the
// glance saw only a few, their work would be wasted, so this allows for twice its rate instead.
fn thinned(stride: Span, seen: Profile) -> Span {
  claim result.fits(stride) and result.is_empty() == stride.is_empty()

  if seen.odd_steps == 0 or 16 * seen.odd_steps > seen.halvings { return stride }
  likely = 1 + 2 * seen.odd_steps * stride.halvings / seen.halvings
  Span { ..stride, odd_steps: min(stride.odd_steps, likely) }
}
