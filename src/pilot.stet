// Moves a flight on and keeps its peak, without passing the finish, the limit or the drop.
part climb, stroll, proofs/pilot

import big { Nat, bit_size, power }
import ./cycle { Landmark }
import ./flight { Ending, Flight }
import ./height { Height }
import ./in_place
import ./jump { Jumper }
import ./leg { Leg, is_afforded, lands_after }
import ./logarithm
import ./model { are_all_below, are_tops_below, avoids_one, has_no_drop, number_at }
import ./profile { Course, FloorBits, Profile }
import ./rule { Multiplier, Point, Span, Steps }

// A headroom to this many places settles all but near ties, in a seventh of the time.
const rough_places = 16

pub type Pilot {
  pub readonly here: Point,
  pub readonly peak: Point,
  until_drop: Bool,
  start: ProofOnly<Nat>,
}

pub fn Pilot.new(start: Nat, until_drop: Bool = false) -> Pilot {
  Pilot {
    here: Point { number: start },
    peak: Point { number: start },
    until_drop,
    start: proof_only(start),
  }
}

pub fn Pilot.land(take self, ending: Ending) -> Flight {
  Flight { ending, last: @here, peak: @peak }
}

// Jumps a leg that has nothing above the peak. Otherwise it climbs to the summit that might be, and
// takes a single step onto it. Either way it moves on by at least one step.
pub fn Pilot.advance(edit self, edit jumper: Jumper, limit: Steps) {
  require @here.steps < limit
  spec m = old jumper.multiplier
  proved require @here.number.value() != 1 and if jumper.luck.holds { @knows_its_peak(m) }
  proved require if jumper.luck.holds { @has_not_dropped(m) }
  claim if jumper.luck.holds { @has_passed_no_drop(m) }
  claim if jumper.luck.holds {
    old jumper.luck.holds and @knows_its_peak(m) and old @here.steps < @here.steps <= limit
  }

  // The headroom costs far more than a step of a small number does.
  if jumper.reach(@here, limit).is_empty() { return @step(jumper.multiplier) }

  floor_bits = jumper.tuning.floor_bits
  rough = logarithm.headroom(@peak.number, @here.number, rough_places)
  spec course = jumper.course(@here.number.value())
  planned =
    Leg.plan(edit jumper, @here, limit, @until_drop, seen => @headroom_for(seen, rough, floor_bits))
  if take planned is some(leg) {
    headroom = @headroom_for(leg.profile, rough, floor_bits)
    :stop_after(stop) = leg.profile.judge(headroom, floor_bits) else {
      stretch = leg.profile
      landing = leg.landing else jumper.jump(@here, Span.of_halvings(stretch.halvings)).landing
      proof if jumper.luck.holds {
        profile.clear_is_right(stretch, course, headroom, floor_bits, @peak.number.value())
        jump_passes_nothing(self, landing, m, floor_bits, stretch.halvings, 0, @peak.number.value())
        jump_passes_no_drop(self, landing, m, stretch.halvings)
      }

      @here = landing
      return
    }

    proof if jumper.luck.holds {
      profile.stop_is_right(leg.profile, course, headroom, floor_bits, stop)
    }

    @climb(edit jumper, leg, stop, limit)
  }

  @step(jumper.multiplier)
}

// Returns the rough headroom, unless the stretch's summit is too near the peak to be judged by it.
// If that summit is the very next step, it's quicker to take the step.
fn Pilot.headroom_for(self, stretch: Profile, rough: Height, floor_bits: FloorBits) -> Height {
  most = rough.plus(logarithm.headroom_error(rough_places))
  is_near_tie = stretch.judge(rough, floor_bits) is :stop_after(stop)
    and stop > 0
    and stretch.judge(most, floor_bits) is :clear
  if is_near_tie { logarithm.headroom(@peak.number, @here.number) } else { rough }
}

fn Pilot.step(edit self, multiplier: Multiplier) {
  claim @peak == if @here.number.value() > (old @peak).number.value() { @here } else { old @peak }
  claim @here.steps == old @here.steps + 1
  claim if (old self).may_step(multiplier) { @knows_its_peak(multiplier) }
  claim if (old self).has_not_dropped(multiplier) { @has_passed_no_drop(multiplier) }

  @here.step(multiplier)
  @update_peak()
  proof if (old self).may_step(multiplier) { step_keeps_right(old self, self, multiplier) }
}

// Only a single step ever sets the peak, and by comparing whole numbers.
inline fn Pilot.update_peak(edit self) {
  if @here.number.compare(@peak.number) > 0 { @peak = @here }
}
