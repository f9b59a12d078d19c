// Follows a number until it reaches 1, repeats or runs out of steps, jumping wherever that's safe.
import big { Nat }
import ./cycle { Cycle, Logbook }
import ./jump { Jumper }
import ./rule { Multiplier, Point, Steps }

const short_stride = 64

pub type Ending = finished | cycle(Cycle) | unfinished

// `peak` is the first point at which the flight had its largest number. For a cycle, `last` is the
// first point whose number had been seen before.
pub data Flight { ending: Ending, last: Point, peak: Point }

pub fn follow(start: Nat, jumper: Jumper, limit: Steps) -> Flight {
  require not start.is_zero()
  claim if result.ending is :finished { result.last.number.value() == 1 }
  claim if result.ending is :unfinished {
    result.last.steps == limit and result.last.number.value() != 1
  }

  var pilot = Pilot.new(start), logbook = Logbook.new(start)
  while not pilot.here.is_finish() {
    if logbook.visit(pilot.here, jumper) is some(found) {
      last = jumper.travel(found.entry, found.length)
      return Flight { ending: :cycle(found), last, peak: pilot.peak }
    }

    if pilot.here.steps == limit { return pilot.land(:unfinished) }
    pilot.advance(jumper, limit)
  }

  pilot.land(:finished)
}

// `stride` is how many halvings to look ahead. Whatever lies past a summit is worked out for
// nothing, so it's kept to twice the distance that was last covered.
type Pilot { here: Point, peak: Point, stride: Size = short_stride }

fn Pilot.new(start: Nat) -> Pilot {
  Pilot { here: Point { number: start }, peak: Point { number: start } }
}

fn Pilot.land(self, ending: Ending) -> Flight { Flight { ending, last: @here, peak: @peak } }

// Moves on by at least one step.
fn Pilot.advance(edit self, jumper: Jumper, limit: Steps) {
  require @here.steps < limit

  headroom_bits = @peak.number.bit_length() - 1 - @here.number.bit_length()
  var halvings = min(@stride, jumper.reach(@here, limit))
  while halvings > 0 {
    // On a climb the summit is nearly always close to the end of the stretch. A waypoint before
    // that saves working out the whole jump again in order to stop there.
    far = halvings - halvings / 32
    ahead = jumper.scout(@here.number, far)
    var waypoint = @here, profile = copy ahead.profile
    ahead.apply(edit waypoint)
    profile.extend(jumper.scout(waypoint.number, halvings - far).profile)

    match profile.judge(headroom_bits, jumper.tuning.floor_bits) {
      :clear => {
        @here = waypoint
        @stride = 2 * halvings
        return
      }
      :stop_after(safe_halvings) => {
        var left = safe_halvings
        if left >= far { (@here, left) = (waypoint, left - far) }
        jumper.scout(@here.number, left).apply(edit @here)
        @stride = max(short_stride, 2 * safe_halvings)
        break
      }
      :too_close => halvings /= 2
    }
  }

  @step(jumper.multiplier)
}

// Only a single step ever sets the peak, and by comparing whole numbers.
fn Pilot.step(edit self, multiplier: Multiplier) {
  claim @peak == if @here.number.value() > (old @peak).number.value() { @here } else { old @peak }

  @here.step(multiplier)
  if @here.number.compare(@peak.number) > 0 { @peak = @here }
}
