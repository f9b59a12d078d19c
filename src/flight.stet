// Follows a number until it reaches 1 or runs out of steps.
import big { Nat }
import ./rule { Multiplier, Point, Steps }

pub type Ending = finished | unfinished

// `peak` is the first point at which the flight had its largest number.
pub data Flight { ending: Ending, last: Point, peak: Point }

pub fn follow(start: Nat, multiplier: Multiplier, limit: Steps) -> Flight {
  require not start.is_zero()

  var here = Point { number: start }, peak = Point { number: start }
  while not here.is_finish() {
    if here.steps == limit { return Flight { ending: :unfinished, last: here, peak } }
    here.step(multiplier)
    if here.number.compare(peak.number) > 0 { peak = here }
  }

  Flight { ending: :finished, last: here, peak }
}
