// Takes single steps in a machine word, which allocates nothing and remembers no path.
import big { Nat }
import ./flight { Ending, Flight }
import ./rule { Multiplier, Point, Steps }

// Returns none if the flight outgrows a word before its limit, or is bound for a cycle.
pub fn follow(start: u64, multiplier: Multiplier, limit: Steps) -> Flight? {
  var walk = Walk { here: Place { number: start }, peak: Place { number: start } }
  match walk.go(multiplier, limit) {
    :at_one => walk.land(:finished)
    :too_large | :in_a_cycle => none
    :at_limit => {
      // A cycle is noticed late here. But if one had closed, nothing new could come after it.
      unfinished = walk.land(:unfinished)
      if walk.go(multiplier, Int.max_value()) is :in_a_cycle { none } else { unfinished }
    }
  }
}

type Place { number: u64, steps: Steps = 0, odd_steps: Steps = 0 }

fn Place.point(self) -> Point {
  Point { number: Nat.from_u64(@number), steps: @steps, odd_steps: @odd_steps }
}

type Walk { here: Place, peak: Place }
type Stop = at_one | at_limit | too_large | in_a_cycle

fn Walk.land(self, ending: Ending) -> Flight {
  Flight { ending, last: @here.point(), peak: @peak.point() }
}

// Finds a cycle by Brent's method, with a landmark that moves up whenever the steps have doubled.
fn Walk.go(edit self, multiplier: Multiplier, limit: Steps) -> Stop {
  var landmark = @here
  while @here.number != 1 {
    if @here.steps == limit { return :at_limit }

    if @here.number % 2 == 0 {
      @here.number /= 2
    } else {
      @here.number = @here.number.checked_mul(multiplier)?.checked_add(1) else return :too_large
      @here.odd_steps += 1
    }

    @here.steps += 1
    if @here.number > @peak.number { @peak = @here }
    if @here.number == landmark.number { return :in_a_cycle }
    if @here.steps / 2 >= landmark.steps { landmark = @here }
  }

  :at_one
}
