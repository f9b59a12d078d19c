// Takes single steps in a machine word, which allocates nothing and remembers no path.
import big { Nat }
import ./cycle { Landmark }
import ./flight { Ending, Flight, Goal }
import ./model { are_all_below, avoids_one, has_no_drop, number_at, odd_steps_at }
import ./rule { Multiplier, Point, Steps }

// Returns none if the flight doesn't fit a word up to its limit, or is bound for a cycle.
pub fn follow(
  start: Nat,
  multiplier: Multiplier,
  limit: Steps,
  until_drop: Bool = false,
) -> Flight? {
  require not start.is_zero()
  spec first = start.value()
  claim if result is some(flown) {
    flown.last.is_on_flight(multiplier, first)
      and avoids_one(multiplier, first, flown.last.steps)
      and flown.last.steps <= limit
      and (flown.ending is :dropped) == (until_drop and flown.last.number.value() < first)
      and (flown.ending is :finished)
        == (flown.last.number.value() == 1 and flown.ending is not :dropped)
      and (flown.ending is :finished | :dropped
        or (flown.ending is :unfinished and flown.last.steps == limit))
      and if until_drop { has_no_drop(multiplier, first, flown.last.steps) }
  }

  claim if result is some(flown) {
    flown.peak.is_on_flight(multiplier, first)
      and flown.peak.steps <= flown.last.steps
      and are_all_below(multiplier, first, flown.peak.steps, flown.peak.number.value())
      and are_all_below(multiplier, first, flown.last.steps + 1, flown.peak.number.value() + 1)
  }

  goal = Goal(start, until_drop)
  lowest = try goal.lowest().to_u64()
  var walk = Walk.new(try start.to_u64(), multiplier)
  match walk.go(lowest, limit) {
    :too_low => walk.land(goal.ending())
    :too_large | :in_a_cycle => none
    :at_limit => {
      // A cycle may have closed without the landmark showing it yet. If so, going on will show it.
      unfinished = walk.land(:unfinished)
      if walk.go(lowest, Int.max_value()) is :in_a_cycle { none } else { unfinished }
    }
  }
}

// Does the flight come back to this number, without outgrowing a word or reaching 1?
pub fn is_on_a_cycle(number: u64, multiplier: Multiplier) -> Bool {
  var walk = Walk.new(number, multiplier)
  walk.go(2, Int.max_value()) is :in_a_cycle and walk.here.number == number
}

type Place { number: u64, steps: Steps = 0, odd_steps: Steps = 0 }

fn Place.point(self) -> Point {
  Point { number: Nat.from_u64(@number), steps: @steps, odd_steps: @odd_steps }
}

spec fn Place.is_on_flight(self, multiplier: Multiplier, start: Int) -> Bool {
  @number == number_at(multiplier, start, @steps)
    and @odd_steps == odd_steps_at(multiplier, start, @steps)
}

type Walk { start: u64, multiplier: Multiplier, here: Place, peak: Place }
  claim @here.is_on_flight(@multiplier, @start) and avoids_one(@multiplier, @start, @here.steps)
  claim @peak.is_on_flight(@multiplier, @start) and @peak.steps <= @here.steps
  claim are_all_below(@multiplier, @start, @peak.steps, @peak.number)
  claim are_all_below(@multiplier, @start, @here.steps + 1, @peak.number + 1)

type Stop = too_low | at_limit | too_large | in_a_cycle

fn Walk.new(start: u64, multiplier: Multiplier) -> Walk {
  Walk { start, multiplier, here: Place { number: start }, peak: Place { number: start } }
}

fn Walk.land(self, ending: Ending) -> Flight {
  Flight { ending, last: @here.point(), peak: @peak.point() }
}

// On a cycle it stops within a few turns, or after just one if the start is on that cycle.
fn Walk.go(edit self, lowest: u64, limit: Steps) -> Stop {
  proved require @here.steps <= limit, lowest > 1
  claim @here.steps <= limit
  claim if lowest >= @start and has_no_drop(@multiplier, @start, old @here.steps) {
    has_no_drop(@multiplier, @start, @here.steps)
  }

  claim if result is :too_low { @here.number < lowest }
  claim if result is :at_limit { @here.number >= lowest and @here.steps == limit }

  var landmark = Landmark(@here.number)
  while @here.number >= lowest {
    invariant if lowest >= @start and has_no_drop(@multiplier, @start, old @here.steps) {
      has_no_drop(@multiplier, @start, @here.steps)
    }

    if @here.steps == limit { return :at_limit }

    if @here.number % 2 == 0 {
      @here.number /= 2
    } else {
      @here.number = @here.number.checked_mul(@multiplier)?.checked_add(1) else return :too_large
      @here.odd_steps += 1
    }

    @here.steps += 1
    if @here.number > @peak.number { @peak = @here }
    if @here.number == @start or landmark.is_revisited(@here.number) { return :in_a_cycle }
  }

  :too_low
}
