// Follows a number until it reaches 1, repeats or runs out of steps. On request it also stops at
// its drop, which is its first number below its start.
//
// This decides how a flight ends. A pilot moves it from one stop to the next, by single steps while
// its number is short, and otherwise by jumping wherever that's safe.
import big { Nat }
import ./cycle { Cycle, Logbook }
import ./jump { Jumper }
import ./model { are_all_below, avoids_one, has_no_drop, number_at }
import ./pilot { Pilot }
import ./rule { Point, Steps }
import ./word

const two = Nat.from_u64(2)

pub type Ending = finished | dropped | cycle(Cycle) | unfinished

// `peak` is the first point at which the flight had its largest number. For a cycle, `last` is the
// first point whose number had been seen before.
pub data Flight { ending: Ending, last: Point, peak: Point }

// What a flight is followed to, unless a cycle or the limit comes first.
pub type Goal = one | drop_below(read Nat)

// A start of 1 is already at the finish. Any other drops by the time that it gets there.
pub fn Goal.new(start: read Nat, until_drop: Bool) -> Goal {
  if until_drop and start.to_u64() != 1 { :drop_below(start) } else { :one }
}

// Returns the least number that doesn't end the flight.
pub fn Goal.lowest(self) -> read Nat {
  match self {
    :one => two
    :drop_below(start) => start
  }
}

fn Goal.is_met_at(self, here: Point) -> Bool {
  match self {
    :one => here.is_finish()
    :drop_below(start) => here.number.compare(start) < 0
  }
}

pub fn Goal.ending(self) -> Ending {
  match self {
    :one => :finished
    :drop_below(_) => :dropped
  }
}

// Under 3n+1 a random number takes about 7 steps for each of its bits, and 2^n - 1 about 13.
pub fn default_limit(start: Nat) -> Steps { 1_000_000 + 50 * start.bit_length() }

pub fn follow(start: Nat, edit jumper: Jumper, limit: Steps, until_drop: Bool = false) -> Flight {
  require not start.is_zero()
  claim if result.ending is :finished { result.last.number.value() == 1 }
  claim if result.ending is :unfinished {
    result.last.steps == limit and result.last.number.value() != 1
  }

  claim if result.ending is :dropped { until_drop and result.last.number.value() < start.value() }

  // The rest hold unless a wrong number has passed its check, as `audit.Luck` explains.
  spec m = old jumper.multiplier
  spec first = start.value()

  // The last number and the counts are those of single steps, and neither 1 nor the limit is
  // passed.
  claim if jumper.luck.holds {
    result.last.is_on_flight(m, first)
      and avoids_one(m, first, result.last.steps)
      and result.last.steps <= limit
  }

  // The peak is one of the flight's points. Every earlier number is lower, and none is higher.
  claim if jumper.luck.holds {
    result.peak.is_on_flight(m, first)
      and result.peak.steps <= result.last.steps
      and are_all_below(m, first, result.peak.steps, result.peak.number.value())
      and are_all_below(m, first, result.last.steps + 1, result.peak.number.value() + 1)
  }

  // No number before the last is below the start, and the last is only if it's called a drop.
  claim if jumper.luck.holds and until_drop {
    has_no_drop(m, first, result.last.steps)
      and (result.ending is :dropped) == (number_at(m, first, result.last.steps) < first)
  }

  claim if jumper.luck.holds and result.ending is :cycle(found) {
    found.is_exact(m, first) and result.last.steps == found.end()
  }

  // A survey has millions of small flights, which are quickest in a machine word.
  if jumper.tuning.never_jumps_in_a_word() {
    if word.follow(start, jumper.multiplier, limit, until_drop) is some(flown) { return flown }
  }

  goal = Goal(start, until_drop)
  var pilot = Pilot.new(start, until_drop), logbook = Logbook.new(start)
  loop {
    invariant if jumper.luck.holds {
      pilot.knows_its_peak(m)
        and pilot.has_passed_no_drop(m)
        and pilot.here.steps <= limit
        and logbook.ends_before(pilot.here.steps)
    }

    if goal.is_met_at(pilot.here) { return pilot.land(goal.ending()) }

    if logbook.closed_cycle(pilot.here, edit jumper) is some(found) {
      last = jumper.travel(found.entry, found.length)
      proof if jumper.luck.holds {
        cycle.no_record_comes_later(found, m, first, pilot.peak.steps)
        rule.stays_on_flight(found.entry, last, m, first)
      }

      return Flight { ending: :cycle(found), last, peak: pilot.peak }
    }

    if pilot.here.steps == limit { return pilot.land(:unfinished) }

    if jumper.tuning.is_short(pilot.here.number) {
      prove if jumper.luck.holds { pilot.may_stroll(m, goal.lowest().value()) }
      pilot.stroll(jumper, limit, goal.lowest())
    } else {
      pilot.advance(edit jumper, limit)
    }
  }
}
