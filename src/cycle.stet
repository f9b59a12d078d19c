// Notices when a flight comes back to a number, and measures the cycle.
//
// A cycle is only ever noticed by `Logbook.closed_cycle`, which is asked at each of a flight's
// stops, including the one at its limit.
// - If the cycle's numbers all fit a word, as every known one's do, it's noticed at the first stop
//   after it closes. So it's never missed for the limit.
// - Any other is noticed when the flight stops on the same number twice, and the limit could come
//   first.
//
// Single steps make no stops on their way, so on a cycle they'd go round until the limit. They keep
// a `Landmark`, which only tells them to stop.
part proofs/cycle

import big { Nat }
import ./jump { Jumper }
import ./model { number_at }
import ./rule { Multiplier, Point, Steps }
import ./word

// `entry` is the flight's first point on the cycle, and `length` the fewest steps that return to
// it.
pub data Cycle { entry: Point, length: Steps, smallest: Nat }

pub spec fn Cycle.end(self) -> Int { @entry.steps + @length }

// The flight comes back to the entry after `length` steps, and repeats no number before that.
pub spec fn Cycle.is_exact(self, multiplier: Multiplier, start: Int) -> Bool {
  opaque
  @entry.is_on_flight(multiplier, start)
    and @length > 0
    and number_at(multiplier, start, @end()) == @entry.number.value()
    and is_smallest(@smallest.value(), multiplier, start, @entry.steps, @end())
    and every late in 0..@end() {
      every early in 0..late {
        number_at(multiplier, start, early) != number_at(multiplier, start, late)
      }
    }
}

spec fn is_smallest(number: Int, multiplier: Multiplier, start: Int, from: Int, to: Int) -> Bool {
  (every step in from..to { number <= number_at(multiplier, start, step) })
    and any step in from..to { number_at(multiplier, start, step) == number }
}

// A number from earlier in a run of single steps. It moves up whenever the moves have doubled, so a
// run that's on a cycle soon comes back to it. That's Brent's method.
pub type Landmark<T> { number: T, moves: Int = 0 }

pub fn Landmark.new<T>(take number: T) -> Landmark<T> { Landmark { number } }

// Counts a move to this number, and returns whether that has come back to the landmark.
pub inline fn Landmark.is_revisited<T: Equal + Copy>(edit self, number: T) -> Bool {
  from number

  if number == @number { return true }

  @moves += 1
  if @moves.count_ones() == 1 { @number = number }
  false
}

// Remembers each number that a flight has stopped at. Jumps are long, so there are few of them.
pub type Logbook { pub readonly start: read Nat, steps_by_fingerprint: Map<u64, Steps> }

pub spec fn Logbook.ends_before(self, step: Int) -> Bool {
  every _, seen in @steps_by_fingerprint { seen < step }
}

pub fn Logbook.new(start: read Nat) -> Logbook { Logbook { start, steps_by_fingerprint: Map() } }

// Records a stop, and returns the cycle that the flight has been round, if it notices one.
pub fn Logbook.closed_cycle(edit self, here: Point, edit jumper: Jumper) -> Cycle? {
  spec first = (old @start).value()
  spec is_next =
    here.is_on_flight(old jumper.multiplier, first) and (old self).ends_before(here.steps)
  proved require if jumper.luck.holds { here.is_on_flight(jumper.multiplier, first) }
  claim old jumper.luck.holds or not jumper.luck.holds
  claim if is_next { @ends_before(here.steps + 1) }
  claim if is_next and jumper.luck.holds and result is some(found) {
    found.is_exact(jumper.multiplier, first) and found.end() <= here.steps
  }

  @visit(here, edit jumper) else word_cycle(@start, here, edit jumper)
}

// Records a stop. Returns the cycle if the flight has stopped at this number before.
fn Logbook.visit(edit self, here: Point, edit jumper: Jumper) -> Cycle? {
  spec first = (old @start).value()
  spec is_next =
    here.is_on_flight(old jumper.multiplier, first) and (old self).ends_before(here.steps)
  claim old jumper.luck.holds or not jumper.luck.holds
  claim if is_next { @ends_before(here.steps + 1) }
  claim if is_next and jumper.luck.holds and result is some(found) {
    found.is_exact(jumper.multiplier, first) and found.end() <= here.steps
  }

  key = fingerprint(here.number)
  seen = @steps_by_fingerprint.get(key)
  @steps_by_fingerprint[key] = here.steps
  seen_at = try seen

  // Two numbers may share a fingerprint, so the earlier one is worked out again and compared.
  earlier = jumper.travel(Point { number: @start }, seen_at)
  if earlier.number != here.number { return none }

  measure(@start, earlier, edit jumper)
}

// Returns a cycle of numbers below 2^64 if the flight has been all the way round it, whatever it
// stopped at on the way.
fn word_cycle(start: Nat, here: Point, edit jumper: Jumper) -> Cycle? {
  spec first = start.value()
  proved require if jumper.luck.holds { here.is_on_flight(jumper.multiplier, first) }
  claim old jumper.luck.holds or not jumper.luck.holds
  claim if jumper.luck.holds and result is some(found) {
    found.is_exact(jumper.multiplier, first) and found.end() <= here.steps
  }

  // Nothing has closed yet, and looking ahead would slow a survey of short flights.
  if here.steps == 0 { return none }
  if not word.is_on_a_cycle(try here.number.to_u64(), jumper.multiplier) { return none }

  found = measure(start, here, edit jumper)
  if found.entry.steps + found.length <= here.steps { found } else { none }
}

// The point has to be on a cycle.
fn measure(start: Nat, member: Point, edit jumper: Jumper) -> Cycle {
  spec m = old jumper.multiplier
  spec first = start.value()
  proved require if jumper.luck.holds { member.is_on_flight(m, first) }
  claim if jumper.luck.holds {
    old jumper.luck.holds and result.is_exact(m, first) and result.entry.steps <= member.steps
  }

  // The first turn is no longer than any other way back to the member.
  claim every length in 1..result.length {
    number_at(m, member.number.value(), length) != member.number.value()
  }

  (length, smallest) = go_around(member.number, jumper.multiplier)
  proof model.steps_add(m, first, member.steps, length)
  cycle = Cycle { entry: find_entry(start, member.steps, length, edit jumper), length, smallest }
  proof if jumper.luck.holds { cycle_is_exact(cycle, m, first, member.steps) }
  cycle
}

// No two numbers of one word have the same fingerprint. Of a long number, only the ends are read.
fn fingerprint(number: Nat) -> u64 {
  words = number.limbs
  var hash = u64(words.size)
  for word in words.first_items(8) + words[min(8, words.size)..].last_items(8) {
    hash = (hash.rotate_left(29) ^ word) *% 0x9e37_79b9_7f4a_7c15
  }

  hash
}

// Returns the length and the smallest number of the cycle that `member` is on.
fn go_around(member: Nat, multiplier: Multiplier) -> (Steps, Nat) {
  claim is_one_turn(multiplier, member.value(), result.0, result.1.value())

  var here = Point { number: member }, smallest = member
  loop {
    invariant here.number.value() == number_at(multiplier, member.value(), here.steps)
    invariant is_under_way(multiplier, member.value(), here.steps + 1, smallest.value())

    here.step(multiplier)
    proof here.number.equals_by_value(member)
    if here.number == member { return (here.steps, smallest) }
    if here.number.compare(smallest) < 0 { smallest = here.number }
  }
}

// Bisects the flight for its first point on the cycle, since it may have jumped over that one.
fn find_entry(start: Nat, on_cycle: Steps, length: Steps, edit jumper: Jumper) -> Point {
  spec m = old jumper.multiplier
  spec first = start.value()
  proved require if jumper.luck.holds { comes_back(m, first, on_cycle, length) }
  claim if jumper.luck.holds {
    old jumper.luck.holds
      and result.is_on_flight(m, first)
      and result.steps <= on_cycle
      and is_first_to_come_back(m, first, result.steps, length)
  }

  var earliest = Point { number: start }, latest = on_cycle
  while earliest.steps < latest {
    invariant earliest.steps <= latest <= on_cycle
    invariant if jumper.luck.holds {
      old jumper.luck.holds
        and earliest.is_on_flight(m, first)
        and comes_back(m, first, latest, length)
        and (earliest.steps == 0 or not comes_back(m, first, earliest.steps - 1, length))
    }

    var middle = jumper.travel(earliest, (latest - earliest.steps) / 2)
    later = jumper.travel(middle, length)
    proof if jumper.luck.holds {
      rule.stays_on_flight(middle, later, m, first)
      later.number.equals_by_value(middle.number)
    }

    if later.number == middle.number {
      latest = middle.steps
    } else {
      middle.step(jumper.multiplier)
      earliest = middle
    }
  }

  earliest
}
