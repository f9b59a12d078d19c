// Notices when a flight comes back to a number, and measures the cycle.
import big { Nat }
import ./jump { Jumper }
import ./rule { Point, Steps }

// `entry` is the flight's first point on the cycle, and `length` the fewest steps that return to
// it.
pub data Cycle { entry: Point, length: Steps, smallest: Nat }

// Remembers each number that a flight has stopped at. Jumps are long, so there are few of them.
pub type Logbook { start: read Nat, steps_by_fingerprint: Map<u64, Steps> }

pub fn Logbook.new(start: read Nat) -> Logbook { Logbook { start, steps_by_fingerprint: Map() } }

// Records a stop. Returns the cycle if the flight has stopped at this number before.
pub fn Logbook.visit(edit self, here: Point, edit jumper: Jumper) -> Cycle? {
  key = fingerprint(here.number)
  seen = @steps_by_fingerprint.get(key)
  @steps_by_fingerprint[key] = here.steps
  seen_at = try seen

  // Two numbers may share a fingerprint, so the earlier one is worked out again and compared.
  start = Point { number: @start }
  earlier = jumper.travel(start, seen_at)
  if earlier.number != here.number { return none }

  (length, smallest) = go_around(here.number, jumper)
  Cycle { entry: find_entry(start, earlier, length, edit jumper), length, smallest }
}

// No two numbers of one word have the same fingerprint. Of a long number, only the ends are read.
fn fingerprint(number: Nat) -> u64 {
  words = number.limbs
  var hash = u64(words.size)
  for word in words.first_items(8) + words[min(8, words.size)..].last_items(8) {
    hash = (hash.rotate_left(29) ^ word) *% 0x9e37_79b9_7f4a_7c15
  }

  hash
}

// Returns the length and the smallest number of the cycle that `member` is on.
fn go_around(member: Nat, jumper: Jumper) -> (Steps, Nat) {
  var here = Point { number: member }, smallest = member
  loop {
    here.step(jumper.multiplier)
    if here.number == member { return (here.steps, smallest) }
    if here.number.compare(smallest) < 0 { smallest = here.number }
  }
}

// Bisects the flight for its first point on the cycle, since it may have jumped over that one.
fn find_entry(start: Point, on_cycle: Point, length: Steps, edit jumper: Jumper) -> Point {
  var earliest = start, latest = on_cycle.steps
  while earliest.steps < latest {
    var middle = jumper.travel(earliest, (latest - earliest.steps) / 2)
    if jumper.travel(middle, length).number == middle.number {
      latest = middle.steps
    } else {
      middle.step(jumper.multiplier)
      earliest = middle
    }
  }

  earliest
}
