// The plain versions that the fast code is compared with. They call none of it.
import big { Nat }
import random
import runtime
import sim
import tasks
import ./cycle { Cycle }
import ./flight { Flight }
import ./rule { Multiplier, Point, Steps }

pub fn next(number: Nat, multiplier: u64) -> Nat {
  if number.has_bit(0) {
    Nat.from_u64(multiplier).mul(number).add(Nat.from_u64(1))
  } else {
    number.shr(1)
  }
}

// Returns the number just after this many halvings, and how many odd steps there were on the way.
pub fn after_halvings(start: Nat, multiplier: u64, halvings: Size) -> (Nat, Int) {
  var number = start, even_steps = 0, odd_steps = 0
  while even_steps < halvings {
    if number.has_bit(0) { odd_steps += 1 } else { even_steps += 1 }
    number = next(number, multiplier)
  }

  (number, odd_steps)
}

// The spec, one step at a time.
pub fn plain_flight(
  start: Nat,
  multiplier: Multiplier,
  limit: Steps,
  until_drop: Bool = false,
) -> Flight {
  var last = Point { number: start }, peak = Point { number: start }
  var path = List<Point>(), seen = Map<List<u64>, Int>()
  loop {
    if until_drop and last.number.compare(start) < 0 {
      return Flight { ending: :dropped, last, peak }
    }

    if last.number == Nat.from_u64(1) { return Flight { ending: :finished, last, peak } }
    if seen.get(last.number.limbs) is some(at) {
      var smallest = last.number
      for member in path[at..] {
        if member.number.compare(smallest) < 0 { smallest = member.number }
      }

      found = Cycle { entry: path[at], length: last.steps - at, smallest }
      return Flight { ending: :cycle(found), last, peak }
    }

    if last.steps == limit { return Flight { ending: :unfinished, last, peak } }
    seen[last.number.limbs] = last.steps
    path.push(last)
    last = Point {
      number: next(last.number, multiplier),
      steps: last.steps + 1,
      odd_steps: last.odd_steps + Int(last.number.has_bit(0)),
    }

    if last.number.compare(peak.number) > 0 { peak = last }
  }
}

pub fn random_number(seed: Int, bits: Size) -> Nat {
  var rng = random.new(seed)
  Nat.from_bytes(rng.bytes(bits / 8 + 1)).low_bits(bits).add(Nat.from_u64(1))
}

// Returns words in runs, which are each random or repeat a value that's hard on carries.
pub fn patchy_words(seed: Int, count: Size) -> List<u64> {
  var rng = random.new(seed), words = List<u64>()
  hard: List<u64> = [0, 1, u64.max_value(), 1 << 63, 0x7fff_fbff_ffdf_ffff, 0x8000_8000_8000_8000]
  while words.size < count {
    repeated = hard.get(rng.below(2 * hard.size))
    for _ in 0..=rng.below(count - words.size) {
      words.push(repeated else rng.bytes(8).load_le64(0))
    }
  }

  words
}

// Returns digits in runs, which are each random, zeros or nines.
pub fn patchy_digits(seed: Int, count: Size) -> Text {
  var rng = random.new(seed), digits = ""
  while digits.size < count {
    repeated = [0, 9].get(rng.below(3))
    for _ in 0..=rng.below(count - digits.size) { digits.add_int(repeated else rng.below(10)) }
  }

  digits
}

// Is the work stopped by `residue.confirm`?
pub fn fails_its_check(work: concurrent fn()) -> Bool {
  sim.allow_panics(1)
  tasks.isolated(() => work()) catch _ {
    return runtime.last_stop() is some(stop) and stop.message.contains("failed its check")
  }

  false
}
