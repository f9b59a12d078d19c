// The hailstone rule, one step at a time.
part proofs/rule

import big { Nat }
import ./model

pub type Multiplier = u64 where it % 2 == 1, "has to be odd"
pub type Steps = Int where it >= 0, "can't be negative"

// A place in a flight: the number that's reached after `steps` steps, of which `odd_steps`
// multiplied.
pub data Point { number: Nat, steps: Steps = 0, odd_steps: Steps = 0 }

// How many steps of each kind a stretch of a flight has, or may have.
pub data Span { halvings: Size = 0, odd_steps: Size = 0 }

// Each odd step is followed by a halving, so it's the halvings that run out.
pub fn Span.of_halvings(halvings: Size) -> Span { Span { halvings, odd_steps: halvings } }

pub fn Span.is_empty(self) -> Bool { @halvings == 0 or @odd_steps == 0 }

pub fn Span.plus(self, other: Span) -> Span {
  Span { halvings: @halvings + other.halvings, odd_steps: @odd_steps + other.odd_steps }
}

pub fn Span.minus(self, other: Span) -> Span {
  Span { halvings: @halvings - other.halvings, odd_steps: @odd_steps - other.odd_steps }
}

pub fn Span.within(self, other: Span) -> Span {
  Span { halvings: min(@halvings, other.halvings), odd_steps: min(@odd_steps, other.odd_steps) }
}

pub spec fn Span.fits(self, most: Span) -> Bool {
  @halvings <= most.halvings and @odd_steps <= most.odd_steps
}

// Is one of its counts reached, and neither passed?
pub spec fn Span.is_used_up_by(self, halvings: Int, odd_steps: Int) -> Bool {
  0 <= halvings <= @halvings
    and 0 <= odd_steps <= @odd_steps
    and (halvings == @halvings or odd_steps == @odd_steps)
}

// How many of a number's low words decide these steps.
pub fn Span.words(self) -> Size { @halvings.ceil_div(64) }

// Are its number and its counts those that single steps reach from the start?
pub spec fn Point.is_on_flight(self, multiplier: Multiplier, start: Int) -> Bool {
  @number.value() == model.number_at(multiplier, start, @steps)
    and @odd_steps == model.odd_steps_at(multiplier, start, @steps)
}

// The same, from any point.
pub spec fn Point.is_reached_from(self, from: Point, multiplier: Multiplier) -> Bool {
  count = @steps - from.steps
  count >= 0
    and @number.value() == model.number_at(multiplier, from.number.value(), count)
    and @odd_steps == from.odd_steps + model.odd_steps_at(multiplier, from.number.value(), count)
}

pub spec fn Point.halvings_since(self, from: Point) -> Int {
  (@steps - @odd_steps) - (from.steps - from.odd_steps)
}

// Are its number and its counts those that single steps reach, just after a halving?
pub spec fn Point.is_landing_from(self, from: Point, multiplier: Multiplier) -> Bool {
  halvings = @halvings_since(from)
  halvings >= 0
    and @number.value() == model.after_halvings(multiplier, from.number.value(), halvings)
    and @odd_steps == from.odd_steps + model.odd_steps_in(multiplier, from.number.value(), halvings)
}

// Returns the point that's a stretch further on, and has this number.
pub fn Point.after(self, span: Span, take number: Nat) -> Point {
  Point {
    number,
    steps: @steps + span.halvings + span.odd_steps,
    odd_steps: @odd_steps + span.odd_steps,
  }
}

// Halves an even number. Multiplies an odd one, and adds one.
pub fn Point.step(edit self, multiplier: Multiplier) {
  spec before = (old @number).value()
  claim @number.value() == if before % 2 == 0 { before / 2 } else { multiplier * before + 1 }
  claim @steps == old @steps + 1 and @odd_steps == old @odd_steps + before % 2
  claim @is_reached_from(old self, multiplier)

  if @number.is_odd() {
    @number = @number.mul(Nat.from_u64(multiplier)).add(Nat.from_u64(1))
    @odd_steps += 1
  } else {
    @number = @number.shr(1)
  }

  @steps += 1
}

pub fn Point.is_finish(self) -> Bool {
  claim result == (@number.value() == 1)

  @number.to_u64() == 1
}
