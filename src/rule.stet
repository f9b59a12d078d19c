// The hailstone rule, one step at a time.
import big { Nat }

pub type Multiplier = u64 where it % 2 == 1, "has to be odd"
pub type Steps = Int where it >= 0, "can't be negative"

// A place in a flight: the number that's reached after `steps` steps, of which `odd_steps`
// multiplied.
pub data Point { number: Nat, steps: Steps = 0, odd_steps: Steps = 0 }

// Halves an even number. Multiplies an odd one, and adds one.
pub fn Point.step(edit self, multiplier: Multiplier) {
  spec before = (old @number).value()
  claim @number.value() == if before % 2 == 0 { before / 2 } else { multiplier * before + 1 }
  claim @steps == old @steps + 1 and @odd_steps == old @odd_steps + before % 2

  if @number.is_odd() {
    @number = @number.mul(Nat.from_u64(multiplier)).add(Nat.from_u64(1))
    @odd_steps += 1
  } else {
    @number = @number.shr(1)
  }

  @steps += 1
}

pub fn Point.is_finish(self) -> Bool {
  claim result == (@number.value() == 1)

  @number.to_u64() == 1
}
