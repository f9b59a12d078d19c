// Jumps over any number of halvings.
import big { Nat }
import parallel
import ./limbs
import ./product
import ./lookup { IndexBits, Tables }
import ./profile { FloorBits, Profile }
import ./rule { Multiplier, Point, Span, Steps }
import ./trail { Trail }

type Positive = Int where it > 0

// These change how fast a flight goes, and not where. Tests lower them to bring jumps to small
// numbers.
pub data Tuning {
  index_bits: IndexBits = 12,
  floor_bits: FloorBits = 64,    // No jump goes below 2 to this power.
  split_above: Positive = 4096,  // A jump of more halvings is made from two shorter ones.
  share_above: Size = 16_384,    // One of more than this is finished on two cores.
}

// Takes `high * 2^halvings + low` to `factor * high + addend`, for the `low` that it was made from.
pub type Jump { factor: Nat, addend: Nat, pub readonly profile: Profile }

fn Jump.landing(self, number: Nat) -> Nat {
  times(@factor, number.shr(@profile.halvings)).add(@addend)
}

fn times(a: Nat, b: Nat) -> Nat { limbs.to_nat(product.multiply(a.limbs, b.limbs)) }

// Moves the point that the jump was made for.
pub fn Jump.apply(self, edit point: Point) {
  point.number = @landing(point.number)
  point.steps += @profile.halvings + @profile.odd_steps
  point.odd_steps += @profile.odd_steps
}

pub type Jumper {
  pub readonly multiplier: Multiplier,
  pub readonly tuning: Tuning,
  tables: Tables,
  odd: Profile,
}

pub fn Jumper.new(multiplier: Multiplier, tuning: Tuning = Tuning {}) -> Jumper {
  Jumper {
    multiplier,
    tuning,
    tables: Tables.new(multiplier, tuning.index_bits),
    odd: Profile.of_odd(multiplier),
  }
}

// Returns the most halvings that a jump from here may have. A halving takes one bit off the number,
// and with the odd step that may come before it, uses two steps.
pub fn Jumper.reach(self, here: Point, limit: Steps) -> Size {
  claim result == 0 or here.steps + 2 * result <= limit
  claim result == 0 or here.number.value() >= big.power(2, result + @tuning.floor_bits)

  max(0, min(here.number.bit_length() - 1 - @tuning.floor_bits, (limit - here.steps) / 2))
}

// Returns the point that's `count` steps further on, with no regard for peaks.
pub fn Jumper.travel(self, from: Point, count: Steps) -> Point {
  goal = from.steps + count
  var here = from
  while here.steps < goal {
    halvings = @reach(here, goal)
    if halvings == 0 {
      here.step(@multiplier)
    } else {
      @scout(here.number, halvings).apply(edit here)
    }
  }

  here
}

// Works out the jump over the number's next `halvings`, from that many of its low bits. It follows
// those bits as a number of their own, which takes the same steps, and ends up as the addend.
pub fn Jumper.scout(self, number: Nat, halvings: Size) -> Jump {
  var trail = Trail(@odd)
  (factor, addend) = @cross(number, halvings, edit trail)
  Jump { factor, addend, profile: trail.profile(@tables) }
}

// Returns a jump's factor and addend.
fn Jumper.cross(self, number: Nat, halvings: Size, edit trail: Trail) -> (Nat, Nat) {
  low = number.low_bits(halvings)
  if halvings <= @tuning.split_above { return @hop_through(low, halvings, edit trail) }

  // Hops alone would take time in proportion to the square of the length. In halves, nearly all of
  // the work is a few large multiplications, which take little more than linear time.
  half = halvings / 2
  (first_factor, first_addend) = @cross(low, half, edit trail)
  middle = times(first_factor, low.shr(half)).add(first_addend)
  (factor, addend) = @cross(middle, halvings - half, edit trail)
  high = middle.shr(halvings - half)
  if halvings > @tuning.share_above {
    parallel.both_complete(() => times(first_factor, factor), () => times(factor, high).add(addend))
  } else {
    (times(first_factor, factor), times(factor, high).add(addend))
  }
}

simd fn Jumper.hop_through(self, low: Nat, halvings: Size, edit trail: Trail) -> (Nat, Nat) {
  used = halvings / 64 + 1
  var words = low.low_limbs(used + halvings * @multiplier.bit_width() / 64 + 2)
  var factor: List<u64> = [1]
  length = @tables.walk(edit words, used, Span.of_halvings(halvings), (_, hop) => {
    carry = limbs.multiply_add(edit factor, hop.factor, 0)
    if carry != 0 { factor.push(carry) }
  })

  trail.add(length, () => low.limbs)
  (limbs.to_nat(factor), limbs.to_nat(words).shr(halvings))
}
