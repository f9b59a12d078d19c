import big { Nat }
import random
import ./plain
import ./profile { Profile }

const wide_tables = Tables(3, 12)

// Returns low bits whose flight under 3n+1 climbs this many bits, and then hovers there. That keeps
// the drift high, so that each hop's rounding counts for as much as it can.
fn hovering(seed: Int, halvings: Size, bits_up: Int) -> Nat {
  one = Nat.from_u64(1)
  var rng = random.new(seed), low = Nat.zero(), reached = Nat.zero(), factor = one
  for done in 0..halvings {
    is_odd = rng.below(10) < if factor.bit_length() <= done + bits_up { 9 } else { 1 }
    if reached.is_odd() != is_odd {
      (low, reached) = (low.add(one.shl(done)), reached.add(factor))
    }

    if is_odd { factor = factor.mul(Nat.from_u64(3)) }
    reached = plain.after_halvings(reached, 3, 1).0
  }

  low
}

test "a glide's drift is off by less than a quarter, right up to where it gives up" (seed: u32) {
  expect_close_drifts(seed)
}

test "a glide's drift stays close if the flight dips at its end, and glides from higher than usual" {
  expect_close_drifts(3_623_480_284)
}

fn expect_close_drifts(seed: u32) {
  halvings = 500 + Int(seed % 2000)
  most = Span.of_halvings(halvings)
  var rungs = Ladder(3, 64 << Int(seed % 6)), glided = 0, refused = 0
  rungs.extend(halvings, halvings)
  glider = Glider { tables: wide_tables, ladder: rungs, share_above: 300 }

  // Only the last height is so far up that no dip brings it back within the limit.
  for bits_up in [26, 28, 30, 32, 34, 36, 38, 40, 64] {
    start = hovering(seed, halvings, bits_up)
    var trail = Trail(3, Profile.of_odd(3), start.limbs)
    drift = glider.glide(start.low_limbs(most.words()), most, edit trail) catch _ {
      refused += 1
      continue
    }

    (landing, odd_steps) = plain.after_halvings(start, 3, halvings)
    scaled = start.mul(Nat.from_u64(3).pow(odd_steps)).to_integer()
    unit = Nat.from_u64(1).shl(halvings).to_integer()
    exact =
      landing.shl(halvings).to_integer().sub(scaled).divide_to_float(unit) else panic("it's small")
    expect (drift - exact).abs() <= (exact * F64(halvings)).ldexp(-50) < 0.25
    glided += 1
  }

  expect glided > 0 and refused > 0
}
