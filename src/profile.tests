import big { Nat }
import ./plain
import ./rule { Point }

type Odd = u8 where it % 2 == 1

// Steps through a stretch. Returns its profile, and the number after each odd step, with the count
// of halvings before it.
fn walk(start: Nat, multiplier: Multiplier, halvings: Size) -> (Profile, List<(Size, Nat)>) {
  odd = Profile.of_odd(multiplier)
  var here = Point { number: start }, profile = Profile {}, tops = List<(Size, Nat)>()
  for done in 0..halvings {
    profile.extend(if here.number.is_odd() { odd } else { Profile.of_even() })
    if here.number.is_odd() {
      here.step(multiplier)
      tops.push((done, here.number))
    }

    here.step(multiplier)
  }

  (profile, tops)
}

// The floor is as low as can be, since that's where the added ones do the most to mislead.
test "a verdict never lets a jump hide a peak" {
  multiplier: Multiplier = each(1, 3, 5, 7, 9, 31, 33)
  for start in 4..300 {
    number = Nat.from_u64(u64(start))
    for halvings in 1..number.bit_length() - 1 {
      (profile, tops) = walk(number, multiplier, halvings)
      for headroom_bits in 0..4 {
        match profile.judge(Height { bits: headroom_bits }, number.bit_length() - 1 - halvings) {
          :clear => expect tops.all(((_, top)) => top.compare(number.shl(headroom_bits)) <= 0)
          :stop_after(stop) => {
            (_, summit) = tops.first_where(((at, _)) => at == stop) else panic("no odd step there")
            expect tops.all(((at, top)) => at >= stop or top.compare(summit) < 0)
          }
        }
      }
    }
  }
}

fn in_bits(log: Height) -> F64 { F64(log.bits) + F64(log.fraction) / F64(one_bit) }

// The floats here are good to far better than the 10^-9 of a bit that they're allowed.
test "a true height is between the estimate and its greatest error" {
  multiplier: Multiplier = each(1, 3, 5, 181)
  for start in 4..200 {
    number = Nat.from_u64(u64(start))
    for halvings in 1..number.bit_length() - 1 {
      (profile, _) = walk(number, multiplier, halvings)
      (end, _) = plain.after_halvings(number, multiplier, halvings)
      ratio = end.to_integer().divide_to_float(number.to_integer()) else panic("both are small")
      highest = profile.rise.plus(profile.max_error(number.bit_length() - 1 - halvings))
      expect in_bits(profile.rise) - 1e-9 <= ratio.log2() <= in_bits(highest) + 1e-9
    }
  }
}

test "far above the floor, the verdict picks out the true summit" (low: u64, multiplier: Odd) {
  start = Nat.from_limbs([low | 1, 0, 1])
  (profile, tops) = walk(start, multiplier, 64)
  :stop_after(stop) =
    profile.judge(Height { bits: -1 }, 64) else panic("the first step sets a record")
  (_, summit) = tops.first_where(((at, _)) => at == stop) else panic("no odd step there")
  expect tops.all(((_, top)) => top.compare(summit) <= 0)
}

test "a summit is picked out even if it's higher by one part in 2^63" {
  var profile = Profile.of_odd(0x8000_0000_0000_0001)
  for _ in 0..62 { profile.extend(Profile.of_even()) }
  profile.extend(Profile.of_odd(0x8000_0000_0000_0001))
  expect profile.judge(Height {}, 64) == :stop_after(63)
}

test "a profile is the same however its stretch is split" (first: List<Bool>, second: List<Bool>) {
  var joined = profile_of(first)
  joined.extend(profile_of(second))
  expect joined == profile_of(first + second)
}

fn profile_of(parities: [Bool]) -> Profile {
  odd = Profile.of_odd(5)
  var profile = Profile {}
  for is_odd in parities {
    profile.extend(if is_odd { odd } else { Profile.of_even() })
  }

  profile
}
