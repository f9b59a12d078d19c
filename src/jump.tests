import ./plain

type Halvings = Int where 0 <= it <= 400

// Steps through the same stretch, with no tables.
fn plain_profile(start: Nat, multiplier: Multiplier, halvings: Size) -> Profile {
  odd = Profile.of_odd(multiplier)
  var number = start, profile = Profile {}
  for _ in 0..halvings {
    profile.extend(if number.is_odd() { odd } else { Profile.of_even() })
    number = plain.after_halvings(number, multiplier, 1).0
  }

  profile
}

test "a jump has the effect and the profile of its single steps" (
  words: List<u64>,
  multiplier: Multiplier,
  halvings: Halvings,
  split_above: u8,
  share_above: u8,
) {
  start = Nat.from_limbs(words)
  jump = Jumper.new(multiplier, Tuning {
    index_bits: 3,
    split_above: Int(split_above) + 1,
    share_above,
  }).scout(start, halvings)

  var point = Point { number: start }
  jump.apply(edit point)

  (number, odd_steps) = plain.after_halvings(start, multiplier, halvings)
  expect point == Point { number, steps: halvings + odd_steps, odd_steps }
  expect jump.profile == plain_profile(start, multiplier, halvings)
}

test "the longest jump stops short of the finish and the limit" {
  jumper = Jumper.new(3, Tuning { index_bits: 3, floor_bits: 1 })
  for start in 1..=260 {
    for limit in 0..20 {
      var point = Point { number: Nat.from_u64(u64(start)) }
      jumper.scout(point.number, jumper.reach(point, limit)).apply(edit point)
      expect point.steps <= limit

      var number = Nat.from_u64(u64(start))
      for _ in 0..point.steps {
        number = plain.next(number, 3)
        expect number != Nat.from_u64(1)
      }
    }
  }
}
