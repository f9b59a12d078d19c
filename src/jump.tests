import ./plain

type Halvings = Int where 0 <= it <= 400

// Steps through the same stretch, with no tables.
fn plain_profile(start: Nat, multiplier: Multiplier, halvings: Size) -> Profile {
  odd = Profile.of_odd(multiplier)
  var number = start, profile = Profile {}
  for _ in 0..halvings {
    profile.extend(if number.is_odd() { odd } else { Profile.of_even() })
    number = plain.after_halvings(number, multiplier, 1).0
  }

  profile
}

test "a jump has the effect and the profile of its single steps" (
  words: List<u64>,
  multiplier: Multiplier,
  halvings: Halvings,
  split_above: u8,
  share_above: u8,
) {
  start = Nat.from_limbs(words)
  var jumper =
    Jumper.new(multiplier, Tuning { index_bits: 3, split_above: Int(split_above) + 1, share_above })

  jumper.prepare(400 * multiplier.bit_width())
  jump = jumper.jump(Point { number: start }, Span.of_halvings(halvings))
  (number, odd_steps) = plain.after_halvings(start, multiplier, halvings)
  expect jump.landing == Point { number, steps: halvings + odd_steps, odd_steps }
  expect jump.profile == plain_profile(start, multiplier, halvings)
}

test "a jump of a whole rung matches its single steps, whichever of its counts runs out" (
  seed: u32,
  split_above: u8,
) {
  multiplier: Multiplier = each(1, 3, 5)
  from = Point { number: Nat.from_limbs(plain.patchy_words(seed, 60) + [1]) }
  tuning = Tuning { index_bits: 4, split_above: Int(split_above) + 1, share_above: seed % 600 }
  var jumper = Jumper(multiplier, tuning)
  jumper.prepare(from.number.bit_length())
  most = jumper.stride(from, 100_000)
  jump = jumper.jump(from, most)
  expect most.minus(jump.profile.span()).is_empty()

  halvings = jump.profile.halvings
  (number, odd_steps) = plain.after_halvings(from.number, multiplier, halvings)
  expect jump.landing == Point { number, steps: halvings + odd_steps, odd_steps }
  expect jump.profile == plain_profile(from.number, multiplier, halvings)
}

test "a jump along a streak of zeros or ones matches its single steps" (
  high: u64,
  count: u8,
  halvings: u8,
) {
  zeros = Nat.from_limbs([high, 1]).shl(count)
  start = each(zeros, zeros.checked_sub(Nat.from_u64(1)) else panic("it's above 0"))
  multiplier: Multiplier = each(3, 5)
  var jumper = Jumper(multiplier, Tuning { index_bits: 3 })
  jump = jumper.jump(Point { number: start }, Span.of_halvings(halvings))
  (number, odd_steps) = plain.after_halvings(start, multiplier, halvings)
  expect jump.landing == Point { number, steps: halvings + odd_steps, odd_steps }
  expect jump.profile == plain_profile(start, multiplier, halvings)
}

// A run of ones leaves a drift of 1.5 to the power of its length.
test "a glide is exact however much drift it ends with, until it gives up" {
  var jumper = Jumper(3, Tuning { index_bits: 4, split_above: each(16, 100) })
  jumper.prepare(2000)
  for ones in 1..120 {
    odd = plain.random_number(ones, 500).shl(ones).checked_sub(Nat.from_u64(1))
      else panic("it's above 0")
    from = Point { number: odd.shl(70) }
    glided = jumper.glide(from, Span.of_halvings(70 + ones))
    expect (glided is none) == (ones > 68)
    if glided is some(jump) {
      expect jump.landing.number == plain.after_halvings(from.number, 3, 70 + ones).0
    }
  }
}

test "the longest jump stops short of the finish and the limit" {
  var jumper = Jumper.new(3, Tuning { index_bits: 3, floor_bits: 1 })
  for start in 1..=260 {
    for limit in 0..20 {
      from = Point { number: Nat.from_u64(u64(start)) }
      point = jumper.jump(from, jumper.reach(from, limit)).landing
      expect point.steps <= limit

      var number = Nat.from_u64(u64(start))
      for _ in 0..point.steps {
        number = plain.next(number, 3)
        expect number != Nat.from_u64(1)
      }
    }
  }
}

// A ladder for another multiplier stands for a transform whose rounding went wrong unnoticed.
test "a glide, a leap or a scout with wrong products gives no answer" {
  var jumper = Jumper(each(3, 5), Tuning { index_bits: 4, split_above: 64 })
  jumper.ladder = Ladder(7, 64)
  jumper.prepare(1000)
  from = Point { number: plain.random_number(1, 1000) }
  ground = each(none, some(jumper.ground(from)))
  expect plain.fails_its_check(() => {
    var own = copy jumper
    _ = own.jump(from, Span.of_halvings(500), ground)
  })

  expect plain.fails_its_check(() => {
    var own = copy jumper
    _ = own.scout(from.number, Span.of_halvings(500), ground)
  })
}

// Counts the halvings before the first that leaves multiplier^odd_steps below 2^halvings.
fn plain_safe_halvings(from: Point, multiplier: Multiplier, halvings: Size) -> Size? {
  var number = from.number, factor = Nat.from_u64(multiplier).pow(from.odd_steps)
  for done in 0..halvings {
    if number.is_odd() { factor = factor.mul(Nat.from_u64(multiplier)) }
    if factor.bit_length() <= from.steps - from.odd_steps + done + 1 { return done }
    number = plain.after_halvings(number, multiplier, 1).0
  }

  none
}

test "a jump or a scout finds just where its flight might drop" (
  seed: u32,
  odd_steps: u8,
  halvings: Halvings,
  split_above: u8,
) {
  multiplier: Multiplier = each(1, 3, 5, u64.max_value())
  number = Nat.from_limbs(plain.patchy_words(seed, 8) + [1])
  behind = Int(odd_steps) * (multiplier.bit_width() - 1)
  from = Point { number, steps: behind + odd_steps, odd_steps }
  tuning = Tuning { index_bits: 3, split_above: Int(split_above) + 1, share_above: 100 }
  var jumper = Jumper(multiplier, tuning)
  jumper.prepare(number.bit_length())
  (most, ground) = (Span.of_halvings(halvings), jumper.ground(from))
  safe_halvings = plain_safe_halvings(from, multiplier, halvings)
  unwatched = jumper.jump(from, most)
  expect unwatched.safe_halvings is none
  expect jumper.jump(from, most, ground) == Jump { ..unwatched, safe_halvings }
  expect jumper.scout(number, most, ground) == Preview { profile: unwatched.profile, safe_halvings }
}
