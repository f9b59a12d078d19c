import ./jump { Tuning }
import ./plain { plain_flight, random_number }
import ./profile
import ./rule { Multiplier }
import ./starts { barely_rising, skimming, with_parities }

type Limit = Int where 0 <= it <= 3000
type SmallMultiplier = u8 where it % 2 == 1

fn follow_with(start: Nat, take jumper: Jumper, limit: Steps, until_drop: Bool = false) -> Flight {
  follow(start, edit jumper, limit, until_drop)
}

// Tries a flight both with strolls and without, so that short numbers are jumped too.
fn each_jumper(multiplier: Multiplier, tuning: Tuning = Tuning {}) -> Jumper {
  Jumper(multiplier, Tuning { ..tuning, stroll_words: each(0, tuning.stroll_words) })
}

fn fly(start: u64, multiplier: Multiplier, limit: Steps) -> Flight {
  follow_with(Nat.from_u64(start), Jumper(multiplier), limit)
}

fn point(number: u64, steps: Steps, odd_steps: Steps) -> Point {
  Point { number: Nat.from_u64(number), steps, odd_steps }
}

fn expect_plain(start: Nat, jumper: Jumper, limit: Steps) {
  for until_drop in [false, true] {
    flown = follow_with(start, jumper, limit, until_drop)
    expect flown == plain_flight(start, jumper.multiplier, limit, until_drop)
  }
}

fn moves_to_drop(start: Nat, multiplier: Multiplier, until_drop: Bool) -> Int {
  var jumper = Jumper(multiplier)
  var pilot = Pilot(start, until_drop), moves = 0
  while pilot.here.steps - pilot.here.odd_steps <= 20_000
      or (until_drop and pilot.here.number.compare(start) >= 0) {
    pilot.advance(edit jumper, 1_000_000)
    moves += 1
  }

  moves
}

// Known flights

test "well-known flights" {
  expect fly(27, 3, 1000)
    == Flight { ending: :finished, last: point(1, 111, 41), peak: point(9232, 77, 33) }
  expect fly(63_728_127, 3, 1000).last.steps == 949
  expect fly(77_671, 3, 1000).peak.number == Nat.from_u64(1_570_824_736)
}

test "a flight from 1 is over before it starts" {
  expect fly(1, 5, 0) == Flight { ending: :finished, last: point(1, 0, 0), peak: point(1, 0, 0) }
}

test "a flight may finish on the last step that's allowed" {
  expect fly(27, 3, 111).ending == :finished
  expect fly(27, 3, 110)
    == Flight { ending: :unfinished, last: point(2, 110, 41), peak: point(9232, 77, 33) }
}

// Flights of every kind, against single steps

test "any flight equals the one that's taken a step at a time" (
  words: List<u64>,
  multiplier: Multiplier,
  limit: Limit,
) {
  start = Nat.from_limbs(words).add(Nat.from_u64(1))
  expect_plain(start, each_jumper(multiplier, Tuning { index_bits: 4 }), limit / 4)
}

test "a flight with any tuning matches single steps" (
  seed: Int,
  bits: u8,
  multiplier: SmallMultiplier,
  limit: Limit,
  tuning: Tuning,
) {
  jumper = each_jumper(multiplier % 12, Tuning { ..tuning, index_bits: min(tuning.index_bits, 6) })
  expect_plain(random_number(seed, bits), jumper, limit)
}

test "every small flight matches single steps, with jumps allowed all the way down" {
  jumper = each_jumper(each(1, 3, 5, 7, 181), Tuning { index_bits: 2, floor_bits: each(1, 4) })
  for start in 1..300 { expect_plain(Nat.from_u64(u64(start)), jumper, 150) }
}

test "every small flight that's followed in a word matches single steps, whatever its limit" {
  jumper = each_jumper(each(1, 3, 5, 181), Tuning { index_bits: 2 })
  for start in 1..60 {
    for limit in 0..40 { expect_plain(Nat.from_u64(u64(start)), jumper, limit) }
  }
}

// Under 3n+1 the middle start's first product is 2^64 - 1, so only the adding of one overflows.
test "a flight that just fits a word, or just doesn't, matches single steps" {
  multiplier = each(u64(1), 3, 5, u64.max_value())
  limit = each(0, 1, 2, 900)
  jumper = each_jumper(multiplier, Tuning { index_bits: 2 })
  for below in 0..5 {
    start = Nat.from_u64(u64.max_value() / multiplier).to_integer().add_int(2 - below)
    if start.sign() > 0 { expect_plain(start.magnitude, jumper, limit) }
  }
}

test "long climbs, long falls, and a climb that comes after a fall match single steps" {
  jumper = each_jumper(each(1, 3, 5))
  one = Nat.from_u64(1)
  ones = one.shl(500).checked_sub(one) else panic("2^500 is above 1")
  for start in [ones, one.shl(500), one.shl(500).add(one), ones.shl(291), ones.shl(294)] {
    expect_plain(start, jumper, 8000)
  }
}

test "a flight through patterned bits matches single steps, on a ladder of many rungs" (
  seed: u32,
  split_above: u8,
) {
  jumper = each_jumper(each(3, 5), Tuning {
    index_bits: 4,
    split_above: Int(split_above) + 1,
    share_above: 50,
  })

  expect_plain(Nat.from_limbs(plain.patchy_words(seed, 16) + [1]), jumper, 2500)
}

test "a flight may pass between strolls and jumps any number of times" (seed: u32, limit: Limit) {
  jumper = Jumper(each(3, 5), Tuning { index_bits: 4, stroll_words: 1 + seed % 3 })
  expect_plain(random_number(seed, 64 * jumper.tuning.stroll_words + seed % 8), jumper, limit)
}

test "a flight stops on exactly its limit, whatever that is" {
  jumper = each_jumper(each(3, 5))
  for limit in 0..300 { expect_plain(random_number(1, 400), jumper, limit) }
}

// Cycles

test "the known cycles" {
  for (start, multiplier, length) in [
    (u64(13), u64(5), 10),
    (17, 5, 10),
    (27, 181, 17),
    (35, 181, 17),
  ] {
    found = Cycle { entry: point(start, 0, 0), length, smallest: Nat.from_u64(start) }
    expect fly(start, multiplier, length).ending == :cycle(found)
    expect fly(start, multiplier, length - 1).ending == :unfinished
  }
}

test "a cycle is found and measured exactly, even with jumps inside it" {
  (start, multiplier) = each((u64(13), u64(5)), (17, 5), (27, 181), (35, 181))
  jumper = each_jumper(multiplier, Tuning { index_bits: 2, floor_bits: each(1, 3, 64) })
  for zeros in 0..80 {
    number = Nat.from_u64(start).shl(zeros)
    flown = follow_with(number, jumper, 1000)
    expect flown.ending is :cycle(_)
    expect flown == plain_flight(number, multiplier, 1000)
  }
}

test "a cycle that a long number falls into is noticed on the step that closes it" {
  (member, multiplier) = each((u64(13), u64(5)), (17, 5), (5, 5), (27, 181), (35, 181))
  jumper = Jumper(multiplier, Tuning { index_bits: 2 })
  for zeros in [70, 127, 600] {
    for limit in zeros - 10..zeros + 60 {
      expect_plain(Nat.from_u64(member).shl(zeros), jumper, limit)
    }
  }
}

// Peaks

test "nothing that's passed over is the finish, or could be the peak" (
  seed: Int,
  bits: u8,
  multiplier: SmallMultiplier,
  floor_bits: profile.FloorBits,
) {
  var jumper = Jumper(multiplier % 8, Tuning { index_bits: 4, floor_bits })
  var pilot = Pilot(random_number(seed, bits))
  while pilot.here.steps < 1000 and not pilot.here.is_finish() {
    before = pilot.here
    pilot.advance(edit jumper, 1000)
    expect before.steps < pilot.here.steps <= 1000

    var number = before.number
    for _ in before.steps + 1..pilot.here.steps {
      number = plain.next(number, jumper.multiplier)
      expect number != Nat.from_u64(1) and number.compare(pilot.peak.number) <= 0
    }
  }
}

// Under 2^63 + 1 a number that ends in many ones has an odd step and 63 halvings, over and over,
// and so does one that ends in 00…01 under 2^63 - 1. Those summits' heights barely differ.
test "near ties for the peak are settled exactly" {
  one = Nat.from_u64(1)
  power = one.shl(each(400, 2000))
  expect_plain(
    power.checked_sub(one) else panic("it's above 1"),
    each_jumper(0x8000_0000_0000_0001),
    1500,
  )
  expect_plain(power.add(one), each_jumper(0x7fff_ffff_ffff_ffff), 1500)
}

// Each of these turns gains or loses under a part in 2^64.
test "summits that are closer than a word can tell are settled exactly" {
  (multiplier, odd_steps, halvings) = each<(Multiplier, Size, Size)>(
    (barely_rising, 7, 443),
    (5_176_442_534_403_702_619, 6, 373),
    (16_434_180_649_130_740_277, 6, 383),
  )

  var turn = List.filled(halvings, false)
  for at in 0..odd_steps { turn[halvings * at / odd_steps] = true }
  start = with_parities(multiplier, List.filled(40, turn).flat_map(it => it))
  jumper = Jumper(multiplier)
  for limit in [12_000, 39 * (odd_steps + halvings)] { expect_plain(start, jumper, limit) }
}

// Drops

test "a flight that skims its start drops exactly where single steps do" {
  multiplier: Multiplier = each(3, 5, 0x8000_0000_0000_0001, barely_rising)
  jumper = each_jumper(multiplier, Tuning { index_bits: 4, split_above: each(40, 8192) })
  bits_up = each(0, 100)
  for halvings in 0..1500 by 149 {
    start = skimming(multiplier, bits_up, halvings)
    flown = follow_with(start, jumper, 5000, until_drop: true)
    expect flown.ending is :dropped
    expect flown == plain_flight(start, multiplier, 5000, until_drop: true)
    for limit in max(0, flown.last.steps - 1)..=flown.last.steps {
      expect follow_with(start, jumper, limit, until_drop: true)
        == plain_flight(start, multiplier, limit, until_drop: true)
    }
  }
}

test "a flight that dips below its start for a single step has dropped" {
  jumper = each_jumper(3, Tuning { index_bits: 4 })
  for ones in 1..400 by 7 {
    // The ones take it up, the zeros bring it just below its start, and more ones take it up again.
    zeros = Nat.from_u64(3).pow(ones).bit_length() - ones
    start =
      with_parities(3, List.filled(ones, true) + List.filled(zeros, false) + List.filled(900, true))
    flown = follow_with(start, jumper, 5000, until_drop: true)
    expect flown.ending is :dropped and flown.last.steps == 2 * ones + zeros
  }
}

// How few moves a flight takes

test "a long flight is mostly jumps, whether it falls or climbs" {
  var jumper = Jumper(each(3, 5))
  var pilot = Pilot(random_number(2, 4000)), moves = 0
  while pilot.here.steps < 20_000 {
    pilot.advance(edit jumper, 20_000)
    moves += 1
  }

  expect moves < 100
}

// Each move costs a pass over the number, so one for every few turns would be ruinous.
test "a flight whose summits nearly tie is mostly jumps, whether they rise or fall" {
  (bits, gap) = (each(8..=64), each(1, 3, 11, -1, -3, -11))
  multiplier = u64.of((i128(1) << bits) + gap) else return
  turns = 1000
  limit = turns * (bits + 1)
  var jumper = Jumper(multiplier)
  var pilot = Pilot(starts.one_odd_step_a_turn(bits, gap, turns)), moves = 0
  while pilot.here.steps < limit {
    pilot.advance(edit jumper, limit)
    moves += 1
  }

  expect moves < 100
  expect pilot.here.odd_steps == turns
  expect pilot.peak.steps == if gap > 0 { limit - bits } else { 1 }
}

test "a flight that skims its start takes hardly more moves for watching it" {
  multiplier: Multiplier = each(3, 5, 0x8000_0000_0000_0001, barely_rising)
  start = skimming(multiplier, 1000, 20_000)
  (watched, unwatched) =
    (moves_to_drop(start, multiplier, true), moves_to_drop(start, multiplier, false))
  expect watched <= unwatched + 3 < 100
}
