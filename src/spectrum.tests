import big { Nat }
import ./plain { patchy_words, random_number }

test "products and squares are exact at each size" {
  size = 1 << each(5..=16)
  a = random_number(1, 32 * size)
  b = random_number(2, 32 * size - 64)
  expect Spectrum(a.limbs, size).times(b.limbs, 0, size) == a.mul(b).low_limbs(size)
  expect square(b.limbs, size) == b.mul(b).low_limbs(size - 2)
}

test "a product of patterned words is exact, if it's returned" (seed: u32, split: u16) {
  size = 32 << Int(seed % 8)
  a = patchy_words(seed, Int(split) % size)
  b = patchy_words(Int(seed) + 1, size - 1 - a.size)
  if Spectrum(a, size).times(b, 0, size) is some(words) {
    expect Nat.from_limbs(words) == Nat.from_limbs(a).mul(Nat.from_limbs(b))
  }
}

test "carries cross the pieces of a product that's worked in quarters" {
  ones = List.filled(40_000, u64.max_value())
  other = each(patchy_words(1, 20_000), List.filled(3000, u64.max_value()))
  exact = Nat.from_limbs(ones).mul(Nat.from_limbs(other)).low_limbs(60_001)
  ready = Spectrum(other, 65_536)
  expect ready.times(ones, 0, 60_001) == exact
}

test "a product whose digits outgrow a float is refused" {
  words = List<u64>.filled(1000, 0x7fff_fbff_ffdf_ffff)
  expect square(words, 2048) is none
}

test "the middle of a product that wraps around is exact, above its first two words" {
  scale = each(1, 256)
  a = random_number(1, 64 * 100 * scale)
  b = random_number(2, 64 * 250 * scale)
  (from, to) = (96 * scale + 8, 250 * scale - 3)
  middle = Spectrum(a.limbs, 256 * scale).times(b.limbs, from, to) else panic("these round well")
  expect middle[2..] == a.mul(b).limbs[from + 2..to]
}
