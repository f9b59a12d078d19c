import big { Nat }
import ./plain { patchy_words }

type Addend = Size where it < radix

test "a reel holds the number that it's given" (seed: u32, first_bit: u8, addend: Addend) {
  words = patchy_words(seed, seed % 40)
  expect Reel(words, first_bit, addend).words()
    == Nat.from_limbs(words).shr(first_bit).add(Nat.from_u64(u64(addend))).limbs
}

test "passes shift, multiply and add exactly" (seed: u32, passes: List<(BitCount, u64, u64)>) {
  var number = Nat.from_limbs(patchy_words(seed, seed % 40))
  var reel = Reel(number.limbs)
  for (bits, any_factor, any_addend) in passes {
    shift = min(bits, reel.low_bits)
    factor = if any_factor % 4 == 0 { any_factor } else { min(any_factor, max_quick_factor) }
    addend = min(any_addend, factor)
    if factor <= max_quick_factor {
      reel.multiply_add(shift, Int(factor), Int(addend))
    } else {
      reel.multiply_add_wide(shift, factor, addend)
    }

    number = number.shr(shift).mul(Nat.from_u64(factor)).add(Nat.from_u64(addend))
    expect reel.words() == number.limbs
  }
}

test "digits stay small under the largest quick factor" (seed: u32) {
  var reel = Reel(patchy_words(seed, 12))
  for _ in 0..60 {
    reel.multiply_add(24, max_quick_factor - 1, max_quick_factor - 1)
    expect reel.rows.all(row => row.all(digit => digit.abs() < F64(1 << 50)))
  }
}
