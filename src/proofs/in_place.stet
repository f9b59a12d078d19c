part of in_place

proof fn zeros_divide(lowest: u64, high: Int, count: Int) {
  require 0 <= count <= min(lowest.trailing_zeros(), 63), high >= 0
  claim (lowest + (1 << 64) * high) % power(2, count) == 0

  big.power_of_two_is_shift(count)
  prove lowest % power(2, count) == 0
  model.fewer_low_bits(lowest + (1 << 64) * high, 64, count)
}

proof fn word_shifts(word: u64, above: u64, shift: Shift) {
  spec shifted = (word >> shift) | (above <<% (64 - shift))
  claim shifted * power(2, shift) + word % (1 << shift) == word + above % (1 << shift) * (1 << 64)

  big.power_of_two_is_shift(shift)
}
