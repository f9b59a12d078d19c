// Why a base's length and a capped exponent tell how long a power is.
part of tower

proof fn length_of_power(base: Int, exponent: Int) {
  require base > 1, exponent > 0

  spec bits = bit_size(base)
  claim bits > 1 and exponent * (bits - 1) < bit_size(power(base, exponent)) <= exponent * bits

  big.bit_size_lower_bound(base)
  big.bit_size_upper_bound(base)
  power_is_between(base, bits, exponent)
  big.bit_size_at_most(power(base, exponent), exponent * bits)
  if bit_size(power(base, exponent)) <= exponent * (bits - 1) {
    big.power_of_two_is_monotonic(bit_size(power(base, exponent)), exponent * (bits - 1))
  }
}

proof fn power_is_between(base: Int, bits: Int, exponent: Int) {
  require bits > 0, exponent > 0, power(2, bits - 1) <= base < power(2, bits)
  claim power(2, exponent * (bits - 1)) <= power(base, exponent) < power(2, exponent * bits)

  if exponent > 1 {
    power_is_between(base, bits, exponent - 1)
    big.exponents_add(2, (exponent - 1) * (bits - 1), bits - 1)
    big.exponents_add(2, (exponent - 1) * bits, bits)
  }
}

// What `is_too_large` tells of the true power, if its exponent may have been capped.
proof fn size_is_known(base: Int, exponent: Int) {
  require base >= 0, exponent >= 0

  spec capped = min(exponent, impossible_bits)
  spec bits = bit_size(power(base, exponent))
  claim if bit_size(base) > 1 and capped * bit_size(base) >= impossible_bits {
    bits > impossible_bits / 2
  } else {
    bits < impossible_bits and power(base, capped) == power(base, exponent)
  }

  if exponent > 0 and base > 1 { length_of_power(base, exponent) }
}

proof fn powers_agree(base: Int, exponent: Int) {
  require exponent >= 0
  claim base.power(exponent) == power(base, exponent)
}
