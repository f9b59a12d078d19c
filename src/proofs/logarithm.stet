// The laws of `true_log2`. Each is first shown for any exponent, since 2^112 is too large to
// unfold.
part of logarithm

proof fn raise_product(a: Int, b: Int, exponent: Int) {
  claim power(a * b, exponent) == power(a, exponent) * power(b, exponent)

  if exponent > 0 { raise_product(a, b, exponent - 1) }
}

proof fn raise_power(base: Int, inner: Int, outer: Int) {
  require inner >= 0, outer >= 0
  claim power(power(base, inner), outer) == power(base, inner * outer)

  if outer > 0 {
    raise_power(base, inner, outer - 1)
    big.exponents_add(base, inner, inner * (outer - 1))
  }
}

proof fn raise_both(low: Int, high: Int, exponent: Int) {
  require 0 <= low <= high
  claim power(low, exponent) <= power(high, exponent)
}

proof fn log_compares(number: Int, exponent: Int, bits: Int) {
  require number > 0, bits >= 0
  claim log_of_power(number, exponent) >= 0
  claim (log_of_power(number, exponent) >= bits) == (power(number, exponent) >= power(2, bits))

  whole = power(number, exponent)
  big.bit_size_lower_bound(whole)
  big.bit_size_upper_bound(whole)
}

proof fn log_brackets(number: Int, exponent: Int) {
  require number > 0

  spec log = log_of_power(number, exponent)
  claim log >= 0 and power(2, log) <= power(number, exponent) < 2 * power(2, log)

  log_compares(number, exponent, 0)
}

proof fn logs_add(a: Int, b: Int, exponent: Int) {
  require a > 0, b > 0

  spec sum = log_of_power(a, exponent) + log_of_power(b, exponent)
  claim sum <= log_of_power(a * b, exponent) <= sum + 1

  log_brackets(a, exponent)
  raise_product(a, b, exponent)
  big.exponents_add(2, log_of_power(a, exponent), log_of_power(b, exponent))
  log_compares(a * b, exponent, sum)
  log_compares(a * b, exponent, sum + 2)
}

proof fn brackets_multiply(under_a: Int, a: Int, under_b: Int, b: Int) {
  require under_a <= a < 2 * under_a, under_b <= b < 2 * under_b
  claim under_a * under_b <= a * b < 4 * (under_a * under_b)
}

// If one power is at most 2^bits times another, its logarithm is at most that much more.
proof fn log_within(low: Int, high: Int, exponent: Int, bits: Int) {
  require low > 0, high > 0, bits >= 0
  require power(high, exponent) <= power(2, bits) * power(low, exponent)

  spec log = log_of_power(low, exponent)
  claim log_of_power(high, exponent) <= log + bits

  big.exponents_add(2, log + 1, bits)
  log_compares(high, exponent, log + 1 + bits)
}

proof fn doubling_adds(number: Int, exponent: Int) {
  require number > 0, exponent >= 0

  spec log = log_of_power(number, exponent)
  claim log_of_power(2 * number, exponent) == log + exponent

  raise_product(2, number, exponent)
  log_within(number, 2 * number, exponent, exponent)
  logs_add(2, number, exponent)
  log_compares(2, exponent, exponent)
}

proof fn bernoulli(number: Int, count: Int) {
  require 0 <= count <= number
  claim power(number + 1, count) * (number - count) <= power(number, count) * number

  if count > 0 { bernoulli(number, count - 1) }
}

// (1 + 1 / number)^count is at most 2.
proof fn one_more_adds(number: Int, count: Int, bits: Int) {
  require 0 < 2 * count <= number, bits >= 0
  claim log_of_power(number + 1, count * bits) <= log_of_power(number, count * bits) + bits

  bernoulli(number, count)
  (low, high) = (power(number, count), power(number + 1, count))
  raise_both(high, 2 * low, bits)
  raise_product(2, low, bits)
  raise_power(number, count, bits)
  log_within(number, number + 1, count * bits, bits)
}

proof fn logs_keep_order(low: Int, high: Int, exponent: Int) {
  require 0 < low <= high
  claim log_of_power(low, exponent) <= log_of_power(high, exponent)

  raise_both(low, high, exponent)
  log_within(high, low, exponent, 0)
}

pub proof fn log_is_monotonic(a: Int, b: Int) {
  claim if 0 < a <= b { true_log2(a) <= true_log2(b) }

  if 0 < a <= b { logs_keep_order(a, b, one_bit) }
}

pub proof fn log_of_product(a: Int, b: Int) {
  require a > 0, b > 0
  claim 0 <= true_log2(a * b) - true_log2(a) - true_log2(b) <= 1

  logs_add(a, b, one_bit)
}

pub proof fn log_of_double(number: Int) {
  require number > 0
  claim true_log2(2 * number) == true_log2(number) + one_bit

  doubling_adds(number, one_bit)
}

pub proof fn log_of_next(number: Int, bits: Int) {
  require 1 <= bits <= 112, number >= power(2, bits)
  claim 0 <= true_log2(number + 1) - true_log2(number) <= power(2, 113 - bits)

  units_split(bits - 1)
  one_more_adds(number, power(2, bits - 1), power(2, 113 - bits))
  log_is_monotonic(number, number + 1)
}

pub proof fn units_split(places: Int) {
  require 0 <= places <= 112
  claim power(2, places) * power(2, 112 - places) == one_bit
  claim power(2, 112 - places) == one_bit >> places
}

proof fn logs_scale(number: Int, exponent: Int, scale: Int) {
  require number > 0, exponent >= 0, scale > 0

  spec log = log_of_power(number, exponent)
  claim log * scale <= log_of_power(number, exponent * scale) < (log + 1) * scale

  raise_both(power(2, log), power(number, exponent), scale)
  raise_strictly(power(number, exponent), power(2, log + 1), scale)
  raise_power(2, log, scale)
  raise_power(2, log + 1, scale)
  log_compares(number, exponent * scale, log * scale)
  log_compares(number, exponent * scale, (log + 1) * scale)
}

proof fn fewer_places(number: Int, places: Places) {
  require number > 0

  spec log = log_of_power(number, power(2, places))
  claim log * (one_bit >> places) <= true_log2(number) < (log + 1) * (one_bit >> places)

  units_split(places)
  logs_scale(number, power(2, places), power(2, 112 - places))
}

proof fn log_of_shift(number: Int, bits: Int) {
  require number > 0, bits >= 0
  claim true_log2(number * power(2, bits)) == true_log2(number) + one_bit * bits

  if bits > 0 {
    log_of_shift(number, bits - 1)
    log_of_double(number * power(2, bits - 1))
  }
}

proof fn leading_bits_suffice(number: Int, excess: Int, word: Int) {
  require excess >= 0, number >= power(2, excess + 111), word == number / power(2, excess)
  claim word > 0 and 0 <= true_log2(number) - true_log2(word) - one_bit * excess <= 4

  unit = power(2, excess)
  big.exponents_add(2, excess, 111)
  log_of_shift(word + 1, excess)
  log_is_monotonic(word * unit, number)
  log_is_monotonic(number, (word + 1) * unit)
  log_of_next(word, 111)
}

// Squared `count` times, the word is a little above `mantissa * 2^(height - point)`.
spec fn is_squared(word: Int, count: Int, point: Int, mantissa: Int, height: Int) -> Bool {
  opaque
  one = power(2, point)
  height >= 0
    and one <= mantissa < 2 * one
    and mantissa * power(2, height) <= power(word, power(2, count)) * one
    and power(word, power(2, count)) * one <= (mantissa + slack(count)) * power(2, height)
}

// Each squaring at most triples the error.
spec fn slack(count: Int) -> Int {
  claim result >= 16

  if count <= 0 { 16 } else { 3 * slack(count - 1) }
}

// Five squarings cost less than eight bits.
spec fn has_precision(count: Int, point: Int) -> Bool { count >= 0 and 8 * count + 44 <= 5 * point }

proof fn slack_is_small(count: Int, point: Int) {
  require has_precision(count, point)
  decreases count
  claim 16 * slack(count) <= power(2, point)

  if count >= 5 { slack_is_small(count - 5, point - 8) }
}

proof fn squaring_starts(word: Int, point: Int, bits: Int) {
  require 0 <= bits <= point, power(2, bits) <= word < 2 * power(2, bits)
  claim is_squared(word, 0, point, word * power(2, point - bits), bits)

  big.exponents_add(2, bits, point - bits)
}

proof fn squaring_goes_on(word: Int, count: Int, point: Int, mantissa: Int, height: Int) {
  require is_squared(word, count, point, mantissa, height), has_precision(count, point)

  spec one = power(2, point)
  spec square = mantissa * mantissa / one
  claim (square >= 2 * one) == (square / power(2, point + 1) % 2 == 1)
  claim if square >= 2 * one {
    is_squared(word, count + 1, point, square / 2, 2 * height + 1)
  } else {
    is_squared(word, count + 1, point, square, 2 * height)
  }

  slack_is_small(count, point)
  square_is_rounded(mantissa, one, slack(count))
  big.exponents_add(2, height, height)
  big.exponents_add(word, power(2, count), power(2, count))
  (exact, scale) = (power(word, power(2, count)), power(2, height))
  prove power(word, power(2, count + 1)) == exact * exact
  prove slack(count + 1) == 3 * slack(count)
  if square >= 2 * one {
    squares_keep_order(
      exact,
      one,
      scale,
      mantissa,
      mantissa + slack(count),
      2 * (square / 2),
      2 * (square / 2 + slack(count + 1)),
    )
  } else {
    squares_keep_order(
      exact,
      one,
      scale,
      mantissa,
      mantissa + slack(count),
      square,
      square + slack(count + 1),
    )
  }
}

proof fn square_is_rounded(mantissa: Int, one: Int, error: Int) {
  require one <= mantissa < 2 * one, 16 <= error, 16 * error <= one

  spec square = mantissa * mantissa / one
  claim one <= square < 4 * one and square * one <= mantissa * mantissa
  claim 2 * (square / 2) * one <= mantissa * mantissa
  claim (mantissa + error) * (mantissa + error)
    <= one * if square >= 2 * one { 2 * (square / 2 + 3 * error) } else { square + 3 * error }

  brackets_multiply(one, mantissa, one, mantissa)
  quotient_bound(mantissa * mantissa, one, one)
  quotient_bound(mantissa * mantissa, one, 2 * one)
  quotient_bound(mantissa * mantissa, one, 4 * one)
  mul_monotonic(16 * error, one, error)
  mul_monotonic(16, error, one)
  mul_monotonic(2 * (square / 2), square, one)
  if square >= 2 * one {
    mul_monotonic(mantissa, 2 * one, error)
    mul_monotonic(square, 2 * (square / 2) + 1, one)
  } else if 7 * mantissa <= 10 * one {
    mul_monotonic(7 * mantissa, 10 * one, error)
  } else {
    squares_grow(10 * one, 7 * mantissa)
  }
}

proof fn squares_grow(a: Int, b: Int) {
  require 0 <= a <= b
  claim a * a <= b * b
}

proof fn squares_keep_order(
  exact: Int,
  one: Int,
  scale: Int,
  low: Int,
  high: Int,
  next_low: Int,
  next_high: Int,
) {
  require one > 0, scale > 0, low > 0, low * scale <= exact * one <= high * scale
  require next_low * one <= low * low, high * high <= next_high * one
  claim next_low * (scale * scale) <= exact * exact * one <= next_high * (scale * scale)

  squares_grow(exact * one, high * scale)
}

proof fn squared_log(word: Int, count: Int, point: Int, mantissa: Int, height: Int) {
  require is_squared(word, count, point, mantissa, height),
    has_precision(count - 1, point),
    word > 0
  claim 0 <= height <= log_of_power(word, power(2, count)) <= height + 1

  slack_is_small(count - 1, point)
  (one, scale, exact) = (power(2, point), power(2, height), power(word, power(2, count)))
  mul_monotonic(one, mantissa, scale)
  log_compares(word, power(2, count), height)
  log_compares(word, power(2, count), height + 2)
}

// If log / unit is no more than the number's logarithm, its multiples are no more than its powers'.
proof fn log_bounds_power(number: Int, unit: Int, log: Int, exponent: Int, bits: Int) {
  require number > 0, unit > 0, exponent >= 0, bits >= 0
  require 0 <= log <= log_of_power(number, unit), bits * unit <= log * exponent
  claim power(2, bits) <= power(number, exponent)

  log_compares(number, unit, log)
  raise_both(power(2, log), power(number, unit), exponent)
  raise_power(2, log, exponent)
  big.power_of_two_is_monotonic(bits * unit, log * exponent)
  if power(number, exponent) < power(2, bits) {
    raise_strictly(power(number, exponent), power(2, bits), unit)
  }
}

proof fn raise_strictly(low: Int, high: Int, exponent: Int) {
  require 0 < low < high, exponent > 0
  claim power(low, exponent) < power(high, exponent)

  if exponent > 1 { raise_strictly(low, high, exponent - 1) }
}
