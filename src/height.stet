// Logarithms to base 2, as fixed-point numbers.
//
// They need all of their places. Among multipliers of 64 bits, the closest that n odd steps and
// some halvings come to cancelling out is about 2^-64 / n of a bit, and each of those steps may be
// a few units off. A flight that can't tell two summits apart has to stop at both.

pub const places = 112

// In units, which are 2^-places of a bit.
pub const one_bit: i128 = 0x1_0000_0000_0000_0000_0000_0000_0000

const half_places = places / 2

type Fraction = i128 where 0 <= it < one_bit

pub data Height { bits: Int = 0, fraction: Fraction = 0 }

pub const lowest = Height { bits: Int.min_value() }

pub spec fn Height.units(self) -> Int { @bits * one_bit + @fraction }

pub inline fn Height.of_units(units: i128) -> Height {
  claim result.units() == units

  Height { bits: Int(units >> places), fraction: units & (one_bit - 1) }
}

pub inline fn Height.plus(self, other: Height) -> Height {
  claim result.units() == @units() + other.units()

  Height.of_units(@fraction + other.fraction).plus_bits(@bits + other.bits)
}

pub inline fn Height.plus_bits(self, bits: Int) -> Height {
  claim result.units() == @units() + bits * one_bit

  Height { ..self, bits: @bits + bits }
}

pub inline fn Height.times(self, count: Size) -> Height {
  claim result.units() == @units() * count

  low = i128(low_half(@fraction)) * count
  high = i128(Int(@fraction >> half_places)) * count + (low >> half_places)
  Height {
    bits: @bits * count + Int(high >> half_places),
    fraction: (i128(low_half(high)) << half_places) + low_half(low),
  }
}

inline fn low_half(units: i128) -> Int { Int.wrap(units) & ((1 << half_places) - 1) }

pub inline fn Height.is_below(self, other: Height) -> Bool {
  claim result == (@units() < other.units())

  @bits < other.bits or (@bits == other.bits and @fraction < other.fraction)
}

pub inline fn higher(a: Height, b: Height) -> Height {
  claim result.units() == max(a.units(), b.units())

  if a.is_below(b) { b } else { a }
}
