// Takes whole numbers into a transform, and their products back out of it.
//
// A transform of `size` words works modulo 2^(64 * size) + 1. The lower half of the words are the
// real parts, and the upper half the imaginary ones. Floats round, so a product is only returned
// if every one of its digits came out close to a whole number.
import ./complex { Row, lanes }
import ./fft { digit_start }

pub type TransformSize = Size where it >= 32, it.is_power_of_two()

// Up to this size there's precision enough for three digits to a word. Above it there are four.
const most_for_three_digits = 2048

const two_to_52 = 4_503_599_627_370_496.0
const two_to_52_bits: u64 = 0x4330_0000_0000_0000

// A digit of a product is trusted if it's smaller than this, so that it has bits after the point,
// and is within `max_rounding` of a whole number.
const digit_bound = 1 << 49
const max_rounding = 0.25

type Words = [u64; 8]

pub type Spectrum { pub readonly size: TransformSize, rows: List<Row> }

pub fn Spectrum.new(words: [u64], size: TransformSize) -> Spectrum {
  Spectrum { size, rows: transformed(:transform, words, size, []) }
}

// Returns the words `from..to` of the wrapped product, without the carry from those below them.
pub fn Spectrum.times(self, words: [u64], from: Size, to: Size) -> List<u64>? {
  read_out(transformed(:multiply, words, @size, @rows), @size, from, to)
}

pub fn square(words: [u64], size: TransformSize) -> List<u64>? {
  require 2 * words.size < size

  read_out(transformed(:square, words, size, []), size, 0, 2 * words.size)
}

fn transformed(job: fft.Job, words: [u64], size: TransformSize, by: [Row]) -> List<Row> {
  require words.size < size

  if size <= most_for_three_digits {
    var rows = pack<3>(words, size)
    fft.run<3>(job, edit rows, by)
    rows
  } else {
    var rows = pack<4>(words, size)
    fft.run<4>(job, edit rows, by)
    rows
  }
}

fn read_out(rows: [Row], size: TransformSize, from: Size, to: Size) -> List<u64>? {
  require from % 8 == 0, from <= to <= size

  if size <= most_for_three_digits { unpack<3>(rows, from, to) } else { unpack<4>(rows, from, to) }
}

simd fn pack<d>(words: [u64], size: TransformSize) -> List<Row> {
  var rows = List<Row>()
  rows.reserve_exact(size / 16 * d)
  for at in 0..size / 2 by 8 {
    re = digits_at<d>(words, at)
    im = digits_at<d>(words, at + size / 2)
    for k in 0..d { rows.push(Row { re: re[k], im: im[k] }) }
  }

  rows
}

// Cuts eight words into digits that lie on both sides of 0, which keeps the products' sums small.
// Half of its range is added to each digit, with carries, and then taken off without them.
inline fn digits_at<d>(words: [u64], at: Size) -> [[F64; 8]; d] {
  var own = [u64(0); 8]
  if at + 8 <= words.size {
    for k in 0..8 { own[k] = words[at + k] }
  } else if at < words.size {
    for k in 0..8 { own[k] = words.get(at + k) else 0 }
  }

  below = shifted_in([words.get(at - 1) else 0; 8], own)

  var halves: u64 = 0, digits = [[0.0; 8]; d]
  for digit in 0..d { halves |= u64(1) << (digit_start(digit + 1, d) - 1) }
  for digit in 0..d {
    start = digit_start(digit, d)
    range = u64(1) << (digit_start(digit + 1, d) - start)
    digits[digit] = lanes(k => {
      carry: u64 = if digit == 0 and below[k] > ~halves { 1 } else { 0 }
      raised = (((own[k] +% halves) >> start) & (range - 1)) | two_to_52_bits
      F64.from_bits(raised +% carry) - (two_to_52 + F64(range / 2))
    })
  }

  digits
}

inline fn shifted_in(before: Words, own: Words) -> Words {
  [before[7], own[0], own[1], own[2], own[3], own[4], own[5], own[6]]
}

simd fn unpack<d>(rows: [Row], from: Size, to: Size) -> List<u64>? {
  var words = List<u64>.filled((to - from).round_up(8), 0)
  var carries = [u64(0); 8], all_bits = [u64(0); 8], worst = [0.0; 8]
  for at in 0..words.size / 8 {
    first = (from / 8 + at) * d
    var low = [u64(0); 8], high = [0; 8]
    for digit in 0..d {
      value = if first < rows.size {
        rows[first + digit].re
      } else {
        rows[first - rows.size + digit].im
      }

      // Adding 2^52 rounds a float, and leaves the whole number in its low bits.
      offset = two_to_52 + F64(digit_bound)
      start = digit_start(digit, d)
      width = digit_start(digit + 1, d) - start
      for k in 0..8 {
        rounded = value[k] + offset
        rounding = (rounded - offset - value[k]).abs()
        worst[k] = if rounding > worst[k] { rounding } else { worst[k] }
        raised = rounded.bits() ^ two_to_52_bits
        all_bits[k] |= raised
        sum = Int.wrap(raised) -% digit_bound +% high[k]
        low[k] |= (u64.wrap(sum) & ((u64(1) << width) - 1)) <<% start
        high[k] = sum >> width
      }
    }

    // Carries are signed, in two's complement. One that's added seldom leads to another.
    var outgoing = [u64(0); 8], sums = [u64(0); 8], flipped: u32 = 0
    for k in 0..8 { outgoing[k] = u64.wrap(high[k]) }
    incoming = shifted_in(carries, outgoing)
    for k in 0..8 { sums[k] = low[k] +% incoming[k] }
    for k in 0..8 {
      flipped |= if Int.wrap(sums[k] ^ low[k]) < 0 { u32(1) << k } else { 0 }
    }

    edit own = words.chunk(at, 8)
    for k in 0..8 { own[k] = sums[k] }
    carries = outgoing
    if flipped != 0 {
      var carry: i128 = 0
      for k in 0..8 {
        carry += i128(low[k]) + Int.wrap(incoming[k])
        own[k] = u64.wrap(carry)
        carry >>= 64
      }

      carries = [outgoing[7] +% u64.wrap(carry); 8]
    }
  }

  var doubts: u32 = 0
  for k in 0..8 {
    doubts |= if (worst[k] > max_rounding) | (all_bits[k] >= 2 * digit_bound) {
      u32(1) << k
    } else {
      0
    }
  }

  if doubts != 0 { return none }
  words.truncate(to - from)
  words
}
