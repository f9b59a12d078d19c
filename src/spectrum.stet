// Takes whole numbers into a transform, and their products back out of it.
//
// A transform of `size` words works modulo 2^(64 * size) + 1. The lower half of the words are the
// real parts, and the upper half the imaginary ones. Floats round, so a product is only returned
// if every one of its digits came out close to a whole number.
import parallel
import ./complex { Row, lanes, root }
import ./fft { digit_start, top_node }
import ./limbs { shifted_in }

pub type TransformSize = Size where it >= 32, it.is_power_of_two()

// Up to this size there's precision enough for three digits to a word. Above it there are four.
const most_for_three_digits = 2048

// A larger transform would outgrow a core's cache, so it's worked in quarters, on several cores.
pub const most_for_one_part = 32_768
const piece_words = 256

const two_to_52 = 4_503_599_627_370_496.0
const two_to_52_bits: u64 = 0x4330_0000_0000_0000

// A digit of a product is trusted if it's smaller than this, so that it has bits after the point,
// and is within `max_rounding` of a whole number.
const digit_bound = 1 << 49
const max_rounding = 0.25

// It has one part, or four quarters.
pub type Spectrum { pub readonly size: TransformSize, parts: List<List<Row>> }

pub fn Spectrum.new(words: [u64], size: TransformSize) -> Spectrum {
  Spectrum { size, parts: transformed(:transform, words, size, []) }
}

// Returns the words `from..to` of the wrapped product, without the carry from those below them.
pub fn Spectrum.times(self, words: [u64], from: Size, to: Size) -> List<u64>? {
  read_out(transformed(:multiply, words, @size, @parts), @size, from, to)
}

pub fn square(words: [u64], size: TransformSize) -> List<u64>? {
  require 2 * words.size < size

  read_out(transformed(:square, words, size, []), size, 0, 2 * words.size)
}

fn transformed(
  job: fft.Job,
  words: [u64],
  size: TransformSize,
  by: [List<Row>],
) -> List<List<Row>> {
  require words.size < size

  if size <= most_for_three_digits {
    return [worked<3>(job, pack<3>(words, size), by, 0, top_node)]
  }

  if size <= most_for_one_part {
    return [worked<4>(job, pack<4>(words, size), by, 0, top_node)]
  }

  parallel.filled_by(4, k => worked<4>(job, pack_quarter(words, size, k), by, k, 4 * top_node))
}

inline fn worked<d>(
  job: fft.Job,
  take rows: List<Row>,
  by: [List<Row>],
  part: Size,
  first_node: Size,
) -> List<Row> {
  fft.run<d>(job, edit rows, if job is :multiply { by[part] } else { [] }, first_node + part)
  rows
}

fn read_out(parts: [List<Row>], size: TransformSize, from: Size, to: Size) -> List<u64>? {
  require from % 8 == 0, from <= to <= size

  if size > most_for_one_part { return read_quarters(parts, size, from, to) }
  piece = if size <= most_for_three_digits {
    unpack<3>(parts[0], from, to)
  } else {
    unpack<4>(parts[0], from, to)
  }

  (try take piece).words
}

// Joins the quarters a tile at a time. A tile has a piece of each eighth of the product.
fn read_quarters(parts: [List<Row>], size: TransformSize, from: Size, to: Size) -> List<u64>? {
  tile_count = size / 8 / piece_words
  tiles = parallel.filled_by(tile_count, tile => {
    rows = fft.join_quarters(parts, tile * piece_words / 2, piece_words / 2)
    List.filled_by(8, eighth => {
      start = (eighth * tile_count + tile) * piece_words
      at = eighth * piece_words
      unpack<4>(
        rows,
        at + (from - start).clamp(0, piece_words),
        at + (to - start).clamp(0, piece_words),
      )
    })
  })

  var words = List<u64>(), carry = 0
  words.reserve_exact(to - from)
  for eighth in 0..8 {
    for tile in tiles {
      piece = try tile[eighth]
      words.extend(piece.words)
      carry = add_carry(edit words.last_items(piece.words.size), carry) + piece.carry
    }
  }

  words
}

// Returns what's carried out at the top.
fn add_carry(edit words: [u64], first_carry: Int) -> Int {
  var carry = first_carry
  for edit word in words {
    if carry == 0 { break }
    sum = i128(word) + carry
    (word, carry) = (u64.wrap(sum), Int(sum >> 64))
  }

  carry
}

simd fn pack<d>(words: [u64], size: TransformSize) -> List<Row> {
  var rows = List<Row>()
  rows.reserve_exact(size / 16 * d)
  for at in 0..size / 2 by 8 { rows.extend(rows_at<d>(words, at, size)) }
  rows
}

// Goes straight to one of the four nodes that are two levels down.
simd fn pack_quarter(words: [u64], size: TransformSize, quarter: Size) -> List<Row> {
  to_half = root(top_node).spread().scaled(if quarter < 2 { 1.0 } else { -1.0 })
  to_quarter =
    root(2 * top_node + quarter / 2).spread().scaled(if quarter % 2 == 0 { 1.0 } else { -1.0 })
  length = size / 8
  var rows = List<Row>()
  rows.reserve_exact(length / 2)
  for at in 0..length by 8 {
    low = fold(rows_at<4>(words, at, size), rows_at<4>(words, at + 2 * length, size), to_half)
    high =
      fold(rows_at<4>(words, at + length, size), rows_at<4>(words, at + 3 * length, size), to_half)
    rows.extend(fold(low, high, to_quarter))
  }

  rows
}

inline fn fold(low: [Row; 4], high: [Row; 4], twiddle: Row) -> [Row; 4] {
  var sums = [Row {}; 4]
  for k in 0..4 { sums[k] = low[k].plus_product(high[k], twiddle) }
  sums
}

inline fn rows_at<d>(words: [u64], at: Size, size: TransformSize) -> [Row; d] {
  re = digits_at<d>(words, at)
  im = if at + size / 2 <= words.size { digits_at<d>(words, at + size / 2) } else { [[0.0; 8]; d] }
  var rows = [Row {}; d]
  for k in 0..d { rows[k] = Row { re: re[k], im: im[k] } }
  rows
}

// Cuts eight words into digits that lie on both sides of 0, which keeps the products' sums small.
// Half of its range is added to each digit, with carries, and then taken off without them.
inline fn digits_at<d>(words: [u64], at: Size) -> [[F64; 8]; d] {
  words.prefetch(at + 96)
  own = limbs.row_at(words, at)
  below = shifted_in([words.get(at - 1) else 0; 8], own)

  var halves: u64 = 0, digits = [[0.0; 8]; d]
  for digit in 0..d { halves |= u64(1) << (digit_start(digit + 1, d) - 1) }
  for digit in 0..d {
    start = digit_start(digit, d)
    range = u64(1) << (digit_start(digit + 1, d) - start)
    digits[digit] = lanes(k => {
      carry: u64 = if digit == 0 and below[k] > ~halves { 1 } else { 0 }
      raised = (((own[k] +% halves) >> start) & (range - 1)) | two_to_52_bits
      F64.from_bits(raised +% carry) - (two_to_52 + F64(range / 2))
    })
  }

  digits
}

// Some words of a product, and the carry out of their last row.
type Piece { words: List<u64>, carry: Int }

simd fn unpack<d>(rows: [Row], from: Size, to: Size) -> Piece? {
  var words = List<u64>(), reader = Reader {}
  words.reserve_exact(to - from + 8)
  half = rows.size / d
  for at in from / 8..min(to.ceil_div(8), half) {
    digits = rows.chunk(at, d)
    words.extend(reader.next<d>(k => digits[k].re))
  }

  for at in max(from / 8, half)..to.ceil_div(8) {
    digits = rows.chunk(at - half, d)
    words.extend(reader.next<d>(k => digits[k].im))
  }

  if reader.has_doubts() { return none }
  words.truncate(to - from)
  Piece { words, carry: Int.wrap(reader.carries[7]) }
}

// Rounds digits and joins them into words. Its carries are signed, in two's complement.
type Reader {
  carries: limbs.Row = [0; 8],
  all_bits: limbs.Row = [0; 8],
  worst_rounding: [F64; 8] = [0.0; 8],
}

inline fn Reader.next<d>(edit self, digit_row: fn(Int) -> [F64; 8]) -> limbs.Row {
  var low = [u64(0); 8], high = [u64(0); 8], carried_bias = 0
  for digit in 0..d {
    value = digit_row(digit)
    start = digit_start(digit, d)
    width = digit_start(digit + 1, d) - start

    // Adding 2^52 rounds a float, and leaves the whole number in its low bits. A bias makes that
    // positive, and the part of it that's carried is left out of the next digit's.
    offset = two_to_52 + F64(digit_bound - carried_bias)
    carried_bias = digit_bound >> width
    for k in 0..8 {
      rounded = value[k] + offset
      rounding = (rounded - offset - value[k]).abs()
      @worst_rounding[k] = if rounding > @worst_rounding[k] { rounding } else { @worst_rounding[k] }
      biased = rounded.bits() ^ two_to_52_bits
      @all_bits[k] |= biased
      sum = biased +% high[k]
      low[k] |= (sum <<% start) & (u64.max_value() >> (64 - start - width))
      high[k] = sum >> width
    }
  }

  var sums = [u64(0); 8], flipped: u32 = 0
  for k in 0..8 { high[k] -%= u64(carried_bias) }
  incoming = shifted_in(@carries, high)
  for k in 0..8 { sums[k] = low[k] +% incoming[k] }
  for k in 0..8 {
    flipped |= if Int.wrap(sums[k] ^ low[k]) < 0 { u32(1) << k } else { 0 }
  }

  @carries = high

  // A carry can only lead to another if it flips its word's top bit, which is rare.
  if flipped != 0 {
    var carry: i128 = 0, rippled = [u64(0); 8]
    for k in 0..8 {
      carry += i128(low[k]) + Int.wrap(incoming[k])
      rippled[k] = u64.wrap(carry)
      carry >>= 64
    }

    (sums, @carries) = (rippled, [high[7] +% u64.wrap(carry); 8])
  }

  sums
}

inline fn Reader.has_doubts(self) -> Bool {
  var loose: u32 = 0, large: u32 = 0
  for k in 0..8 {
    loose |= if @worst_rounding[k] > max_rounding { u32(1) << k } else { 0 }
  }

  for k in 0..8 {
    large |= if @all_bits[k] >= 2 * digit_bound { u32(1) << k } else { 0 }
  }

  (loose | large) != 0
}
