// Multiplies polynomials modulo X^n - i by fast Fourier transforms, where X stands for 2^64.
//
// A coefficient is a word that's cut into d digits, and each d rows in turn hold the digits of
// eight coefficients. The transform walks down a tree. A node holds a remainder modulo
// X^length - root(node)^2, and a butterfly splits it between the nodes 2 * node and 2 * node + 1.
import ./complex { Row, butterfly, root, unbutterfly }

pub const top_node = 2
const share_from_rows = 16_384

const lane_roots = [complex.first_roots(2), complex.first_roots(4), complex.first_roots(8)]

pub type Job =
  | transform  // Leaves the polynomial's spectrum.
  | multiply   // Leaves its product with the polynomial whose spectrum is given.
  | square

// The bit of its word at which a digit starts.
pub inline fn digit_start(digit: Int, digits_per_word: Int) -> Int {
  (64 * digit + digits_per_word - 1) / digits_per_word
}

// Does the job for the top node or one below it. The spectrum is only read in order to multiply.
pub fn run<d>(job: Job, edit rows: [Row], spectrum: [Row], node: Size) {
  require rows.size % (2 * d) == 0, (rows.size / d).is_power_of_two(), node >= top_node

  whole_length = (8 * (rows.size / d)) << (node.bit_width() - top_node.bit_width())
  visit<d>(job, edit rows, spectrum, node, 1.0 / F64(whole_length))
}

// Each subtree is finished before the next is begun, so that it stays in the cache.
simd fn visit<d>(job: Job, edit rows: [Row], spectrum: [Row], node: Size, scale: F64) {
  pairs = rows.size / (2 * d)
  levels = if pairs == 16 { 2 } else { min(pairs.bit_width() - 1, 3) }
  if levels == 1 { split<2>(edit rows, node) }
  if levels == 2 { split<4>(edit rows, node) }
  if levels == 3 { split<8>(edit rows, node) }

  size = rows.size >> levels
  first = node << levels
  if size == 2 * d {
    match job {
      :transform => transform_pairs<d>(edit rows, first, scale)
      :multiply => multiply_pairs<d>(edit rows, spectrum, first)
      :square => square_pairs<d>(edit rows, first, scale)
    }
  } else if rows.size >= share_from_rows {
    rows.parallel_chunks(size, (at, edit part) => {
      visit<d>(job, edit part, spectrum[min(at, spectrum.size)..], first + at / size, scale)
    })
  } else {
    for k in 0..1 << levels {
      visit<d>(
        job,
        edit rows.chunk(k, size),
        spectrum[min(k * size, spectrum.size)..],
        first + k,
        scale,
      )
    }
  }

  if job is :transform { return }
  if levels == 1 { join<2>(edit rows, node) }
  if levels == 2 { join<4>(edit rows, node) }
  if levels == 3 { join<8>(edit rows, node) }
}

// Returns the roots of a node's first descendants, with the children of item k at 2k and 2k + 1.
inline fn twiddles_below<ways>(node: Size) -> [Row; ways] {
  var twiddles = [Row {}; ways]
  for k in 1..ways {
    width = if k >= 4 { 4 } else if k >= 2 { 2 } else { 1 }
    twiddles[k] = root((node - 1) * width + k).spread()
  }

  twiddles
}

// Goes down one, two or three levels in one pass over the rows.
simd fn split<ways>(edit rows: [Row], node: Size) {
  twiddles = twiddles_below<ways>(node)
  size = rows.size / ways
  for at in 0..size {
    var column = [Row {}; ways]
    for k in 0..ways { column[k] = rows[at + k * size] }
    for level in 0..3 {
      gap = ways >> (level + 1)
      for k in 0..ways {
        if k & gap != 0 {
          twiddle = twiddles[((ways + k) << level) / ways]
          (column[k - gap], column[k]) = butterfly(column[k - gap], column[k], twiddle)
        }
      }
    }

    for k in 0..ways { rows[at + k * size] = column[k] }
  }
}

simd fn join<ways>(edit rows: [Row], node: Size) {
  twiddles = twiddles_below<ways>(node)
  size = rows.size / ways
  for at in 0..size {
    var column = [Row {}; ways]
    for k in 0..ways { column[k] = rows[at + k * size] }
    for level in reverse 0..3 {
      gap = ways >> (level + 1)
      for k in 0..ways {
        if k & gap != 0 {
          twiddle = twiddles[((ways + k) << level) / ways]
          (column[k - gap], column[k]) = unbutterfly(column[k - gap], column[k], twiddle)
        }
      }
    }

    for k in 0..ways { rows[at + k * size] = column[k] }
  }
}

// Goes up the last two levels, for the rows `at..at + size` of each quarter.
pub simd fn join_quarters(quarters: [List<Row>], at: Size, size: Size) -> List<Row> {
  twiddles = twiddles_below<4>(top_node)
  var rows = List.filled(4 * size, Row {})
  for k in 0..size {
    (a, b) = unbutterfly(quarters[0][at + k], quarters[1][at + k], twiddles[2])
    (c, d) = unbutterfly(quarters[2][at + k], quarters[3][at + k], twiddles[3])
    (rows[k], rows[2 * size + k]) = unbutterfly(a, c, twiddles[1])
    (rows[size + k], rows[3 * size + k]) = unbutterfly(b, d, twiddles[1])
  }

  rows
}

// A node of 16 coefficients, whose last four levels are worked in registers.
data Pair<d> { left: [Row; d], right: [Row; d] }

simd fn transform_pairs<d>(edit rows: [Row], first: Size, scale: F64) {
  for at in 0..rows.size / (2 * d) {
    edit own = rows.chunk(at, 2 * d)
    var pair = load<d>(own)
    pair.descend(pair_twiddles(first + at))
    pair.scale(scale)
    pair.store(edit own)
  }
}

simd fn multiply_pairs<d>(edit rows: [Row], spectrum: [Row], first: Size) {
  for at in 0..rows.size / (2 * d) {
    edit own = rows.chunk(at, 2 * d)
    twiddles = pair_twiddles(first + at)
    var pair = load<d>(own)
    pair.descend(twiddles)
    pair.multiply(load<d>(spectrum.chunk(at, 2 * d)), twiddles[3])
    pair.ascend(twiddles)
    pair.store(edit own)
  }
}

simd fn square_pairs<d>(edit rows: [Row], first: Size, scale: F64) {
  for at in 0..rows.size / (2 * d) {
    edit own = rows.chunk(at, 2 * d)
    twiddles = pair_twiddles(first + at)
    var pair = load<d>(own)
    pair.descend(twiddles)
    pair.multiply(copy pair, twiddles[3])
    pair.scale(scale)
    pair.ascend(twiddles)
    pair.store(edit own)
  }
}

inline fn pair_twiddles(node: Size) -> [Row; 4] {
  [
    root(node).spread(),
    root(2 * node).spread().times(lane_roots[0]),
    root(4 * node).spread().times(lane_roots[1]),
    root(8 * node).spread().times(lane_roots[2]),
  ]
}

inline fn load<d>(rows: [Row]) -> Pair<d> {
  var pair = Pair { left: [Row {}; d], right: [Row {}; d] }
  for k in 0..d { (pair.left[k], pair.right[k]) = (rows[k], rows[d + k]) }
  pair
}

inline fn Pair.store<d>(self, edit rows: [Row]) {
  for k in 0..d { (rows[k], rows[d + k]) = (@left[k], @right[k]) }
}

inline fn Pair.scale<d>(edit self, by: F64) {
  for k in 0..d {
    (@left[k], @right[k]) = (@left[k].scaled(by), @right[k].scaled(by))
  }
}

inline fn Pair.descend<d>(edit self, twiddles: [Row; 4]) {
  for level in 0..4 {
    for k in 0..d {
      if level > 0 { (@left[k], @right[k]) = complex.zip(@left[k], @right[k]) }
      (@left[k], @right[k]) = butterfly(@left[k], @right[k], twiddles[level])
    }
  }
}

inline fn Pair.ascend<d>(edit self, twiddles: [Row; 4]) {
  for level in reverse 0..4 {
    for k in 0..d {
      (@left[k], @right[k]) = unbutterfly(@left[k], @right[k], twiddles[level])
      if level > 0 { (@left[k], @right[k]) = complex.unzip(@left[k], @right[k]) }
    }
  }
}

// At the leaves, X is the last twiddle on the left, and its negative on the right.
inline fn Pair.multiply<d>(edit self, by: Pair<d>, x: Row) {
  @left = multiply_digits<d>(@left, by.left, x)
  @right = multiply_digits<d>(@right, by.right, x.scaled(-1.0))
}

// Long multiplication of two words. What passes the end of the word comes back multiplied by X.
inline fn multiply_digits<d>(a: [Row; d], b: [Row; d], x: Row) -> [Row; d] {
  var product = [Row {}; d]
  for place in 0..d { product[place] = column_sum<d>(a, b, place) }
  for place in 0..d - 1 {
    product[place] = product[place].plus_product(column_sum<d>(a, b, d + place), x)
  }

  product
}

inline fn column_sum<d>(a: [Row; d], b: [Row; d], place: Int) -> Row {
  var sum = Row {}
  for i in 0..d {
    j = place - i
    if 0 <= j < d {
      // Digits of unequal widths may have a product that starts one bit above its place.
      is_above = digit_start(i, d) + digit_start(j, d) > digit_start(place, d)
      digit = if is_above { a[i].plus(a[i]) } else { a[i] }
      sum = if i == 0 or j == d - 1 { digit.times(b[j]) } else { sum.plus_product(digit, b[j]) }
    }
  }

  sum
}
