// Complex numbers in rows of eight, which compile to vectors, and the roots of unity.
import math { pi }

const page_bits = 10

pub data Complex { re: F64, im: F64 }
pub data Row { re: [F64; 8] = [0.0; 8], im: [F64; 8] = [0.0; 8] }

// Page p has the roots of the nodes that are multiples of 2^(p * page_bits).
const root_pages = List.filled_by(5 << page_bits, at => {
  exact_root((at % (1 << page_bits)) << (page_bits * (at >> page_bits)))
})

// The node's lowest bits are turned into symmetries, since a small angle is rounded less.
fn exact_root(node: Size) -> Complex {
  turns = F64(u64(node & ~1).reverse_bits()).ldexp(-64)
  (re, im) = if turns <= 0.25 {
    ((pi * turns).cos(), (pi * turns).sin())
  } else {
    ((pi * (0.5 - turns)).sin(), (pi * (0.5 - turns)).cos())
  }

  if node % 2 == 0 { Complex { re, im } } else { Complex { re: -im, im: re } }
}

// Returns e^(iπt), where t has the node's bits in reverse order after the point. So the roots of
// nodes 2n and 2n + 1 are square roots of root(n) and of -root(n).
pub inline fn root(node: Size) -> Complex {
  if node < 1 << page_bits { root_pages[node] } else { far_root(node) }
}

fn far_root(node: Size) -> Complex {
  var total = root_pages[node % (1 << page_bits)], rest = node >> page_bits, page = 1
  while rest > 0 {
    by = root_pages[(page << page_bits) + rest % (1 << page_bits)]
    total = Complex {
      re: total.re * by.re - total.im * by.im,
      im: total.re * by.im + total.im * by.re,
    }

    (rest, page) = (rest >> page_bits, page + 1)
  }

  total
}

// Returns the roots of the first `count` nodes, over and over.
pub fn first_roots(count: Int) -> Row {
  var row = Row {}
  for k in 0..8 {
    (row.re[k], row.im[k]) = (root(k % count).re, root(k % count).im)
  }

  row
}

pub inline fn Complex.spread(self) -> Row { Row { re: [@re; 8], im: [@im; 8] } }

pub inline fn lanes(lane: fn(Int) -> F64) -> [F64; 8] {
  var all = [0.0; 8]
  for k in 0..8 { all[k] = lane(k) }
  all
}

pub inline fn Row.plus(self, other: Row) -> Row {
  Row { re: lanes(k => @re[k] + other.re[k]), im: lanes(k => @im[k] + other.im[k]) }
}

pub inline fn Row.scaled(self, by: F64) -> Row {
  Row { re: lanes(k => @re[k] * by), im: lanes(k => @im[k] * by) }
}

pub inline fn Row.times(self, by: Row) -> Row {
  Row {
    re: lanes(k => (-@im[k]).mul_add(by.im[k], @re[k] * by.re[k])),
    im: lanes(k => @im[k].mul_add(by.re[k], @re[k] * by.im[k])),
  }
}

pub inline fn Row.plus_product(self, a: Row, b: Row) -> Row {
  Row {
    re: lanes(k => (-a.im[k]).mul_add(b.im[k], a.re[k].mul_add(b.re[k], @re[k]))),
    im: lanes(k => a.im[k].mul_add(b.re[k], a.re[k].mul_add(b.im[k], @im[k]))),
  }
}

// Returns a + twiddle * b and a - twiddle * b.
pub inline fn butterfly(a: Row, b: Row, twiddle: Row) -> (Row, Row) {
  sum = a.plus_product(b, twiddle)
  re = lanes(k => a.re[k].mul_add(2.0, -sum.re[k]))
  im = lanes(k => a.im[k].mul_add(2.0, -sum.im[k]))
  (sum, Row { re, im })
}

// Undoes a butterfly, except that both rows come back doubled.
pub inline fn unbutterfly(a: Row, b: Row, twiddle: Row) -> (Row, Row) {
  gap = Row { re: lanes(k => a.re[k] - b.re[k]), im: lanes(k => a.im[k] - b.im[k]) }
  re = lanes(k => gap.im[k].mul_add(twiddle.im[k], gap.re[k] * twiddle.re[k]))
  im = lanes(k => (-gap.re[k]).mul_add(twiddle.im[k], gap.im[k] * twiddle.re[k]))
  (a.plus(b), Row { re, im })
}

// Interleaves the lanes of two rows.
pub inline fn zip(a: Row, b: Row) -> (Row, Row) {
  (
    Row { re: zip_from(0, a.re, b.re), im: zip_from(0, a.im, b.im) },
    Row { re: zip_from(4, a.re, b.re), im: zip_from(4, a.im, b.im) },
  )
}

pub inline fn unzip(a: Row, b: Row) -> (Row, Row) {
  (
    Row { re: every_other(0, a.re, b.re), im: every_other(0, a.im, b.im) },
    Row { re: every_other(1, a.re, b.re), im: every_other(1, a.im, b.im) },
  )
}

inline fn zip_from(k: Int, a: [F64; 8], b: [F64; 8]) -> [F64; 8] {
  [a[k], b[k], a[k + 1], b[k + 1], a[k + 2], b[k + 2], a[k + 3], b[k + 3]]
}

inline fn every_other(k: Int, a: [F64; 8], b: [F64; 8]) -> [F64; 8] {
  [a[k], a[k + 2], a[k + 4], a[k + 6], b[k], b[k + 2], b[k + 4], b[k + 6]]
}
