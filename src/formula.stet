// Reads a starting number, which may be a formula such as 3*2^1000-1.
//
// The operators are + and -, then *, then ^, which binds tightest and groups from the right. A
// numeral is decimal, or hexadecimal after 0x, and may have whitespace around it. In a survey's
// formula, k may stand for any numeral.
import big { Integer, Nat }
import system
import ./numerals
import ./product { checked_multiply }
import ./tower { Power }

const operators = ascii_set("+-*^")
const between_towers = ascii_set("+-*")
const hex_digits = ascii_set("0123456789abcdefABCDEF")

pub table Problem | message: LogLine {
  malformed       | "has to be a whole number, or a formula such as 3*2^1000-1"
  not_positive    | "has to be above 0"
  too_large       | "has a power that's too large for any memory"
  stray_k         | "has a k, which needs --over"
  missing_k       | "has to have a k, for --over"
}

pub fn evaluate(formula: [u8]) -> Nat fails Problem {
  claim if succeeds { result.value() > 0 }

  check_spelling(formula, may_have_k: false)
  check_powers(formula, none)
  positive(add_up(terms_of(formula), term => term.value()))
}

// A survey's formula. Whatever has no k is worked out just once, for the first start.
pub type Family { formula: [u8], parts: Parts? = none }

type Parts { fixed: Integer, varying: List<VaryingTerm> }

// The coefficient is the product of the term's other towers, which have no k.
type VaryingTerm { coefficient: Integer, towers: List<[u8]> }

// Works nothing out. Whatever k is, a start can then only be found not positive, or too large.
pub fn Family.new(formula: [u8]) -> Family fails Problem {
  check_spelling(formula, may_have_k: true)
  if not formula.has('k') { fail :missing_k }
  Family { formula }
}

pub fn Family.start(edit self, k: u64) -> Nat fails Problem {
  claim if succeeds { result.value() > 0 }

  if @parts is none {
    check_powers(@formula, k)
    @parts = parts_of(@formula)
  }

  parts = @parts else panic("they've just been worked out")
  for term in parts.varying {
    for tower in term.towers { check_powers(tower, k) }
  }

  positive(parts.fixed.add(add_up(parts.varying, term => term.value(k))))
}

fn parts_of(formula: [u8]) -> Parts fails Problem {
  terms = terms_of(formula)
  fixed = add_up(terms.filter(term => not term.written.has('k')), term => term.value())
  var varying = List<VaryingTerm>()
  for term in terms.filter(term => term.written.has('k')) {
    towers = term.written.split('*').list()
    others = multiply_out(towers.filter(tower => not tower.has('k')), none)
    varying.push(VaryingTerm {
      coefficient: Integer.from_sign_and_magnitude(term.is_subtracted, others),
      towers: towers.filter(tower => tower.has('k')),
    })
  }

  Parts { fixed, varying }
}

fn VaryingTerm.value(self, k: u64) -> Integer fails Problem {
  var magnitude = multiply_out(@towers, k)
  if @coefficient.magnitude.to_u64() != 1 {
    magnitude = checked_multiply(@coefficient.magnitude, magnitude)
  }

  Integer.from_sign_and_magnitude(@coefficient.negative, magnitude)
}

fn positive(take total: Integer) -> Nat fails Problem {
  if total.sign() <= 0 { fail :not_positive }
  total.magnitude
}

// Fails if there's a slip that the rest of the formula couldn't make good.
pub fn check_beginning(beginning: [u8], may_have_k: Bool) fails Problem {
  var whole = beginning.trim_end()
  if whole.last() is some(last) and (operators.has(last) or last == 'x') {
    whole = whole[..whole.size - 1]
  }

  if not whole.is_empty() { check_spelling(whole, may_have_k) }
}

fn check_spelling(formula: [u8], may_have_k: Bool) fails Problem {
  for_each_tower(formula, tower => {
    if is_numeral(tower) { return }

    for written in reverse tower.split('^').list() {
      if is_k(written) {
        if not may_have_k { fail Problem.stray_k }
      } else if not is_numeral(written) {
        fail Problem.malformed
      }
    }
  })
}

fn check_powers(formula: [u8], k: u64?) fails Problem {
  for_each_tower(formula, tower => {
    if tower.has('^') { _ = power_of(tower, k) }
  })
}

// A tower is one operand, or several that are joined by ^.
fn for_each_tower<E>(formula: [u8], visit: fn([u8]) fails E) {
  var rest = formula
  while rest.find_in(between_towers) is some(at) {
    visit(rest[..at])
    rest = rest[at + 1..]
  }

  visit(rest)
}

fn is_k(written: [u8]) -> Bool { written.trim() == "k" }

fn is_numeral(written: [u8]) -> Bool {
  digits = written.trim().strip_prefix("0x") else return numerals.is_numeral(written.trim())
  not digits.is_empty() and digits.skip(0, hex_digits) == digits.size
}

// Returns the digits of a valid formula's value, if it's just a decimal numeral.
pub fn own_digits(take formula: List<u8>) -> Text? {
  if not numerals.is_numeral(formula.trim()) { return none }

  formula.truncate(formula.trim_end().size)
  formula.remove_range(0, try formula.find_where(byte => byte is '1'..='9'))
  formula.into_text()
}

type Term { written: [u8], is_subtracted: Bool }

fn terms_of(formula: [u8]) -> List<Term> {
  var terms = List<Term>()
  for run in formula.split('+') {
    for at, written in run.split('-').list() { terms.push(Term { written, is_subtracted: at > 0 }) }
  }

  terms
}

fn Term.value(self) -> Integer fails Problem {
  Integer.from_sign_and_magnitude(@is_subtracted, multiply_out(@written.split('*').list(), none))
}

// Sums and products are worked out in halves, since a running total would take a pass over a long
// number for each part.
fn add_up<T>(terms: [T], value_of: fn(T) -> Integer fails Problem) -> Integer fails Problem {
  if terms.is_empty() { return Integer.from_int(0) }
  if terms is [term] { return value_of(term) }

  half = terms.size / 2
  add_up(terms[..half], value_of).add(add_up(terms[half..], value_of))
}

fn multiply_out(factors: [[u8]], k: u64?) -> Nat fails Problem {
  if factors.is_empty() { return Nat.from_u64(1) }
  if factors is [tower] {
    return if tower.has('^') { power_of(tower, k).value() } else { operand(tower, k) }
  }

  half = factors.size / 2
  checked_multiply(multiply_out(factors[..half], k), multiply_out(factors[half..], k))
}

fn power_of(tower: [u8], k: u64?) -> Power fails Problem {
  Power.of(tower.split('^').map(written => operand(written, k))) else fail :too_large
}

fn operand(written: [u8], k: u64?) -> Nat {
  number = if is_k(written) { k.map(value => Nat.from_u64(value)) } else { numeral(written.trim()) }
  number else panic("the spelling has been checked")
}

fn numeral(written: [u8]) -> Nat? {
  digits = written.strip_prefix("0x") else return numerals.parse(written)
  Nat.parse_radix(try digits.utf8(), 16, system.no_limit)
}
