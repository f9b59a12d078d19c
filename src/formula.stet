// Works out a starting number, which may be a formula such as 3*2^1000-1.
//
// Working out a part can take gigabytes. So a formula is read for slips first, then all its powers
// are sized up, and only then is any of it worked out.
import big { Integer, Nat }
import ./product { checked_multiply }
import ./syntax { Formula, Operand, Parser, Tower }
import ./tower { Power }

pub table Problem | message: LogLine {
  malformed       | "has to be a whole number, or a formula such as 3*2^1000-1"
  not_positive    | "has to be above 0"
  too_large       | "has a power that's too large for any memory"
  stray_k         | "has a k, which needs --over"
  missing_k       | "has to have a k, for --over"
}

pub fn evaluate(written: [u8]) -> Nat fails Problem {
  claim if succeeds { result.value() > 0 }

  // It has no k, so it's all fixed, and any value of k will do.
  positive(Sum.of(Formula(written, may_have_k: false), k: 0).fixed)
}

// A survey's formula. Whatever has no k is worked out just once, for the first start.
pub type Family { formula: Formula, sum: Sum? = none }

// Works nothing out. Whatever k is, a start can then only be found not positive, or too large.
pub fn Family.new(written: [u8]) -> Family fails Problem {
  formula = Formula(written, may_have_k: true)
  if not formula.has_k() { fail :missing_k }
  Family { formula }
}

pub fn Family.start(edit self, k: u64) -> Nat fails Problem {
  claim if succeeds { result.value() > 0 }

  sum = @sum.take() else Sum.of(@formula, k)
  total = sum.value(k)
  @sum = sum
  positive(total)
}

fn positive(take total: Integer) -> Nat fails Problem {
  if total.sign() <= 0 { fail :not_positive }
  total.magnitude
}

// A formula, with all that has no k worked out. `fixed` is the total of the terms that have none.
type Sum { fixed: Integer, varying: List<Term> }

// Nothing is worked out if any power is too large at this k, which is the first that's wanted.
fn Sum.of(formula: Formula, k: u64) -> Sum fails Problem {
  var parser = formula.parser()
  while parser.next_power() is some(tower) { check_size(tower, k) }

  parser = formula.parser()
  var fixed = Total {}, varying = List<Term>()
  while parser.joint is not :end {
    term = Term.read(edit parser, k)
    if term.towers.is_empty() { fixed.add(term.coefficient) } else { varying.push(term) }
  }

  Sum { fixed: fixed.value(), varying }
}

fn Sum.value(self, k: u64) -> Integer fails Problem {
  for term in @varying {
    for tower in term.towers { check_size(tower, k) }
  }

  @fixed.add(add_up(@varying, k))
}

// The towers are those that have a k. The coefficient has the term's sign and all its other towers.
type Term { coefficient: Integer, towers: List<Tower> }

fn Term.read(edit parser: Parser, k: u64) -> Term fails Problem {
  is_subtracted = parser.joint is :minus
  var fixed = List<Tower>(), varying = List<Tower>()
  loop {
    tower = parser.next_tower()
    if tower.has_k() { varying.push(tower) } else { fixed.push(tower) }
    if parser.joint is not :times { break }
  }

  coefficient = Integer.from_sign_and_magnitude(is_subtracted, multiply_out(fixed, k))
  Term { coefficient, towers: varying }
}

fn Term.value(self, k: u64) -> Integer fails Problem {
  var magnitude = multiply_out(@towers, k)
  if @coefficient.magnitude.to_u64() != 1 {
    magnitude = checked_multiply(@coefficient.magnitude, magnitude)
  }

  Integer.from_sign_and_magnitude(@coefficient.negative, magnitude)
}

// Adds numbers as they're read, in pairs, then pairs of pairs, and so on. A running total would
// take a pass over a long number for each of them. There's a subtotal for each 1 bit of the count.
type Total { count: Size = 0, subtotals: List<Integer> = [] }

fn Total.add(edit self, take number: Integer) {
  @count += 1
  for _ in 0..@count.trailing_zeros() {
    number = @subtotals.remove(@subtotals.size - 1).add(number)
  }

  @subtotals.push(number)
}

fn Total.value(take self) -> Integer {
  var total = @subtotals.pop() else return Integer.from_int(0)
  while @subtotals.pop() is some(subtotal) { total = subtotal.add(total) }
  total
}

// For the same reason, terms and towers that are already in a list are worked out in halves.
fn add_up(terms: [Term], k: u64) -> Integer fails Problem {
  if terms.is_empty() { return Integer.from_int(0) }
  if terms is [term] { return term.value(k) }

  half = terms.size / 2
  add_up(terms[..half], k).add(add_up(terms[half..], k))
}

fn multiply_out(towers: [Tower], k: u64) -> Nat fails Problem {
  if towers.is_empty() { return Nat.from_u64(1) }
  if towers is [tower] { return value_of(tower, k) }

  half = towers.size / 2
  checked_multiply(multiply_out(towers[..half], k), multiply_out(towers[half..], k))
}

fn value_of(tower: Tower, k: u64) -> Nat fails Problem {
  match tower {
    :lone(operand) => operand.value(k)
    :power(operands) => size_up(operands, k).value()
  }
}

fn check_size(tower: Tower, k: u64) fails Problem {
  if tower is :power(operands) { _ = size_up(operands, k) }
}

fn size_up(operands: [Operand], k: u64) -> Power fails Problem {
  Power.of(operands.map(operand => operand.value(k))) else fail :too_large
}
