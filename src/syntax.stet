// Reads the text of a formula, and works nothing out.
//
// A formula is terms that are joined by + or -, a term is towers that are joined by *, and a tower
// is operands that are joined by ^, which groups from the right. An operand is a decimal numeral, a
// hexadecimal one after 0x, or in a survey k. It may have whitespace around it.
import big { Nat }
import system
import ./formula { Problem }
import ./numerals

const operators = ascii_set("+-*^")
const between_towers = ascii_set("+-*")
const hex_digits = ascii_set("0123456789abcdefABCDEF")

// A formula that has no slips. It's read again for each use, since keeping its towers would take
// many times the memory of its text, even for a formula that's about to be refused.
pub type Formula { written: [u8], may_have_k: Bool }

pub fn Formula.new(written: [u8], may_have_k: Bool) -> Formula fails Problem {
  formula = Formula { written, may_have_k }
  var parser = formula.parser()
  while parser.joint is not :end { _ = parser.next_tower() }
  formula
}

// Fails if there's a slip that the rest of the formula couldn't make good.
pub fn check_beginning(beginning: [u8], may_have_k: Bool) fails Problem {
  // An operator may be waiting for its operand, and the x of 0x for its digits.
  var whole = beginning.trim_end()
  if whole.last() is some(last) and (operators.has(last) or last == 'x') {
    whole = whole[..whole.size - 1]
  }

  if not whole.is_empty() { _ = Formula(whole, may_have_k) }
}

pub fn Formula.has_k(self) -> Bool { @written.has('k') }

pub fn Formula.parser(self) -> Parser { Parser { may_have_k: @may_have_k, rest: @written } }

// What joins the next tower to those before it, unless there are no more.
pub type Joint = plus | minus | times | end

// Cuts a formula into its towers, from left to right.
pub type Parser { may_have_k: Bool, rest: [u8], pub readonly joint: Joint = :plus }

pub inline fn Parser.next_tower(edit self) -> Tower fails Problem {
  require @joint is not :end

  size = @rest.find_in(between_towers) else @rest.size
  tower = read_tower(@rest[..size], @may_have_k)
  @joint = joint_of(@rest.get(size))
  @rest = @rest[min(size + 1, @rest.size)..]
  tower
}

// Skips to the next tower that is a power, which is far quicker than reading those before it.
pub fn Parser.next_power(edit self) -> Tower? fails Problem {
  var at = try @rest.find('^')
  while at > 0 and not between_towers.has(@rest[at - 1]) { at -= 1 }
  @rest = @rest[at..]
  @next_tower()
}

table joint_of(operator: u8?) -> Joint {
  none      => :end
  some('*') => :times
  some('-') => :minus
  some(_)   => :plus
}

// A power's operands are listed lowest first.
pub type Tower = lone(Operand) | power(List<Operand>)

// It's read from the top down, so of two slips it's the higher that's reported.
inline fn read_tower(written: [u8], may_have_k: Bool) -> Tower fails Problem {
  // Nearly every tower of a long formula is a numeral, which needs no search for a ^.
  if Numeral.of(written.trim()) is some(numeral) { return :lone(:numeral(numeral)) }

  var rest = written, operands = List<Operand>()
  while rest.find_last('^') is some(at) {
    operands.push(read_operand(rest[at + 1..], may_have_k))
    rest = rest[..at]
  }

  base = read_operand(rest, may_have_k)
  if operands.is_empty() { return :lone(base) }

  operands.push(base)
  operands.reverse()
  :power(operands)
}

pub fn Tower.has_k(self) -> Bool {
  match self {
    :lone(operand) => operand is :k
    :power(operands) => operands.any(operand => operand is :k)
  }
}

pub type Operand = k | numeral(Numeral)

inline fn read_operand(written: [u8], may_have_k: Bool) -> Operand fails Problem {
  trimmed = written.trim()
  if Numeral.of(trimmed) is some(numeral) { return :numeral(numeral) }
  if trimmed != "k" { fail :malformed }
  if not may_have_k { fail :stray_k }
  :k
}

pub fn Operand.value(self, k: u64) -> Nat {
  match self {
    :k => Nat.from_u64(k)
    :numeral(numeral) => numeral.value()
  }
}

// Its digits are known to be right, but aren't converted until they're needed.
pub type Numeral { digits: [u8], radix: Int }

inline fn Numeral.of(written: [u8]) -> Numeral? {
  if numerals.is_numeral(written) { return Numeral { digits: written, radix: 10 } }

  digits = try written.strip_prefix("0x")
  if digits.is_empty() or digits.skip(0, hex_digits) < digits.size { return none }
  Numeral { digits, radix: 16 }
}

fn Numeral.value(self) -> Nat {
  number = if @radix == 16 { parse_hex(@digits) } else { numerals.parse(@digits) }
  number else panic("a numeral has only digits")
}

fn parse_hex(digits: [u8]) -> Nat? { Nat.parse_radix(try digits.utf8(), 16, system.no_limit) }

// Returns the digits of a valid formula's value, if it's just a decimal numeral.
pub fn own_digits(take formula: List<u8>) -> Text? {
  if not numerals.is_numeral(formula.trim()) { return none }

  formula.truncate(formula.trim_end().size)
  formula.remove_range(0, try formula.find_where(byte => byte is '1'..='9'))
  formula.into_text()
}
