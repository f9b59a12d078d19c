import system
import ./numerals

fn decimal(formula: Str) -> Text { evaluate(formula).decimal() }

fn start_at(formula: Str, k: u64) -> Nat {
  var family = Family(formula)
  family.start(k)
}

// Is it k, or a numeral that can be converted?
fn is_operand(written: Str) -> Bool {
  trimmed = written.trim()
  if trimmed.strip_prefix("0x") is some(digits) {
    return Nat.parse_radix(digits, 16, system.no_limit) is not none
  }

  trimmed == "k" or numerals.parse(trimmed) is not none
}

test decimal {
  "27"                    => "27"
  " 007\n"                => "7"
  "0xfF"                  => "255"
  "2^64 + 1"              => "18446744073709551617"
  "3*2^10-1"              => "3071"
  "2^3^2"                 => "512"
  "10-3-2"                => "5"
  "1-5+2*3"               => "2"
  "7^0+0^0+0^5+1^2^100"   => "3"
  "10^10^0^10^10+1^2^100" => "11"
}

test "a numeral may be of any length" {
  expect evaluate("9".repeat(6000)) == evaluate("10^6000-1")
  expect evaluate("0x" + "f".repeat(6000)) == evaluate("2^24000-1")
}

test "a formula has the value that plain arithmetic gives" (a: u8, b: u8, c: u8, d: u16) {
  exponent = Int(c) % 6
  value = Int(a) * Int(b).pow(exponent) - Int(d)
  formula = "{a}*{b}^{exponent}-{d}"
  if value > 0 {
    expect decimal(formula) == "{value}"
  } else {
    expect evaluate(formula) fails :not_positive
  }
}

test "a formula of any number of terms and factors has the value that plain arithmetic gives" (
  terms: List<(Bool, u8, List<u8>)>,
) {
  var formula = "1000", total = Integer.from_int(1000)
  for (is_subtracted, first, others) in terms {
    formula.add(if is_subtracted { "-{first}" } else { "+{first}" })
    var term = Integer.from_int(first)
    for factor in others {
      formula.add("*{factor}")
      term = term.mul_int(factor)
    }

    total = if is_subtracted { total.sub(term) } else { total.add(term) }
  }

  if total.sign() > 0 {
    expect decimal(formula) == total.decimal()
  } else {
    expect evaluate(formula) fails :not_positive
  }
}

test "what isn't a formula is refused" {
  formula =
    each("", " ", "-5", "+5", "5+", "2^", "2**3", "2^-1", "1 2", "1.5", "1e9", "0x", "(3)", "٣")
  expect evaluate(formula) fails :malformed
}

test "a power that no machine could hold is refused" {
  expect evaluate(each("2^2^48", "10^10^18", "3^2^64", "1+9^9^81").bytes) fails :too_large
}

test "k stands for its value, wherever a numeral may" (k: u64) {
  formula = each("k+1", "k*k*k-k+1", " k ^ 2 + 0xf\n", "1+0^k^1", "1^k*k+1")
  expect start_at(formula, k) == evaluate(formula.replace("k", "{k}"))
}

test "k may stand alone, or be an exponent" {
  expect start_at("k", 27) == evaluate("27")
  expect start_at("2^k-1", 5) == evaluate("31")
  expect start_at("2^k-1", 0) fails :not_positive
  expect start_at("2^k-1", 1 << 48) fails :too_large
}

test "a formula has a k just if it's a family's" {
  expect evaluate("2^k-1") fails :stray_k
  expect Family("27") fails :missing_k
}

test "a malformed family is refused, even behind a power that's too large" {
  formula = each("2k", "k2", "kk", "k k", "K", "0xk", "k+0x", "k+0xg", "-k", "k^", "", "2^2^48+2k")
  expect Family(formula) fails :malformed
}

test "a family passes its check just if it can be read" {
  pieces: List<Text> = ["", "k", "0", "0x", "F", "g", " ", "\n", "+", "-", "*", "^", "٣"]
  for a in pieces {
    for b in pieces {
      for c in pieces {
        formula = "k+{a}{b}{c}"
        is_read = formula.split_in(ascii_set("+-*^")).all(is_operand)
        var is_passed = true
        _ = start_at(formula, 2) catch problem { is_passed = problem != :malformed }
        expect is_passed == is_read
      }
    }
  }
}

// A factor is k, a numeral, or a power of one by the other.
test "a family's starts are those of its formula, whatever came before them" (
  terms: List<(Bool, List<(u8, u8)>)>,
  ks: List<u8>,
) {
  var formula = "k"
  for (is_subtracted, factors) in terms {
    formula.add(if is_subtracted { "-1" } else { "+1" })
    for (kind, n) in factors {
      formula.add(["*k", "*{n}", "*k^{n % 4}", "*{n}^k", "*{n}^2"][kind % 5])
    }
  }

  var family = Family(formula)
  for k in ks.first_items(4) {
    alone = evaluate(formula.replace("k", "{k}")) catch _ {
      expect family.start(k) fails :not_positive
      continue
    }

    expect family.start(k) == alone
  }
}

test "a slip is reported ahead of a power that's too large" {
  expect evaluate(each("9^9^81+x", "x+9^9^81", "x^9^9^81", "9^9^81*").bytes) fails :malformed
  expect evaluate(each("9^9^81+k", "k^9^9^81").bytes) fails :stray_k
}

test "of two slips, the one in the earlier tower is reported, or else the higher in its tower" {
  expect evaluate(each("k+x", "k*x", "x^k").bytes) fails :stray_k
  expect evaluate(each("x+k", "x*k", "k^x").bytes) fails :malformed
}
