fn decimal(formula: Str) -> Text { evaluate(formula).decimal() }

test decimal {
  "27"                  => "27"
  " 007\n"              => "7"
  "0xfF"                => "255"
  "2^64 + 1"            => "18446744073709551617"
  "3*2^10-1"            => "3071"
  "2^3^2"               => "512"
  "10-3-2"              => "5"
  "1-5+2*3"             => "2"
  "7^0+0^0+0^5+1^2^100" => "3"
}

test "a numeral may be of any length" {
  expect evaluate("9".repeat(6000)) == evaluate("10^6000-1")
  expect evaluate("0x" + "f".repeat(6000)) == evaluate("2^24000-1")
}

test "a formula has the value that plain arithmetic gives" (a: u8, b: u8, c: u8, d: u16) {
  exponent = Int(c) % 6
  value = Int(a) * Int(b).pow(exponent) - Int(d)
  formula = "{a}*{b}^{exponent}-{d}"
  if value > 0 {
    expect decimal(formula) == "{value}"
  } else {
    expect evaluate(formula) fails :not_positive
  }
}

test "so has one of any number of terms and factors" (terms: List<(Bool, u8, List<u8>)>) {
  var formula = "1000", total = Integer.from_int(1000)
  for (is_subtracted, first, others) in terms {
    formula.add(if is_subtracted { "-{first}" } else { "+{first}" })
    var term = Integer.from_int(first)
    for factor in others {
      formula.add("*{factor}")
      term = term.mul_int(factor)
    }

    total = if is_subtracted { total.sub(term) } else { total.add(term) }
  }

  if total.sign() > 0 {
    expect decimal(formula) == total.decimal()
  } else {
    expect evaluate(formula) fails :not_positive
  }
}

test "what isn't a formula is refused" {
  formula =
    each("", " ", "-5", "+5", "5+", "2^", "2**3", "2^-1", "1 2", "1.5", "1e9", "0x", "(3)", "٣")
  expect evaluate(formula) fails :malformed
}

test "a power that no machine could hold is refused" {
  expect evaluate(each("2^2^48", "10^10^18", "3^2^64", "1+9^9^81").bytes) fails :too_large
}
