fn rows_of(family: Str, first: u64, last: u64, multiplier: Multiplier, limit: Steps?) -> List<Row> {
  var rows = List<Row>()
  survey = Survey { range: Range { first, last }, multiplier, limit }
  _ = survey.run(Family(family), row => rows.push(row))
  rows
}

test "a range is read back as it's written" (range: Range) { expect Range.read("{range}") == range }

test "what isn't a range is refused" {
  text = each(
    "",
    "5",
    "..",
    "1..",
    "..5",
    "5..4",
    "1...5",
    "1..2..3",
    "-1..5",
    "+1..5",
    "1.. 5",
    "0x1..5",
    "1..2^3",
    "1..=5",
    "1..18446744073709551616",
  )

  expect Range.read(text) is none
}

// In the second family, short starts follow a long one.
test "a flight is the one that its start has alone, whatever came before it" {
  family = each("7^k^4", "3^20000*0^k+k")
  (multiplier, limit) = each<(Multiplier, Steps?)>((3, none), (3, 5000), (5, 20_000))
  rows = rows_of(family, 0, 8, multiplier, limit)
  expect rows.map(row => Int(row.k)) == List.filled_by(9, k => k)
  for row in rows {
    start = formula.evaluate(family.replace("k", "{row.k}"))
    var jumper = Jumper(multiplier)
    expect row.start == start
    expect row.flown == flight.follow(start, edit jumper, limit else flight.default_limit(start))
  }
}

test "a start that isn't above 0 has no row, wherever it comes" {
  expect rows_of("k*k+8-6*k", 0, 6, 3, none).map(row => Int(row.k)) == [0, 1, 5, 6]
}

test "the default limit is each start's own" {
  rows = rows_of("7*2^k", 0, 1, 5, none)
  expect rows.map(row => row.flown.last.steps) == [1_000_150, 1_000_200]
}
