fn cycle_of(limbs: [u64]) -> Outcome { :cycle(Nat.from_limbs(limbs), 10) }

// The cycles' order is neither that of their digits nor that of their low words.
fn in_order() -> List<Outcome> {
  [
    :finished,
    :dropped,
    cycle_of([9]),
    cycle_of([13]),
    cycle_of([100]),
    cycle_of([1, 1]),
    :unfinished,
    :skipped,
  ]
}

test "each outcome that occurred has one line, in order, with its count and first k" (
  picks: List<u8>,
) {
  outcomes = picks.map(pick => in_order()[pick % 8])
  var tally = Tally.new(), expected = List<Line>()
  for k, outcome in outcomes { tally.add(u64(k), outcome) }
  for outcome in in_order() {
    expect tally.has(outcome) == outcomes.has(outcome)
    first_k = outcomes.find(outcome) else continue
    count = outcomes.count(it => it == outcome)
    expected.push(Line { outcome, count, first_k: u64(first_k) })
  }

  expect tally.lines == expected
}
