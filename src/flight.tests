fn point(number: u64, steps: Steps, odd_steps: Steps) -> Point {
  Point { number: Nat.from_u64(number), steps, odd_steps }
}

test "well-known flights" {
  expect follow(Nat.from_u64(27), 3, 1000)
    == Flight { ending: :finished, last: point(1, 111, 41), peak: point(9232, 77, 33) }
  expect follow(Nat.from_u64(63_728_127), 3, 1000).last.steps == 949
  expect follow(Nat.from_u64(77_671), 3, 1000).peak.number == Nat.from_u64(1_570_824_736)
}

test "a flight from 1 is over before it starts" {
  expect follow(Nat.from_u64(1), 5, 0)
    == Flight { ending: :finished, last: point(1, 0, 0), peak: point(1, 0, 0) }
}

test "a flight may finish on the last step that's allowed" {
  expect follow(Nat.from_u64(27), 3, 111).ending == :finished
  expect follow(Nat.from_u64(27), 3, 110)
    == Flight { ending: :unfinished, last: point(2, 110, 41), peak: point(9232, 77, 33) }
}
