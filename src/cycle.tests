test "two numbers with the same fingerprint aren't taken for a cycle" {
  // A second word can be chosen to cancel the first, and give the fingerprint of 7.
  seven = Nat.from_u64(7)
  after_first_word = u64(2).rotate_left(29) *% 0x9e37_79b9_7f4a_7c15
  twin = Nat.from_limbs([0, after_first_word.rotate_left(29) ^ u64(1).rotate_left(29) ^ 7])
  expect fingerprint(twin) == fingerprint(seven)

  var jumper = Jumper(5)
  var logbook = Logbook(seven)
  expect logbook.visit(Point { number: seven }, edit jumper) is none
  expect logbook.visit(Point { number: twin, steps: 10 }, edit jumper) is none
}

test "a cycle is measured exactly, though it's noticed many turns late" {
  var jumper = Jumper(5)
  start = Point { number: Nat.from_u64(13).shl(300) }
  var logbook = Logbook(start.number)
  expect logbook.visit(jumper.travel(start, 333), edit jumper) is none

  // The cycle is 13, 66, 33, 166, 83, 416, 208, 104, 52, 26, and 416 is 13 * 2^5.
  entry = Point { number: Nat.from_u64(416), steps: 295 }
  expect logbook.visit(jumper.travel(start, 383), edit jumper)
    == Cycle { entry, length: 10, smallest: Nat.from_u64(13) }
}
