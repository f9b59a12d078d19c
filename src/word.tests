// flight.tests checks the answers. These check that there is one, which is what saves the time.
test "the small starts of 3n+1 stay in a word, whether or not they finish" {
  limit = each(50, 1000)
  until_drop = each(false, true)
  for start in 1..1000 {
    expect follow(Nat.from_u64(u64(start)), 3, limit, until_drop) is not none
  }
}

test "a cycle is left for the caller to measure, however high the limit" {
  expect follow(Nat.from_u64(each(5, 13, 17, 13 << 50)), 5, Int.max_value()) is none
}

test "a number that only leads to a cycle, or to 1, isn't on one" {
  expect is_on_a_cycle(each(13, 416, 17), 5)
  expect not is_on_a_cycle(each(5, 832, 3, 1, 7), 5)
}
