// Why the shortest way round, and the first point that it returns to, give a flight's first repeat.
part of cycle

spec fn comes_back(m: Multiplier, start: Int, step: Int, length: Int) -> Bool {
  number_at(m, start, step + length) == number_at(m, start, step)
}

// The length and the smallest number of the first turn from `member`.
spec fn is_one_turn(m: Multiplier, member: Int, length: Int, smallest: Int) -> Bool {
  length > 0
    and number_at(m, member, length) == member
    and is_under_way(m, member, length, smallest)
}

spec fn is_under_way(m: Multiplier, member: Int, count: Int, smallest: Int) -> Bool {
  (every step in 1..count { number_at(m, member, step) != member })
    and is_smallest(smallest, m, member, 0, count)
}

spec fn is_first_to_come_back(m: Multiplier, start: Int, step: Int, length: Int) -> Bool {
  comes_back(m, start, step, length) and (step == 0 or not comes_back(m, start, step - 1, length))
}

proof fn goes_on_coming_back(m: Multiplier, start: Int, first: Int, later: Int, length: Int) {
  require 0 <= first <= later, length >= 0, comes_back(m, start, first, length)
  claim comes_back(m, start, later, length)

  if later > first { goes_on_coming_back(m, start, first, later - 1, length) }
}

// The step that's a whole number of turns from this one, in the turn that begins at `first`.
spec fn in_turn(step: Int, first: Int, length: Int) -> Int {
  require length > 0
  decreases if step < first {
    first - step
  } else if step >= first + length {
    step - first
  } else {
    0
  }

  claim first <= result < first + length

  if step < first { return in_turn(step + length, first, length) }
  if step >= first + length { in_turn(step - length, first, length) } else { step }
}

proof fn turns_are_alike(
  m: Multiplier,
  start: Int,
  entry: Int,
  length: Int,
  step: Int,
  first: Int,
) {
  require length > 0, 0 <= entry <= step, entry <= first, comes_back(m, start, entry, length)
  decreases if step < first {
    first - step
  } else if step >= first + length {
    step - first
  } else {
    0
  }

  claim number_at(m, start, in_turn(step, first, length)) == number_at(m, start, step)

  if step < first {
    goes_on_coming_back(m, start, entry, step, length)
    turns_are_alike(m, start, entry, length, step + length, first)
  } else if step >= first + length {
    goes_on_coming_back(m, start, entry, step - length, length)
    turns_are_alike(m, start, entry, length, step - length, first)
  }
}

// The turn was measured from step `seen`, which may be long after the entry.
proof fn cycle_is_exact(found: Cycle, m: Multiplier, start: Int, seen: Int) {
  spec entry = found.entry.steps

  require found.entry.is_on_flight(m, start), entry <= seen
  require is_first_to_come_back(m, start, entry, found.length)
  require is_one_turn(m, number_at(m, start, seen), found.length, found.smallest.value())

  claim found.is_exact(m, start)

  (length, member, smallest) = (found.length, number_at(m, start, seen), found.smallest.value())
  prove every late in 0..entry + length {
    every early in 0..late { number_at(m, start, early) != number_at(m, start, late) }
  } by {
    no_earlier_repeat(m, start, entry, length, seen, early, late)
  }

  prove every step in entry..entry + length { smallest <= number_at(m, start, step) } by {
    turns_are_alike(m, start, entry, length, step, seen)
    model.steps_add(m, start, seen, in_turn(step, seen, length) - seen)
  }

  prove every offset in 0..length {
    any step in entry..entry + length { number_at(m, start, step) == number_at(m, member, offset) }
  } by {
    model.steps_add(m, start, seen, offset)
    turns_are_alike(m, start, entry, length, seen + offset, entry)
  }
}

proof fn no_earlier_repeat(
  m: Multiplier,
  start: Int,
  entry: Int,
  length: Int,
  seen: Int,
  early: Int,
  late: Int,
) {
  spec member = number_at(m, start, seen)

  require length > 0, 0 <= entry <= seen, 0 <= early < late < entry + length
  require is_first_to_come_back(m, start, entry, length)
  require every step in 1..length { number_at(m, member, step) != member }

  claim number_at(m, start, early) != number_at(m, start, late)

  gap = late - early
  if comes_back(m, start, early, gap) {
    if early < entry {
      // Then `early` would be on the cycle too, and so would the step before the entry.
      twin = in_turn(early, entry, gap)
      turns_are_alike(m, start, early, gap, early, entry)
      goes_on_coming_back(m, start, entry, twin, length)
      model.steps_add(m, start, twin, length)
      model.steps_add(m, start, early, length)
      goes_on_coming_back(m, start, early, entry - 1, length)
    } else {
      // Then `member` would come back sooner.
      twin = in_turn(seen, early, length)
      turns_are_alike(m, start, entry, length, seen, early)
      goes_on_coming_back(m, start, early, twin, gap)
      model.steps_add(m, start, twin, gap)
    }
  }
}

// A step that's higher than all before it can't come once the cycle has closed.
pub proof fn no_record_comes_later(found: Cycle, m: Multiplier, start: Int, step: Int) {
  require found.is_exact(m, start), model.are_all_below(m, start, step, number_at(m, start, step))
  claim step < found.end() and found.entry.is_on_flight(m, start)

  if step >= found.end() {
    goes_on_coming_back(m, start, found.entry.steps, step - found.length, found.length)
  }
}
