// Why the halvings that a ground calls safe can be afforded.
part of ground

// An allowance covers the halvings after `from` and up to `to`, if it's for an earlier place.
pub proof fn allowance_covers(ground: Ground, number: Int, from: Int, to: Int, most: Int) {
  spec m = ground.log.multiplier
  spec odd_steps = ground.behind.odd_steps + odd_steps_in(m, number, from)

  require from >= 0, ground.is_safe_for(number, from - 1)
  require ground.behind.halvings + to <= most, power(2, most) <= power(m, odd_steps)

  claim ground.is_safe_for(number, to)

  prove every at in from..to + 1 {
    model.affords(
      m,
      ground.behind.halvings + at,
      ground.behind.odd_steps + odd_steps_in(m, number, at),
    )
  } by {
    model.affords_less(
      m,
      most,
      odd_steps,
      ground.behind.halvings + at,
      ground.behind.odd_steps + odd_steps_in(m, number, at),
    )
  }
}

// A stretch may be judged by any number that has its low bits.
pub proof fn stretches_join(
  ground: Ground,
  number: Int,
  first: Int,
  later: Ground,
  low: Int,
  bits: Int,
  more: Int,
) {
  spec m = ground.log.multiplier

  require number >= 0, low >= 0, first >= 0, 0 <= more <= bits, later.log.multiplier == m
  require later.behind.halvings == ground.behind.halvings + first
  require later.behind.odd_steps == ground.behind.odd_steps + odd_steps_in(m, number, first)
  require model.share_low_bits(after_halvings(m, number, first), low, bits)
  require ground.is_safe_for(number, first), later.is_safe_for(low, more)

  claim ground.is_safe_for(number, first + more)

  prove every at in 1..first + more + 1 {
    model.affords(
      m,
      ground.behind.halvings + at,
      ground.behind.odd_steps + odd_steps_in(m, number, at),
    )
  } by {
    if at > first {
      model.halvings_add(m, number, first, at - first)
      model.shared_bits_wear_off(m, after_halvings(m, number, first), low, bits, at - first)
    }
  }
}

proof fn ones_are_safe(ground: Ground, number: Int, count: Int, most: Int) {
  require ground.log.multiplier == 3, odd_steps_in(3, number, count) == count
  require ground.behind.halvings <= most, power(2, most) <= power(3, ground.behind.odd_steps)
  claim ground.is_safe_for(number, count)
}

// The state of `limit_hop`, `done` halvings into the hop.
spec fn is_stepping(
  m: Multiplier,
  word: u64,
  done: Int,
  odd_steps: Int,
  low: u64,
  left: Int,
) -> Bool {
  done >= 0
    and 0 <= left <= 48
    and odd_steps == odd_steps_in(m, word, done)
    and model.share_low_bits(after_halvings(m, word, done), low, left)
}

proof fn stepping_goes_on(
  m: Multiplier,
  word: u64,
  done: Int,
  odd_steps: Int,
  low: u64,
  left: Int,
) {
  spec zeros = min(low.trailing_zeros(), left)

  require is_stepping(m, word, done, odd_steps, low, left), zeros < left

  claim is_stepping(
    m,
    word,
    done + zeros + 1,
    odd_steps + 1,
    ((low >> zeros) *% m +% 1) >> 1,
    left - zeros - 1,
  )

  trail.zeros_are_halved(m, low, zeros)
  model.shared_bits_wear_off(m, after_halvings(m, word, done), low, left, zeros + 1)
  model.halvings_add(m, word, done, zeros + 1)
  trail.wrapping_keeps_low_bits(m, low >> zeros, left - zeros - 1)
}
