// How a pilot moves while its number is short.
part of pilot

// Takes single steps, which are quicker than planning a jump for a number of a few words. Stops at
// the limit, below `lowest`, once the number outgrows those words, or somewhere on a cycle.
pub fn Pilot.stroll(edit self, jumper: Jumper, limit: Steps, lowest: Nat) {
  require @here.steps < limit
  spec m = jumper.multiplier
  spec is_right = (old self).may_stroll(m, lowest.value())
  claim old @here.steps < @here.steps <= limit
  claim if is_right { @knows_its_peak(m) and @has_passed_no_drop(m) }

  var landmark = Landmark(@here.number)
  lowest_bits = lowest.bit_length()
  loop {
    invariant old @here.steps <= @here.steps < limit
    invariant if is_right { @may_stroll(m, lowest.value()) }

    if @here.number.is_odd() {
      @take_odd_step(jumper.multiplier)
      if @here.steps == limit or not jumper.tuning.is_short(@here.number) { return }
    }

    spec before = self
    @take_halvings(min(limit - @here.steps, max(1, @here.number.bit_length() - lowest_bits)))
    proof if is_right { halvings_pass_nothing(before, self, m, lowest.value()) }
    if @here.steps == limit or @here.number.compare(lowest) < 0 { return }
    if landmark.is_revisited(@here.number) { return }
  }
}

inline fn Pilot.take_odd_step(edit self, multiplier: Multiplier) {
  proved require @here.number.value() % 2 == 1
  claim @here.steps == old @here.steps + 1
  claim @here.number.value() == multiplier * (old @here).number.value() + 1
  claim if (old self).may_step(multiplier) { @knows_its_peak(multiplier) }
  claim if (old self).has_not_dropped(multiplier) { @has_passed_no_drop(multiplier) }

  in_place.multiply_and_add_one(edit @here.number, multiplier)
  @here.steps += 1
  @here.odd_steps += 1
  @update_peak()
}

// Takes one or more of the halvings that come next.
inline fn Pilot.take_halvings(edit self, most: Steps) {
  claim 0 < @here.steps - old @here.steps <= most and @has_only_halved(old self)

  count = in_place.low_zeros(@here.number, most)
  in_place.shift_down(edit @here.number, count)
  @here.steps += count
}
