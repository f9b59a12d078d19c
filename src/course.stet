// What it means for a profile to be right. None of this is built.
part of profile

// A flight from `start`, whose places are counted in halvings. `lift` is an odd step's height.
pub spec data Course { multiplier: Multiplier, lift: Int, start: Int }

pub spec fn Course.has_true_lift(self) -> Bool { 0 <= @lift <= true_log2(@multiplier) <= @lift + 1 }

pub spec fn Course.number(self, at: Int) -> Int { model.after_halvings(@multiplier, @start, at) }

pub spec fn Course.odd_steps(self, at: Int) -> Int { model.odd_steps_in(@multiplier, @start, at) }

pub spec fn Course.is_odd(self, at: Int) -> Bool { @number(at) % 2 != 0 }

pub spec fn Course.after(self, at: Int) -> Course { Course { ..self, start: @number(at) } }

pub spec fn Course.stays_above(self, halvings: Int, floor_bits: FloorBits) -> Bool {
  model.stays_above(@multiplier, @start, halvings, floor_bits)
}

pub spec fn Course.rise(self, at: Int) -> Int {
  if at <= 0 { return 0 }
  @rise(at - 1) - one_bit + if @is_odd(at - 1) { @lift } else { 0 }
}

// The number that an odd step leads to, and its estimated height.
pub spec fn Course.top(self, at: Int) -> Int { @multiplier * @number(at) + 1 }

pub spec fn Course.top_height(self, at: Int) -> Int { @rise(at) + @lift }

// It has the course's counts and rise. Its summit is one of the course's odd steps, no other is
// higher, and no earlier one is as high.
pub spec fn Profile.describes(self, course: Course) -> Bool { @covers(course, none) }

// The same, but for any odd steps that are lower than the cutoff.
pub spec fn Profile.covers(self, course: Course, cutoff: Int?) -> Bool {
  @odd_steps == course.odd_steps(@halvings)
    and @rise.units() == course.rise(@halvings)
    and @bounds_all(course, cutoff)
    and if @summit is some(summit) { summit.halvings_before < @halvings and summit.is_on(course) }
}

spec fn Summit.is_on(self, course: Course) -> Bool {
  course.is_odd(@halvings_before) and @height.units() == course.top_height(@halvings_before)
}

pub spec fn Profile.bounds_all(self, course: Course, cutoff: Int?) -> Bool {
  opaque
  every at in 0..@halvings { @bounds(course, at, cutoff) }
}

pub spec fn Profile.bounds(self, course: Course, at: Int, cutoff: Int?) -> Bool {
  height = course.top_height(at)
  if not course.is_odd(at) or (cutoff is some(least) and height < least) { return true }
  @summit is some(summit)
    and height <= summit.height.units()
    and (at >= summit.halvings_before or height < summit.height.units())
}

pub spec fn Profile.is_odd_step(self, multiplier: Multiplier) -> Bool {
  lift = @rise.units() + one_bit
  @halvings == 1
    and @odd_steps == 1
    and Course { multiplier, lift, start: 0 }.has_true_lift()
    and @summit is some(summit)
    and summit.height.units() == lift
    and summit.halvings_before == 0
}
