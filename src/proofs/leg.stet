// What it means for a leg to be rightly planned.
part of leg

pub spec fn Leg.is_right_from(
  self,
  from: Point,
  course: Course,
  floor_bits: FloorBits,
  limit: Steps,
) -> Bool {
  @profile.halvings > 0
    and @profile.may_be_judged(course, floor_bits)
    and from.steps + @profile.halvings + @profile.odd_steps <= limit
    and if @landing is some(landing) {
      lands_after(landing, from, course.multiplier, @profile.halvings)
    }
}

spec fn Leg.describes(self, from: Point, course: Course) -> Bool {
  @profile.describes(course)
    and if @landing is some(landing) {
      lands_after(landing, from, course.multiplier, @profile.halvings)
    }
}

pub spec fn lands_after(landing: Point, from: Point, m: Multiplier, halvings: Int) -> Bool {
  landing.is_landing_from(from, m) and landing.halvings_since(from) == halvings
}

pub spec fn Leg.is_safe_from(self, from: Point, m: Multiplier, until_drop: Bool) -> Bool {
  not until_drop or is_afforded(from, m, @profile.halvings)
}

pub spec fn is_afforded(from: Point, m: Multiplier, halvings: Int) -> Bool {
  model.affords_all(m, from.number.value(), halvings, from.steps - from.odd_steps, from.odd_steps)
}
