part of rule

pub proof fn landing_is_reached(landing: Point, from: Point, m: Multiplier) {
  require landing.is_landing_from(from, m)
  claim landing.is_reached_from(from, m)

  model.halvings_are_steps(m, from.number.value(), landing.halvings_since(from))
}

pub proof fn stretches_join(from: Point, middle: Point, to: Point, m: Multiplier) {
  require middle.is_reached_from(from, m), to.is_reached_from(middle, m)
  claim to.is_reached_from(from, m)

  model.steps_add(m, from.number.value(), middle.steps - from.steps, to.steps - middle.steps)
}

pub proof fn stays_on_flight(from: Point, to: Point, m: Multiplier, start: Int) {
  require from.is_on_flight(m, start), to.is_reached_from(from, m)
  claim to.is_on_flight(m, start)

  model.steps_add(m, start, from.steps, to.steps - from.steps)
}
