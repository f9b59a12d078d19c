// How a pilot jumps up a climb, where nearly every odd step is a new high. Only the last of them is
// left for a single step.
part of pilot

// The headroom to judge by in order to be told of a stretch's summit, however low that is.
const no_headroom = height.lowest

// Takes each leg whose summit is certainly beaten in the next one. Stops just before the first
// summit that isn't.
fn Pilot.climb(edit self, edit jumper: Jumper, take leg: Leg, first_stop: Size, limit: Steps) {
  spec m = old jumper.multiplier
  proved require if jumper.luck.holds {
    @is_bound_for(
      first_stop,
      leg,
      jumper.course(@here.number.value()),
      jumper.tuning.floor_bits,
      limit,
    )
  }

  proved require if jumper.luck.holds {
    @has_not_dropped(m) and leg.is_safe_from(@here, m, @until_drop)
  }

  claim if jumper.luck.holds { @has_not_dropped(m) }
  claim if jumper.luck.holds {
    old jumper.luck.holds and @may_step(m) and old @here.steps <= @here.steps < limit
  }

  floor_bits = jumper.tuning.floor_bits
  var stop = first_stop
  while leg.landing.take() is some(landing) and leg.is_climbing(stop) {
    spec course = jumper.course(@here.number.value())

    invariant if jumper.luck.holds {
      old jumper.luck.holds
        and old @here.steps <= @here.steps
        and @is_bound_for(stop, leg, course, floor_bits, limit)
        and @has_not_dropped(m)
        and leg.is_safe_from(@here, m, @until_drop)
    }

    next = Leg.plan(edit jumper, landing, limit, @until_drop, _ => no_headroom) else break
    var both = copy leg.profile
    both.extend(next.profile)
    :stop_after(later) = both.judge(no_headroom, floor_bits) else break
    if later < leg.profile.halvings { break }

    proof if jumper.luck.holds {
      end = leg.profile.halvings
      legs_may_be_judged_together(both, leg.profile, next.profile, course, floor_bits)
      profile.stop_is_right(both, course, no_headroom, floor_bits, later)
      later_summit_takes_over(course, stop, end, later)
      jump_passes_nothing(self, landing, m, floor_bits, end, course.top(stop), course.top(later))
      jump_passes_no_drop(self, landing, m, end)
    }

    stop = later - leg.profile.halvings
    (@here, leg) = (landing, next)
  }

  spec foot = self
  if stop > 0 { @here = jumper.jump(@here, Span.of_halvings(stop)).landing }
  proof if jumper.luck.holds {
    summit_is_next(
      foot,
      @here,
      stop,
      leg,
      jumper.course(foot.here.number.value()),
      floor_bits,
      limit,
    )
    jump_passes_no_drop(foot, @here, m, leg.profile.halvings)
  }
}
