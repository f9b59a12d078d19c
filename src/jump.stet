// Jumps over any number of steps.
//
// Hops alone would take time in proportion to the square of a jump's length. So a jump is made of
// shorter ones, from the rung below it, and nearly all of the work is a few large multiplications.
part proofs/jump

import big { Nat, limbs_value }
import parallel
import ./audit { Audit, Luck }
import ./glide { Glider }
import ./ground { Ground, stretches_join }
import ./height { one_bit }
import ./ladder { Ladder }
import ./limbs
import ./logarithm { MultiplierLog }
import ./lookup { IndexBits, Tables }
import ./product
import ./profile { Course, FloorBits, Profile }
import ./reel { Reel }
import ./rule { Multiplier, Point, Span, Steps }
import ./streak { Streak }
import ./trail { Trail }

type Positive = Int where it > 0

// These decide where a flight stops on its way, and so how fast it goes. The only other thing that
// they can change is how soon a cycle that outgrows a word is noticed, as cycle.stet explains.
// Tests lower them to bring jumps to small numbers.
pub data Tuning {
  index_bits: IndexBits = 12,
  stroll_words: Size = 8,        // A number of no more words than this takes single steps.
  floor_bits: FloorBits = 112,   // No jump goes below 2 to this power.
  split_above: Positive = 8192,  // The lowest rung is for no more halvings than this.
  share_above: Size = 12_000,    // A jump of more halvings is multiplied out on another core.
}

// Is the number one to take single steps from?
pub inline fn Tuning.is_short(self, number: Nat) -> Bool { number.limbs.size <= @stroll_words }

// Is the floor above every number that fits a word? Only a test brings it lower.
pub fn Tuning.never_jumps_in_a_word(self) -> Bool { @floor_bits >= 64 }

// A jump that was given a ground, and might have gone below it, says how many halvings were safe.
pub data Jump { landing: Point, profile: Profile, safe_halvings: Size? }

// What a jump would find, apart from where it lands.
pub data Preview { profile: Profile, safe_halvings: Size? }

pub spec fn Jump.keeps_to(self, from: Point, most: Span) -> Bool {
  most.is_used_up_by(@landing.halvings_since(from), @landing.odd_steps - from.odd_steps)
}

pub spec fn Jump.is_right_from(self, from: Point, jumper: Jumper) -> Bool {
  @landing.is_landing_from(from, jumper.multiplier)
    and @profile.halvings == @landing.halvings_since(from)
    and @profile.describes(jumper.course(from.number.value()))
}

// Does a jump from this number keep above any ground, for its safe halvings or else for all?
pub spec fn is_watched(ground: Ground?, number: Int, safe_halvings: Size?, halvings: Int) -> Bool {
  (safe_halvings else 0) <= halvings
    and if ground is some(watched) { watched.is_safe_for(number, safe_halvings else halvings) }
}

pub spec fn Jump.is_watched(self, from: Point, ground: Ground?) -> Bool {
  is_watched(ground, from.number.value(), @safe_halvings, @profile.halvings)
}

pub type Jumper {
  pub readonly multiplier: Multiplier,
  pub readonly tuning: Tuning,
  pub readonly luck: Luck = Luck.new(),
  tables: Tables,
  ladder: Ladder,
  odd: Profile,
  log: MultiplierLog,
}
  claim @tables.multiplier == @multiplier and @odd.is_odd_step(@multiplier)
  claim @log.multiplier == @multiplier

pub fn Jumper.new(multiplier: Multiplier, tuning: Tuning = Tuning {}) -> Jumper {
  claim result.multiplier == multiplier and result.luck.holds

  Jumper {
    multiplier,
    tuning,
    tables: Tables(multiplier, tuning.index_bits),
    ladder: Ladder(multiplier, tuning.split_above),
    odd: Profile.of_odd(multiplier),
    log: MultiplierLog(multiplier),
  }
}

pub spec fn Jumper.course(self, start: Int) -> Course {
  Course { multiplier: @multiplier, lift: @odd.rise.units() + one_bit, start }
}

pub fn Jumper.ground(self, from: Point) -> Ground { Ground(@log, from) }

pub spec fn Jumper.suits(self, ground: Ground?) -> Bool {
  ground is not some(watched) or watched.log.multiplier == @multiplier
}

// Gets ready for a number of this many bits. Without that a long jump is still right, but slow.
pub fn Jumper.prepare(edit self, bits: Size, steps_left: Steps = Int.max_value()) {
  @ladder.extend(bits, steps_left / 3)
}

// Forgets what was prepared. That decides where a flight stops, and so how long it takes, and when
// it notices a cycle of long numbers.
pub fn Jumper.start_afresh(edit self) { @ladder = Ladder(@multiplier, @tuning.split_above) }

// Returns the most steps of each kind that a jump from here may have. A halving takes one bit off
// the number, and about a third of all steps are odd.
pub fn Jumper.reach(self, here: Point, limit: Steps) -> Span {
  claim result.halvings == 0 or here.steps + result.halvings + result.odd_steps <= limit
  claim result.halvings == 0
    or here.number.value() >= big.power(2, result.halvings + @tuning.floor_bits)

  spare_bits = max(0, here.number.bit_length() - 1 - @tuning.floor_bits)
  third = max(0, limit - here.steps) / 3
  Span { halvings: min(spare_bits, 2 * third), odd_steps: min(spare_bits, third) }
}

// Returns the span of the best long jump from here, which is usually a rung's.
pub fn Jumper.stride(self, here: Point, limit: Steps) -> Span {
  claim result.halvings <= @reach(here, limit).halvings
  claim result.odd_steps <= @reach(here, limit).odd_steps
  claim result.is_empty() == @reach(here, limit).is_empty()

  reach = @reach(here, limit)
  spare_bits = here.number.bit_length() - 1 - @tuning.floor_bits
  rung = @ladder.rungs.last_where(it => it.span.halvings <= spare_bits) else return reach

  // A streak's last step is left for the next jump, since it may be onto the peak.
  run = streak.find(here.number, @multiplier)
  if run.count <= rung.span.odd_steps { return reach.within(rung.span) }
  Span.of_halvings(min(run.count - 1, reach.odd_steps))
}

// Returns the point that's `count` steps further on, with no regard for peaks.
pub fn Jumper.travel(edit self, from: Point, count: Steps) -> Point {
  claim result.steps == from.steps + count
  claim if @luck.holds {
    old @luck.holds and result.is_reached_from(from, @multiplier)
  }

  goal = from.steps + count
  var here = from
  while here.steps < goal {
    invariant if @luck.holds { old @luck.holds and here.is_reached_from(from, @multiplier) }

    spec before = here
    most = @stride(here, goal)
    if most.is_empty() { here.step(@multiplier) } else { here = @jump(here, most).landing }
    proof if @luck.holds {
      if not most.is_empty() { rule.landing_is_reached(here, before, @multiplier) }
      rule.stretches_join(from, before, here, @multiplier)
    }
  }

  here
}

// Goes on until either count of `most` is used up.
pub fn Jumper.jump(edit self, from: Point, most: Span, ground: Ground? = none) -> Jump {
  proved require @suits(ground)
  claim result.keeps_to(from, most)
  claim if @luck.holds { result.is_watched(from, ground) }
  claim if @luck.holds { old @luck.holds and result.is_right_from(from, self) }

  run = streak.find(from.number, @multiplier)
  if most == Span.of_halvings(most.halvings) and most.halvings <= run.count {
    return @ride(from, Streak { ..run, count: most.halvings }, ground)
  }

  // Only these multipliers make a flight fall, on average.
  if @multiplier <= 3 and @glide(from, most, ground) is some(jump) { return jump }

  var trail = Trail(@multiplier, @odd, from.number.limbs, ground)
  words = @leap(@ladder.level(most), from.number.limbs, most, edit trail)
  @land(from, trail, words)
}

fn Jumper.ride(edit self, from: Point, run: Streak, ground: Ground?) -> Jump {
  proved require @multiplier == 3 or not run.is_ones
  proved require @suits(ground)
  claim result.keeps_to(from, Span.of_halvings(run.count))
  claim if @luck.holds { result.is_watched(from, ground) }
  claim if @luck.holds { old @luck.holds and result.is_right_from(from, self) }

  step = if run.is_ones { @odd } else { Profile.of_even() }
  number = run.landing(from.number)
  var audit = Audit(@multiplier, from.number.limbs)
  audit.ride(run)
  audit.confirm(number.limbs, edit @luck)
  steps = step.repeated(run.count)
  proof if @luck.holds {
    profile.streak_is_uniform(step, @course(from.number.value()), run.count)
    profile.describes_there(steps, @course(from.number.value()), run.count, 0)
  }

  safe_halvings = if ground is some(watched) {
    watched.limit_streak(run, proof_only(from.number))
  } else {
    none
  }

  Jump { landing: from.after(run.span(), number), profile: steps, safe_halvings }
}

fn Jumper.land(edit self, from: Point, trail: Trail, take words: List<u64>) -> Jump {
  proved require trail.course() == @course(from.number.value())
  claim result.landing.halvings_since(from) == trail.done.halvings
  claim result.landing.odd_steps == from.odd_steps + trail.done.odd_steps
  claim if @luck.holds { result.is_watched(from, trail.ground) }
  claim if @luck.holds { old @luck.holds and result.is_right_from(from, self) }

  number = limbs.to_nat(words)
  trail.audit.confirm(number.limbs, edit @luck)
  Jump {
    landing: from.after(trail.done, number),
    profile: trail.profile(@tables, edit @luck),
    safe_halvings: trail.safe_halvings,
  }
}

// Returns none if the stretch turns out to climb too far.
fn Jumper.glide(edit self, from: Point, most: Span, ground: Ground? = none) -> Jump? {
  proved require @suits(ground)
  claim if result is some(jump) { jump.keeps_to(from, most) }
  claim if @luck.holds and result is some(jump) { jump.is_watched(from, ground) }
  claim if @luck.holds {
    old @luck.holds and if result is some(jump) { jump.is_right_from(from, self) }
  }

  words = from.number.limbs
  if words.size < most.words() { return none }

  glider = Glider { tables: @tables, ladder: @ladder, share_above: @tuning.share_above }
  level = @ladder.level(most)
  var trail = Trail(@multiplier, @odd, words, ground)
  (drift, ready) = (if @is_worth_sharing(level, most) {
    parallel.both_complete(
      () => glider.glide(words, most, edit trail),
      () => some(@ladder.rungs[level].factor.times(words)),
    )
  } else {
    (glider.glide(words, most, edit trail), none)
  }) catch _ {
    return none
  }

  var scaled = @scale(words, level, trail.done, ready)
  glide.settle(edit scaled, trail.done.halvings, drift)
  @land(from, trail, scaled)
}

// Previews a jump from the number's low words alone.
pub fn Jumper.scout(edit self, number: Nat, most: Span, ground: Ground? = none) -> Preview {
  proved require @suits(ground)
  claim most.is_used_up_by(result.profile.halvings, result.profile.odd_steps)
  claim if @luck.holds {
    is_watched(ground, number.value(), result.safe_halvings, result.profile.halvings)
  }

  claim if @luck.holds {
    old @luck.holds and result.profile.describes(@course(number.value()))
  }

  low = number.limbs.first_items(most.words())
  var trail = Trail(@multiplier, @odd, low, ground)
  reached = @cross(@ladder.level(most), low, most, edit trail)
  trail.audit.confirm(reached, edit @luck)
  found = trail.profile(@tables, edit @luck)
  proof if @luck.holds { low_words_suffice(found, self, number.limbs, most.words()) }
  proof if @luck.holds and ground is some(watched) {
    low_words_are_as_safe(
      watched,
      number.limbs,
      most.words(),
      trail.safe_halvings else found.halvings,
    )
  }

  Preview { profile: found, safe_halvings: trail.safe_halvings }
}

// Returns where a jump takes a number of any length. Its low words are followed as a number of
// their own, which takes the same steps, and the others only have to be multiplied by the factor.
fn Jumper.leap(self, level: Size, words: [u64], most: Span, edit trail: Trail) -> List<u64> {
  claim trail.continues(old trail, most)

  if words.size <= most.words() { return @cross(level, words, most, edit trail) }

  (low, high) = (words[..most.words()], words[most.words()..])
  start = trail.done
  (addend, ready) = if @is_worth_sharing(level, most) {
    parallel.both_complete(
      () => @cross(level, low, most, edit trail),
      () => some(@ladder.rungs[level].factor.times(high)),
    )
  } else {
    (@cross(level, low, most, edit trail), none)
  }

  covered = trail.done.minus(start)
  limbs.shift_and_add(@scale(high, level, covered, ready), 64 * low.size - covered.halvings, addend)
}

// Multiplies by the factor of a stretch. `ready` is the product with the factor of its rung.
fn Jumper.scale(
  self,
  words: [u64],
  level: Size,
  covered: Span,
  take ready: List<u64>?,
) -> List<u64> {
  if @ladder.rungs.get(level) is some(rung) and rung.span.odd_steps == covered.odd_steps {
    ready else rung.factor.times(words)
  } else {
    product.multiply(@ladder.power(covered.odd_steps).limbs, words)
  }
}

// Is the jump long, and likely to have its rung's factor?
fn Jumper.is_worth_sharing(self, level: Size, most: Span) -> Bool {
  most.halvings > max(@tuning.share_above, 2 * most.odd_steps)
    and @ladder.rungs.get(level)?.span.odd_steps == most.odd_steps
}

// Returns where a jump takes a number that has no more words than it looks at.
fn Jumper.cross(self, level: Size, low: [u64], most: Span, edit trail: Trail) -> List<u64> {
  claim trail.continues(old trail, most)

  if level == 0 { return @hop_through(low, most, edit trail) }

  part = @ladder.rungs[level - 1].span
  goal = trail.done.plus(most)
  var words = @leap(level - 1, low, most.within(part), edit trail)
  loop {
    left = goal.minus(trail.done)
    if left.is_empty() { return words }
    words = @leap(level - 1, words, left.within(part), edit trail)
  }
}

simd fn Jumper.hop_through(self, low: [u64], most: Span, edit trail: Trail) -> List<u64> {
  require trail.multiplier == @multiplier
  claim trail.continues(old trail, most)

  var number = Reel(low), audit = copy trail.audit
  covered = @tables.walk(edit number, edit audit, most, is_wanted: true, (_, _) => {})
  trail.add(@tables, covered, audit, () => Reel(low))
  number.words()
}
