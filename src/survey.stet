// Follows a family of starts, one for each k in a range.
import big { Nat }
import ./flight { Flight }
import ./formula { Family }
import ./jump { Jumper }
import ./records { Record, Records }
import ./rule { Multiplier, Steps }
import ./tally { Outcome, Tally }

// It includes both ends.
pub data Range { first: u64, last: u64 } where first <= last

pub Range is Shown, FromText {
  misfit = "has to be A..B in decimal, with 0 <= A <= B < 2^64"

  fn text(self) -> Text { "{@first}..{@last}" }

  fn read(text: Str) -> Range? {
    (before, after) = text.cut_text("..")
    (first, last) = (try before.to_u64(), try (try after).to_u64())
    if first <= last { Range { first, last } } else { none }
  }
}

// With no `limit`, each start has its own default.
pub data Survey { range: Range, multiplier: Multiplier, limit: Steps?, until_drop: Bool = false }

pub data Row { k: u64, start: Nat, flown: Flight, record: Record }

// The start for this k couldn't be worked out.
pub data Stopped { k: u64, problem: formula.Problem }

// Shows each row as soon as its flight is done.
pub fn Survey.run<E>(self, take family: Family, show: fn(Row) fails E) -> Tally {
  // Each k of the range is counted once, in rising order.
  claim if succeeds {
    result.entries.size == @range.last - @range.first + 1
      and every at in 0..result.entries.size { result.entries[at].k == @range.first + at }
  }

  var jumper = Jumper(@multiplier), bests = Records.new(), counts = Tally.new()
  for k in @range.first..=@range.last {
    invariant counts.entries.size == k - @range.first

    start = family.start(k) catch problem {
      if problem is not :not_positive { fail Stopped { k, problem } }
      counts.add(k, :skipped)
      continue
    }

    jumper.start_afresh()
    limit = @limit else flight.default_limit(start)
    flown = flight.follow(start, edit jumper, limit, @until_drop)
    record = bests.enter(flown)
    counts.add(k, Outcome.of(flown.ending))
    show(Row { k, start, flown, record })
  }

  counts
}
