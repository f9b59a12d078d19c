import ./cycle { Cycle }
import ./flight { Ending }
import ./rule { Point }

type Kind = finished | dropped | cycle | unfinished

// Peaks share their leading and trailing digits, and there are few of them, so that many tie.
fn flight_of(kind: Kind, steps: u8, height: u8) -> Flight {
  one = Point { number: Nat.from_u64(1) }
  ending: Ending = match kind {
    :finished => :finished
    :dropped => :dropped
    :cycle => :cycle(Cycle { entry: one, length: 1, smallest: one.number })
    :unfinished => :unfinished
  }

  peak = Nat.from_limbs([0, 0, u64(height % 8), 0, 1])
  Flight { ending, last: Point { ..one, steps: steps % 8 }, peak: Point { number: peak } }
}

test "a record beats every earlier flight that reached 1 or dropped" (
  flights: List<(Kind, u8, u8)>,
) {
  var records = Records.new()
  for at, (kind, steps, height) in flights {
    rivals = flights[..at].filter(it => it.0 is :finished | :dropped)
    competes = kind is :finished | :dropped
    record = records.enter(flight_of(kind, steps, height))
    expect record.steps == (competes and rivals.all(it => it.1 % 8 < steps % 8))
    expect record.peak == (competes and rivals.all(it => it.2 % 8 < height % 8))
    expect record.is_in_doubt == (record.is_set() and flights[..at].any(it => it.0 is :unfinished))
  }
}

test "the first flight to reach 1 sets both records, even in no steps, and a tie sets none" {
  var records = Records.new()
  expect records.enter(flight_of(:cycle, 7, 7)) == Record {}
  expect records.enter(flight_of(:finished, 0, 0)) == Record { steps: true, peak: true }
  expect records.enter(flight_of(:finished, 0, 0)) == Record {}
}
