// Counts how a survey's starts turned out.
import big { Nat }
import ./flight { Ending }
import ./rule { Steps }

// Under one multiplier, two cycles with the same smallest number are the same cycle.
pub type Outcome = finished | dropped | cycle(smallest: Nat, length: Steps) | unfinished | skipped

pub fn Outcome.of(ending: Ending) -> Outcome {
  match ending {
    :finished => :finished
    :dropped => :dropped
    :cycle(found) => :cycle(found.smallest, found.length)
    :unfinished => :unfinished
  }
}

fn Outcome.comes_before(self, other: Outcome) -> Bool {
  if self is :cycle(mine, _) and other is :cycle(theirs, _) { return mine.compare(theirs) < 0 }
  rank(self) < rank(other)
}

table rank(outcome: Outcome) -> Int {
  :finished    => 0
  :dropped     => 1
  :cycle(_, _) => 2
  :unfinished  => 3
  :skipped     => 4
}

// A line of the summary.
pub data Line { outcome: Outcome, count: Int, first_k: u64 }

// A k that has been counted. Only proofs keep these.
pub spec data Entry { k: Int, outcome: Outcome }

spec fn Line.sums_up(self, entries: [Entry]) -> Bool {
  @count == entries.count(it => it.outcome == @outcome) and any at in 0..entries.size {
    entries[at].outcome == @outcome
      and entries[at].k == @first_k
      and every earlier in 0..at { entries[earlier].outcome != @outcome }
  }
}

// Its lines are in the order that they're shown in.
pub type Tally {
  pub readonly lines: List<Line> = [],
  pub readonly entries: ProofOnly<List<Entry>> = proof_only([]),
}
  claim every line in @lines { line.sums_up(@entries) }
  claim every it in @entries {
    any line in @lines { line.outcome == it.outcome }
  }

  // No k is lost, or counted twice.
  claim @lines.sum(line => line.count) == @entries.size
  claim every late in 0..@lines.size {
    every early in 0..late { @lines[early].outcome != @lines[late].outcome }
  }

pub fn Tally.new() -> Tally {
  claim result.entries.is_empty()

  Tally {}
}

// A multiplier has few cycles, so a search for the line is quick.
pub fn Tally.add(edit self, k: u64, take outcome: Outcome) {
  claim @entries == old @entries + [Entry { k, outcome }]

  @entries = proof_only(@entries + [Entry { k, outcome }])
  if @lines.find_where(line => line.outcome == outcome) is some(at) {
    @lines[at].count += 1
  } else {
    at = @lines.count(line => line.outcome.comes_before(outcome))
    @lines.insert(at, Line { outcome, count: 1, first_k: k })
  }
}

pub fn Tally.has(self, outcome: Outcome) -> Bool {
  claim result == any it in @entries { it.outcome == outcome }

  @lines.any(line => line.outcome == outcome)
}
