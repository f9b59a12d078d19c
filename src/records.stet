// Finds which of a survey's flights set records.
import big { Nat }
import ./flight { Flight }

// What a flight has beaten. A record is in doubt if an unfinished flight might yet take it away.
pub data Record { steps: Bool = false, peak: Bool = false, is_in_doubt: Bool = false }

pub fn Record.is_set(self) -> Bool { @steps or @peak }

// A flight that has been entered. One that dropped counts as finished. Only proofs keep these.
pub spec data Entry { is_finished: Bool, is_unfinished: Bool, steps: Int, peak: Int }

pub spec fn entry_of(flown: Flight) -> Entry {
  Entry {
    is_finished: flown.ending is :finished | :dropped,
    is_unfinished: flown.ending is :unfinished,
    steps: flown.last.steps,
    peak: flown.peak.number.value(),
  }
}

// The bests start below any flight's, so the first that reaches 1 or drops beats both.
pub type Records {
  most_steps: Int = -1,
  highest_peak: Nat? = none,
  has_unfinished: Bool = false,
  pub readonly entries: ProofOnly<List<Entry>> = proof_only([]),
}
  claim every it in @entries {
    if it.is_finished { it.steps <= @most_steps }
  }
  claim @most_steps == -1 or any it in @entries { it.is_finished and it.steps == @most_steps }
  claim if @highest_peak is some(highest) {
    (every it in @entries {
      if it.is_finished { it.peak <= highest.value() }
    }) and any it in @entries { it.is_finished and it.peak == highest.value() }
  } else {
    every it in @entries { not it.is_finished }
  }
  claim @has_unfinished == any it in @entries { it.is_unfinished }

pub fn Records.new() -> Records {
  claim result.entries.is_empty()

  Records {}
}

pub fn Records.enter(edit self, flown: Flight) -> Record {
  spec earlier = old @entries
  spec new = entry_of(flown)
  claim @entries == earlier + [new]
  claim result.steps
    == (new.is_finished and every it in earlier {
      if it.is_finished { new.steps > it.steps }
    })

  claim result.peak
    == (new.is_finished and every it in earlier {
      if it.is_finished { new.peak > it.peak }
    })

  claim result.is_in_doubt
    == ((result.steps or result.peak) and any it in earlier { it.is_unfinished })

  // A record that's shown as certain stands, however the unfinished flights might end.
  claim every it in earlier {
    if not result.is_in_doubt and (it.is_finished or it.is_unfinished) {
      (if result.steps { it.is_finished and it.steps < new.steps })
        and if result.peak { it.is_finished and it.peak < new.peak }
    }
  }

  @entries = proof_only(@entries + [entry_of(flown)])
  if flown.ending is :unfinished { @has_unfinished = true }
  if flown.ending is not :finished | :dropped { return Record {} }

  steps = flown.last.steps > @most_steps
  peak = @highest_peak is not some(highest) or flown.peak.number.compare(highest) > 0
  if steps { @most_steps = flown.last.steps }
  if peak { @highest_peak = flown.peak.number }
  Record { steps, peak, is_in_doubt: @has_unfinished and (steps or peak) }
}
