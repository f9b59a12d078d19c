// Finds which of a survey's flights set records.
import big { Nat }
import ./flight { Flight }

// What a flight has beaten. A record is in doubt if an unfinished flight might yet take it away.
pub data Record { steps: Bool = false, peak: Bool = false, is_in_doubt: Bool = false }

pub fn Record.is_set(self) -> Bool { @steps or @peak }

// The bests start below any flight's, so the first that reaches 1 beats both.
pub type Records { most_steps: Int = -1, highest_peak: Nat? = none, has_unfinished: Bool = false }

pub fn Records.new() -> Records { Records {} }

pub fn Records.enter(edit self, flown: Flight) -> Record {
  if flown.ending is :unfinished { @has_unfinished = true }
  if flown.ending is not :finished { return Record {} }

  steps = flown.last.steps > @most_steps
  peak = @highest_peak is not some(highest) or flown.peak.number.compare(highest) > 0
  if steps { @most_steps = flown.last.steps }
  if peak { @highest_peak = flown.peak.number }
  Record { steps, peak, is_in_doubt: @has_unfinished and (steps or peak) }
}
