// Words the result of a flight.
import big { Nat }
import ./flight { Flight }
import ./rule { Multiplier }

pub fn describe(start: Nat, multiplier: Multiplier, flown: Flight) -> Text {
  last = flown.last
  var report = "start:   {start}\nrule:    {multiplier}n+1\n"
  match flown.ending {
    :finished => report.add("outcome: reached 1\n")
    :cycle(found) => {
      report.add(
        "outcome: a cycle of {found.length} steps, whose smallest number is {found.smallest}\n"
      )
      report.add("entry:   {found.entry.number} at step {found.entry.steps}\n")
    }
    :unfinished => {
      report.add("outcome: unfinished, stopped at the step limit\n")
      report.add("last:    {last.number}\n")
    }
  }

  report.add("steps:   {last.steps} ({last.odd_steps} odd, {last.steps - last.odd_steps} even)\n")
  report.add("peak:    {flown.peak.number} at step {flown.peak.steps}\n")
  report
}
