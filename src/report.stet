// Words the result of a flight.
import big { Nat }
import ./abridged
import ./flight { Flight }
import ./rule { Multiplier }

pub fn describe(start: Nat, multiplier: Multiplier, flown: Flight, in_full: Bool) -> Text {
  last = flown.last
  var report = "start:   {show(start, in_full)}\nrule:    {multiplier}n+1\n"
  match flown.ending {
    :finished => report.add("outcome: reached 1\n")
    :cycle(found) => {
      smallest = show(found.smallest, in_full)
      report.add("outcome: a cycle of {found.length} steps, whose smallest number is {smallest}\n")
      report.add("entry:   {show(found.entry.number, in_full)} at step {found.entry.steps}\n")
    }
    :unfinished => {
      report.add("outcome: unfinished, stopped at the step limit\n")
      report.add("last:    {show(last.number, in_full)}\n")
    }
  }

  report.add("steps:   {last.steps} ({last.odd_steps} odd, {last.steps - last.odd_steps} even)\n")
  report.add("peak:    {show(flown.peak.number, in_full)} at step {flown.peak.steps}\n")
  report
}

fn show(number: Nat, in_full: Bool) -> Text {
  if in_full { number.decimal() } else { abridged.text(number) }
}
