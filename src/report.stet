// Words the result of a flight.
import big { Nat }
import ./abridged
import ./digits
import ./flight { Flight }
import ./rule { Multiplier }

// A report that fits a pipe is written all at once, so that `| head -1` can't make that fail.
const most_joined_bytes = 1 << 20

// Returns the report in pieces, so that millions of digits needn't be copied into one.
pub fn describe(start: Nat, multiplier: Multiplier, flown: Flight, in_full: Bool) -> List<Text> {
  last = flown.last
  var wording: List<Text> = ["start:   "], numbers: List<read Nat> = [start]
  outcome = "\nrule:    {multiplier}n+1\noutcome: "
  counts = "\nsteps:   {last.steps} ({last.odd_steps} odd, {last.steps - last.odd_steps} even)"
  match flown.ending {
    :finished => wording.push("{outcome}reached 1{counts}\npeak:    ")
    :cycle(found) => {
      wording.push("{outcome}a cycle of {found.length} steps, whose smallest number is ")
      numbers.push(found.smallest)
      wording.push("\nentry:   ")
      numbers.push(found.entry.number)
      wording.push(" at step {found.entry.steps}{counts}\npeak:    ")
    }
    :unfinished => {
      wording.push("{outcome}unfinished, stopped at the step limit\nlast:    ")
      numbers.push(last.number)
      wording.push("{counts}\npeak:    ")
    }
  }

  numbers.push(flown.peak.number)
  wording.push(" at step {flown.peak.steps}\n")

  // The numbers go between the pieces of wording.
  var shown = if in_full {
    digits.of_each(numbers)
  } else {
    numbers.map(number => abridged.text(number))
  }

  while shown.pop() is some(text) { wording.insert(shown.size + 1, text) }
  if wording.sum(piece => piece.size) > most_joined_bytes { wording } else { [wording.join("")] }
}
