// Words the result of a flight.
import big { Nat }
import ./abridged
import ./digits
import ./flight { Flight }
import ./rule { Multiplier }

// A report that fits a pipe is written all at once, so that `| head -1` can't make that fail.
const most_joined_bytes = 1 << 20

// `digits` are the number's, if they're already known.
pub data Start { number: Nat, digits: Text? }

// Returns the report in pieces, so that millions of digits needn't be copied into one.
pub fn describe(
  take start: Start,
  multiplier: Multiplier,
  flown: Flight,
  in_full: Bool,
) -> List<Text> {
  last = flown.last
  var wording: List<Text> = ["start:   "], numbers: List<read Nat> = [start.number]
  outcome = "\nrule:    {multiplier}n+1\noutcome: "
  counts = "\nsteps:   {last.steps} ({last.odd_steps} odd, {last.steps - last.odd_steps} even)"
  match flown.ending {
    :finished => wording.push("{outcome}reached 1{counts}\npeak:    ")
    :cycle(found) => {
      wording.push("{outcome}a cycle of {found.length} steps, whose smallest number is ")
      numbers.push(found.smallest)
      wording.push("\nentry:   ")
      numbers.push(found.entry.number)
      wording.push(" at step {found.entry.steps}{counts}\npeak:    ")
    }
    :unfinished => {
      wording.push("{outcome}unfinished, stopped at the step limit\nlast:    ")
      numbers.push(last.number)
      wording.push("{counts}\npeak:    ")
    }
  }

  numbers.push(flown.peak.number)
  wording.push(" at step {flown.peak.steps}\n")

  // The numbers go between the pieces of wording.
  var shown = if in_full {
    all_digits(numbers, take start.digits)
  } else {
    numbers.map(number => abridged.text(number))
  }

  while shown.pop() is some(text) { wording.insert(shown.size + 1, text) }
  if wording.sum(piece => piece.size) > most_joined_bytes { wording } else { [wording.join("")] }
}

// The first number is the start. The peak is often the same, and isn't worked out twice.
fn all_digits(numbers: [read Nat], take known: Text?) -> List<Text> {
  var unknown = numbers.filter(number => number != numbers[0])
  if known is none { unknown.insert(0, numbers[0]) }

  var shown = digits.of_each(unknown)
  if take known is some(text) { shown.insert(0, text) }
  for at in 1..numbers.size {
    if numbers[at] == numbers[0] { shown.insert(at, shown[0]) }
  }

  shown
}
