// Words the result of a flight.
import big { Nat }
import ./flight { Flight }
import ./rule { Multiplier }

const end_digits = 20  // How many digits are shown at each end of a long number.
const most_whole_digits = 60

pub fn describe(start: Nat, multiplier: Multiplier, flown: Flight, in_full: Bool) -> Text {
  last = flown.last
  var report = "start:   {show(start, in_full)}\nrule:    {multiplier}n+1\n"
  match flown.ending {
    :finished => report.add("outcome: reached 1\n")
    :cycle(found) => {
      smallest = show(found.smallest, in_full)
      report.add("outcome: a cycle of {found.length} steps, whose smallest number is {smallest}\n")
      report.add("entry:   {show(found.entry.number, in_full)} at step {found.entry.steps}\n")
    }
    :unfinished => {
      report.add("outcome: unfinished, stopped at the step limit\n")
      report.add("last:    {show(last.number, in_full)}\n")
    }
  }

  report.add("steps:   {last.steps} ({last.odd_steps} odd, {last.steps - last.odd_steps} even)\n")
  report.add("peak:    {show(flown.peak.number, in_full)} at step {flown.peak.steps}\n")
  report
}

fn show(number: Nat, in_full: Bool) -> Text {
  if in_full { number.decimal() } else { abridge(number) }
}

// Gives a long number's first and last digits and their count, without working out those between.
fn abridge(number: Nat) -> Text {
  // The fraction is just under log10(2), so this never counts more digits than there are.
  fewest_digits = Int(i128(number.bit_length()) * 30_102_999_566 / 100_000_000_000)
  dropped = max(0, fewest_digits - most_whole_digits - 1)
  head = divide(number.shr(dropped), Nat.from_u64(5).pow(dropped)).quotient.decimal()
  if head.size <= most_whole_digits { return head }

  tail = divide(number, Nat.from_u64(10).pow(end_digits)).remainder.decimal()
  "{head[..end_digits]}...{tail.pad_start(end_digits, '0')} ({dropped + head.size} digits)"
}

// Long division is the quick kind here, where either the quotient or the divisor is short.
fn divide(number: Nat, power: Nat) -> big.NatDivision {
  number.long_div_rem(power) else panic("a power of 5 or 10 isn't 0")
}
