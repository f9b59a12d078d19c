// hailstone START [--multiplier ODD] [--limit STEPS]
import big { Nat }
import cli
import io
import system
import ./flight
import ./report
import ./rule { Multiplier, Steps }

// Follows START, halving it when it's even, and tripling it and adding one when it's odd.
data Options {
  start: Text,                 // a whole number above 0
  multiplier: Multiplier = 3,  // multiply by this odd number in place of 3
  limit: Steps?,               // the most steps to take (default: a million, and 50 for each bit)
}

Options is cli.Cli {
  start as "START", multiplier as "-m --multiplier ODD", limit as "-l --limit STEPS"
}

// Under 3n+1 a random number takes about 7 steps for each of its bits, and 2^n - 1 about 13.
fn default_limit(start: Nat) -> Steps { 1_000_000 + 50 * start.bit_length() }

fn main() -> u8 {
  options = cli.read<Options>("hailstone") catch e { return cli.report(e) }
  start = Nat.parse_decimal(options.start, system.no_limit)
    else return io.report(2, "hailstone: START has to be a whole number")

  if start.is_zero() { return io.report(2, "hailstone: START has to be above 0") }

  flown = flight.follow(start, options.multiplier, options.limit else default_limit(start))
  io.write_stdout(report.describe(start, options.multiplier, flown)) catch e {
    return io.report(3, "hailstone: the report was lost: {e}")
  }

  if flown.ending is :unfinished { 1 } else { 0 }
}
