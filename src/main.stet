// hailstone START [--multiplier ODD] [--limit STEPS] [--full]
import big { Nat }
import cli
import io
import ./flight
import ./formula
import ./jump { Jumper }
import ./report
import ./rule { Multiplier, Steps }

// Follows START, halving it when it's even, and tripling it and adding one when it's odd.
data Options {
  start: Text,                 // a number, a formula such as 2^1000-1, or - to read standard input
  multiplier: Multiplier = 3,  // multiply by this odd number in place of 3
  limit: Steps?,               // the most steps to take (default: a million, and 50 for each bit)
  full: Bool,                  // print every digit of long numbers
}

Options is cli.Cli {
  start as "START", multiplier as "-m --multiplier ODD", limit as "-l --limit STEPS"
}

// Under 3n+1 a random number takes about 7 steps for each of its bits, and 2^n - 1 about 13.
fn default_limit(start: Nat) -> Steps { 1_000_000 + 50 * start.bit_length() }

fn read_start(options: Options) -> report.Start {
  written = if options.start == "-" { io.read_stdin() } else { copy options.start.bytes }
  number = formula.evaluate(written)
  report.Start { number, digits: if options.full { formula.own_digits(written) } else { none } }
}

fn main() -> u8 {
  options = cli.read<Options>("hailstone") catch e { return cli.report(e) }
  start = read_start(options) catch e {
    return match e {
      formula.Problem(problem) => io.report(2, "hailstone: START {problem.message}")
      io.Error(reason) => io.report(2, "hailstone: {reason}")
    }
  }

  limit = options.limit else default_limit(start.number)
  var jumper = Jumper(options.multiplier)
  flown = flight.follow(start.number, edit jumper, limit)
  for piece in report.describe(start, options.multiplier, flown, options.full) {
    io.write_stdout(piece) catch e { return io.report(3, "hailstone: the report was lost: {e}") }
  }

  if flown.ending is :unfinished { 1 } else { 0 }
}
