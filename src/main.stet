// hailstone START [-m ODD] [-l STEPS] [--until-drop] [--full] [--over A..B [--records]]
import cli
import io
import ./flight
import ./formula
import ./jump { Jumper }
import ./report
import ./rule { Multiplier, Steps }
import ./survey { Survey }
import ./syntax

// Follows START, halving it when it's even, and tripling it and adding one when it's odd.
data Options {
  start: Text,                 // a number, a formula such as 2^1000-1, or - to read standard input
  multiplier: Multiplier = 3,  // multiply by this odd number in place of 3
  limit: Steps?,               // the most steps to take (default: a million, and 50 for each bit)
  until_drop: Bool,            // stop at the first number that's smaller than the start
  full: Bool,                  // print every digit of long numbers
  over: survey.Range?,         // print a table, with a row for each value of k in the formula
  records: Bool,               // print only the rows that set a record
} where over is not none or not records, "--records needs --over"

Options is cli.Cli {
  start as "START",
  multiplier as "-m --multiplier ODD",
  limit as "-l --limit STEPS",
  over as "--over A..B"
}

fn main() -> u8 {
  options = cli.read<Options>("hailstone") catch e { return cli.report(e) }
  written = read_formula(options) catch e {
    return match e {
      formula.Problem(problem) => refuse(problem)
      io.Error(reason) => io.report(2, "hailstone: {reason}")
    }
  }

  is_unfinished = (if options.over is some(range) {
    print_survey(written, range, options)
  } else {
    print_flight(written, options)
  }) catch e {
    return match e {
      formula.Problem(problem) => refuse(problem)
      survey.Stopped(at) => io.report(2, "hailstone: at k={at.k}, START {at.problem.message}")
      io.Error(reason) => io.report(3, "hailstone: the report was lost: {reason}")
    }
  }

  if is_unfinished { 1 } else { 0 }
}

fn refuse(problem: formula.Problem) -> u8 { io.report(2, "hailstone: START {problem.message}") }

// Input that isn't a formula may have no end, so it's checked whenever its length has doubled.
fn read_formula(options: Options) -> List<u8> {
  if options.start != "-" { return copy options.start.bytes }

  var written = List<u8>(), checked = 0
  while io.read_stdin_chunk() is some(chunk) {
    if written.size > 2 * checked {
      syntax.check_beginning(written, may_have_k: options.over is not none)
      checked = written.size
    }

    written.extend(chunk)
  }

  written
}

// Returns whether the flight was unfinished.
fn print_flight(take written: List<u8>, options: Options) -> Bool {
  start = start_of(written, options.full)
  limit = options.limit else flight.default_limit(start.number)
  var jumper = Jumper(options.multiplier)
  flown = flight.follow(start.number, edit jumper, limit, options.until_drop)
  for piece in report.describe(start, options.multiplier, flown, options.full) {
    io.write_stdout(piece)
  }

  flown.ending is :unfinished
}

fn start_of(take written: List<u8>, in_full: Bool) -> report.Start {
  number = formula.evaluate(written)
  report.Start { number, digits: if in_full { syntax.own_digits(written) } else { none } }
}

// Returns whether any flight was unfinished. No row waits in a buffer, since the next start might
// take hours.
fn print_survey(written: [u8], range: survey.Range, options: Options) -> Bool {
  family = formula.Family(written)
  io.write_stdout(report.header)
  asked = Survey {
    range,
    multiplier: options.multiplier,
    limit: options.limit,
    until_drop: options.until_drop,
  }

  var style = report.Style(options.full)
  counts = asked.run(family, row => {
    if row.record.is_set() or not options.records {
      io.write_stdout(report.describe_row(row, edit style))
    }
  })

  io.write_stdout(report.describe_summary(counts.lines, edit style))
  counts.has(:unfinished)
}
