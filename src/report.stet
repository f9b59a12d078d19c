// Words the result of a flight, or the table of a survey.
import big { Nat }
import ./abridged { Abridger }
import ./cycle { Cycle }
import ./digits
import ./flight { Flight }
import ./records { Record }
import ./rule { Multiplier }
import ./survey { Row }
import ./tally { Line, Outcome }

// A report that fits a pipe is written all at once, so that `| head -1` can't make that fail.
const most_joined_bytes = 1 << 20

// `digits` are the number's, if they're already known.
pub data Start { number: Nat, digits: Text? }

// A line's number may have millions of digits, so it's kept apart from the words on each side.
type ReportLine { before: Text, number: read Nat? = none, after: Text = "" }

fn lines_of(start: read Nat, multiplier: Multiplier, flown: read Flight) -> List<ReportLine> {
  (last, peak) = (flown.last, flown.peak)
  even_steps = last.steps - last.odd_steps
  var lines: List<ReportLine> = [
    ReportLine { before: "start:   ", number: start },
    ReportLine { before: "rule:    {multiplier}n+1" },
  ]

  lines.append(outcome_lines(flown))
  lines.append([
    ReportLine { before: "steps:   {last.steps} ({last.odd_steps} odd, {even_steps} even)" },
    ReportLine { before: "peak:    ", number: peak.number, after: " at step {peak.steps}" },
  ])

  lines
}

fn outcome_lines(flown: read Flight) -> List<ReportLine> {
  last = ReportLine { before: "last:    ", number: flown.last.number }
  match flown.ending {
    :finished => [ReportLine { before: "outcome: reached 1" }]
    :dropped => [ReportLine { before: "outcome: dropped below its start" }, last]
    :cycle(Cycle { entry, length, smallest }) => [
      ReportLine {
        before: "outcome: a cycle of {length} steps, whose smallest number is ",
        number: smallest,
      },
      ReportLine { before: "entry:   ", number: entry.number, after: " at step {entry.steps}" },
    ]
    :unfinished => [ReportLine { before: "outcome: unfinished, stopped at the step limit" }, last]
  }
}

// Returns the report in pieces, so that millions of digits needn't be copied into one.
pub fn describe(
  take start: Start,
  multiplier: Multiplier,
  flown: Flight,
  in_full: Bool,
) -> List<Text> {
  lines = lines_of(start.number, multiplier, flown)
  var style = Style(in_full)
  var shown = style.show_each(lines.filter_map(line => line.number), take start.digits)
  var pieces = List<Text>()
  for line in lines {
    pieces.push(line.before)
    if line.number is not none { pieces.push(shown.remove(0)) }
    pieces.push("{line.after}\n")
  }

  if pieces.sum(piece => piece.size) > most_joined_bytes { pieces } else { [pieces.join("")] }
}

pub const header = "k\tstart\toutcome\tsteps\todd\tpeak\tat\trecord\n"

pub fn describe_row(row: Row, edit style: Style) -> Text {
  flown = row.flown
  [start, peak] = style.show_each([row.start, flown.peak.number]) else panic("both are shown")
  outcome = name_of(Outcome.of(flown.ending), edit style)
  (steps, odd, at) = (flown.last.steps, flown.last.odd_steps, flown.peak.steps)
  "{row.k}\t{start}\t{outcome}\t{steps}\t{odd}\t{peak}\t{at}\t{describe_record(row.record)}\n"
}

fn describe_record(record: Record) -> Text {
  beaten(record.steps, record.peak) + if record.is_in_doubt { "?" } else { "" }
}

table beaten(steps: Bool, peak: Bool) -> Str {
  true  | true  => "steps,peak"
  true  | false => "steps"
  false | true  => "peak"
  false | false => "-"
}

pub fn describe_summary(lines: [Line], edit style: Style) -> Text {
  var summary = ""
  for line in lines {
    outcome = name_of(line.outcome, edit style)
    length = if line.outcome is :cycle(_, steps) { " ({steps} steps)" } else { "" }
    summary.add("# {outcome}{length}: {line.count}, first at k={line.first_k}\n")
  }

  summary
}

// What a survey calls an outcome, in a row and in the summary.
fn name_of(outcome: Outcome, edit style: Style) -> Text {
  match outcome {
    :finished => "reached 1"
    :dropped => "dropped"
    :cycle(smallest, _) => "cycle {style.show(smallest)}"
    :unfinished => "unfinished"
    :skipped => "skipped"
  }
}

// How long numbers are shown.
pub type Style { in_full: Bool, abridger: Abridger }

pub fn Style.new(in_full: Bool) -> Style { Style { in_full, abridger: Abridger() } }

fn Style.show(edit self, number: Nat) -> Text { @convert([number]).remove(0) }

// The first number is the start, and `known` may have its digits. Another that equals it, as the
// peak often does, isn't converted again.
fn Style.show_each(edit self, numbers: [read Nat], take known: Text? = none) -> List<Text> {
  start = numbers[0]
  var unknown = List<read Nat>(), repeats_at = List<Size>()
  if known is none { unknown.push(start) }
  for at in 1..numbers.size {
    if numbers[at] == start { repeats_at.push(at) } else { unknown.push(numbers[at]) }
  }

  var shown = @convert(unknown)
  if take known is some(text) { shown.insert(0, text) }
  for at in repeats_at { shown.insert(at, shown[0]) }
  shown
}

// Numbers that are shown in full are quicker to convert together.
fn Style.convert(edit self, numbers: [read Nat]) -> List<Text> {
  if @in_full { digits.of_each(numbers) } else { numbers.map(number => @abridger.text(number)) }
}
