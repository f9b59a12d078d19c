// Words the result of a flight, or the table of a survey.
import big { Nat }
import ./abridged { Abridger }
import ./digits
import ./flight { Flight }
import ./records { Record }
import ./rule { Multiplier }
import ./survey { Row }
import ./tally { Line }

// A report that fits a pipe is written all at once, so that `| head -1` can't make that fail.
const most_joined_bytes = 1 << 20

// `digits` are the number's, if they're already known.
pub data Start { number: Nat, digits: Text? }

// Returns the report in pieces, so that millions of digits needn't be copied into one.
pub fn describe(
  take start: Start,
  multiplier: Multiplier,
  flown: Flight,
  in_full: Bool,
) -> List<Text> {
  last = flown.last
  var wording: List<Text> = ["start:   "], numbers: List<read Nat> = [start.number]
  outcome = "\nrule:    {multiplier}n+1\noutcome: "
  counts = "\nsteps:   {last.steps} ({last.odd_steps} odd, {last.steps - last.odd_steps} even)"
  match flown.ending {
    :finished => wording.push("{outcome}reached 1{counts}\npeak:    ")
    :dropped => {
      wording.push("{outcome}dropped below its start\nlast:    ")
      numbers.push(last.number)
      wording.push("{counts}\npeak:    ")
    }
    :cycle(found) => {
      wording.push("{outcome}a cycle of {found.length} steps, whose smallest number is ")
      numbers.push(found.smallest)
      wording.push("\nentry:   ")
      numbers.push(found.entry.number)
      wording.push(" at step {found.entry.steps}{counts}\npeak:    ")
    }
    :unfinished => {
      wording.push("{outcome}unfinished, stopped at the step limit\nlast:    ")
      numbers.push(last.number)
      wording.push("{counts}\npeak:    ")
    }
  }

  numbers.push(flown.peak.number)
  wording.push(" at step {flown.peak.steps}\n")

  // The numbers go between the pieces of wording.
  var style = Style(in_full)
  var shown = style.show_each(numbers, take start.digits)
  while shown.pop() is some(text) { wording.insert(shown.size + 1, text) }
  if wording.sum(piece => piece.size) > most_joined_bytes { wording } else { [wording.join("")] }
}

pub const header = "k\tstart\toutcome\tsteps\todd\tpeak\tat\trecord\n"

pub fn describe_row(row: Row, edit style: Style) -> Text {
  flown = row.flown
  var numbers: List<read Nat> = [row.start, flown.peak.number]
  if flown.ending is :cycle(found) { numbers.push(found.smallest) }

  shown = style.show_each(numbers)
  outcome = match flown.ending {
    :finished => "reached 1"
    :dropped => "dropped"
    :cycle(_) => "cycle {shown[2]}"
    :unfinished => "unfinished"
  }

  counts = "{flown.last.steps}\t{flown.last.odd_steps}"
  ending = "{flown.peak.steps}\t{describe_record(row.record)}\n"
  "{row.k}\t{shown[0]}\t{outcome}\t{counts}\t{shown[1]}\t{ending}"
}

fn describe_record(record: Record) -> Text {
  beaten(record.steps, record.peak) + if record.is_in_doubt { "?" } else { "" }
}

table beaten(steps: Bool, peak: Bool) -> Str {
  true  | true  => "steps,peak"
  true  | false => "steps"
  false | true  => "peak"
  false | false => "-"
}

pub fn describe_summary(lines: [Line], edit style: Style) -> Text {
  var summary = ""
  for line in lines {
    outcome = match line.outcome {
      :finished => "reached 1"
      :dropped => "dropped"
      :cycle(smallest, length) => "cycle {style.show_each([smallest])[0]} ({length} steps)"
      :unfinished => "unfinished"
      :skipped => "skipped"
    }

    summary.add("# {outcome}: {line.count}, first at k={line.first_k}\n")
  }

  summary
}

// How long numbers are shown.
pub type Style { in_full: Bool, abridger: Abridger }

pub fn Style.new(in_full: Bool) -> Style { Style { in_full, abridger: Abridger() } }

// `known` has the first number's digits.
fn Style.show_each(edit self, numbers: [read Nat], take known: Text? = none) -> List<Text> {
  if @in_full { all_digits(numbers, known) } else { @abridge_each(numbers) }
}

// As in full, a peak that's the start isn't worked out twice.
fn Style.abridge_each(edit self, numbers: [read Nat]) -> List<Text> {
  var shown = List<Text>()
  for at, number in numbers {
    shown.push(if at > 0 and number == numbers[0] { shown[0] } else { @abridger.text(number) })
  }

  shown
}

// The first number is the start. The peak is often the same, and isn't worked out twice.
fn all_digits(numbers: [read Nat], take known: Text?) -> List<Text> {
  var unknown = numbers.filter(number => number != numbers[0])
  if known is none { unknown.insert(0, numbers[0]) }

  var shown = digits.of_each(unknown)
  if take known is some(text) { shown.insert(0, text) }
  for at in 1..numbers.size {
    if numbers[at] == numbers[0] { shown.insert(at, shown[0]) }
  }

  shown
}
