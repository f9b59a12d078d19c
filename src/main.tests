// These tests run the real main on a simulated machine.
import big { Nat }
import server/scenarios { CommandResult, run_command }

fn with_tool(scene: fn()) { scenarios.run(main, autostart: false, scene) }

fn printed(exit_code: Int, lines: [Str]) -> CommandResult {
  CommandResult { exit_code, stdout: lines.join("\n") + "\n" }
}

fn refused(message: Str) -> CommandResult {
  CommandResult { exit_code: 2, stderr: "hailstone: {message}\n" }
}

test "a flight that reaches 1" with scenarios {
  with_tool(() => {
    expect run_command("27") == printed(0, [
      "start:   27",
      "rule:    3n+1",
      "outcome: reached 1",
      "steps:   111 (41 odd, 70 even)",
      "peak:    9232 at step 77",
    ])
  })
}

test "a flight that falls into a cycle" with scenarios {
  with_tool(() => {
    expect run_command("5 -m 5") == printed(0, [
      "start:   5",
      "rule:    5n+1",
      "outcome: a cycle of 10 steps, whose smallest number is 13",
      "entry:   26 at step 1",
      "steps:   11 (4 odd, 7 even)",
      "peak:    416 at step 7",
    ])
  })
}

test "a flight that hits its limit is only called unfinished" with scenarios {
  with_tool(() => {
    expect run_command("7 --multiplier 5 --limit 6") == printed(1, [
      "start:   7",
      "rule:    5n+1",
      "outcome: unfinished, stopped at the step limit",
      "last:    116",
      "steps:   6 (3 odd, 3 even)",
      "peak:    116 at step 6",
    ])
  })
}

test "the start may be a formula, or come from standard input" with scenarios {
  with_tool(() => {
    expect run_command("2^5-5") == run_command("27")
    expect run_command("-", input: "27\n") == run_command("27")
    expect run_command("-").exit_code == 2
  })
}

test "a long number is abridged, unless it's asked for in full" with scenarios {
  with_tool(() => {
    expect run_command("2^300") == printed(0, [
      "start:   20370359763344860862...99763336706183397376 (91 digits)",
      "rule:    3n+1",
      "outcome: reached 1",
      "steps:   300 (0 odd, 300 even)",
      "peak:    20370359763344860862...99763336706183397376 (91 digits) at step 0",
    ])

    digits = "1" + "0".repeat(100)
    expect run_command("10^100 --full --limit 0") == printed(1, [
      "start:   {digits}",
      "rule:    3n+1",
      "outcome: unfinished, stopped at the step limit",
      "last:    {digits}",
      "steps:   0 (0 odd, 0 even)",
      "peak:    {digits} at step 0",
    ])
  })
}

test "a wrong command line is refused" with scenarios {
  with_tool(() => {
    expect run_command("0") == refused("START has to be above 0")
    expect run_command("-5")
      == refused("START has to be a whole number, or a formula such as 3*2^1000-1")
    expect run_command("2^k-1") == refused("START has a k, which needs --over")
    expect run_command("7 -m 4") == refused("--multiplier: has to be odd (see --help)")
    expect run_command("7 -l -1") == refused("--limit: can't be negative (see --help)")
    expect run_command("7 -m -3").exit_code == 2
    expect run_command("7 -m 18446744073709551617").exit_code == 2
    expect run_command("").exit_code == 2
  })
}

test "a start is shown in full the same way, however it was written" with scenarios {
  with_tool(() => {
    expect run_command("- --full", input: each(" 00270\n", "0x10e", "27*10")) == run_command("270")
    expect run_command("013 -m 5 --full") == run_command("13 -m 5")
  })
}

test "the default limit is a million steps, and 50 for each bit of the start" {
  expect flight.default_limit(Nat.from_u64(7)) == 1_000_150
  expect flight.default_limit(Nat.from_u64(1).shl(1000)) == 1_050_050
}

// With --full, those reuse the start's digits, and are put back among the others afterward.
test "a cycle's numbers are shown rightly, whichever of them equal the start" with scenarios {
  (start, entry, steps, peak) = each(
    (13, "13 at step 0", "10 (3 odd, 7 even)", "416 at step 5"),
    (416, "416 at step 0", "10 (3 odd, 7 even)", "416 at step 0"),
    (66, "66 at step 0", "10 (3 odd, 7 even)", "416 at step 4"),
    (832, "416 at step 1", "11 (3 odd, 8 even)", "832 at step 0"),
  )

  command = each("{start} -m 5", "{start} -m 5 --full", "{start}+0 -m 5 --full")
  with_tool(() => {
    expect run_command(command) == printed(0, [
      "start:   {start}",
      "rule:    5n+1",
      "outcome: a cycle of 10 steps, whose smallest number is 13",
      "entry:   {entry}",
      "steps:   {steps}",
      "peak:    {peak}",
    ])
  })
}

// In the lines of a table, | stands for a tab.
fn tabled(exit_code: Int, lines: [Str]) -> CommandResult {
  text = "k|start|outcome|steps|odd|peak|at|record\n" + lines.join("\n") + "\n"
  CommandResult { exit_code, stdout: text.replace("|", "\t") }
}

test "a survey has a row for each start that's above 0" with scenarios {
  with_tool(() => {
    expect run_command("2*k-1 --over 0..4 -m 5 --limit 100") == tabled(1, [
      "1|1|reached 1|0|0|1|0|steps,peak",
      "2|3|reached 1|5|1|16|1|steps,peak",
      "3|5|cycle 13|11|4|416|7|-",
      "4|7|unfinished|100|36|39788416|74|-",
      "# reached 1: 2, first at k=1",
      "# cycle 13 (10 steps): 1, first at k=3",
      "# unfinished: 1, first at k=4",
      "# skipped: 1, first at k=0",
    ])
  })
}

test "a power that's too large stops a survey, which keeps its rows and has no summary"
    with scenarios {
  with_tool(() => {
    rows = tabled(2, ["0|2|reached 1|1|0|2|0|steps,peak", "1|3|reached 1|7|2|16|3|steps,peak"])
    stderr = "hailstone: at k=2, START has a power that's too large for any memory\n"
    expect run_command("2^k^60+1 --over 0..3") == CommandResult { ..rows, stderr }
  })
}

test "a wrong survey is refused before anything is printed" with scenarios {
  with_tool(() => {
    expect run_command("27 --records") == refused("--records needs --over (see --help)")
    expect run_command("27 --over 1..5") == refused("START has to have a k, for --over")
    expect run_command("{each("2k", "2^k^60+2k")} --over 2..5")
      == refused("START has to be a whole number, or a formula such as 3*2^1000-1")
    expect run_command("k --over {each("5..1", "-1..5", "1..18446744073709551616")}")
      == refused("--over has to be A..B in decimal, with 0 <= A <= B < 2^64 (see --help)")
  })
}

test "records can be asked for alone, and are in doubt after an unfinished flight" with scenarios {
  with_tool(() => {
    expect run_command("k --over 24..260 --limit 111 --records") == tabled(1, [
      "24|24|reached 1|10|2|24|0|steps,peak",
      "25|25|reached 1|23|7|88|6|steps,peak",
      "27|27|reached 1|111|41|9232|77|steps,peak",
      "255|255|reached 1|47|15|13120|15|peak?",
      "# reached 1: 212, first at k=24",
      "# unfinished: 25, first at k=54",
    ])
  })
}

test "a survey may have no rows, and cycles alone set no records" with scenarios {
  with_tool(() => {
    expect run_command("k-9 --over 3..9") == tabled(0, ["# skipped: 7, first at k=3"])
    expect run_command("21-4*k --over 1..2 -m 5 --records") == tabled(0, [
      "# cycle 13 (10 steps): 1, first at k=2",
      "# cycle 17 (10 steps): 1, first at k=1",
    ])
  })
}
