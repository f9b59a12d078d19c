// These tests run the real main on a simulated machine.
import server/scenarios { CommandResult, run_command }

fn with_tool(scene: fn()) { scenarios.run(main, autostart: false, scene) }

fn printed(exit_code: Int, lines: [Str]) -> CommandResult {
  CommandResult { exit_code, stdout: lines.join("\n") + "\n" }
}

fn refused(message: Str) -> CommandResult {
  CommandResult { exit_code: 2, stderr: "hailstone: {message}\n" }
}

test "a flight that reaches 1" with scenarios {
  with_tool(() => {
    expect run_command("27") == printed(0, [
      "start:   27",
      "rule:    3n+1",
      "outcome: reached 1",
      "steps:   111 (41 odd, 70 even)",
      "peak:    9232 at step 77",
    ])
  })
}

test "a flight that falls into a cycle" with scenarios {
  with_tool(() => {
    expect run_command("5 -m 5") == printed(0, [
      "start:   5",
      "rule:    5n+1",
      "outcome: a cycle of 10 steps, whose smallest number is 13",
      "entry:   26 at step 1",
      "steps:   11 (4 odd, 7 even)",
      "peak:    416 at step 7",
    ])
  })
}

test "a flight that hits its limit is only called unfinished" with scenarios {
  with_tool(() => {
    expect run_command("7 --multiplier 5 --limit 6") == printed(1, [
      "start:   7",
      "rule:    5n+1",
      "outcome: unfinished, stopped at the step limit",
      "last:    116",
      "steps:   6 (3 odd, 3 even)",
      "peak:    116 at step 6",
    ])
  })
}

test "the start may be a formula, or come from standard input" with scenarios {
  with_tool(() => {
    expect run_command("2^5-5") == run_command("27")
    expect run_command("-", input: "27\n") == run_command("27")
    expect run_command("-").exit_code == 2
  })
}

test "a long number is abridged, unless it's asked for in full" with scenarios {
  with_tool(() => {
    expect run_command("2^300") == printed(0, [
      "start:   20370359763344860862...99763336706183397376 (91 digits)",
      "rule:    3n+1",
      "outcome: reached 1",
      "steps:   300 (0 odd, 300 even)",
      "peak:    20370359763344860862...99763336706183397376 (91 digits) at step 0",
    ])

    digits = "1" + "0".repeat(100)
    expect run_command("10^100 --full --limit 0") == printed(1, [
      "start:   {digits}",
      "rule:    3n+1",
      "outcome: unfinished, stopped at the step limit",
      "last:    {digits}",
      "steps:   0 (0 odd, 0 even)",
      "peak:    {digits} at step 0",
    ])
  })
}

test "a wrong command line is refused" with scenarios {
  with_tool(() => {
    expect run_command("0") == refused("START has to be above 0")
    expect run_command("-5")
      == refused("START has to be a whole number, or a formula such as 3*2^1000-1")
    expect run_command("7 -m 4") == refused("--multiplier: has to be odd (see --help)")
    expect run_command("7 -l -1") == refused("--limit: can't be negative (see --help)")
    expect run_command("7 -m -3").exit_code == 2
    expect run_command("7 -m 18446744073709551617").exit_code == 2
    expect run_command("").exit_code == 2
  })
}

test "a start is shown in full the same way, however it was written" with scenarios {
  with_tool(() => {
    expect run_command("- --full", input: each(" 00270\n", "0x10e", "27*10")) == run_command("270")
    expect run_command("013 -m 5 --full") == run_command("13 -m 5")
  })
}
