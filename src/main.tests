// These tests run the real main on a simulated machine, to try its arguments, streams and exit
// codes. Those in command/ use the same helpers to try what it says about a train.
import server/scenarios { CommandResult, run_command, start_command }
import ./trains { two_discs }

// Runs the scene on a machine that has the tool, and a train in the file "discs".
pub fn with_tool(scene: fn()) {
  scenarios.run(main, autostart: false, files: [("discs", two_discs)], scene)
}

// Runs the tool, which has to print just this report.
pub fn expect_report(input: Str, report: Str, args: Str = "-") {
  with_tool(() => {
    expect run_command(args, input: input) == CommandResult { stdout: "{report}\n" }
  })
}

// The same, for a report that has to end in these sections.
pub fn expect_report_ending(input: Str, ending: Str, args: Str = "-") {
  with_tool(() => {
    outcome = run_command(args, input: input)
    expect outcome.exit_code == 0 and outcome.stderr == ""
    expect outcome.stdout.ends_with("\n\n{ending}\n")
  })
}

// Runs the tool, which has to give this reason and no report.
pub fn expect_refusal(input: Str, reason: Str) {
  with_tool(() => {
    expect run_command("-", input: input)
      == CommandResult { exit_code: 1, stderr: "resonance: {reason}\n" }
  })
}

test "reads a file or standard input" with scenarios {
  with_tool(() => {
    expect run_command("discs").stdout.starts_with("Masses, referred to a\n")
    expect run_command("-", input: two_discs) == run_command("discs")
  })
}

test "a refused train exits with 1, and a file that can't be read with 2" with scenarios {
  with_tool(() => {
    expect run_command("-", input: two_discs + "mass c")
      == CommandResult { exit_code: 1, stderr: "resonance: line 5: expected 'mass NAME INERTIA'\n" }
    expect run_command("x")
      == CommandResult { exit_code: 2, stderr: "resonance: \"x\": no such file or folder\n" }
    expect run_command("").exit_code == 2
    expect run_command("--help").stdout.contains("usage")
  })
}

test "a reader that goes away ends the tool with 141" with scenarios {
  with_tool(() => {
    process = start_command("discs")
    process.close_output()
    expect process.wait_for_exit(1m) == 141
  })
}
