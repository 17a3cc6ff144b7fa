// These tests run the real main on a simulated machine.
import server/scenarios { CommandResult, run_command, start_command }

const two_discs = "mass a 2\nmass b 3\nshaft s a b 120000\nspeed a 0 4000\n"

fn with_tool(scene: fn()) {
  scenarios.run(main, autostart: false, files: [("discs", two_discs)], scene)
}

test "reads a file or standard input" with scenarios {
  with_tool(() => {
    expect run_command("discs").stdout.starts_with("Masses, referred to a\n")
    expect run_command("-", input: two_discs) == run_command("discs")
  })
}

test "a refused train exits with 1, and a file that can't be read with 2" with scenarios {
  with_tool(() => {
    expect run_command("-", input: two_discs + "mass c")
      == CommandResult { exit_code: 1, stderr: "resonance: line 5: expected 'mass NAME INERTIA'\n" }
    expect run_command("x")
      == CommandResult { exit_code: 2, stderr: "resonance: \"x\": no such file or folder\n" }
    expect run_command("").exit_code == 2
    expect run_command("--help").stdout.contains("usage")
  })
}

test "a reader that goes away ends the tool with 141" with scenarios {
  with_tool(() => {
    process = start_command("discs")
    process.close_output()
    expect process.wait_for_exit(1m) == 141
  })
}

test "modes that share a frequency say so, and shafts that tie are all named" with scenarios {
  branches = ["b", "c", "d"].map(name => "mass {name} 1\nshaft to_{name} a {name} 1e4\n").join("")
  expected = """
    Modes
      mode       Hz  strains most
         1  15.9155  to_b, to_c, to_d (up to 66.7% of the strain energy each, in a blend with mode 2)
         2  15.9155  to_b, to_c, to_d (up to 66.7% of the strain energy each, in a blend with mode 1)
         3   31.831  to_b, to_c, to_d (33.3% of the strain energy each)
    """
  with_tool(() => {
    expect run_command("-", input: "mass a 1\nspeed a 0 1\n{branches}").stdout.contains(expected)
  })
}
