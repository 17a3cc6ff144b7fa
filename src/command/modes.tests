// What the command prints about the referred train, its modes and their shapes.
import server/scenarios { run_command }
import ../main { with_tool }

test "modes that share a frequency say so, and shafts that tie are all named" with scenarios {
  branches = ["b", "c", "d"].map(name => "mass {name} 1\nshaft to_{name} a {name} 1e4\n").join("")
  expected = """
    Modes
      mode       Hz  strains most
         1  15.9155  to_b, to_c, to_d (up to 66.7% of the strain energy each, in a blend with mode 2)
         2  15.9155  to_b, to_c, to_d (up to 66.7% of the strain energy each, in a blend with mode 1)
         3   31.831  to_b, to_c, to_d (33.3% of the strain energy each)
    """
  with_tool(() => {
    expect run_command("-", input: "mass a 1\nspeed a 0 1\n{branches}").stdout.contains(expected)
  })
}

test "--shapes gives referred angles, and each real shaft's twist and torque" with scenarios {
  // Referred to a, b has an inertia of 4, and both shafts have a stiffness of 400.
  input = "mass a 4\nmass g 0\nmass h 0\nmass b 1\nspeed a 0 1\n"
    + "shaft slow a g 400\nmesh g 40 h 20\nshaft fast h b 100"
  expected = """
    Shape of mode 1, at 1.59155 Hz
      mass  referred angle (rad)
      a                   1.0000
      g                   0.0000
      h                   0.0000
      b                  -1.0000

    Shafts in mode 1
      shaft  real twist (rad)  real torque (N m)  strain energy
      slow                  1                400          50.0%
      fast                  2                200          50.0%
    """
  with_tool(() => {
    expect run_command("--shapes -", input: input).stdout.contains(expected)
    expect not run_command("-", input: input).stdout.contains("Shape")
  })
}
