// What the command prints about the referred train, its modes and their shapes.
import server/scenarios { run_command }
import ../main { expect_report, with_tool }
import ../trains { turbine }

test "modes that share a frequency say so, and shafts that tie are all named" with scenarios {
  branches = ["b", "c", "d"].map(name => "mass {name} 1\nshaft to_{name} a {name} 1e4\n").join("")
  expected = """
    Modes
      mode       Hz  strains most
         1  15.9155  to_b, to_c, to_d (up to 66.7% of the strain energy each, in a blend with mode 2)
         2  15.9155  to_b, to_c, to_d (up to 66.7% of the strain energy each, in a blend with mode 1)
         3   31.831  to_b, to_c, to_d (33.3% of the strain energy each)
    """
  with_tool(() => {
    expect run_command("-", input: "mass a 1\nspeed a 0 1\n{branches}").stdout.contains(expected)
  })
}

test "--shapes gives referred angles, and each real shaft's twist and torque" with scenarios {
  // Referred to a, b has an inertia of 4, and both shafts have a stiffness of 400.
  input = "mass a 4\nmass g 0\nmass h 0\nmass b 1\nspeed a 0 1\n"
    + "shaft slow a g 400\nmesh g 40 h 20\nshaft fast h b 100"
  expected = """
    Shape of mode 1, at 1.59155 Hz
      mass  referred angle (rad)
      a                   1.0000
      g                   0.0000
      h                   0.0000
      b                  -1.0000

    Shafts in mode 1
      shaft  real twist (rad)  real torque (N m)  strain energy
      slow                  1                400          50.0%
      fast                  2                200          50.0%
    """
  with_tool(() => {
    expect run_command("--shapes -", input: input).stdout.contains(expected)
    expect not run_command("-", input: input).stdout.contains("Shape")
  })
}

test "a file with no pulses gives its modes, and says that no speeds were checked" with scenarios {
  input = "speed motor 0 1500\nmass motor 2\nmass pump 3\nshaft coupling motor pump 120000\n"
  expected = """
    Masses, referred to motor
      mass   speed ratio  inertia (kg m^2)
      motor            1                 2
      pump             1                 3

    Shafts, referred to motor
      shaft     stiffness (N m/rad)
      coupling               120000

    Modes
      mode       Hz  strains most
         1  50.3292  coupling (100.0% of the strain energy)

    No speeds were checked: the file has no pulses.
    """
  expect_report(input, expected)
}

test "two paths of gears may lead to one ring gear, if their ratios agree" with scenarios {
  expected = """
    Masses, referred to turbine
      mass          speed ratio  inertia (kg m^2)
      turbine                 1               0.8
      pinion                  1              0.02
      left                 -1/2             0.075
      right                -1/3         0.0555556
      left_pinion          -1/2                 0
      right_pinion         -1/3                 0
      ring                 -1/9          0.493827

    Shafts, referred to turbine
      shaft        stiffness (N m/rad)
      input                      90000
      left_quill                 50000
      right_quill              33333.3

    Modes
      mode       Hz  strains most
         1  59.7668  input (50.5% of the strain energy)
         2  180.872  input (49.5% of the strain energy)

    Resonances, by the speed of turbine
          rpm  mode  pulses from  per turn  bars
      3586.01     1  turbine             1  3227.40 to 3944.62
      4610.58     1  ring                7  4149.52 to 5071.65

    Barred speeds of turbine from 3000.00 to 6000.00 rpm, with a margin of 10%
      3227.40  to  3944.62  mode 1
      4149.52  to  5071.65  mode 1
    """
  expect_report(turbine, expected)
}

test "the shapes of a geared train come between its modes and its resonances" with scenarios {
  input = """
    speed motor 0 1500
    mass motor 3
    mass wheel 0
    mass pinion 0
    mass fan 0.25
    shaft slow motor wheel 30000
    mesh wheel 48 pinion 24
    shaft fast pinion fan 2500
    pulses fan 1
    """
  expected = """
    Masses, referred to motor
      mass    speed ratio  inertia (kg m^2)
      motor             1                 3
      wheel             1                 0
      pinion           -2                 0
      fan              -2                 1

    Shafts, referred to motor
      shaft  stiffness (N m/rad)
      slow                 30000
      fast                 10000

    Modes
      mode       Hz  strains most
         1  15.9155  fast (75.0% of the strain energy)

    Shape of mode 1, at 15.9155 Hz
      mass    referred angle (rad)
      motor                -0.3333
      wheel                 0.0000
      pinion                0.0000
      fan                   1.0000

    Shafts in mode 1
      shaft  real twist (rad)  real torque (N m)  strain energy
      slow           0.333333              10000          25.0%
      fast                  2               5000          75.0%

    Resonances, by the speed of motor
         rpm  mode  pulses from  per turn  bars
      477.46     1  fan                 1  429.71 to 525.22

    Barred speeds of motor from 0.00 to 1500.00 rpm, with a margin of 10%
      429.71  to  525.22  mode 1
    """
  expect_report(input, expected, args: "--shapes -")
}
