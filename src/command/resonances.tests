// The resonances that the command lists for `pulses`, as passed or as near the running range.
import server/scenarios { CommandResult, run_command, write_file }
import ../main { expect_report, expect_report_ending, with_tool }
import ../trains { motor_and_pump, pumpset, two_discs }

// The frequencies, shares and speeds were checked against another eigenvalue solver.
test "the example's whole report" with scenarios {
  expected = """
    Masses, referred to engine
      mass      speed ratio  inertia (kg m^2)
      engine              1               1.8
      wheel               1              0.12
      pinion         -61/37         0.0271804
      pump           -61/37          0.951315
      fan_gear       -61/73                 0
      fan            -61/73          0.418953

    Shafts, referred to engine
      shaft       stiffness (N m/rad)
      coupling                  45000
      pump_shaft               163083
      fan_shaft               6284.29

    Modes
      mode       Hz  strains most
         1  20.1399  fan_shaft (91.6% of the strain energy)
         2  37.9065  coupling (73.6% of the strain energy)
         3  201.013  pump_shaft (79.5% of the strain energy)

    Passed on the way up to 600.00 rpm, by the speed of engine
         rpm  mode  pulses from  per turn
      146.59     1  pump                5
      275.91     2  pump                5
      302.10     1  engine              4
      568.60     2  engine              4

    Resonances, by the speed of engine
          rpm  mode  pulses from  per turn  bars
       568.60     2  engine              4  600.00 to 625.46
       604.20     1  engine              2  600.00 to 664.62
      1137.19     2  engine              2  1023.47 to 1250.92
      1463.11     3  pump                5  1316.80 to 1609.43

    Barred speeds of engine from 600.00 to 2200.00 rpm, with a margin of 10%
       600.00  to   664.62  modes 1, 2
      1023.47  to  1250.92  mode 2
      1316.80  to  1609.43  mode 3
    """
  with_tool(() => {
    write_file("pumpset", pumpset)
    expect run_command("pumpset") == CommandResult { stdout: "{expected}\n" }
  })
}

test "finding nothing to bar is told apart from having nothing to check" with scenarios {
  with_tool(() => {
    expect run_command("discs").stdout
      .ends_with("\n\nNo speeds were checked: the file has no pulses.\n")
    expect run_command("-", input: two_discs + "pulses a 0.5").stdout
      .ends_with("\n\nNo barred speeds of a from 0.00 to 4000.00 rpm, with a margin of 10%.\n")
  })
}

test "free rotation bars nothing, even from a standstill" with scenarios {
  with_tool(() => {
    output =
      run_command("-", input: "mass a 1\nmass b 1\nmesh a 2 b 3\npulses b 1\nspeed a 0 9").stdout
    expect output.contains("\nNo modes: the train can only turn as a whole.\n\nNo barred speeds")
  })
}

test "pulses that tie through gears go by the file's order" with scenarios {
  input = "speed motor 100 1500\nmass motor 2\nmass wheel 0\nmass pump 0.2\n"
    + "shaft coupling motor wheel 4000000\nmesh wheel 58 pump 14\npulses motor 29\npulses pump 7\n"
  expected = """
    Resonances, by the speed of motor
         rpm  mode  pulses from  per turn  bars
      585.84     1  motor              29  527.25 to 644.43
      585.84     1  pump                7  527.25 to 644.43

    Barred speeds of motor from 100.00 to 1500.00 rpm, with a margin of 10%
      527.25  to  644.43  mode 1
    """
  expect_report_ending(input, expected)
}

test "a resonance that's passed on the way up is shown, and bars nothing" with scenarios {
  expected = """
    Masses, referred to motor
      mass   speed ratio  inertia (kg m^2)
      motor            1                 2
      pump             1                 2

    Shafts, referred to motor
      shaft     stiffness (N m/rad)
      coupling                10000

    Modes
      mode       Hz  strains most
         1  15.9155  coupling (100.0% of the strain energy)

    Passed on the way up to 1450.00 rpm, by the speed of motor
         rpm  mode  pulses from  per turn
      954.93     1  pump                1

    No barred speeds of motor from 1450.00 to 1500.00 rpm, with a margin of 10%.
    """
  expect_report(motor_and_pump("1450 1500", "pulses pump 1"), expected)
}

test "nothing is passed if the running range begins at rest" with scenarios {
  expected = """
    Modes
      mode       Hz  strains most
         1  15.9155  coupling (100.0% of the strain energy)

    Resonances, by the speed of motor
         rpm  mode  pulses from  per turn  bars
      954.93     1  pump                1  859.43 to 1050.43

    Barred speeds of motor from 0.00 to 1500.00 rpm, with a margin of 10%
      859.43  to  1050.43  mode 1
    """
  expect_report_ending(motor_and_pump("0 1500", "pulses pump 1"), expected)
}

test "a resonance that's below the low speed only before rounding is in both tables"
    with scenarios {
  expected = """
    Modes
      mode       Hz  strains most
         1  15.9155  coupling (100.0% of the strain energy)

    Passed on the way up to 954.93 rpm, by the speed of motor
         rpm  mode  pulses from  per turn
      954.93     1  pump                1

    Resonances, by the speed of motor
         rpm  mode  pulses from  per turn  bars
      954.93     1  pump                1  954.93 to 1050.43

    Barred speeds of motor from 954.93 to 1500.00 rpm, with a margin of 10%
      954.93  to  1050.43  mode 1
    """
  expect_report_ending(motor_and_pump("954.93 1500", "pulses pump 1"), expected)
}

test "a resonance that's just above the low speed isn't passed" with scenarios {
  expected = """
    Modes
      mode       Hz  strains most
         1  15.9155  coupling (100.0% of the strain energy)

    Resonances, by the speed of motor
         rpm  mode  pulses from  per turn  bars
      954.93     1  pump                1  954.92 to 1050.43

    Barred speeds of motor from 954.92 to 1500.00 rpm, with a margin of 10%
      954.92  to  1050.43  mode 1
    """
  expect_report_ending(motor_and_pump("954.92 1500", "pulses pump 1"), expected)
}

test "passed resonances go by the reference's speed, and ties by the file's order" with scenarios {
  input = "speed pump 2400 3000\nmass engine 2\nmass wheel 0\nmass pinion 0\nmass pump 0.5\n"
    + "shaft coupling engine wheel 15000\nshaft pump_shaft pinion pump 7500\n"
    + "mesh wheel 60 pinion 30\npulses pump 1\npulses engine 0.5 1 2\n"
  expected = """
    Modes
      mode       Hz  strains most
         1  15.9155  coupling (66.7% of the strain energy)

    Passed on the way up to 2400.00 rpm, by the speed of pump
          rpm  mode  pulses from  per turn
       954.93     1  pump                1
       954.93     1  engine              2
      1909.86     1  engine              1

    No barred speeds of pump from 2400.00 to 3000.00 rpm, with a margin of 10%.
    """
  expect_report_ending(input, expected)
}

test "passed resonances follow the shapes, and a repeated pulse count is listed once"
    with scenarios {
  input = "speed motor 1480 1480\nmargin 0\nmass motor 3\nmass pump 1\n"
    + "shaft coupling motor pump 7500\npulses pump 1 6 6\n"
  expected = """
    Shafts in mode 1
      shaft     real twist (rad)  real torque (N m)  strain energy
      coupling           1.33333              10000         100.0%

    Passed on the way up to 1480.00 rpm, by the speed of motor
         rpm  mode  pulses from  per turn
      159.15     1  pump                6
      954.93     1  pump                1

    No barred speeds of motor from 1480.00 to 1480.00 rpm, with a margin of 0%.
    """
  expect_report_ending(input, expected, args: "--shapes -")
}

test "free rotation isn't passed on the way up" with scenarios {
  input = "speed motor 1450 1500\nmass motor 2\nmass pump 1\nmesh motor 20 pump 40\npulses pump 5\n"
  expected = """
    No modes: the train can only turn as a whole.

    No barred speeds of motor from 1450.00 to 1500.00 rpm, with a margin of 10%.
    """
  expect_report_ending(input, expected)
}
