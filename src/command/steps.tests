// How a `step` line rounds the command's last table.
import server/scenarios { run_command }
import ../main { expect_report_ending, with_tool }
import ../trains { damped_motor_and_pump, loaded_pumpset, motor_and_pump, pumpset, two_discs }

test "a step rounds the last table, and not the bars column" with scenarios {
  input = motor_and_pump("300 1500", "pulses motor 1\nmargin 15\nstep 25")
  expected = """
    Resonances, by the speed of motor
         rpm  mode  pulses from  per turn  bars
      954.93     1  motor               1  811.69 to 1098.17

    Barred speeds of motor from 300.00 to 1500.00 rpm, with a margin of 15%, in steps of 25.00 rpm
      800.00  to  1100.00  mode 1
    """
  expect_report_ending(input, expected)
}

test "a step rounds each range of a geared train" with scenarios {
  input = "step 20\n" + pumpset.replace("margin 10", "margin 5")
  expected = """
    Resonances, by the speed of engine
          rpm  mode  pulses from  per turn  bars
       604.20     1  engine              2  600.00 to 634.41
      1137.19     2  engine              2  1080.33 to 1194.06
      1463.11     3  pump                5  1389.95 to 1536.27

    Barred speeds of engine from 600.00 to 2200.00 rpm, with a margin of 5%, in steps of 20.00 rpm
       600.00  to   640.00  mode 1
      1080.00  to  1200.00  mode 2
      1380.00  to  1540.00  mode 3
    """
  expect_report_ending(input, expected)
}

test "a step rounds what an overload bars" with scenarios {
  input =
    damped_motor_and_pump("300 1500", "torque 1 100 motor\ntorque 2 10 motor\nmargin 8\nstep 12.5")
  expected = """
    Resonances, by the speed of motor
         rpm  mode  pulses from  per turn  shaft     load (N m)  own part (N m)  of limit  bars
      477.46     1  motor               2  coupling     191.572             125     19.2%  nothing
      954.93     1  motor               1  coupling     1251.67            1250    125.2%  878.53 to 1031.33

    Highest loads at those resonances
      shaft     load (N m)  of limit     rpm
      coupling     1251.67    125.2%  954.93

    Barred speeds of motor from 300.00 to 1500.00 rpm, with a margin of 8%, in steps of 12.50 rpm
      875.00  to  1037.50  mode 1
    """
  expect_report_ending(input, expected)
}

test "the running range cuts off a rounded range, though its ends aren't round" with scenarios {
  input = motor_and_pump("462.5 985", "pulses motor 1 2\nstep 50")
  expected = """
    Resonances, by the speed of motor
         rpm  mode  pulses from  per turn  bars
      477.46     1  motor               2  462.50 to 525.22
      954.93     1  motor               1  859.43 to 985.00

    Barred speeds of motor from 462.50 to 985.00 rpm, with a margin of 10%, in steps of 50.00 rpm
      462.50  to  550.00  mode 1
      850.00  to  985.00  mode 1
    """
  expect_report_ending(input, expected)
}

test "ranges that a step brings together are merged, with all of their modes" with scenarios {
  expected = """
    Barred speeds of engine from 600.00 to 2200.00 rpm, with a margin of 10%, in steps of 100.00 rpm
       600.00  to   700.00  modes 1, 2
      1000.00  to  1700.00  modes 2, 3
    """
  expect_report_ending("step 100\n{pumpset}", expected)
}

test "a range that grows over a harmless resonance doesn't gain its mode" with scenarios {
  expected = """
    Barred speeds of engine from 600.00 to 2200.00 rpm, with a margin of 10%, in steps of 1500.00 rpm
      600.00  to  1500.00  mode 1
    """
  expect_report_ending("step 1500\n{loaded_pumpset}", expected)
}

// The margin ends at 1050.43 rpm, so a step of 500 would round it into the running range.
test "a step isn't mentioned, and bars nothing, where no speeds are barred" with scenarios {
  step = each(10, 500)
  expect_report_ending(
    motor_and_pump("1200 1500", "pulses motor 1\nstep {step}"),
    "No barred speeds of motor from 1200.00 to 1500.00 rpm, with a margin of 10%.",
  )
  with_tool(() => {
    expect run_command("-", input: two_discs + "step {step}") == run_command("discs")
  })
}
