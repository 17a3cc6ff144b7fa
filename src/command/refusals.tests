// Files that the command refuses, and the reasons that it gives.
import server/scenarios
import ../main { expect_refusal }
import ../trains { loaded_pumpset, motor_and_pump, turbine, two_discs }

test "a loop of gears that conflicts gives no report" with scenarios {
  reason = "the loop on lines 3, 5 has conflicting ratios: "
    + "'b' would turn at both 1 and -2/3 times the speed of 'a'"
  expect_refusal(two_discs + "mesh a 20 b 30", reason)
}

test "one tooth too many on one of two paths to a ring gear is refused" with scenarios {
  reason = "the loop on lines 11, 12, 13, 14, 15, 16 has conflicting ratios: "
    + "'ring' would turn at both -1/9 and -31/270 times the speed of 'turbine'"
  expect_refusal(turbine.replace("right_pinion 30", "right_pinion 31"), reason)
}

test "a mass that's joined to nothing is refused by name" with scenarios {
  input = motor_and_pump("0 1500", "mass fan 1\npulses pump 1")
  expect_refusal(input, "line 5: no shafts or gears join 'fan' to 'motor'")
}

test "a shaft with no limit is refused by name" with scenarios {
  input = "speed motor 300 1500\nmass motor 2\nmass hub 0.5\nmass pump 2\n"
    + "shaft coupling motor hub 10000\nshaft quill hub pump 80000\ntorque 1 100 motor\n"
    + "damping 2 coupling quill\nlimit 1000 coupling\n"
  reason = "line 6: 'quill' needs a limit, since the file has a torque line"
  expect_refusal(input, reason)
}

test "a torque on masses whose speeds differ at all, even in sign, is refused" with scenarios {
  (mesh, ratio) = each(
    ("wheel 40 pinion 40", "-1"),
    (
      "wheel 100000000000000000 pinion 100000000000000001 internal",
      "100000000000000000/100000000000000001",
    ),
  )
  input = "speed motor 300 1500\nmass motor 2\nmass wheel 0.5\nmass pinion 0.1\n"
    + "shaft coupling motor wheel 10000\nmesh {mesh}\ntorque 1 100 motor pinion\n"
    + "damping 2 coupling\nlimit 1000 coupling\n"
  reason = "line 7: the masses of a torque need the same speed ratio, "
    + "but 'pinion' has {ratio} and 'motor' has 1"
  expect_refusal(input, reason)
}

test "firing angles on a mass that no torque drives are refused" with scenarios {
  input = loaded_pumpset.replace("fires engine", "fires wheel")
  reason = "line 19: 'wheel' has firing angles, but no torque line names it"
  expect_refusal(input, reason)
}

test "a wrong step or a second one gives no report" with scenarios {
  (lines, reason) = each(
    ("step 0", "line 6: a step is above 0 rpm, with at most two decimal places, not '0'"),
    ("step 10\nstep 10", "line 7: the step is already given"),
  )
  expect_refusal(motor_and_pump("300 1500", "pulses motor 1\n{lines}\n"), reason)
}
