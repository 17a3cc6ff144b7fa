// These tests run the real main on a simulated machine, to try its arguments, streams and exit
// codes. Those in command/ use the same helpers to try what it says about a train.
import server/scenarios { CommandResult, run_command, start_command, write_file }
import ./trains {
  damped_motor_and_pump, loaded_pumpset, motor_and_pump, pumpset, pumpset_with, tuned_damper,
  two_discs,
}

// Runs the scene on a machine that has the tool, and a train in the file "discs".
pub fn with_tool(scene: fn()) {
  scenarios.run(main, autostart: false, files: [("discs", two_discs)], scene)
}

// Runs the tool, which has to succeed. `ending` is the last sections of its report.
pub fn expect_report_ending(input: Str, ending: Str, args: Str = "-") {
  with_tool(() => {
    outcome = run_command(args, input: input)
    expect outcome.exit_code == 0 and outcome.stderr == ""
    expect outcome.stdout.ends_with("\n\n{ending}\n")
  })
}

// Runs the tool, which has to give this reason and no report.
pub fn expect_refusal(input: Str, reason: Str) {
  with_tool(() => {
    expect run_command("-", input: input)
      == CommandResult { exit_code: 1, stderr: "resonance: {reason}\n" }
  })
}

test "reads a file or standard input" with scenarios {
  with_tool(() => {
    expect run_command("discs").stdout.starts_with("Masses, referred to a\n")
    expect run_command("-", input: two_discs) == run_command("discs")
  })
}

test "a refused train exits with 1, and a file that can't be read with 2" with scenarios {
  with_tool(() => {
    expect run_command("-", input: two_discs + "mass c")
      == CommandResult { exit_code: 1, stderr: "resonance: line 5: expected 'mass NAME INERTIA'\n" }
    expect run_command("x")
      == CommandResult { exit_code: 2, stderr: "resonance: \"x\": no such file or folder\n" }
    expect run_command("").exit_code == 2
    expect run_command("--help").stdout.contains("usage")
  })
}

test "a reader that goes away ends the tool with 141" with scenarios {
  with_tool(() => {
    process = start_command("discs")
    process.close_output()
    expect process.wait_for_exit(1m) == 141
  })
}

test "a damaged file is refused or reported on, and never crashes" (position: u16, new_byte: u8?) {
  var input = copy pumpset.bytes
  index = Int(position) % input.size
  if new_byte is some(byte) { input[index] = byte } else { input.truncate(index) }
  found = analysis.analyze(input) catch _ { return }
  expect found.modes.all(mode => mode.frequency > 0.0 and mode.frequency.is_finite())
  expect report.write(found, with_shapes: true).ends_with("\n")
}

test "loads don't overflow at any corner of the values that a file allows" {
  ends = ["1e-30", "1e30"]
  (inertia, stiffness, size, limit) = (each(ends), each(ends), each(ends), each(ends))

  // The gear has no inertia, and turns 9e18 times as fast as the rest, or as slowly.
  mesh = each("mesh c 1 gear 9000000000000000000", "mesh c 9000000000000000000 gear 1")
  input = "mass a {inertia}\nmass b {each(ends)}\nmass c 0\nmass gear 0\n{mesh}\n"
    + "shaft s a b {stiffness}\nshaft t b c {each(ends)}\ndamping 0.1 s t\nlimit {limit} s t\n"
    + "torque 1e-30 {size} gear\ntorque 1e30 {size} gear\ntorque 1e30 {size} a\ntorque 1 {size} a\n"
    + "margin 99.99999999999999\nspeed a 0 90000000000000000"
  found = analysis.analyze(input)
  text = report.write(found, with_shapes: false)
  expect found.peaks.size == 2 and not text.contains("inf") and not text.contains("NaN")
}

test "a damaged file with torques is refused or reported on, and never crashes" (
  position: u16,
  new_byte: u8?,
) {
  var input = copy loaded_pumpset.bytes
  index = Int(position) % input.size
  if new_byte is some(byte) { input[index] = byte } else { input.truncate(index) }
  found = analysis.analyze(input) catch _ { return }
  expect report.write(found, with_shapes: true).ends_with("\n")
}

test "a step rounds the last table, and not the bars column" with scenarios {
  input = motor_and_pump("300 1500", "pulses motor 1\nmargin 15\nstep 25")
  expected = """
    Resonances, by the speed of motor
         rpm  mode  pulses from  per turn  bars
      954.93     1  motor               1  811.69 to 1098.17

    Barred speeds of motor from 300.00 to 1500.00 rpm, with a margin of 15%, in steps of 25.00 rpm
      800.00  to  1100.00  mode 1
    """
  expect_report_ending(input, expected)
}

test "a step rounds each range of a geared train" with scenarios {
  input = "step 20\n" + pumpset.replace("margin 10", "margin 5")
  expected = """
    Resonances, by the speed of engine
          rpm  mode  pulses from  per turn  bars
       604.20     1  engine              2  600.00 to 634.41
      1137.19     2  engine              2  1080.33 to 1194.06
      1463.11     3  pump                5  1389.95 to 1536.27

    Barred speeds of engine from 600.00 to 2200.00 rpm, with a margin of 5%, in steps of 20.00 rpm
       600.00  to   640.00  mode 1
      1080.00  to  1200.00  mode 2
      1380.00  to  1540.00  mode 3
    """
  expect_report_ending(input, expected)
}

test "a step rounds what an overload bars" with scenarios {
  input =
    damped_motor_and_pump("300 1500", "torque 1 100 motor\ntorque 2 10 motor\nmargin 8\nstep 12.5")
  expected = """
    Resonances, by the speed of motor
         rpm  mode  pulses from  per turn  shaft     load (N m)  own part (N m)  of limit  bars
      477.46     1  motor               2  coupling     191.572             125     19.2%  nothing
      954.93     1  motor               1  coupling     1251.67            1250    125.2%  878.53 to 1031.33

    Highest loads at those resonances
      shaft     load (N m)  of limit     rpm
      coupling     1251.67    125.2%  954.93

    Barred speeds of motor from 300.00 to 1500.00 rpm, with a margin of 8%, in steps of 12.50 rpm
      875.00  to  1037.50  mode 1
    """
  expect_report_ending(input, expected)
}

test "the running range cuts off a rounded range, though its ends aren't round" with scenarios {
  input = motor_and_pump("462.5 985", "pulses motor 1 2\nstep 50")
  expected = """
    Resonances, by the speed of motor
         rpm  mode  pulses from  per turn  bars
      477.46     1  motor               2  462.50 to 525.22
      954.93     1  motor               1  859.43 to 985.00

    Barred speeds of motor from 462.50 to 985.00 rpm, with a margin of 10%, in steps of 50.00 rpm
      462.50  to  550.00  mode 1
      850.00  to  985.00  mode 1
    """
  expect_report_ending(input, expected)
}

test "ranges that a step brings together are merged, with all of their modes" with scenarios {
  expected = """
    Barred speeds of engine from 600.00 to 2200.00 rpm, with a margin of 10%, in steps of 100.00 rpm
       600.00  to   700.00  modes 1, 2
      1000.00  to  1700.00  modes 2, 3
    """
  expect_report_ending("step 100\n{pumpset}", expected)
}

test "a range that grows over a harmless resonance doesn't gain its mode" with scenarios {
  expected = """
    Barred speeds of engine from 600.00 to 2200.00 rpm, with a margin of 10%, in steps of 1500.00 rpm
      600.00  to  1500.00  mode 1
    """
  expect_report_ending("step 1500\n{loaded_pumpset}", expected)
}

// The margin ends at 1050.43 rpm, so a step of 500 would round it into the running range.
test "a step isn't mentioned, and bars nothing, where no speeds are barred" with scenarios {
  step = each(10, 500)
  expect_report_ending(
    motor_and_pump("1200 1500", "pulses motor 1\nstep {step}"),
    "No barred speeds of motor from 1200.00 to 1500.00 rpm, with a margin of 10%.",
  )
  with_tool(() => {
    expect run_command("-", input: two_discs + "step {step}") == run_command("discs")
  })
}

test "an overload between two harmless resonances is barred" with scenarios {
  expected = """
    Resonances, by the speed of engine
          rpm  mode  pulses from  per turn  shaft     load (N m)  own part (N m)  of limit  bars
       864.73     1  engine              1  coupling     299.085         299.085     74.8%  nothing
      1012.86     2  engine              1  coupling     335.712         335.712     83.9%  nothing

    Highest loads at those resonances
      shaft     load (N m)  of limit      rpm
      coupling     335.712     83.9%  1012.86
      rubber       37.5386      9.4%  1012.86

    Overloads that bar further speeds of engine
      shaft     of limit  bars
      coupling    175.6%  889.80 to 998.24

    Barred speeds of engine from 600.00 to 1500.00 rpm, with a margin of 10%
      889.80  to  998.24  overload
    """
  expect_report_ending(tuned_damper, expected)
}

// The coupling carries 50 N m near rest, and 1250 at its resonance.
fn weak_coupling(speeds: Str, limit: F64 = 150.0) -> Text {
  damped_motor_and_pump(speeds, "torque 1 100 motor\n", limit)
}

test "an overload is barred where no margin reaches the running range" with scenarios {
  expected = """
    Modes
      mode       Hz  strains most
         1  15.9155  coupling (100.0% of the strain energy)

    Overloads that bar further speeds of motor
      shaft     of limit  bars
      coupling    157.6%  781.10 to 850.00

    Barred speeds of motor from 300.00 to 850.00 rpm, with a margin of 10%
      781.10  to  850.00  overload
    """
  expect_report_ending(weak_coupling("300 850"), expected)
}

test "an overload that goes beyond a margin is barred, and listed whole" with scenarios {
  expected = """
    Resonances, by the speed of motor
         rpm  mode  pulses from  per turn  shaft     load (N m)  own part (N m)  of limit  bars
      954.93     1  motor               1  coupling        1250            1250    833.3%  859.43 to 1050.43

    Highest loads at those resonances
      shaft     load (N m)  of limit     rpm
      coupling        1250    833.3%  954.93

    Overloads that bar further speeds of motor
      shaft     of limit  bars
      coupling    833.3%  781.10 to 1101.67

    Barred speeds of motor from 300.00 to 1500.00 rpm, with a margin of 10%
      781.10  to  1101.67  mode 1
    """
  expect_report_ending(weak_coupling("300 1500"), expected)
}

test "a stretch is cut off at the running range, and stepped with the other ranges" with scenarios {
  input = weak_coupling("1060 1500") + "pulses pump 0.7\nstep 25"
  expected = """
    Passed on the way up to 1060.00 rpm, by the speed of motor
         rpm  mode  pulses from  per turn  shaft     load (N m)  own part (N m)  of limit
      954.93     1  motor               1  coupling        1250            1250    833.3%

    Resonances, by the speed of motor
          rpm  mode  pulses from  per turn  shaft  load (N m)  own part (N m)  of limit  bars
      1364.19     1  pump              0.7  -               -               -         -  1227.76 to 1500.00

    Overloads that bar further speeds of motor
      shaft     of limit  bars
      coupling    141.5%  1060.00 to 1101.67

    Barred speeds of motor from 1060.00 to 1500.00 rpm, with a margin of 10%, in steps of 25.00 rpm
      1060.00  to  1125.00  overload
      1225.00  to  1500.00  mode 1
    """
  expect_report_ending(input, expected)
}

test "a stretch that begins at 0.01 rpm bars from rest" with scenarios {
  expected = """
    Overloads that bar further speeds of motor
      shaft     of limit  bars
      coupling   3125.0%  0.00 to 1432.20

    Barred speeds of motor from 0.00 to 1500.00 rpm, with a margin of 10%
      0.00  to  1432.20  mode 1
    """
  expect_report_ending(weak_coupling("0 1500", limit: 40.0), expected)
}

test "a stretch that's within its margin isn't listed" with scenarios {
  // One overload is within its margin, and the other goes beyond it.
  input = loaded_pumpset
    .replace("speed engine 600 2200", "speed pump 900 2400")
    .replace("margin 10", "margin 3")
    .replace("limit 500", "limit 250")
  expected = """
    Resonances, by the speed of pump
          rpm  mode  pulses from  per turn  shaft       load (N m)  own part (N m)  of limit  bars
       937.42     2  engine              4  fan_shaft      260.186         8.87219     37.2%  nothing
       996.11     1  engine              2  fan_shaft      1094.84         1090.08    156.4%  966.22 to 1025.99
      1874.83     2  engine              2  pump_shaft     343.056         339.477    137.2%  1818.58 to 1931.08
      2412.16     3  pump                5  pump_shaft     76.5453         26.9656     30.6%  nothing

    Highest loads at those resonances
      shaft       load (N m)  of limit      rpm
      coupling       778.655     48.7%   996.11
      pump_shaft     343.056    137.2%  1874.83
      fan_shaft      1094.84    156.4%   996.11

    Overloads that bar further speeds of pump
      shaft       of limit  bars
      pump_shaft    137.2%  1790.94 to 1957.58

    Barred speeds of pump from 900.00 to 2400.00 rpm, with a margin of 3%
       966.22  to  1025.99  mode 1
      1790.94  to  1957.58  mode 2
    """
  expect_report_ending(input, expected)
}
