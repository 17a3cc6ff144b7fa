// The loads that the command gives for `torque` lines, and which resonances then bar.
import server/scenarios { run_command }
import ../main { expect_report_ending, with_tool }
import ../trains { damped_motor_and_pump, motor_and_pump, pumpset_with }

test "firing angles, dampings and limits change nothing without a torque line" with scenarios {
  plain = motor_and_pump("0 1500", "pulses pump 1")
  with_tool(() => {
    expect run_command(
      "-",
      input: "{plain}\nfires pump 0 180\ndamping 2 coupling\nlimit 1e30 coupling",
    ) == run_command("-", input: plain)
  })
}

test "a torque meets a mode as pulses do, and its row names all of its masses" with scenarios {
  input = damped_motor_and_pump("0 1500", "pulses pump 1\ntorque 2 9 pump motor", limit: 1.0)
  with_tool(() => {
    expect run_command("-", input: input).stdout.contains("  477.46     1  pump+motor          2  ")
  })
}

test "a harmless resonance is shown and bars nothing, but pulses always bar" with scenarios {
  expected = """
    Resonances, by the speed of motor
         rpm  mode  pulses from  per turn  shaft     load (N m)  own part (N m)  of limit  bars
      477.46     1  pump                2  -                  -               -         -  429.71 to 525.22
      954.93     1  motor               1  coupling         500             500     50.0%  nothing
    """
  with_tool(() => {
    output = run_command(
      "-",
      input: damped_motor_and_pump("0 1500", "torque 1 40 motor\npulses pump 2"),
    ).stdout
    expect output.contains("\n\n{expected}\n\n")
    expect output.ends_with("with a margin of 10%\n  429.71  to  525.22  mode 1\n")
  })
}

test "an overload that's only passed is shown, and bars nothing" with scenarios {
  expected = """
    Passed on the way up to 1450.00 rpm, by the speed of motor
         rpm  mode  pulses from  per turn  shaft     load (N m)  own part (N m)  of limit
      954.93     1  motor               1  coupling        2000            2000    200.0%

    No barred speeds of motor from 1450.00 to 1500.00 rpm, with a margin of 10%.
    """
  expect_report_ending(damped_motor_and_pump("1450 1500", "torque 1 160 motor"), expected)
}

// No running speed here would load the shaft half as much as the resonance does.
test "a resonance outside the running range is judged at its own speed" with scenarios {
  (speeds, barred) = each(("1000 1500", "1000.00  to  1050.43"), ("0 900", "859.43  to  900.00"))
  with_tool(() => {
    output = run_command("-", input: damped_motor_and_pump(speeds, "torque 1 80 motor")).stdout
    expect output.ends_with("  {barred}  mode 1\n")
  })
}

test "of two torques, only the one that overloads the shaft bars its margin" with scenarios {
  input = damped_motor_and_pump("300 1500", "torque 1 100 motor\ntorque 2 10 motor")
  expected = """
    Modes
      mode       Hz  strains most
         1  15.9155  coupling (100.0% of the strain energy)

    Resonances, by the speed of motor
         rpm  mode  pulses from  per turn  shaft     load (N m)  own part (N m)  of limit  bars
      477.46     1  motor               2  coupling     191.572             125     19.2%  nothing
      954.93     1  motor               1  coupling     1251.67            1250    125.2%  859.43 to 1050.43

    Highest loads at those resonances
      shaft     load (N m)  of limit     rpm
      coupling     1251.67    125.2%  954.93

    Barred speeds of motor from 300.00 to 1500.00 rpm, with a margin of 10%
      859.43  to  1050.43  mode 1
    """
  expect_report_ending(input, expected)
}

test "a load that's just at its limit bars" with scenarios {
  input = damped_motor_and_pump("900 1000", "torque 1 80 motor")
  expected = """
    Modes
      mode       Hz  strains most
         1  15.9155  coupling (100.0% of the strain energy)

    Resonances, by the speed of motor
         rpm  mode  pulses from  per turn  shaft     load (N m)  own part (N m)  of limit  bars
      954.93     1  motor               1  coupling        1000            1000    100.0%  900.00 to 1000.00

    Highest loads at those resonances
      shaft     load (N m)  of limit     rpm
      coupling        1000    100.0%  954.93

    Barred speeds of motor from 900.00 to 1000.00 rpm, with a margin of 10%
      900.00  to  1000.00  mode 1
    """
  expect_report_ending(input, expected)
}

test "an engine's cylinders add up by their firing order" with scenarios {
  input = """
    # Four cylinders, four-stroke, firing 1-3-4-2
    speed flywheel 800 3000
    mass c1 0.06
    mass c2 0.05
    mass c3 0.05
    mass c4 0.06
    mass flywheel 1.4
    mass dynamo 0.9
    shaft k1 c1 c2 400000
    shaft k2 c2 c3 400000
    shaft k3 c3 c4 400000
    shaft k4 c4 flywheel 550000
    shaft coupling flywheel dynamo 7000
    fires c3 180
    fires c4 360
    fires c2 540
    torque 2 180 c1 c2 c3 c4
    torque 3.5 70 c1 c2 c3 c4
    torque 4 55 c1 c2 c3 c4
    torque 5 30 c1 c2 c3 c4
    torque 6 18 c1 c2 c3 c4
    torque 8 7 c1 c2 c3 c4
    damping 1.5 k1 k2 k3 k4
    damping 9 coupling
    limit 3000 k1 k2 k3 k4
    limit 900 coupling
    """
  expected = """
    Modes
      mode       Hz  strains most
         1  17.5016  coupling (99.9% of the strain energy)
         2  168.578  k3 (37.1% of the strain energy)
         3  452.733  k1 (36.9% of the strain energy)
         4  676.286  k1 (37.8% of the strain energy)
         5  836.494  k2 (45.2% of the strain energy)

    Passed on the way up to 800.00 rpm, by the speed of flywheel
         rpm  mode  pulses from  per turn  shaft     load (N m)  own part (N m)  of limit
      131.26     1  c1+c2+c3+c4         8  coupling     482.435          56.093     53.6%
      175.02     1  c1+c2+c3+c4         6  coupling     576.083         144.239     64.0%
      210.02     1  c1+c2+c3+c4         5  coupling       557.9        0.181745     62.0%
      262.52     1  c1+c2+c3+c4         4  coupling     799.906         440.731     88.9%
      300.03     1  c1+c2+c3+c4       3.5  coupling      611.54         1.47838     67.9%
      525.05     1  c1+c2+c3+c4         2  coupling     1474.27         1442.39    163.8%

    Resonances, by the speed of flywheel
          rpm  mode  pulses from  per turn  shaft  load (N m)  own part (N m)  of limit  bars
      1264.34     2  c1+c2+c3+c4         8  k4        1703.87         664.758     56.8%  nothing
      1685.78     2  c1+c2+c3+c4         6  k4        2776.57         1709.38     92.6%  nothing
      2022.94     2  c1+c2+c3+c4         5  k4        1573.86         214.722     52.5%  nothing
      2528.67     2  c1+c2+c3+c4         4  k4        6272.27          5223.1    209.1%  2275.80 to 2781.54
      2889.91     2  c1+c2+c3+c4       3.5  k4         3608.3         2235.33    120.3%  2600.91 to 3000.00

    Highest loads at those resonances
      shaft     load (N m)  of limit      rpm
      k1           2704.09     90.1%  2528.67
      k2           4542.16    151.4%  2528.67
      k3           5756.93    191.9%  2528.67
      k4           6272.27    209.1%  2528.67
      coupling     65.5506      7.3%  1264.34

    Barred speeds of flywheel from 800.00 to 3000.00 rpm, with a margin of 10%
      2275.80  to  3000.00  mode 2
    """
  expect_report_ending(input, expected)
}

test "loads are real in a geared train, and pulses keep their place among the torques"
    with scenarios {
  lines = """
    speed pump 1000 3600
    pulses engine 4
    torque 2 150 engine
    torque 5 12 pump
    torque 4 20 engine
    damping 6 coupling
    damping 1 pump_shaft fan_shaft
    limit 1600 coupling
    limit 500 pump_shaft
    limit 700 fan_shaft
    """
  expected = """
    Modes
      mode       Hz  strains most
         1  20.1399  fan_shaft (91.6% of the strain energy)
         2  37.9065  coupling (73.6% of the strain energy)
         3  201.013  pump_shaft (79.5% of the strain energy)

    Passed on the way up to 1000.00 rpm, by the speed of pump
         rpm  mode  pulses from  per turn  shaft       load (N m)  own part (N m)  of limit
      241.68     1  pump                5  fan_shaft      84.4493         55.9411     12.1%
      454.88     2  pump                5  pump_shaft     109.923         79.6574     22.0%
      498.05     1  engine              4  -                    -               -         -
      498.05     1  engine              4  fan_shaft      175.631          136.26     25.1%
      937.42     2  engine              4  -                    -               -         -
      937.42     2  engine              4  fan_shaft      244.521         8.87219     34.9%
      996.11     1  engine              2  fan_shaft      1026.71         1021.95    146.7%

    Resonances, by the speed of pump
          rpm  mode  pulses from  per turn  shaft       load (N m)  own part (N m)  of limit  bars
       937.42     2  engine              4  -                    -               -         -  1000.00 to 1031.16
       937.42     2  engine              4  fan_shaft      244.521         8.87219     34.9%  nothing
       996.11     1  engine              2  fan_shaft      1026.71         1021.95    146.7%  1000.00 to 1095.72
      1874.83     2  engine              2  pump_shaft     321.838          318.26     64.4%  nothing
      2412.16     3  pump                5  pump_shaft     73.5011         26.9656     14.7%  nothing

    Highest loads at those resonances
      shaft       load (N m)  of limit      rpm
      coupling       732.816     45.8%   996.11
      pump_shaft     321.838     64.4%  1874.83
      fan_shaft      1026.71    146.7%   996.11

    Barred speeds of pump from 1000.00 to 3600.00 rpm, with a margin of 10%
      1000.00  to  1095.72  modes 1, 2
    """
  expect_report_ending(pumpset_with(lines), expected)
}

test "cylinders can drive a mass with no inertia, and an order that cancels has no part"
    with scenarios {
  input = """
    # The flange has no inertia, and three cylinders drive it.
    speed load 500 2500
    margin 5
    mass flywheel 3
    mass flange 0
    mass load 1
    shaft front flywheel flange 30000
    shaft back flange load 20000
    fires flange 0 240 480
    torque 0.5 200 flange
    torque 1.5 40 flange
    torque 3 160 flange
    damping 2.5 front
    damping 4 back
    limit 1200 front back
    """
  expected = """
    Modes
      mode       Hz  strains most
         1  20.1317  back (60.0% of the strain energy)

    Passed on the way up to 500.00 rpm, by the speed of load
         rpm  mode  pulses from  per turn  shaft  load (N m)  own part (N m)  of limit
      402.63     1  flange              3  front     1234.29         1138.42    102.9%

    Resonances, by the speed of load
          rpm  mode  pulses from  per turn  shaft  load (N m)  own part (N m)  of limit  bars
       805.27     1  flange            1.5  front     548.224         284.605     45.7%  nothing
      2415.80     1  flange            0.5  front     355.019               0     29.6%  nothing

    Highest loads at those resonances
      shaft  load (N m)  of limit     rpm
      front     548.224     45.7%  805.27
      back       480.72     40.1%  805.27

    No barred speeds of load from 500.00 to 2500.00 rpm, with a margin of 5%.
    """
  expect_report_ending(input, expected)
}

test "where modes blend, two lines can overload a shaft that neither would alone" with scenarios {
  input = """
    # Three like branches, so two modes blend. Neither line alone would overload a shaft.
    speed hub 400 1500
    mass hub 3
    mass a 1
    mass b 1
    mass c 1
    shaft sa hub a 10000
    shaft sb hub b 10000
    shaft sc hub c 10000
    torque 1 30 a
    torque 1 20 b
    damping 2 sa sb sc
    limit 600 sa sb sc
    """
  expected = """
    Modes
      mode       Hz  strains most
         1  15.9155  sa, sb, sc (up to 66.7% of the strain energy each, in a blend with mode 2)
         2  15.9155  sa, sb, sc (up to 66.7% of the strain energy each, in a blend with mode 1)
         3  22.5079  sa, sb, sc (33.3% of the strain energy each)

    Resonances, by the speed of hub
          rpm  mode  pulses from  per turn  shaft  load (N m)  own part (N m)  of limit  bars
       954.93     1  a                   1  sa        667.162         500.893    111.2%  859.43 to 1050.43
       954.93     1  b                   1  sa        667.162         166.269    111.2%  859.43 to 1050.43
       954.93     2  a                   1  sa        667.162         500.893    111.2%  859.43 to 1050.43
       954.93     2  b                   1  sa        667.162         166.269    111.2%  859.43 to 1050.43
      1350.47     3  a                   1  sa        210.707         127.374     35.1%  nothing
      1350.47     3  b                   1  sa        210.707         83.3333     35.1%  nothing

    Highest loads at those resonances
      shaft  load (N m)  of limit     rpm
      sa        667.162    111.2%  954.93
      sb        583.332     97.2%  954.93
      sc        415.672     69.3%  954.93

    Barred speeds of hub from 400.00 to 1500.00 rpm, with a margin of 10%
      859.43  to  1050.43  modes 1, 2
    """
  expect_report_ending(input, expected)
}
