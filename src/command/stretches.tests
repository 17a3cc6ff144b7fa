// The overloads that the command finds away from a resonance.
import server/scenarios
import ../main { expect_report_ending }
import ../trains { loaded_pumpset, sharply_tuned, tuned_damper, weak_coupling }

test "an overload between two harmless resonances is barred" with scenarios {
  expected = """
    Resonances, by the speed of engine
          rpm  mode  pulses from  per turn  shaft     load (N m)  own part (N m)  of limit  bars
       864.73     1  engine              1  coupling     299.085         299.085     74.8%  nothing
      1012.86     2  engine              1  coupling     335.712         335.712     83.9%  nothing

    Highest loads at those resonances
      shaft     load (N m)  of limit      rpm
      coupling     335.712     83.9%  1012.86
      rubber       37.5386      9.4%  1012.86

    Overloads that bar further speeds of engine
      shaft     of limit  bars
      coupling    175.6%  889.80 to 998.24

    Barred speeds of engine from 600.00 to 1500.00 rpm, with a margin of 10%
      889.80  to  998.24  overload
    """
  expect_report_ending(tuned_damper, expected)
}

test "an overload is barred where no margin reaches the running range" with scenarios {
  expected = """
    Modes
      mode       Hz  strains most
         1  15.9155  coupling (100.0% of the strain energy)

    Overloads that bar further speeds of motor
      shaft     of limit  bars
      coupling    157.6%  781.10 to 850.00

    Barred speeds of motor from 300.00 to 850.00 rpm, with a margin of 10%
      781.10  to  850.00  overload
    """
  expect_report_ending(weak_coupling("300 850"), expected)
}

test "an overload that goes beyond a margin is barred, and listed whole" with scenarios {
  expected = """
    Resonances, by the speed of motor
         rpm  mode  pulses from  per turn  shaft     load (N m)  own part (N m)  of limit  bars
      954.93     1  motor               1  coupling        1250            1250    833.3%  859.43 to 1050.43

    Highest loads at those resonances
      shaft     load (N m)  of limit     rpm
      coupling        1250    833.3%  954.93

    Overloads that bar further speeds of motor
      shaft     of limit  bars
      coupling    833.3%  781.10 to 1101.67

    Barred speeds of motor from 300.00 to 1500.00 rpm, with a margin of 10%
      781.10  to  1101.67  mode 1
    """
  expect_report_ending(weak_coupling("300 1500"), expected)
}

test "a stretch is cut off at the running range, and stepped with the other ranges" with scenarios {
  input = weak_coupling("1060 1500") + "pulses pump 0.7\nstep 25"
  expected = """
    Passed on the way up to 1060.00 rpm, by the speed of motor
         rpm  mode  pulses from  per turn  shaft     load (N m)  own part (N m)  of limit
      954.93     1  motor               1  coupling        1250            1250    833.3%

    Resonances, by the speed of motor
          rpm  mode  pulses from  per turn  shaft  load (N m)  own part (N m)  of limit  bars
      1364.19     1  pump              0.7  -               -               -         -  1227.76 to 1500.00

    Overloads that bar further speeds of motor
      shaft     of limit  bars
      coupling    141.5%  1060.00 to 1101.67

    Barred speeds of motor from 1060.00 to 1500.00 rpm, with a margin of 10%, in steps of 25.00 rpm
      1060.00  to  1125.00  overload
      1225.00  to  1500.00  mode 1
    """
  expect_report_ending(input, expected)
}

test "a stretch that begins at 0.01 rpm bars from rest" with scenarios {
  expected = """
    Overloads that bar further speeds of motor
      shaft     of limit  bars
      coupling   3125.0%  0.00 to 1432.20

    Barred speeds of motor from 0.00 to 1500.00 rpm, with a margin of 10%
      0.00  to  1432.20  mode 1
    """
  expect_report_ending(weak_coupling("0 1500", limit: 40.0), expected)
}

test "a stretch that's within its margin isn't listed" with scenarios {
  // One overload is within its margin, and the other goes beyond it.
  input = loaded_pumpset
    .replace("speed engine 600 2200", "speed pump 900 2400")
    .replace("margin 10", "margin 3")
    .replace("limit 500", "limit 250")
  expected = """
    Resonances, by the speed of pump
          rpm  mode  pulses from  per turn  shaft       load (N m)  own part (N m)  of limit  bars
       937.42     2  engine              4  fan_shaft      260.186         8.87219     37.2%  nothing
       996.11     1  engine              2  fan_shaft      1094.84         1090.08    156.4%  966.22 to 1025.99
      1874.83     2  engine              2  pump_shaft     343.056         339.477    137.2%  1818.58 to 1931.08
      2412.16     3  pump                5  pump_shaft     76.5453         26.9656     30.6%  nothing

    Highest loads at those resonances
      shaft       load (N m)  of limit      rpm
      coupling       778.655     48.7%   996.11
      pump_shaft     343.056    137.2%  1874.83
      fan_shaft      1094.84    156.4%   996.11

    Overloads that bar further speeds of pump
      shaft       of limit  bars
      pump_shaft    137.2%  1790.94 to 1957.58

    Barred speeds of pump from 900.00 to 2400.00 rpm, with a margin of 3%
       966.22  to  1025.99  mode 1
      1790.94  to  1957.58  mode 2
    """
  expect_report_ending(input, expected)
}

test "a stretch is listed if just its extra 0.01 rpm is outside a margin" with scenarios {
  // The margin begins at 781.11 rpm, which is the first overloaded speed.
  input = weak_coupling("700 1200") + "margin 18.202"
  expected = """
    Resonances, by the speed of motor
         rpm  mode  pulses from  per turn  shaft     load (N m)  own part (N m)  of limit  bars
      954.93     1  motor               1  coupling        1250            1250    833.3%  781.11 to 1128.75

    Highest loads at those resonances
      shaft     load (N m)  of limit     rpm
      coupling        1250    833.3%  954.93

    Overloads that bar further speeds of motor
      shaft     of limit  bars
      coupling    833.3%  781.10 to 1101.67

    Barred speeds of motor from 700.00 to 1200.00 rpm, with a margin of 18.202%
      781.10  to  1128.75  mode 1
    """
  expect_report_ending(input, expected)
}

test "a clear gap parts two stretches" with scenarios {
  expected = """
    Passed on the way up to 890.00 rpm, by the speed of engine
         rpm  mode  pulses from  per turn  shaft     load (N m)  own part (N m)  of limit
      864.73     1  engine              1  coupling     1705.83         1705.83  28430.5%

    Overloads that bar further speeds of engine
      shaft     of limit  bars
      coupling   2082.7%  890.00 to 905.34
      coupling   1103.3%  906.55 to 920.00

    Barred speeds of engine from 890.00 to 920.00 rpm, with a margin of 0%
      890.00  to  905.34  overload
      906.55  to  920.00  overload
    """
  expect_report_ending(sharply_tuned(limit: 6), expected)
}

test "a gap that's narrower than 0.1% of its speed is barred, as part of one stretch"
    with scenarios {
  expected = """
    Passed on the way up to 890.00 rpm, by the speed of engine
         rpm  mode  pulses from  per turn  shaft     load (N m)  own part (N m)  of limit
      864.73     1  engine              1  coupling     1705.83         1705.83  34116.6%

    Overloads that bar further speeds of engine
      shaft     of limit  bars
      coupling   2499.2%  890.00 to 920.00

    Barred speeds of engine from 890.00 to 920.00 rpm, with a margin of 0%
      890.00  to  920.00  overload
    """
  expect_report_ending(sharply_tuned(limit: 5), expected)
}
