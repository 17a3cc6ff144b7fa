#!/bin/sh
# Searches chains of 300 masses with 24 torque lines for overloads, which has to take only seconds.
set -eu

count=300

# Prints a chain in which only one shaft can be overloaded.
chain() {
  awk -v count=$count -v top="$1" -v stiffness="$2" -v damping="$3" -v weak="$4" -v limit="$5" 'BEGIN {
    print "speed m0 0 " top "\nmargin 0\nmass m0 1"
    for (i = 1; i < count; i++) {
      print "mass m" i " 1\nshaft s" i " m" (i - 1) " m" i " " stiffness
      print "damping " damping " s" i "\nlimit " (i == weak ? limit : 1e9) " s" i
    }
    for (order = 1; order <= 24; order++) print "torque " order / 2 " 10 m0"
  }'
}

# The least damping gives thousands of sharp peaks, and over 100 stretches.
chain 3000 1e6 0.1 100 600 > sharp
timeout 120 "$PROGRAM" sharp > report

# As in loads.sh, the load is a sum over the textbook modes.
awk -v count=$count '
  function share(rpm,   order, omega, m, re, im, size, sum_re, sum_im, load) {
    for (order = 1; order <= 24; order++) {
      omega = rpm * pi / 30 * order / 2
      sum_re = sum_im = 0
      for (m = 1; m < count; m++) {
        re = square[m] - omega ^ 2
        im = 0.002 * square[m]
        size = re ^ 2 + im ^ 2
        sum_re += pull[m] * re / size
        sum_im -= pull[m] * im / size
      }
      load += sqrt(sum_re ^ 2 + sum_im ^ 2)
    }
    return load / 600
  }
  function check(is_right, what) {
    if (!is_right) { print what ": " $0; wrong = 1 }
  }
  BEGIN {
    pi = atan2(0, -1)
    for (m = 1; m < count; m++) {
      angle = m * pi / (2 * count)
      square[m] = 4e6 * sin(angle) ^ 2
      pull[m] = 1e6 * 10 * (2 / count) * cos(angle) * 2 * sin(angle) * sin(200 * angle)
    }
  }
  /^Overloads/ { in_stretches = 1; getline; next }
  /^Barred/ { in_ranges = 1; next }
  /^$/ { in_stretches = 0 }
  in_stretches && ++rows % 4 == 0 && $5 < 3000 {
    check($1 == "s100", "wrong shaft")
    check(share($3) < 0.999999 && share($3 + 0.01) >= 0.999999, "wrong low end")
    check(share($5) < 0.999999 && share($5 - 0.01) >= 0.999999, "wrong high end")
    check(100 * share(int(50 * ($3 + $5)) / 100) <= $2 + 0.05, "the share is too low")
  }
  in_ranges {
    if ($1 - high > 0.015) check(share(int(50 * (high + $1)) / 100) <= 1.001, "an overload is clear below")
    high = $3
  }
  END {
    if (rows < 100) { print "there are only " rows " stretches"; wrong = 1 }
    exit wrong
  }' report

# Above its highest mode, the far end's load falls by many powers of ten for each 1% of speed.
chain 90000000000000000 1e30 2 299 1e-30 > steep
timeout 120 "$PROGRAM" steep > report

# Only the slowest line counts there. Holzer's method works back from the far end to its torque.
tail -n 1 report | awk -v count=$count '
  function share(rpm,   square, i, angle_re, angle_im, re, im) {
    square = (rpm * atan2(0, -1) / 60) ^ 2 / 1e30
    angle_re = 1
    for (i = 0; i < count; i++) {
      re += square * angle_re
      im += square * angle_im
      angle_re -= (re + 0.04 * im) / 1.0016
      angle_im -= (im - 0.04 * re) / 1.0016
    }
    return 10 * square / sqrt(1.0016 * (re ^ 2 + im ^ 2)) / 1e-30
  }
  $1 != 0 || (share($3) - 0.999999) ^ 2 > 1e-16 { print "wrong range: " $1 " to " $3; exit 1 }'
