#!/bin/sh
# Loads a chain of 300 masses with 24 torque lines, and checks a load in every row.
set -eu

count=300

awk -v count=$count 'BEGIN {
  print "speed m0 0 15\nmass m0 1"
  for (i = 1; i < count; i++) {
    print "mass m" i " 1\nshaft s" i " m" (i - 1) " m" i " 1e4"
    print "damping 2 s" i "\nlimit 400 s" i
  }
  for (order = 1; order <= 24; order++) print "torque " order / 2 " 10 m0"
}' > chain

timeout 60 "$PROGRAM" chain > report

# Every shaft has the same damping, so each mode responds by itself, and the torque in shaft j is a
# sum over the textbook modes.
awk -v count=$count '
  function part(j, omega,   m, angle, square, pull, re, im, size, sum_re, sum_im) {
    for (m = 1; m < count; m++) {
      angle = m * pi / (2 * count)
      square = 4e4 * sin(angle) ^ 2
      pull = 1e4 * 10 * (2 / count) * cos(angle) * 2 * sin(angle) * sin(2 * j * angle)
      re = square - omega ^ 2
      im = 0.04 * square
      size = re ^ 2 + im ^ 2
      sum_re += pull * re / size
      sum_im -= pull * im / size
    }
    return sqrt(sum_re ^ 2 + sum_im ^ 2)
  }
  function check(what, printed, expected) {
    if (printed > expected * 0.99999 && printed < expected * 1.00001) return
    print "the " what " at " $1 " rpm is " printed ", not " expected
    wrong = 1
  }
  BEGIN { pi = atan2(0, -1) }
  /^Resonances/ { in_rows = 1; getline; next }
  /^$/ { in_rows = 0 }
  in_rows {
    rows++
    shaft = substr($5, 2)
    turning = 200 * sin($2 * pi / (2 * count)) / $4
    load = 0
    for (order = 1; order <= 24; order++) load += part(shaft, turning * order / 2)
    check("load", $6, load)
    check("own part", $7, part(shaft, turning * $4))
    if (($9 == "nothing") != (load < 400)) { print "wrong verdict at " $1 " rpm"; wrong = 1 }
  }
  END {
    if (rows < 100) { print "there are only " rows " resonances"; wrong = 1 }
    exit wrong
  }' report
