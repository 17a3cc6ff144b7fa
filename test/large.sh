#!/bin/sh
# Solves 400 masses, which is far more than a real train has, and checks every frequency.
set -eu

count=400

# Reads a report. Each mode has to be at the frequency that the formula gives for its `number`.
check_modes() {
  awk -v count=$count '
    BEGIN { pi = atan2(0, -1) }
    /^Modes/ { in_modes = 1; getline; next }
    /^$/ { in_modes = 0 }
    in_modes {
      number = ++seen
      expected = '"$1"'
      if ($2 < expected * 0.99999 || $2 > expected * 1.00001) {
        print "mode " number " is at " $2 " Hz, not " expected
        wrong = 1
      }
    }
    END {
      if (seen != count - 1) { print "there are " seen " modes"; wrong = 1 }
      exit wrong
    }'
}

# Prints a train of equal masses. The argument is a formula for the mass that mass `i` is joined to.
train() {
  awk -v count=$count 'BEGIN {
    print "speed m0 0 3000\npulses m0 1 2\nmass m0 1"
    for (i = 1; i < count; i++) print "mass m" i " 1\nshaft s" i " m" ('"$1"') " m" i " 1e4"
  }'
}

train 'i - 1' > chain
"$PROGRAM" chain > report
check_modes '100 * sin(number * pi / (2 * count)) / pi' < report

# All but one of a star's modes have the same frequency.
train 0 > star
"$PROGRAM" star > report
check_modes '100 * (number < count - 1 ? 1 : sqrt(count)) / (2 * pi)' < report

# The chain's modes are all below 32 Hz, so each meets both pulse rates on the way up to 2500 rpm.
sed 's/^speed m0 0 /speed m0 2500 /' chain | "$PROGRAM" - > report
passed=$(sed -n '/^Passed on the way up to 2500.00 rpm/,/^$/p' report | grep -c ' m0  *[12]$')
[ "$passed" = $((2 * (count - 1))) ] || { echo "$passed resonances are passed"; exit 1; }
grep -q '^No barred speeds' report

# With no margin, the chain bars hundreds of narrow ranges. In steps of 2.5 rpm their ends are round,
# many of them merge, and all that's above the last table stays as it was.
{ cat chain; echo 'margin 0'; } > narrow
"$PROGRAM" narrow > plain
{ cat narrow; echo 'step 2.5'; } | "$PROGRAM" - > stepped
sed '/^Barred speeds/,$d' plain > above
sed '/^Barred speeds.*in steps of 2.50 rpm$/,$d' stepped | cmp - above
sed '1,/^Barred speeds/d' stepped | awk '
  $1 % 2.5 != 0 || $3 % 2.5 != 0 || (NR > 1 && $1 <= high) { print "wrong range: " $0; wrong = 1 }
  { high = $3 }
  END { exit wrong || NR < 100 }'
