import ./setup { refusal_of }

const two_masses = "mass a 1\nmass b 2\nspeed a 0 100\n"

test "reads statements in any order, past comments, blank lines, CR LF and a byte-order mark" {
  text = "\u{feff}shaft s b a 1.5e6 # steel\r\n\n  mesh b 20\tc 61 internal\n"
    + "speed b 0.5 1800\n# masses\nmass a 2.5\nmass b 0.0\nmass c 3\npulses c 0.5 2\npulses c 2\nmargin 7.5"
  expect parse(text) == Train {
    masses: [
      Mass { line: 6, name: "a", inertia: 2.5 },
      Mass { line: 7, name: "b", inertia: none },
      Mass { line: 8, name: "c", inertia: 3.0 },
    ],
    shafts: [Shaft { line: 1, name: "s", from: 1, to: 0, stiffness: 1.5e6 }],
    meshes: [Mesh { line: 3, from: 1, from_teeth: 20, to: 2, to_teeth: 61, is_internal: true }],
    sources: [Source { per_turn: 0.5, masses: [2] }, Source { per_turn: 2.0, masses: [2] }],
    margin: 7.5,
    reference: 1,
    running: SpeedRange { low: 0.5, high: 1800 },
  }
}

test "a wrong line is refused, with its number and the reason" {
  (line, reason) = each(
    (
      "gear a b",
      "'gear' isn't one of: mass, shaft, mesh, speed, pulses, margin, torque, fires, damping, "
        + "limit, step",
    ),
    ("mass c", "expected 'mass NAME INERTIA'"),
    ("mass \u{1b}[2J 1", "there's a control character in this line"),
    ("mass a 3", "there's already a mass named 'a'"),
    ("shaft s a b 1 2", "expected 'shaft NAME MASS MASS STIFFNESS'"),
    ("shaft s a c 1", "there's no mass named 'c'"),
    ("shaft s a a 1", "'a' is joined to itself"),
    ("mesh a 1 b 2 inner", "expected 'mesh MASS TEETH MASS TEETH [internal]'"),
    ("mesh b 1 b 2", "'b' is joined to itself"),
    ("mesh a 0 b 2", "a gear has a whole number of teeth, 1 or more, not '0'"),
    ("mesh a 1 b 2.5", "a gear has a whole number of teeth, 1 or more, not '2.5'"),
    ("speed b 1 2", "the speed is already given"),
    ("speed b 1", "expected 'speed MASS LOW HIGH'"),
    ("margin 5 %", "expected 'margin PERCENT'"),
    ("margin nan", "a margin is a number from 0 to below 100, not 'nan'"),
    ("pulses a", "expected 'pulses MASS PER_TURN...'"),
    ("pulses c 1", "there's no mass named 'c'"),
    ("pulses a 1 0", "a count of pulses is a number from 1e-30 to 1e30, not '0'"),
    ("margin 100", "a margin is a number from 0 to below 100, not '100'"),
    ("margin -1", "a margin is a number from 0 to below 100, not '-1'"),
  )
  expect refusal_of(two_masses + line) == "line 4: {reason}"
}

test "a comment can't swallow what an editor shows as the next line" {
  line_break = each("\r", "\u{b}", "\u{c}", "\u{85}", "\u{2028}", "\u{2029}")
  expect refusal_of(two_masses + "pulses a 1 # firing{line_break}pulses b 5\n")
    == "line 4: this comment has a control character, or a line break that isn't LF or CR LF"
  expect refusal_of(two_masses + "pulses a 1 # firing{line_break}\r\nshaft s a b 1") == "accepted"
}

// Text that stays on its line is all that a reader can be sure is part of the comment.
test "a comment goes on past any text in any script, and past nothing else" {
  for code in 0..=0xffff {
    letter = Char.of(u32(code)) else continue
    if letter == '\n' { continue }
    is_text = letter == '\t' or not ["Cc", "Zl", "Zp"].has(unicode.category(letter).label)
    verdict = refusal_of(two_masses + "shaft s a b 1 # steel{letter}pulses b 5")
    expect (code, verdict == "accepted") == (code, is_text)
  }
}

test "a number that no machine has is refused" {
  word = each("-1", "nan", "inf", "1e31", "1e-31", "1e-999", "1e999", "1,5")
  expect refusal_of(two_masses + "mass c {word}")
    == "line 4: an inertia is 0 or a number from 1e-30 to 1e30, not '{word}'"
  expect refusal_of(two_masses + "shaft s a b {word}")
    == "line 4: a stiffness is a number from 1e-30 to 1e30, not '{word}'"
}

expect refusal_of(two_masses + "shaft s a b 0")
  == "line 4: a stiffness is a number from 1e-30 to 1e30, not '0'"

expect refusal_of(two_masses + "shaft s a b 1\nshaft s a b 1")
  == "line 5: there's already a shaft named 's'"

expect refusal_of("mass a 1\nspeed a 2 1") == "line 2: the low speed is above the high one"

expect refusal_of("mass a 1\nspeed a -1 1")
  == "line 2: a speed is 0 or more rpm, with at most two decimal places, not '-1'"

expect refusal_of("mass a 1\nspeed a 0 1.005")
  == "line 2: a speed is 0 or more rpm, with at most two decimal places, not '1.005'"

expect refusal_of("") == "the file needs a line 'speed MASS LOW HIGH'"
expect refusal_of("mass a 0\nspeed a 0 1") == "no mass has any inertia"
expect refusal_of([0xff]) == "the file isn't UTF-8 text"
expect refusal_of(two_masses + "margin 5\nmargin 5") == "line 5: the margin is already given"
expect parse(two_masses).margin == 10.0

const two_shafts = "shaft s a b 1\nshaft t a b 2\n"

test "reads firing angles, dampings and limits, even above the parts that they name" {
  read = parse(
    "fires b 0 720 90.5 90.5\ndamping 0.1 t\ndamping 25 s\nlimit 1e30 t s\n{two_shafts}{two_masses}"
  )
  expect read.masses.map(mass => mass.cylinders()) == [[0.0], [0.0, 720.0, 90.5, 90.5]]
  expect read.shafts[0].damping == 25.0 and read.shafts[1].damping == 0.1
  expect read.shafts.all(shaft => shaft.limit == 1e30)
}

test "a wrong firing angle, damping or limit is refused, and named" {
  (line, reason) = each(
    ("fires b", "expected 'fires MASS DEGREES...'"),
    ("fires s 0", "there's no mass named 's'"),
    ("fires a 0", "'a' already has its firing angles"),
    ("fires b 0 720.01", "a firing angle is a number from 0 to 720, not '720.01'"),
    ("fires b -1", "a firing angle is a number from 0 to 720, not '-1'"),
    ("fires b nan", "a firing angle is a number from 0 to 720, not 'nan'"),
    ("damping 2", "expected 'damping PERCENT SHAFT...'"),
    ("damping 2 a", "there's no shaft named 'a'"),
    ("damping 2 t t", "'t' is named twice"),
    ("damping 2 t s", "'s' already has a damping"),
    ("damping 0.099 t", "a damping is a number from 0.1 to 25, not '0.099'"),
    ("damping 25.01 t", "a damping is a number from 0.1 to 25, not '25.01'"),
    ("limit 9", "expected 'limit TORQUE SHAFT...'"),
    ("limit 9 t u", "there's no shaft named 'u'"),
    ("limit 9 t t", "'t' is named twice"),
    ("limit 9 s", "'s' already has a limit"),
    ("limit 0 t", "a limit is a number from 1e-30 to 1e30, not '0'"),
    ("limit 1e31 t", "a limit is a number from 1e-30 to 1e30, not '1e31'"),
  )
  expect refusal_of("{two_masses}{two_shafts}fires a 0\ndamping 2 s\nlimit 9 s\n{line}")
    == "line 9: {reason}"
}

test "every torque line counts, and takes its place among the pulses" {
  read = parse("{two_masses}torque 2 50 b a\npulses b 2\ntorque 2 50 b a\npulses b 2")
  expect read.sources == [
    Source { per_turn: 2.0, masses: [1, 0], torque: Torque { line: 4, size: 50.0 } },
    Source { per_turn: 2.0, masses: [1] },
    Source { per_turn: 2.0, masses: [1, 0], torque: Torque { line: 6, size: 50.0 } },
  ]
}

test "a wrong torque line is refused, and named" {
  (line, reason) = each(
    ("torque 1 5", "expected 'torque PER_TURN SIZE MASS...'"),
    ("torque 0 5 a", "a count of pulses is a number from 1e-30 to 1e30, not '0'"),
    ("torque 1 -5 a", "the size of a torque is a number from 1e-30 to 1e30, not '-5'"),
    ("torque 1 5 a c", "there's no mass named 'c'"),
    ("torque 1 5 a b a", "'a' is named twice"),
  )
  expect refusal_of(two_masses + line) == "line 4: {reason}"
}

expect parse(two_masses).step is none

test "a step is written as a speed is" {
  word = each("25", "12.5", "0.01", "007.50", "92233720368547758.07")
  read = parse("step {word}\nmass a 1\nspeed a 0 {word}")
  expect read.step == read.running.high
}

test "any other step is refused" {
  word = each("0", "0.00", "-0", "-25", "0.001", "12.505", "nan", "1,5", "92233720368547758.08")
  expect refusal_of(two_masses + "step {word}")
    == "line 4: a step is above 0 rpm, with at most two decimal places, not '{word}'"
}

expect refusal_of(two_masses + "step") == "line 4: expected 'step RPM'"
expect refusal_of(two_masses + "step 25 rpm") == "line 4: expected 'step RPM'"
expect refusal_of("step 10\n{two_masses}step 10") == "line 5: the step is already given"
