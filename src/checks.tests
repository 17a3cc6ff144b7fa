import ./setup { refusal_of }

const driven_at_a =
  "speed a 0 9\nmass a 1\nmass b 1\nmass c 1\nshaft s a b 9\nmesh a 5 c 5 internal\n"
    + "damping 2 s\nlimit 9 s\ntorque 1 5 a\n"

test "a fires line needs a torque line that names its own mass, and the first without is refused" {
  (lines, unused) = each(
    ("fires a 0 90", none),
    ("fires b 0 90\ntorque 2 5 a b", none),
    ("fires b 0", some("b")),
    ("fires b 0 90\npulses b 2", some("b")),
    ("fires c 0 90\nfires b 0 90\nfires a 0", some("c")),
  )
  expect refusal_of(driven_at_a + lines)
    == (unused.map(name => {
      "line 10: '{name}' has firing angles, but no torque line names it"
    }) else "accepted")
}

test "any other mistake is reported before unused firing angles" {
  mistake = each(
    "gear a b",
    "shaft t a b 9",
    "mass loose 1",
    "mesh a 5 b 7",
    "mass d 1\nmesh a 5 d 7\ntorque 1 5 a d",
    "mass d 1e30\nmesh a 9 d 1",
  )
  reason = refusal_of("{driven_at_a}\n{mistake}")
  expect reason != "accepted" and refusal_of("{driven_at_a}fires b 0 90\n{mistake}") == reason
}

test "of several mistakes, the first in this order is reported, wherever it is in the file" {
  mistakes = [
    ("margin 100", "a margin is a number"),
    ("shaft bare a b 9", "'bare' needs a damping"),
    ("mass loose 1", "no shafts or gears join 'loose'"),
    ("mesh a 5 b 7", "has conflicting ratios"),
    ("mass d 1\nmesh a 5 d 7\ntorque 1 5 a d", "need the same speed ratio"),
    ("mass e 1e30\nmesh a 9 e 1", "the referred inertia isn't"),
    ("fires b 0 90", "'b' has firing angles"),
  ]
  first = each(0..mistakes.size)
  var lines = mistakes[first..].map(mistake => mistake.0)
  if each(false, true) { lines.reverse() }
  expect refusal_of(driven_at_a + lines.join("\n")).contains(mistakes[first].1)
}

test "with a torque line, every shaft needs a damping and a limit" {
  two_shafts = "mass a 1\nmass b 2\nspeed a 0 100\nshaft s a b 1\nshaft t a b 2\n"
  (lines, verdict) = each(
    ("damping 2 s\nlimit 9 s t", "line 5: 't' needs a damping, since the file has a torque line"),
    ("damping 2 s t\nlimit 9 t", "line 4: 's' needs a limit, since the file has a torque line"),
    ("damping 2 s t\nlimit 9 s t", "accepted"),
  )
  expect refusal_of("{two_shafts}torque 1 5 a\n{lines}") == verdict
  expect refusal_of("{two_shafts}{lines}") == "accepted"
}
