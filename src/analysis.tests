import ./every_speed

test "at a speed that isn't barred, no shaft is beyond 100.1% of its limit" (seed: Int) {
  input = every_speed.driven_sample(seed, decades: each(0.0, 1.0, 6.0))
  found = analyze(input)
  for tried in every_speed.try_all(input) {
    if found.barred.any(range => range.low <= tried.speed <= range.high) { continue }
    for share in tried.shares { expect share <= 1.001 }
  }
}

fn refusal_of(input: Str) -> Text {
  _ = analyze(input) catch refusal { return refusal.message() }
  "accepted"
}

const driven_at_a =
  "speed a 0 9\nmass a 1\nmass b 1\nmass c 1\nshaft s a b 9\nmesh a 5 c 5 internal\n"
    + "damping 2 s\nlimit 9 s\ntorque 1 5 a\n"

test "a fires line needs a torque line that names its own mass, and the first without is refused" {
  (lines, unused) = each(
    ("fires a 0 90", none),
    ("fires b 0 90\ntorque 2 5 a b", none),
    ("fires b 0", some("b")),
    ("fires b 0 90\npulses b 2", some("b")),
    ("fires c 0 90\nfires b 0 90\nfires a 0", some("c")),
  )
  expect refusal_of(driven_at_a + lines)
    == (unused.map(name => {
      "line 10: '{name}' has firing angles, but no torque line names it"
    }) else "accepted")
}

test "any other mistake is reported before unused firing angles" {
  mistake = each(
    "gear a b",
    "shaft t a b 9",
    "mass loose 1",
    "mesh a 5 b 7",
    "mass d 1\nmesh a 5 d 7\ntorque 1 5 a d",
    "mass d 1e30\nmesh a 9 d 1",
  )
  reason = refusal_of("{driven_at_a}\n{mistake}")
  expect reason != "accepted" and refusal_of("{driven_at_a}fires b 0 90\n{mistake}") == reason
}
