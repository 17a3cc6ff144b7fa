import ./samples
import ./setup { referred_to, refusal_of }

const geared = """
  mass engine 10
  mass wheel 2
  mass pinion 0.25
  mass joint 0
  mass pump 1
  shaft input engine wheel 1000
  mesh wheel 60 pinion 20
  shaft output pinion joint 100
  shaft stub joint pump 50
  """

test "a part that turns three times as fast counts nine times, and meshed gears are one body" {
  referred = referred_to("engine", geared)
  expect referred.masses.map(mass => mass.speed) == [1.0, 1.0, -3.0, -3.0, -3.0]
  expect referred.body_inertias() == [10.0, 4.25, 0.0, 9.0]
  expect referred.springs == [
    Spring { from: 0, to: 1, stiffness: 1000.0 },
    Spring { from: 1, to: 2, stiffness: 900.0 },
    Spring { from: 2, to: 3, stiffness: 450.0 },
  ]
}

test "gears that take a number out of range are refused" {
  (rest, message) = each(
    ("mass b 1e20", "line 4: with these gears, the referred inertia"),
    ("mass b 0\nmass c 0\nshaft s b c 1", "line 6: with these gears, the referred stiffness"),
    (
      "mass b 0\nmass c 0\nmesh b {Int.max_value()} c 1",
      "line 5: with these gears, the speed ratio",
    ),
  )
  text = "mass a 1\nspeed a 0 1\nmesh a {Int.max_value()} b 1\n{rest}"
  expect refusal_of(text) == "{message} isn't from 1e-30 to 1e30"
}

test "masses share a body just when meshes join them, in a loop or not" (seed: Int) {
  sample = samples.sample(seed, decades: 1.0, gear_loops: each(0..5))
  referred = referred_to("m0", sample.text)
  expect referred.masses.map(mass => mass.body) == sample.masses.map(mass => mass.body)
  expect referred.body_count == sample.body_count
}
