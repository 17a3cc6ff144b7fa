import math { pi }
import ./samples { Sample }
import ./setup { modes_of }

// `squares` are the expected values of omega^2.
fn has_frequencies(modes: [Mode], squares: [F64]) -> Bool {
  if modes.size != squares.size { return false }
  for i, mode in modes {
    if not (mode.frequency * tau / squares[i].sqrt()).is_near(1.0, 1e-12) { return false }
  }

  true
}

test "a train that can only turn freely has no modes" {
  rest = each("", "mass b 2\nmesh a 1 b 2", "mass b 0\nshaft s a b 1")
  expect modes_of("mass a 1\n{rest}").is_empty()
}

test "two discs on a shaft, on shafts side by side, and on shafts end to end" {
  shafts = each(
    "shaft s a b 120",
    "shaft s a b 100\nshaft t b a 20",
    "mass c 0\nshaft s a c 200\nshaft t c b 300",
  )
  expect has_frequencies(modes_of("mass a 2\nmass b 3\n{shafts}"), [100.0])
}

test "two discs with light gears between them" {
  text =
    "mass a 2\nmass g 0\nmass h 0\nmass b 0.75\nshaft s a g 200\nmesh g 40 h 20\nshaft t h b 75"
  expect has_frequencies(modes_of(text, each("a", "b", "g")), [100.0])
}

test "two paths of gears between the same wheels are as stiff as their shafts side by side" {
  // Referred to a, b has an inertia of 3, and the shafts have stiffnesses of 80 and 40.
  paths = "mesh a 40 p 20\nshaft s p q 20\nmesh q 20 b 40\nmesh a 20 u 40\nshaft t u v 160\nmesh v 40 b 20"
  masses = "mass a 2\nmass b 3\nmass p 0\nmass q 0\nmass u 0\nmass v 0"
  expect has_frequencies(modes_of("{masses}\n{paths}", each("a", "q", "u")), [100.0])
}

test "a uniform chain has the textbook frequencies" {
  count = 40
  var text = "mass m0 1\n"
  for i in 1..count { text.add("mass m{i} 1\nshaft s{i} m{i - 1} m{i} 1\n") }
  squares = List.filled_by(count - 1, i => (2.0 * (F64(i + 1) * pi / F64(2 * count)).sin()).powi(2))
  expect has_frequencies(modes_of(text, "m0"), squares)
}

const three_branches =
  "mass a 1\nmass b 1\nmass c 1\nmass d 1\nshaft s a b 1\nshaft t a c 1\nshaft u a d 1"

expect has_frequencies(modes_of(three_branches), [1.0, 1.0, 4.0])

test "a very slow mode is kept beside a very fast one" {
  text = "mass a 1\nmass b 1\nmass c 2\nshaft s a b 1e30\nshaft t b c 1e-30"
  expect has_frequencies(modes_of(text), [1e-30, 2e30])
}

test "the modes are exactly the train's own, without its free rotation" (seed: Int, reference: u8) {
  sample = samples.sample(seed, decades: each(0.0, 1.0, 6.0, 28.0), gear_loops: each(0, 1, 3))
  modes = modes_of(sample.text, "m{Int(reference) % sample.masses.size}")
  expect sample.count_below(1e40) == modes.size + 1
  for i, mode in modes {
    expect sample.count_below(mode.frequency * (1.0 - 1e-12)) <= i + 1
    expect sample.count_below(mode.frequency * (1.0 + 1e-12)) >= i + 2
  }
}

test "two discs swing against each other, and the lighter one swings further" {
  [mode] =
    modes_of("mass a 4\nmass b 1\nmass c 0\nshaft s a c 1\nshaft t c b 4") else panic("one mode")
  for i, angle in [-0.25, 1.0, 0.75] { expect mode.angles[i].is_near(angle, 1e-14) }
  for i, twist in [-1.0, -0.25] { expect mode.twists[i].is_near(twist, 1e-14) }
}

test "a shaft that's all but rigid still carries the right torque" {
  text = "mass a 2\nmass b 1\nmass c 1\nshaft soft a b 1\nshaft rigid b c 1e25"
  slow = modes_of(text)[0]
  expect slow.twists[0].is_near(2.0, 1e-12)
  expect (slow.twists[1] * 1e25).is_near(1.0, 1e-12)
}

test "light branches swing as far as a heavy one that's tuned like them" {
  masses = "mass a 2e20\nmass b 1e-20\nmass c 1e20\nmass d 1e-20\n"
  fastest = modes_of(masses + "shaft s a b 1e-20\nshaft t a c 1e20\nshaft u a d 1e-20")[2]
  for i, angle in [-0.5, 1.0, 1.0, 1.0] { expect fastest.angles[i].is_near(angle, 1e-12) }
}

test "each shape obeys Newton's law in the real train, and no two are alike" (seed: Int) {
  sample = samples.sample(seed, decades: each(0.0, 1.0, 6.0, 28.0), gear_loops: each(0, 1, 3))
  modes = modes_of(sample.text, "m0")
  for i, mode in modes {
    // These are the torques on each body, as felt at m0.
    var torques = List.filled(sample.body_count, List<F64>())
    for mass in sample.masses {
      angle = mode.angles[mass.body] * F64(mass.turns)
      torques[mass.body].push(
        (mode.frequency * tau).powi(2) * mass.inertia * angle * F64(mass.turns)
      )
    }

    for index, shaft in sample.shafts {
      (from, to) = (sample.masses[shaft.from], sample.masses[shaft.to])
      expect mode.twists[index].is_near(mode.angles[from.body] - mode.angles[to.body], 1e-12)
      torque = shaft.stiffness * mode.twists[index] * F64(from.turns)
      torques[from.body].push(-torque * F64(from.turns))
      torques[to.body].push(torque * F64(to.turns))
    }

    largest = torques.flat_map(list => list).map(torque => torque.abs()).max() else 0.0
    for list in torques { expect math.sum(list).abs() <= 1e-9 * largest }
    for other in modes[..i] {
      scale = (overlap(sample, mode, mode) * overlap(sample, other, other)).sqrt()
      expect overlap(sample, mode, other).abs() <= 1e-9 * scale
    }
  }
}

// The largest angle is 1, so `reach` is the most torque that a mass's own inertia and shafts could
// put on it. A blend of modes that share a frequency only balances at the scale of the whole train,
// since a light mass's huge swings in those modes can cancel in it.
test "every mass obeys Newton's law, however light it is beside the rest" (seed: Int) {
  decades = each(3.0, 15.0, 29.0)
  for variant in 0..20 {
    sample = samples.tuned_sample(seed +% variant, decades)
    modes = modes_of(sample.text, "m0")
    for mode in modes {
      var reach = sample.masses.map(mass => (mode.frequency * tau).powi(2) * mass.inertia)
      var torques = List.filled_by(reach.size, mass => reach[mass] * mode.angles[mass])
      for shaft in sample.shafts {
        for (near, far) in [(shaft.from, shaft.to), (shaft.to, shaft.from)] {
          torques[near] += shaft.stiffness * (mode.angles[far] - mode.angles[near])
          reach[near] += shaft.stiffness
        }
      }

      is_blend = modes.count(other => (other.frequency / mode.frequency).is_near(1.0, 1e-6)) > 1
      for mass, torque in torques {
        expect torque.abs() <= 1e-9 * if is_blend { math.sum(reach) } else { reach[mass] }
      }
    }
  }
}

fn overlap(sample: Sample, a: Mode, b: Mode) -> F64 {
  math.sum_of(sample.masses, mass => {
    mass.inertia * F64(mass.turns.pow(2)) * a.angles[mass.body] * b.angles[mass.body]
  })
}

test "the slowest and the fastest trains that a file can hold still have their frequencies" {
  (inertia, stiffness, square) = each(("1e30", "1e-30", 2e-60), ("1e-30", "1e30", 2e60))
  text = "mass a {inertia}\nmass b {inertia}\nshaft s a b {stiffness}"
  expect has_frequencies(modes_of(text), [square])
}

expect [0.0, -1.0, F64.infinity(), F64.nan()].all(hertz => Frequency.of(hertz) is none)
