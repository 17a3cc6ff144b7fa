import random
import ./exact_vibration { Push }
import ./samples
import ./setup

fn verdict_of(text: Str, speed: F64, own: Size = 0) -> Verdict {
  setup.driven_train(text).judge(speed, own)
}

// At this speed, one pulse a turn meets the discs' mode, and loads the shaft 12.5 times over.
const resonant = 6000.0 / tau
const discs = "speed a 0 1\nmass a 2\nmass b 2\nshaft s a b 10000\ndamping 2 s\n"

test "cylinders and masses add up by their phases, and lines as if they peaked together" {
  (lines, expected) = each(
    ("torque 1 8 a", 100.0),
    ("torque 1 8 a\nfires a 77", 100.0),
    ("torque 1 8 a\nfires a 0 0 720", 300.0),
    ("torque 1 8 a\nfires a 0 90", 100.0 * F64(2).sqrt()),
    ("torque 1 8 a\nfires a 0 120 240", 0.0),
    ("torque 1 8 a b", 0.0),
    ("torque 1 8 a b\nfires b 180", 200.0),
    ("torque 1 8 a\ntorque 1 8 b", 200.0),
    ("torque 1 8 a\ntorque 1 8 a\npulses a 1", 200.0),
  )
  expect verdict_of("{discs}limit 1000 s\n{lines}", resonant).loads[0]
    .is_near(expected, 1e-12 * expected)
}

expect [lag(0.5, 720.0), lag(0.5, 180.0), lag(3.5, 540.0), lag(2.0, 0.0)] == [0.0, 0.25, 0.25, 0.0]
expect [lag(1e30, 0.9), lag(1e30, 120.0), lag(1e-30, 5e-324)] == [0.0, 1.0 / 3.0, 0.0]

test "a load that agrees with its limit to one part in a million reaches it" {
  (limit, expected) = each((99.0, true), (100.0, true), (100.00009, true), (100.00011, false))
  expect verdict_of("{discs}torque 1 8 a\nlimit {limit} s", resonant).is_overload == expected
}

test "a part below a billionth of the limit counts as 0, in the load too" {
  (limit, load, own_part) = each((1e11, 300.0, 100.0), (1.00001e11, 200.0, 0.0), (2.5e11, 0.0, 0.0))
  found = verdict_of("{discs}torque 1 8 a\ntorque 1 16 a\nlimit {limit} s", resonant)
  expect found.loads[0].is_near(load, 1e-12 * load)
  expect found.own_part.is_near(own_part, 1e-12 * own_part)
}

test "the first shaft wins a tie, and doesn't hide an overload in another" {
  pair = "speed a 0 1\nmass a 2\nmass b 2\nshaft s a b 5000\nshaft t b a 5000\ndamping 2 s t\n"
  (first_limit, worst) = each((100.00015, 0), (100.00019, 1))
  found = verdict_of("{pair}torque 1 16 a\nlimit {first_limit} s\nlimit 100.00008 t", resonant)
  expect found.worst == worst and found.is_overload
}

// Only the values that agree with the very highest tie.
expect first_highest([1.0, 1.0000008, 1.0000016]) == 1
expect first_highest([0.0, 0.0]) == 0

test "loads are those of the real, geared train, whichever mass it's referred to" (seed: Int) {
  decades = each(0.0, 1.0, 27.0)
  sample = samples.sample(seed, decades, gear_loops: each(0, 1))
  if sample.shafts.is_empty() { return }
  var rng = random.stream(seed, 1), text = copy sample.text
  reference = rng.below(sample.masses.size)
  text.add("speed m{reference} 0 1\n")
  dampings = sample.shafts.map(_ => rng.between(1, 250))
  limits = sample.shafts.map(_ => F64(10).pow((decades + 2.0) * (2.0 * rng.float() - 1.0)))
  for i, limit in limits {
    text.add("damping {F64(dampings[i]) / 10.0} s{i}\nlimit {limit} s{i}\n")
  }

  cylinders = sample.masses.map(_ => List.filled_by(rng.between(1, 3), _ => 720.0 * rng.float()))
  for i, angles in cylinders {
    text.add("fires m{i} {angles.map(angle => "{angle}").join(" ")}\n")
  }

  // One pulse in each of the reference's turns would meet a mode at this speed.
  frequencies = setup.frequencies_of(text)
  speed = 60.0 * (rng.choice(frequencies) else 1.0)

  var parts = List<List<F64>>()
  for _ in 0..rng.between(1, 2) {
    (first, per_turn, size) =
      (rng.below(cylinders.size), F64(rng.between(1, 3)) / 2.0, 0.1 + rng.float())
    turns = sample.masses[first].turns
    var pushes = List<Push>()
    text.add("\ntorque {per_turn} {size}")
    for index, mass in sample.masses {
      if index != first and (mass.turns != turns or rng.chance(0.5)) { continue }
      text.add(" m{index}")
      for angle in cylinders[index] {
        phase = -(per_turn * angle).to_radians()
        pushes.push(Push { mass: index, re: size * phase.cos(), im: size * phase.sin() })
      }
    }

    own_speed = speed * (F64(turns) / F64(sample.masses[reference].turns)).abs()
    parts.push(
      exact_vibration.shaft_torques(sample, dampings, pushes, own_speed * per_turn * tau / 60.0)
    )
  }

  own = rng.below(parts.size)
  found = verdict_of(text, speed, own)
  for edit line in parts {
    for i, limit in limits {
      if line[i] / limit < 0.999999e-9 { line[i] = 0.0 }
    }
  }

  shares = List.filled_by(limits.size, i => math.sum_of(parts, line => line[i]) / limits[i])
  for i, limit in limits {
    expect (found.loads[i] / limit).is_near(shares[i], 1e-7 * shares[i])
  }

  expect shares.all(other => other <= shares[found.worst] * 1.0000012)
  expect found.own_part.is_near(parts[own][found.worst], 1e-7 * found.own_part)
  expect found.is_overload == shares.any(each_share => each_share >= 0.999999)
}
