import random
import ./analysis
import ./samples
import ./setup { driven_train }

fn band(speed: F64, margin: Margin = 10.0) -> Text {
  found = band_around(speed, margin, SpeedRange { low: 500, high: 2000 }) else return "clear"
  "{found.low} to {found.high}"
}

expect band(1000.0) == "900.00 to 1100.00"
expect band(1000.001) == "900.00 to 1100.01"
expect band(999.999) == "899.99 to 1100.00"
expect band(1000.005, margin: 0.0) == "1000.00 to 1000.01"
expect band(460.0) == "500.00 to 506.00"
expect band(2200.0) == "1980.00 to 2000.00"
expect [450.0, 2230.0, 1e-90, 1e90].all(speed => band(speed) == "clear")
expect band(9e16, margin: 99.99999999999999) != "clear"

test "a resonance that's slower than 0.01 rpm is barred from a standstill" {
  expect band_around(each(1e-90, 1e-20, 0.009), 10.0, SpeedRange { low: 0, high: 9 })
    == SpeedRange { low: 0, high: 0.01 }
}

test "a machine that's geared up meets a mode at a lower speed of the reference" {
  driven =
    driven_train("mass a 1\nmass b 1\nmesh a 60 b 20\npulses a 0.5 2\npulses b 5\nspeed a 0 2000")
  found = find(driven, [Mode { frequency: 50.0, angles: [], twists: [] }]).near
  expect found.map(resonance => (resonance.speed, resonance.source)) == [(200.0, 2), (1500.0, 1)]
}

fn modes_at(frequencies: [F64]) -> List<Mode> {
  frequencies.map(frequency => Mode { frequency, angles: [], twists: [] })
}

test "a resonance that's exactly at the low speed isn't passed, whatever the margin" {
  driven = driven_train("mass a 1\npulses a 60\nspeed a 1000.1 2000\nmargin {each(0, 10, 99)}")
  around = modes_at([1000.0999999999999, 1000.1, 1000.1000000000001])
  expect find(driven, around).passed.map(passed => passed.mode) == [0]
}

// Above 7e13 rpm, floats are more than 0.01 apart, so rounding can move a margin off its resonance.
test "a resonance at the low speed is in one of the lists, however fast that is" {
  speed = each(954.93, 91094483588785.25, 112988800944759.83, 225977601889519.66)
  driven = driven_train("mass a 1\npulses a 60\nmargin 0\nspeed a {speed} 900000000000000")

  // Some of these give just that speed, once they're rounded.
  around = modes_at([F64.from_bits(speed.bits() - 2 + u64(each(0..=4)))])
  found = find(driven, around)
  expect found.passed.size + found.near.size > 0
}

test "in both lists, ties go by mode and then by the order of the pulses" {
  driven =
    driven_train("mass a 1\nmass b 1\nmesh a 40 b 20\npulses b 2 1\npulses a 2\nspeed a 310 900")
  found = find(driven, modes_at([10.0, 20.0]))
  passed = found.passed.map(row => (row.speed, row.mode, row.source))
  near = found.near.map(row => (row.speed, row.mode, row.source))
  expect passed == [(150.0, 0, 0), (300.0, 0, 1), (300.0, 0, 2), (300.0, 1, 0)]
  expect near[..3] == passed[1..]
}

// This goes the other way from the program: it picks a running speed, and works out its pulses.
test "a running speed is barred just when a pulse is near a mode there" (seed: Int) {
  sample = samples.sample(seed, decades: 1.0, gear_loops: each(0, 1))
  var rng = random.stream(seed, 1)
  reference = rng.below(sample.masses.size)
  margin = rng.between(0, 30)
  sources = List.filled_by(3, _ => (rng.below(sample.masses.size), F64(rng.between(1, 12)) / 2.0))
  lines = sources.map(((mass, per_turn)) => "pulses m{mass} {per_turn}\n").join("")
  found = analysis.analyze("{sample.text}{lines}margin {margin}\nspeed m{reference} 1 9")

  for hundredths in 90..=910 {
    speed = Rpm.units(hundredths)
    is_barred = found.barred.any(range => range.low <= speed <= range.high)

    // How far this speed is outside the nearest margin, in rpm.
    var gap = F64.infinity()
    for (mass, per_turn) in sources {
      gearing = (F64(sample.masses[mass].turns) / F64(sample.masses[reference].turns)).abs()
      hertz_per_rpm = gearing * per_turn / 60.0
      for mode in found.modes {
        off = (F64(speed) * hertz_per_rpm - mode.frequency).abs()
        gap = min(gap, (off - mode.frequency * F64(margin) / 100.0) / hertz_per_rpm)
      }
    }

    if 1 <= speed <= 9 and gap <= 0.0 { expect is_barred }
    if is_barred { expect 1 <= speed <= 9 and gap < 0.010001 }
  }
}

test "rounding doesn't part a tie between gears" {
  sources = each("torque 7 1 a\ntorque 25 1 c", "pulses a 7\npulses c 25")
  input = "speed a 200 900\nmass a 1\nmass b 1\nmass c 1\nshaft s a b 1e4\nmesh b 7 c 25\n"
    + "{sources}\npulses b 7\ndamping 2 s\nlimit 9 s"
  found = analysis.analyze(input).resonances
  expect found.passed.map(row => row.source) == [0, 1, 2]
  expect found.near.map(row => row.source) == [0, 1, 2]
}

test "rounding doesn't part a tie between modes an octave apart" {
  stiffness = each(1e4, 3e4, 7e4)
  sources = each("torque 2 1 a\ntorque 1 1 b", "pulses a 2\npulses b 1")
  branches =
    ["b", "c", "d"].map(name => "mass {name} 1\nshaft {name} a {name} {stiffness}\n").join("")
  input = "speed a 0 9000\nmass a 1\n{branches}{sources}\ndamping 2 b c d\nlimit 9 b c d"
  expect analysis.analyze(input).resonances.near.map(row => row.mode) == [0, 1, 0, 1, 2, 2]
}

test "speeds tie just if they agree to one part in 10^12" {
  (per_turn, order) = each(("1.0000000000009", [0, 1]), ("1.0000000000011", [1, 0]))
  found = analysis.analyze(
    "speed a 1000 1500\nmass a 2\nmass b 2\nshaft s a b 1e4\npulses a 1\npulses b {per_turn}"
  ).resonances
  expect found.passed.map(row => Int(row.source)) == order
  expect found.near.map(row => Int(row.source)) == order
}

test "in a run of close speeds, a tie is measured from the slowest" {
  driven = driven_train("mass a 1\npulses a 60\nspeed a 1001 2000")
  found = find(driven, modes_at([1000.0000000016, 1000.0000000008, 1000.0]))
  expect found.passed.map(row => row.mode) == [1, 2, 0]
  expect found.near.map(row => row.mode) == [1, 2, 0]
}
