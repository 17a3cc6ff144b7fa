// These tests read the printed report back, and compare it with the drawn train itself. They use
// none of the program's own steps to work out what it should say.
import math { tau }
import random
import ./samples { Sample }

// Six significant digits are printed, and a check may combine a few such numbers.
const precision = 2e-5

data Source { mass: Size, per_turn: F64 }

data Printout {
  sample: Sample,
  reference: Size,
  sources: List<Source>,
  margin: F64,
  low: F64,
  high: F64,
  text: Text,
}

// Gives the sample some pulses and a running range, and reports on its lines in a random order.
fn print_sample(sample: Sample, seed: Int) -> Printout {
  var rng = random.stream(seed, 1), sources = List<Source>()
  reference = rng.below(sample.masses.size)
  margin = F64(rng.between(0, 30))
  low = F64(rng.below(2) * rng.below(600))
  high = low + F64(rng.below(2000))
  var lines = sample.text.lines().map(line => Text(line))
  lines.append(["margin {margin}", "speed m{reference} {low} {high}"])
  for _ in 0..rng.between(1, 4) {
    mass = rng.below(sample.masses.size)
    rates = List.filled_by(rng.between(1, 3), _ => F64(rng.between(1, 12)) / 128.0)
    lines.push("pulses m{mass} {rates.map(rate => "{rate}").join(" ")}")
    for per_turn in rates { _ = sources.push_unique(Source { mass, per_turn }) }
  }

  rng.shuffle(edit lines)
  text = write(analysis.analyze(lines.join("\n")), with_shapes: true)
  Printout { sample, reference, sources, margin, low, high, text }
}

// Returns the words of each line below this title, or no lines if there's no such section.
fn Printout.lines(self, title: Str) -> List<List<Text>> {
  section = @text.split_text("\n\n").first_where(each => each.starts_with(title)) else return []
  section.lines()[1..].map(line => line.replace(",", "").words().map(word => Text(word)))
}

// The same, for a table that has headings.
fn Printout.rows(self, title: Str) -> List<List<Text>> {
  lines = @lines(title)
  lines[min(1, lines.size)..]
}

fn Printout.row(self, title: Str, name: Str) -> List<Text> {
  @rows(title).first_where(row => row[0] == name) else panic("{name} is listed")
}

fn Printout.frequencies(self) -> List<F64> { @rows("Modes").map(row => value(row[1])) }

// How many times as fast as the reference this mass turns.
fn Printout.speed(self, mass: Size) -> F64 {
  F64(@sample.masses[mass].turns) / F64(@sample.masses[@reference].turns)
}

fn value(word: Str) -> F64 {
  word.trim_suffix("%").to_float() else panic("{word} is a number")
}

fn is_close(printed: F64, expected: F64, slack: F64 = 0.0) -> Bool {
  printed.is_near(expected, precision * expected.abs() + slack)
}

test "the printed ratios, inertias, stiffnesses and frequencies are the train's own" (seed: Int) {
  sample = samples.sample(seed, decades: each(0.0, 1.0, 28.0), gear_loops: each(0, 2))
  printed = print_sample(sample, seed)
  expect printed.rows("Masses").size == sample.masses.size
  for index, mass in sample.masses {
    row = printed.row("Masses, referred to m{printed.reference}\n", "m{index}")
    (top, bottom) = row[1].cut('/')
    expect value(top) / value(bottom else "1") == printed.speed(index)
    expect is_close(value(row[2]), mass.inertia * printed.speed(index).powi(2))
  }

  expect printed.rows("Shafts,").size == sample.shafts.size
  for index, shaft in sample.shafts {
    stiffness = value(printed.row("Shafts,", "s{index}")[1])
    expect is_close(stiffness, shaft.stiffness * printed.speed(shaft.from).powi(2))
  }

  frequencies = printed.frequencies()
  expect sample.count_below(1e40) == frequencies.size + 1
  for i, frequency in frequencies {
    expect printed.rows("Modes")[i][0] == "{i + 1}"
    expect sample.count_below(frequency * (1.0 - precision)) <= i + 1
    expect sample.count_below(frequency * (1.0 + precision)) >= i + 2
  }
}

test "each mode and pulse rate that meet near the running range are printed once" (seed: Int) {
  sample = samples.sample(seed, decades: each(0.0, 1.0, 4.0), gear_loops: each(0, 1))
  printed = print_sample(sample, seed)
  rows = printed.rows("Resonances, by the speed of m{printed.reference}\n")
  var matched = 0
  for i, frequency in printed.frequencies() {
    for source in printed.sources {
      hertz_per_rpm = printed.speed(source.mass).abs() * source.per_turn / 60.0
      resonant = frequency / hertz_per_rpm
      low = max(resonant * (1.0 - printed.margin / 100.0), printed.low)
      high = min(resonant * (1.0 + printed.margin / 100.0), printed.high)
      listed = rows.filter(row => row[1..4] == ["{i + 1}", "m{source.mass}", "{source.per_turn}"])
      expect listed.size <= 1
      if printed.low + precision * resonant <= high and low + precision * resonant <= printed.high {
        expect listed.size == 1
      }

      for row in listed {
        expect is_close(value(row[0]), resonant, slack: 0.005)

        // Each end is rounded outward, by up to 0.01 rpm.
        expect is_close(value(row[4]) + 0.005, low, slack: 0.005001)
        expect is_close(value(row[6]) - 0.005, high, slack: 0.005001)
        matched += 1
      }
    }
  }

  expect matched == rows.size
  expect rows.map(row => value(row[0])).is_sorted()
}

test "all resonances up to top speed are printed, and just the slow ones as passed" (seed: Int) {
  sample = samples.sample(seed, decades: each(0.0, 1.0, 28.0), gear_loops: each(0, 1))
  printed = print_sample(sample, seed)
  title = "Passed on the way up to {printed.low}.00 rpm, by the speed of m{printed.reference}\n"
  (passed, barring) = (printed.rows(title), printed.rows("Resonances"))
  var matched = 0
  for i, frequency in printed.frequencies() {
    for source in printed.sources {
      hertz_per_rpm = printed.speed(source.mass).abs() * source.per_turn / 60.0
      cause: List<Text> = ["{i + 1}", "m{source.mass}", "{source.per_turn}"]
      listed = passed.filter(row => row[1..] == cause)
      expect listed.size <= 1

      // These go by how fast the pulses are at each end of the running range.
      (least, most) = (frequency * (1.0 - precision), frequency * (1.0 + precision))
      if printed.low * hertz_per_rpm < least { expect listed.is_empty() }
      if printed.low * hertz_per_rpm > most { expect listed.size == 1 }
      if printed.high * hertz_per_rpm > most {
        expect listed.size == 1 or barring.any(row => row[1..4] == cause)
      }

      for row in listed {
        expect is_close(value(row[0]), frequency / hertz_per_rpm, slack: 0.005)
        matched += 1
      }
    }
  }

  expect matched == passed.size
  expect passed.map(row => value(row[0])).is_sorted()
  expect printed.text.contains("Passed") == (matched > 0)
}

test "each barred range spans its resonances, and names just their modes" (seed: Int) {
  sample = samples.sample(seed, decades: each(0.0, 1.0, 4.0), gear_loops: each(0, 1))
  printed = print_sample(sample, seed)
  resonances = printed.rows("Resonances")
  ranges = printed.lines("Barred speeds of m{printed.reference} ")
  expect ranges.is_empty() == printed.text.contains("No barred speeds")
  var spanned = 0
  for i, range in ranges {
    (low, high) = (value(range[0]), value(range[2]))
    if i > 0 { expect value(ranges[i - 1][2]) < low }

    // Its resonances reach from one end to the other, with no gap.
    inside = resonances.filter(row => low <= value(row[4]) and value(row[6]) <= high)
    var reached = low
    for row in inside.sorted_by(row => value(row[4])) {
      expect value(row[4]) <= reached
      reached = max(reached, value(row[6]))
    }

    expect reached == high
    numbers = List.filled_by(printed.frequencies().size, mode => "{mode + 1}")
    expect range[4..] == numbers.filter(number => inside.any(row => row[1] == number))
    expect range[3] == if range.size == 5 { "mode" } else { "modes" }
    spanned += inside.size
  }

  expect spanned == resonances.size
}

// Angles are printed to four places.
const angle_rounding = 0.00005

// Returns the angle that each mass really turns through, in the mode with this number.
fn Printout.real_angles(self, number: Int) -> List<F64> {
  List.filled_by(@sample.masses.size, mass => {
    value(@row("Shape of mode {number},", "m{mass}")[1]) * @speed(mass)
  })
}

test "the printed shapes obey Newton's law, and their largest angle is 1" (seed: Int) {
  sample = samples.sample(seed, decades: each(0.0, 1.0), gear_loops: each(0, 1))
  printed = print_sample(sample, seed)
  for i, frequency in printed.frequencies() {
    expect printed.rows("Shape of mode {i + 1},").map(row => value(row[1]).abs()).max() == 1.0
    angles = printed.real_angles(i + 1)

    // This is the torque on each body as felt at the reference, and how far rounding could move it.
    var torques = List.filled(sample.body_count, 0.0), slack = copy torques
    for index, mass in sample.masses {
      rate = (frequency * tau).powi(2) * mass.inertia * printed.speed(index)
      torques[mass.body] += rate * angles[index]
      slack[mass.body] += (rate * printed.speed(index)) * (angle_rounding + precision)
    }

    for shaft in sample.shafts {
      for (near, far) in [(shaft.from, shaft.to), (shaft.to, shaft.from)] {
        rate = shaft.stiffness * printed.speed(near)
        torques[sample.masses[near].body] += rate * (angles[far] - angles[near])
        slack[sample.masses[near].body] += rate * printed.speed(near) * 2.0 * angle_rounding
      }
    }

    for body, torque in torques { expect torque.abs() <= slack[body] * (1.0 + precision) }
  }
}

test "the printed twists, torques and shares are those of the real shafts" (seed: Int) {
  sample = samples.sample(seed, decades: each(0.0, 1.0, 28.0), gear_loops: each(0, 1))
  printed = print_sample(sample, seed)
  for i, mode in printed.rows("Modes") {
    title = "Shafts in mode {i + 1}\n"
    angles = printed.real_angles(i + 1)
    energy = math.sum_of(printed.rows(title), row => value(row[1]) * value(row[2]))
    largest = printed.rows(title).map(row => value(row[3])).max()
    expect printed.rows(title).size == sample.shafts.size
    for index, shaft in sample.shafts {
      row = printed.row(title, "s{index}")
      (twist, torque, share) = (value(row[1]), value(row[2]), value(row[3]))
      slack = 2.0 * angle_rounding * printed.speed(shaft.from).abs()
      expect is_close(twist, (angles[shaft.from] - angles[shaft.to]).abs(), slack)
      expect is_close(torque, twist * shaft.stiffness)
      expect is_close(share, 100.0 * twist * torque / energy, slack: 0.05)

      // The list of modes names the shaft that this table shows to strain most.
      if mode.has("s{index}") and not mode.has("blend") {
        expect share.is_near(largest else 0.0, 0.11)
        expect mode.any(word => word.starts_with("(") and value(word[1..]) == largest)
      }
    }

    expect mode[2].starts_with("s")
  }
}
