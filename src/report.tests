// These tests read the printed report back, and compare it with the drawn train itself. Apart from
// `meetings`, they use none of the program's own steps to work out what it should say.
import math { tau }
import random
import ./exact_vibration { Push }
import ./samples { Sample }
import ./setup

// Six significant digits are printed, and a check may combine a few such numbers.
const precision = 2e-5

data Source { mass: Size, per_turn: F64 }

// `input` is the file, and `text` is the report on it. There are only `limits` if the sources are
// `torque` lines.
data Printout {
  sample: Sample,
  reference: Size,
  sources: List<Source>,
  limits: List<F64> = [],
  margin: F64,
  low: F64,
  high: F64,
  input: Text = "",
  text: Text = "",
}

// Fills in the file, which has the sample and these lines, and the report. With a `shuffle` seed,
// the lines come in a random order.
fn Printout.print(take self, extra: [Text], shuffle: Int? = none) -> Printout {
  var lines = @sample.text.lines().map(line => Text(line))
  lines.append(["margin {@margin}", "speed m{@reference} {@low} {@high}"])
  lines.extend(extra)
  if shuffle is some(seed) {
    var rng = random.stream(seed, 2)
    rng.shuffle(edit lines)
  }

  input = lines.join("\n")
  Printout { ..self, text: write(analysis.analyze(input), with_shapes: true), input }
}

// Gives the sample some pulses and a running range, and reports on it.
fn print_sample(sample: Sample, seed: Int) -> Printout {
  var rng = random.stream(seed, 1), sources = List<Source>(), lines = List<Text>()
  reference = rng.below(sample.masses.size)
  margin = F64(rng.between(0, 30))
  low = F64(rng.below(2) * rng.below(600))
  high = low + F64(rng.below(2000))
  for _ in 0..rng.between(1, 4) {
    mass = rng.below(sample.masses.size)
    rates = List.filled_by(rng.between(1, 3), _ => F64(rng.between(1, 12)) / 128.0)
    lines.push("pulses m{mass} {rates.map(rate => "{rate}").join(" ")}")
    for per_turn in rates { _ = sources.push_unique(Source { mass, per_turn }) }
  }

  Printout { sample, reference, sources, margin, low, high }.print(lines, shuffle: seed)
}

// Gives a sample two `torque` lines of 1 N m, 2% damping and some limits, and reports on it.
fn print_loaded_sample(seed: Int) -> Printout {
  sample = samples.sample(seed, decades: each(0.0, 1.0), gear_loops: 0)
  var rng = random.stream(seed, 1)
  reference = rng.below(sample.masses.size)
  sources = List.filled_by(2, i => Source {
    mass: rng.below(sample.masses.size),
    per_turn: F64(i + 1) / 64.0,
  })

  limits = sample.shafts.map(_ => 1.0 + 20.0 * rng.float())
  var lines = sources.map(source => "torque {source.per_turn} 1 m{source.mass}")
  for i, limit in limits { lines.append(["damping 2 s{i}", "limit {limit} s{i}"]) }
  blank = Printout { sample, reference, sources, limits, margin: 10.0, low: 300.0, high: 1200.0 }
  blank.print(lines)
}

// Returns the words of each line below this title, or no lines if there's no such section.
fn Printout.lines(self, title: Str) -> List<List<Text>> {
  section = @text.split_text("\n\n").first_where(each => each.starts_with(title)) else return []
  section.lines()[1..].map(line => line.replace(",", "").words().map(word => Text(word)))
}

// The same, for a table that has headings.
fn Printout.rows(self, title: Str) -> List<List<Text>> {
  lines = @lines(title)
  lines[min(1, lines.size)..]
}

fn Printout.row(self, title: Str, name: Str) -> List<Text> {
  @rows(title).first_where(row => row[0] == name) else panic("{name} is listed")
}

fn Printout.frequencies(self) -> List<F64> { @rows("Modes").map(row => value(row[1])) }

// How many times as fast as the reference this mass turns.
fn Printout.speed(self, mass: Size) -> F64 {
  F64(@sample.masses[mass].turns) / F64(@sample.masses[@reference].turns)
}

fn value(word: Str) -> F64 {
  word.trim_suffix("%").to_float() else panic("{word} is a number")
}

fn is_close(printed: F64, expected: F64, slack: F64 = 0.0) -> Bool {
  printed.is_near(expected, precision * expected.abs() + slack)
}

test "the printed ratios, inertias, stiffnesses and frequencies are the train's own" (seed: Int) {
  sample = samples.sample(seed, decades: each(0.0, 1.0, 28.0), gear_loops: each(0, 2))
  printed = print_sample(sample, seed)
  expect printed.rows("Masses").size == sample.masses.size
  for index, mass in sample.masses {
    row = printed.row("Masses, referred to m{printed.reference}\n", "m{index}")
    (top, bottom) = row[1].cut('/')
    expect value(top) / value(bottom else "1") == printed.speed(index)
    expect is_close(value(row[2]), mass.inertia * printed.speed(index).powi(2))
  }

  expect printed.rows("Shafts,").size == sample.shafts.size
  for index, shaft in sample.shafts {
    stiffness = value(printed.row("Shafts,", "s{index}")[1])
    expect is_close(stiffness, shaft.stiffness * printed.speed(shaft.from).powi(2))
  }

  frequencies = printed.frequencies()
  expect sample.count_below(1e40) == frequencies.size + 1
  for i, frequency in frequencies {
    expect printed.rows("Modes")[i][0] == "{i + 1}"
    expect sample.count_below(frequency * (1.0 - precision)) <= i + 1
    expect sample.count_below(frequency * (1.0 + precision)) >= i + 2
  }
}

test "each mode and pulse rate that meet near the running range are printed once" (seed: Int) {
  sample = samples.sample(seed, decades: each(0.0, 1.0, 4.0), gear_loops: each(0, 1))
  printed = print_sample(sample, seed)
  rows = printed.rows("Resonances, by the speed of m{printed.reference}\n")
  var matched = 0
  for i, frequency in printed.frequencies() {
    for source in printed.sources {
      hertz_per_rpm = printed.speed(source.mass).abs() * source.per_turn / 60.0
      resonant = frequency / hertz_per_rpm
      low = max(resonant * (1.0 - printed.margin / 100.0), printed.low)
      high = min(resonant * (1.0 + printed.margin / 100.0), printed.high)
      listed = rows.filter(row => row[1..4] == ["{i + 1}", "m{source.mass}", "{source.per_turn}"])
      expect listed.size <= 1
      if printed.low + precision * resonant <= high and low + precision * resonant <= printed.high {
        expect listed.size == 1
      }

      for row in listed {
        expect is_close(value(row[0]), resonant, slack: 0.005)

        // Each end is rounded outward, by up to 0.01 rpm.
        expect is_close(value(row[4]) + 0.005, low, slack: 0.005001)
        expect is_close(value(row[6]) - 0.005, high, slack: 0.005001)
        matched += 1
      }
    }
  }

  expect matched == rows.size
  expect rows.map(row => value(row[0])).is_sorted()
}

test "all resonances up to top speed are printed, and just the slow ones as passed" (seed: Int) {
  sample = samples.sample(seed, decades: each(0.0, 1.0, 28.0), gear_loops: each(0, 1))
  printed = print_sample(sample, seed)
  title = "Passed on the way up to {printed.low}.00 rpm, by the speed of m{printed.reference}\n"
  (passed, near) = (printed.rows(title), printed.rows("Resonances"))
  var matched = 0
  for i, frequency in printed.frequencies() {
    for source in printed.sources {
      hertz_per_rpm = printed.speed(source.mass).abs() * source.per_turn / 60.0
      cause: List<Text> = ["{i + 1}", "m{source.mass}", "{source.per_turn}"]
      listed = passed.filter(row => row[1..] == cause)
      expect listed.size <= 1

      // These go by how fast the pulses are at each end of the running range.
      (least, most) = (frequency * (1.0 - precision), frequency * (1.0 + precision))
      if printed.low * hertz_per_rpm < least { expect listed.is_empty() }
      if printed.low * hertz_per_rpm > most { expect listed.size == 1 }
      if printed.high * hertz_per_rpm > most {
        expect listed.size == 1 or near.any(row => row[1..4] == cause)
      }

      for row in listed {
        expect is_close(value(row[0]), frequency / hertz_per_rpm, slack: 0.005)
        matched += 1
      }
    }
  }

  expect matched == passed.size
  expect passed.map(row => value(row[0])).is_sorted()
  expect printed.text.contains("Passed") == (matched > 0)
}

test "each barred range spans its resonances, and names just their modes" (seed: Int) {
  sample = samples.sample(seed, decades: each(0.0, 1.0, 4.0), gear_loops: each(0, 1))
  printed = print_sample(sample, seed)
  printed.expect_ranges_to_span(printed.rows("Resonances"))
}

// `resonances` are the rows that bar, without any columns about loads. `stretches` are the ends of
// what the overloads bar.
fn Printout.expect_ranges_to_span(self, resonances: [List<Text>], stretches: [(F64, F64)] = []) {
  ranges = @lines("Barred speeds of m{@reference} ")
  expect ranges.is_empty() == @text.contains("No barred speeds")
  var spanned = 0
  for i, range in ranges {
    (low, high) = (value(range[0]), value(range[2]))
    if i > 0 { expect value(ranges[i - 1][2]) < low }

    // Its resonances and stretches reach from one end to the other, with no gap.
    inside = resonances.filter(row => low <= value(row[4]) and value(row[6]) <= high)
    bands = inside.map(row => (value(row[4]), value(row[6])))
      + stretches.filter(((from, to)) => low <= from and to <= high)
    var reached = low
    for (from, to) in bands.sorted_by(band => band.0) {
      expect from <= reached
      reached = max(reached, to)
    }

    expect reached == high
    numbers = List.filled_by(@frequencies().size, mode => "{mode + 1}")
    expect range[4..] == numbers.filter(number => inside.any(row => row[1] == number))
    expect range[3] == match range.size {
      4 => "overload"
      5 => "mode"
      else => "modes"
    }

    spanned += bands.size
  }

  expect spanned == resonances.size + stretches.size
}

// Angles are printed to four places.
const angle_rounding = 0.00005

// Returns the angle that each mass really turns through, in the mode with this number.
fn Printout.real_angles(self, number: Int) -> List<F64> {
  List.filled_by(@sample.masses.size, mass => {
    value(@row("Shape of mode {number},", "m{mass}")[1]) * @speed(mass)
  })
}

test "the printed shapes obey Newton's law, and their largest angle is 1" (seed: Int) {
  sample = samples.sample(seed, decades: each(0.0, 1.0), gear_loops: each(0, 1))
  printed = print_sample(sample, seed)
  for i, frequency in printed.frequencies() {
    expect printed.rows("Shape of mode {i + 1},").map(row => value(row[1]).abs()).max() == 1.0
    angles = printed.real_angles(i + 1)

    // This is the torque on each body as felt at the reference, and how far rounding could move it.
    var torques = List.filled(sample.body_count, 0.0), slack = copy torques
    for index, mass in sample.masses {
      rate = (frequency * tau).powi(2) * mass.inertia * printed.speed(index)
      torques[mass.body] += rate * angles[index]
      slack[mass.body] += (rate * printed.speed(index)) * (angle_rounding + precision)
    }

    for shaft in sample.shafts {
      for (near, far) in [(shaft.from, shaft.to), (shaft.to, shaft.from)] {
        rate = shaft.stiffness * printed.speed(near)
        torques[sample.masses[near].body] += rate * (angles[far] - angles[near])
        slack[sample.masses[near].body] += rate * printed.speed(near) * 2.0 * angle_rounding
      }
    }

    for body, torque in torques { expect torque.abs() <= slack[body] * (1.0 + precision) }
  }
}

test "the printed twists, torques and shares are those of the real shafts" (seed: Int) {
  sample = samples.sample(seed, decades: each(0.0, 1.0, 28.0), gear_loops: each(0, 1))
  printed = print_sample(sample, seed)
  for i, mode in printed.rows("Modes") {
    title = "Shafts in mode {i + 1}\n"
    angles = printed.real_angles(i + 1)
    energy = math.sum_of(printed.rows(title), row => value(row[1]) * value(row[2]))
    largest = printed.rows(title).map(row => value(row[3])).max()
    expect printed.rows(title).size == sample.shafts.size
    for index, shaft in sample.shafts {
      row = printed.row(title, "s{index}")
      (twist, torque, share) = (value(row[1]), value(row[2]), value(row[3]))
      slack = 2.0 * angle_rounding * printed.speed(shaft.from).abs()
      expect is_close(twist, (angles[shaft.from] - angles[shaft.to]).abs(), slack)
      expect is_close(torque, twist * shaft.stiffness)
      expect is_close(share, 100.0 * twist * torque / energy, slack: 0.05)

      // The list of modes names the shaft that this table shows to strain most.
      if mode.has("s{index}") and not mode.has("blend") {
        expect share.is_near(largest else 0.0, 0.11)
        expect mode.any(word => word.starts_with("(") and value(word[1..]) == largest)
      }
    }

    expect mode[2].starts_with("s")
  }
}

// `parts` has each source's part of each shaft's load, and `share` is the highest share of its
// limit that any shaft has.
data ExactLoads { parts: List<List<F64>>, carried: List<F64>, share: F64 }

fn Printout.exact_loads(self, rpm: F64) -> ExactLoads {
  parts = @sources.map(source => {
    omega = rpm * @speed(source.mass).abs() * source.per_turn * tau / 60.0
    push = Push { mass: source.mass, re: 1.0, im: 0.0 }
    exact_vibration.shaft_torques(@sample, @sample.shafts.map(_ => 20), [push], omega)
  })

  carried = List.filled_by(@limits.size, shaft => math.sum_of(parts, part => part[shaft]))
  share = List.filled_by(@limits.size, shaft => carried[shaft] / @limits[shaft]).max() else 0.0
  ExactLoads { parts, carried, share }
}

// Where a source meets a mode, and the rows that name those two in each table of resonances.
data Meeting { rpm: F64, source: Size, passed: List<List<Text>>, near: List<List<Text>> }

// The frequencies are the program's own, since the printed ones are too rough at a resonance.
fn Printout.meetings(self) -> List<Meeting> {
  var meetings = List<Meeting>()
  for i, frequency in setup.frequencies_of(@input) {
    for index, source in @sources {
      cause: List<Text> = ["{i + 1}", "m{source.mass}", "{source.per_turn}"]
      meetings.push(Meeting {
        rpm: 60.0 * frequency / (source.per_turn * @speed(source.mass).abs()),
        source: index,
        passed: @rows("Passed").filter(row => row[1..4] == cause),
        near: @rows("Resonances").filter(row => row[1..4] == cause),
      })
    }
  }

  meetings
}

fn Printout.stretches(self) -> List<List<Text>> {
  @rows("Overloads that bar further speeds of m{@reference}\n")
}

test "each resonance's printed loads are the train's own, and just the overloads bar" (seed: Int) {
  printed = print_loaded_sample(seed)
  for met in printed.meetings() {
    expect met.passed.size == if met.rpm < 300.0 { 1 } else { 0 }
    expect met.near.size == if 1.1 * met.rpm > 299.99 and 0.9 * met.rpm < 1200.01 { 1 } else { 0 }
    if met.passed.is_empty() and met.near.is_empty() { continue }

    exact = printed.exact_loads(met.rpm)
    for row in met.passed + met.near {
      shaft = row[4][1..].to_int() else panic("it names a shaft")
      expect is_close(value(row[5]), exact.share * printed.limits[shaft], slack: 1e-7)
      expect is_close(value(row[5]), exact.carried[shaft], slack: 1e-7)
      expect is_close(value(row[6]), exact.parts[met.source][shaft], slack: 1e-7)
      expect is_close(value(row[7]), 100.0 * exact.share, slack: 0.05)
    }

    for row in met.near { expect (row[8] != "nothing") == (exact.share >= 0.999999) }
  }
}

test "each shaft's printed highest load is its highest at the listed resonances" (seed: Int) {
  printed = print_loaded_sample(seed)
  listed = printed.meetings()
    .filter(met => not met.near.is_empty())
    .map(met => (met.rpm, printed.exact_loads(met.rpm).carried))
  peaks = printed.rows("Highest loads")
  expect peaks.size == if listed.is_empty() { 0 } else { printed.limits.size }
  for shaft, row in peaks {
    highest = listed.map(((_, carried)) => carried[shaft]).max() else 0.0
    expect row[0] == "s{shaft}" and is_close(value(row[1]), highest, slack: 1e-7)
    expect is_close(value(row[2]), 100.0 * highest / printed.limits[shaft], slack: 0.05)
    expect listed.any(((rpm, carried)) => {
      is_close(value(row[3]), rpm, slack: 0.005) and is_close(carried[shaft], highest, slack: 1e-7)
    })
  }
}

test "a printed stretch ends just beyond its overloads, unless it's cut off" (seed: Int) {
  printed = print_loaded_sample(seed)
  for row in printed.stretches() {
    for (end, inward) in [(value(row[2]), 0.01), (value(row[4]), -0.01)] {
      if end == printed.low or end == printed.high { continue }
      expect printed.exact_loads(end).share < 0.999999
      expect 0.999999 <= printed.exact_loads(end + inward).share <= (value(row[1]) + 0.05) / 100.0
    }
  }
}

test "with torques, the barred ranges span just the overloads and the stretches" (seed: Int) {
  printed = print_loaded_sample(seed)
  printed.expect_ranges_to_span(
    printed.rows("Resonances").filter(row => row[8] != "nothing").map(row => row[..4] + row[8..]),
    printed.stretches().map(row => (value(row[2]), value(row[4]))),
  )
}

// A row of the last table, with its ends in hundredths of an rpm.
data Row { low: Int, high: Int, modes: List<Int> }

// Returns all that's above the last table, its heading and its rows.
fn cut_at_last_table(input: Str) -> (Text, Text, List<Row>) {
  sections = write(analysis.analyze(input), with_shapes: true).split_text("\n\n")
  lines = sections[sections.size - 1].lines()
  rows = lines[1..].map(line => {
    figures = line.replace(",", "").replace(".", "").words().filter_map(word => word.to_int())
    Row { low: figures[0], high: figures[1], modes: figures[2..] }
  })

  (sections[..sections.size - 1].join("\n\n"), lines[0], rows)
}

// Walks each end out by hundredths until it may stop, and joins the rows that then meet.
fn walk_outward(rows: [Row], step: Int, bottom: Int, top: Int) -> List<Row> {
  var walked = List<Row>()
  for row in rows {
    var grown = row
    while grown.low % step != 0 and grown.low != bottom { grown.low -= 1 }
    while grown.high % step != 0 and grown.high != top { grown.high += 1 }
    if walked.last() is some(last) and grown.low <= last.high {
      grown.low = last.low
      grown.modes = Set.of(last.modes + row.modes).keys().sorted()
      _ = walked.pop()
    }

    walked.push(grown)
  }

  walked
}

test "a step rounds the last table outward, and changes nothing above it" (seed: Int) {
  sample = samples.sample(seed, decades: each(0.0, 1.0), gear_loops: 0)
  var rng = random.stream(seed, 1)
  bottom = rng.below(2) * rng.below(60_000)
  top = bottom + rng.below(200_000)
  step = rng.between(1, each(10, 10_000, 300_000))
  var lines = sample.text.lines().map(line => Text(line))
  lines.push("speed m0 {train.Rpm.units(bottom)} {train.Rpm.units(top)}")
  lines.push("margin {rng.below(15)}")
  for i, _ in sample.shafts {
    lines.append(["damping 2 s{i}", "limit {rng.between(1, 20)} s{i}"])
  }

  for _ in 0..rng.between(1, 4) {
    (mass, rate) = (rng.below(sample.masses.size), F64(rng.between(1, 12)) / 128.0)
    lines.push(if rng.chance(0.5) { "pulses m{mass} {rate}" } else { "torque {rate} 1 m{mass}" })
  }

  (plain_above, plain_heading, plain_rows) = cut_at_last_table(lines.join("\n"))
  lines.insert(rng.below(lines.size + 1), "step {train.Rpm.units(step)}")
  (above, heading, rows) = cut_at_last_table(lines.join("\n"))

  expect above == plain_above
  suffix = if rows.is_empty() { "" } else { ", in steps of {train.Rpm.units(step)} rpm" }
  expect heading == plain_heading + suffix
  expect rows == walk_outward(plain_rows, step, bottom, top)
}
