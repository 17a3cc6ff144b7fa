// Lays the results out as text.
import printf
import unicode
import ./analysis { Analysis }
import ./barred
import ./loads
import ./modes { Mode }
import ./referred { Referred }
import ./resonance { Resonance }
import ./strain { Strain }
import ./train { SpeedRange, Train }

pub fn write(found: Analysis, with_shapes: Bool) -> Text {
  var sections: List<Text> = [referred_masses(found.train(), found.referred())]
  if not found.train().shafts.is_empty() {
    sections.push(referred_shafts(found.train(), found.referred()))
  }

  sections.push(mode_list(found))
  if with_shapes {
    for index, mode in found.modes {
      sections.push(mode_angles(found, index + 1, mode))
      sections.push(mode_twists(found, index + 1, mode))
    }
  }

  if not found.resonances.passed.is_empty() { sections.push(passed_list(found)) }
  if not found.resonances.near.is_empty() { sections.push(near_list(found)) }
  if not found.peaks.is_empty() { sections.push(peak_list(found)) }
  if not found.stretches.is_empty() { sections.push(stretch_list(found)) }
  sections.push(barred_list(found))
  sections.join("\n")
}

fn referred_masses(train: Train, referred: Referred) -> Text {
  var rows: List<List<Text>> = [["mass", "speed ratio", "inertia (kg m^2)"]]
  for index, mass in referred.masses {
    rows.push([train.masses[index].name, mass.ratio.text(), number(mass.inertia)])
  }

  section("Masses, referred to {train.reference_name()}", rows, [:left, :right, :right])
}

fn referred_shafts(train: Train, referred: Referred) -> Text {
  var rows: List<List<Text>> = [["shaft", "stiffness (N m/rad)"]]
  for index, spring in referred.springs {
    rows.push([train.shafts[index].name, number(spring.stiffness)])
  }

  section("Shafts, referred to {train.reference_name()}", rows, [:left, :right])
}

fn mode_list(found: Analysis) -> Text {
  if found.modes.is_empty() { return "No modes: the train can only turn as a whole.\n" }
  var rows: List<List<Text>> = [["mode", "Hz", "strains most"]]
  for index, mode in found.modes {
    rows.push([
      "{index + 1}",
      number(mode.frequency),
      describe_strain(found.train(), found.strains[index]),
    ])
  }

  section("Modes", rows, [:right, :right, :left])
}

fn mode_angles(found: Analysis, mode_number: Int, mode: Mode) -> Text {
  var rows: List<List<Text>> = [["mass", "referred angle (rad)"]]
  for index, mass in found.referred().masses {
    // Adding 0 turns -0 into 0, so that a mass which stands still has no sign.
    rows.push([
      found.train().masses[index].name,
      (mode.angles[mass.body].round_to(4) + 0.0).to_fixed(4),
    ])
  }

  section("Shape of mode {mode_number}, at {number(mode.frequency)} Hz", rows, [:left, :right])
}

// A designer works out stress from the real shaft, so these aren't referred.
fn mode_twists(found: Analysis, mode_number: Int, mode: Mode) -> Text {
  shares = strain.energy_shares(mode, found.referred().springs)
  var rows: List<List<Text>> = [["shaft", "real twist (rad)", "real torque (N m)", "strain energy"]]
  for index, shaft in found.train().shafts {
    twist = (mode.twists[index] * found.referred().masses[shaft.from].speed).abs()
    rows.push([shaft.name, number(twist), number(twist * shaft.stiffness), percent(shares[index])])
  }

  section("Shafts in mode {mode_number}", rows, [:left, :right, :right, :right])
}

fn passed_list(found: Analysis) -> Text {
  train = found.train()
  (rows, alignments) = resonance_table(train, found.resonances.passed)
  title =
    "Passed on the way up to {train.running.low} rpm, by the speed of {train.reference_name()}"
  section(title, rows, alignments)
}

fn near_list(found: Analysis) -> Text {
  var (rows, alignments) = resonance_table(found.train(), found.resonances.near)
  rows[0].push("bars")
  for index, resonance in found.resonances.near {
    rows[index + 1].push(resonance.barred_band().map(band => span(band)) else "nothing")
  }

  title = "Resonances, by the speed of {found.train().reference_name()}"
  section(title, rows, alignments + [:left])
}

// Returns the columns that both tables of resonances have, under their headings. Those about loads
// need a `torque` line.
fn resonance_table(
  train: Train,
  resonances: [Resonance],
) -> (List<List<Text>>, List<unicode.Align>) {
  var rows: List<List<Text>> = [["rpm", "mode", "pulses from", "per turn"]]
  var alignments: List<unicode.Align> = [:right, :right, :left, :right]
  for resonance in resonances { rows.push(resonance_cells(train, resonance)) }
  if train.has_torques() {
    rows[0].append(["shaft", "load (N m)", "own part (N m)", "of limit"])
    alignments.append([:left, :right, :right, :right])
    for index, resonance in resonances { rows[index + 1].append(load_cells(train, resonance)) }
  }

  (rows, alignments)
}

fn resonance_cells(train: Train, resonance: Resonance) -> List<Text> {
  source = train.sources[resonance.source]
  names = source.masses.map(mass => train.masses[mass].name).join("+")
  [resonance.speed.to_fixed(2), "{resonance.mode + 1}", names, "{source.per_turn}"]
}

fn load_cells(train: Train, resonance: Resonance) -> List<Text> {
  verdict = resonance.verdict else return ["-", "-", "-", "-"]
  (shaft, load) = (train.shafts[verdict.worst], verdict.loads[verdict.worst])
  [shaft.name, number(load), number(verdict.own_part), percent(loads.share(load, shaft))]
}

fn peak_list(found: Analysis) -> Text {
  var rows: List<List<Text>> = [["shaft", "load (N m)", "of limit", "rpm"]]
  for index, peak in found.peaks {
    shaft = found.train().shafts[index]
    share = loads.share(peak.load, shaft)
    rows.push([shaft.name, number(peak.load), percent(share), peak.speed.to_fixed(2)])
  }

  section("Highest loads at those resonances", rows, [:left, :right, :right, :right])
}

fn stretch_list(found: Analysis) -> Text {
  var rows: List<List<Text>> = [["shaft", "of limit", "bars"]]
  for stretch in found.stretches {
    rows.push([
      found.train().shafts[stretch.shaft].name,
      percent(stretch.share),
      span(stretch.band),
    ])
  }

  title = "Overloads that bar further speeds of {found.train().reference_name()}"
  section(title, rows, [:left, :right, :left])
}

fn barred_list(found: Analysis) -> Text {
  // This mustn't read as a clean result, since nothing was looked for.
  if found.train().sources.is_empty() { return "No speeds were checked: the file has no pulses.\n" }

  scope = "of {found.train().reference_name()} from {span(found.train().running)} rpm, "
    + "with a margin of {found.train().margin}%"
  if found.barred.is_empty() { return "No barred speeds {scope}.\n" }
  rows = found.barred.map(range => {
    causes = barred.modes_barring(range, found.resonances.near)
    cause = if causes.is_empty() { "overload" } else { mode_numbers(causes) }
    row: List<Text> = ["{range.low}", "to", "{range.high}", cause]
    row
  })

  steps = found.train().step.map(step => ", in steps of {step} rpm") else ""
  section("Barred speeds {scope}{steps}", rows, [:right, :left, :right, :left])
}

fn span(range: SpeedRange) -> Text { "{range.low} to {range.high}" }

fn describe_strain(train: Train, strain: Strain) -> Text {
  names = strain.shafts.map(shaft => train.shafts[shaft].name).join(", ")
  amount = "{percent(strain.share)} of the strain energy{if strain.shafts.size > 1 { " each" } else { "" }}"
  if strain.twins.is_empty() { return "{names} ({amount})" }
  "{names} (up to {amount}, in a blend with {mode_numbers(strain.twins)})"
}

fn mode_numbers(indexes: [Size]) -> Text {
  numbers = indexes.map(index => "{index + 1}").join(", ")
  if indexes.size == 1 { "mode {numbers}" } else { "modes {numbers}" }
}

fn percent(share: F64) -> Text { "{(share * 100.0).to_fixed(1)}%" }

// Writes six significant digits.
fn number(value: F64) -> Text { printf.format_double(value, 'g', 6) }

fn section(title: Str, rows: [List<Text>], alignments: [unicode.Align]) -> Text {
  lines = unicode.format_table(rows, alignments).lines().map(line => "  {line}\n")
  "{title}\n{lines.join("")}"
}
