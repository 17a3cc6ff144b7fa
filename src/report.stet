// Lays the results out as text.
import printf
import unicode
import ./modes { Mode }
import ./referred { Referred }
import ./strain { Strain }
import ./train { Train }

pub fn referred_train(train: Train, referred: Referred) -> Text {
  var masses: List<List<Text>> = [["mass", "speed ratio", "inertia (kg m^2)"]]
  for index, mass in referred.masses {
    masses.push([train.masses[index].name, mass.ratio.text(), number(mass.inertia)])
  }

  var shafts: List<List<Text>> = [["shaft", "stiffness (N m/rad)"]]
  for index, spring in referred.springs {
    shafts.push([train.shafts[index].name, number(spring.stiffness)])
  }

  reference = train.masses[train.reference].name
  section("Masses, referred to {reference}", masses, [:left, :right, :right])
    + "\n"
    + section("Shafts, referred to {reference}", shafts, [:left, :right])
}

pub fn mode_list(train: Train, modes: [Mode], strains: [Strain]) -> Text {
  if modes.is_empty() { return "No modes: the train can only turn as a whole.\n" }
  var rows: List<List<Text>> = [["mode", "Hz", "strains most"]]
  for index, mode in modes {
    rows.push(["{index + 1}", number(mode.frequency), describe_strain(train, strains[index])])
  }

  section("Modes", rows, [:right, :right, :left])
}

fn describe_strain(train: Train, strain: Strain) -> Text {
  names = strain.shafts.map(shaft => train.shafts[shaft].name).join(", ")
  amount = "{percent(strain.share)} of the strain energy{if strain.shafts.size > 1 { " each" } else { "" }}"
  if strain.twins.is_empty() { return "{names} ({amount})" }
  "{names} (up to {amount}, in a blend with {mode_numbers(strain.twins)})"
}

fn mode_numbers(indexes: [Size]) -> Text {
  numbers = indexes.map(index => "{index + 1}").join(", ")
  if indexes.size == 1 { "mode {numbers}" } else { "modes {numbers}" }
}

fn percent(share: F64) -> Text { "{(share * 100.0).to_fixed(1)}%" }

// Writes six significant digits.
fn number(value: F64) -> Text { printf.format_double(value, 'g', 6) }

fn section(title: Str, rows: [List<Text>], alignments: [unicode.Align]) -> Text {
  lines = unicode.format_table(rows, alignments).lines().map(line => "  {line}\n")
  "{title}\n{lines.join("")}"
}
