// Lays the results out as text.
import printf
import unicode
import ./modes { Mode }
import ./referred { Referred }
import ./train { Train }

pub fn referred_train(train: Train, referred: Referred) -> Text {
  var masses: List<List<Text>> = [["mass", "speed ratio", "inertia (kg m^2)"]]
  for index, mass in referred.masses {
    masses.push([train.masses[index].name, mass.ratio.text(), number(mass.inertia)])
  }

  var shafts: List<List<Text>> = [["shaft", "stiffness (N m/rad)"]]
  for index, spring in referred.springs {
    shafts.push([train.shafts[index].name, number(spring.stiffness)])
  }

  reference = train.masses[train.reference].name
  section("Masses, referred to {reference}", masses, [:left, :right, :right])
    + "\n"
    + section("Shafts, referred to {reference}", shafts, [:left, :right])
}

pub fn mode_list(modes: [Mode]) -> Text {
  if modes.is_empty() { return "No modes: the train can only turn as a whole.\n" }
  var rows: List<List<Text>> = [["mode", "Hz"]]
  for index, mode in modes { rows.push(["{index + 1}", number(mode.frequency)]) }
  section("Modes", rows, [:right, :right])
}

// Writes six significant digits.
fn number(value: F64) -> Text { printf.format_double(value, 'g', 6) }

fn section(title: Str, rows: [List<Text>], alignments: [unicode.Align]) -> Text {
  lines = unicode.format_table(rows, alignments).lines().map(line => "  {line}\n")
  "{title}\n{lines.join("")}"
}
