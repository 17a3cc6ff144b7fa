// Lays the results out as text.
import unicode
import ./ratio { Ratio }
import ./train { Train }

pub fn speeds(train: Train, ratios: [Ratio]) -> Text {
  var rows: List<List<Text>> = [["mass", "ratio"]]
  for index, mass in train.masses { rows.push([mass.name, ratios[index].text()]) }
  section("Turns for each turn of {train.masses[train.reference].name}", rows, [:left, :right])
}

fn section(title: Str, rows: [List<Text>], alignments: [unicode.Align]) -> Text {
  lines = unicode.format_table(rows, alignments).lines().map(line => "  {line}\n")
  "{title}\n{lines.join("")}"
}
