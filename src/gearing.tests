import ./parse

// The links begin on line 1. `a` is the reference.
fn speeds_of(links: Str, names: Str) -> Text {
  masses = names.words().map(name => "mass {name} 1").join("\n")
  found = speeds(parse.parse("{links}\n{masses}\nspeed a 0 1")) catch refusal {
    return refusal.message()
  }

  found.map(speed => speed.text()).join(" ")
}

expect speeds_of("", "a") == "1"
expect speeds_of("mesh a 20 b 60\nshaft s c b 1\nmesh d 7 c 30", "d c b a") == "10/7 -1/3 -1/3 1"
expect speeds_of("mesh a 20 b 80 internal", "a b") == "1 1/4"
expect speeds_of("shaft s b c 1", "a b c") == "line 3: no shafts or gears join 'b' to 'a'"

test "two paths to one wheel are accepted only if their ratios agree" {
  paths =
    "shaft in a p 1\nmesh p 20 b 40\nmesh p 20 c 60\nshaft s b d 1\nshaft t c e 1\nmesh d 20 f 90\n"
  expect speeds_of(paths + "mesh e 30 f 90", "a p b c d e f") == "1 1 -1/2 -1/3 -1/2 -1/3 1/9"
  expect speeds_of(paths + "mesh e 31 f 90", "a p b c d e f")
    == "the loop on lines 2, 3, 4, 5, 6, 7 has conflicting ratios: "
      + "'f' would turn at both 1/9 and 31/270 times the speed of 'a'"
}

test "a ring of three external gears jams" {
  expect speeds_of("mesh a 9 b 9\nmesh b 9 c 9\nmesh c 9 a 9", "a b c")
    == "the loop on lines 1, 2, 3 has conflicting ratios: "
      + "'c' would turn at both -1 and 1 times the speed of 'a'"
}

test "a conflict that's too small for a float is refused" {
  n = 1_000_000_000_000_000_000
  expect speeds_of("shaft s a b 1\nmesh a {n} b {n + 1} internal", "a b")
    .starts_with("the loop on lines 1, 2 has conflicting ratios")
}

type Turns = Int where -6 <= it <= 6 and it != 0
type Node = Int where 0 <= it < 6

// The speeds are chosen first and the teeth are made to suit them, so every loop agrees.
test "loops that agree are accepted, and one more tooth in a loop is refused" (
  turns: [Turns; 6],
  extra: List<(Node, Node)>,
  spoiled: u8,
) {
  names = ["a", "b", "c", "d", "e", "f"]
  ring = List<(Node, Node)>.filled_by(6, i => (i, (i + 1) % 6))
  pairs = ring + extra.filter(((from, to)) => from != to)
  more_teeth = each(0, 1)
  var lines = List<Text>()
  for index, (from, to) in pairs {
    teeth = turns[to].abs() + if index == Int(spoiled) % pairs.size { more_teeth } else { 0 }
    kind = if turns[from].sign() == turns[to].sign() { "internal" } else { "" }
    lines.push("mesh {names[from]} {teeth} {names[to]} {turns[from].abs()} {kind}")
  }

  found = speeds_of(lines.join("\n"), names.join(" "))
  if more_teeth == 0 {
    expect found == turns.map(count => fraction(count, turns[0])).join(" ")
  } else {
    expect found.contains("has conflicting ratios")
  }
}

fn fraction(top: Int, bottom: Int) -> Text {
  common = top.gcd(bottom) * bottom.sign()
  if bottom == common { "{top / common}" } else { "{top / common}/{bottom / common}" }
}
