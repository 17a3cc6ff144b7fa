import ./samples
import ./setup { referred_to }

fn strains_of(text: Str, reference: Str = "a") -> List<Strain> {
  equivalent = referred_to(reference, text)
  most_strained(modes.solve(equivalent), equivalent.springs)
}

// Gives each mode's shafts, their share and the mode's twins.
fn summary(text: Str, reference: Str = "a") -> List<Text> {
  strains_of(text, reference).map(found => "{found.shafts} {found.share.to_fixed(3)} {found.twins}")
}

test "of shafts end to end the softer strains most, and of shafts side by side the stiffer" {
  discs = "mass a 1\nmass b 1\n"
  expect summary(discs + "mass c 0\nshaft s a c 1\nshaft t c b 3") == ["[0] 0.750 []"]
  expect summary(discs + "shaft s a b 1\nshaft t a b 3") == ["[1] 0.750 []"]
}

test "a fast shaft that twists further may still strain less" {
  // `t` twists 2.5 times as far as `s`, under a tenth of the torque.
  text = "mass a 1\nmass g 0\nmass h 0\nmass b 1\nshaft s a g 100\nmesh g 100 h 10\nshaft t h b 4"
  expect summary(text, each("a", "b")) == ["[0] 0.800 []"]
}

test "identical branches are all named, whichever blends the solver picks" {
  text = "mass a 1\nmass b 1\nmass c 1\nmass d 1\nshaft s a b 1\nshaft t a c 1\nshaft u a d 1"
  expect summary(text) == ["[0, 1, 2] 0.667 [1]", "[0, 1, 2] 0.667 [0]", "[0, 1, 2] 0.333 []"]
}

test "shares and frequencies tie if they agree to one part in a million" {
  side_by_side = "mass a 1\nmass b 1\nshaft s a b 1\nshaft t a b"
  expect strains_of("{side_by_side} 1.0000009")[0].shafts == [0, 1]
  expect strains_of("{side_by_side} 1.0000011")[0].shafts == [1]

  // The hub all but stands still, so each branch's frequency goes as the root of its stiffness.
  branches = "mass a 1e20\nmass b 1\nmass c 1\nshaft s a b 1\nshaft t a c"
  expect summary("{branches} 1.0000018") == ["[0, 1] 1.000 [1]", "[0, 1] 1.000 [0]"]
  expect summary("{branches} 1.0000022") == ["[0] 1.000 []", "[1] 1.000 []"]
}

test "two modes that agree blend, even if a third agrees with only one of them" {
  // The frequencies are 0.95 and then 0.1 parts in a million apart.
  masses = "mass a 1e20\nmass b 1\nmass c 1\nmass d 1\n"
  expect summary(masses + "shaft s a b 1\nshaft t a c 1.0000019\nshaft u a d 1.0000021")
    == ["[0, 1] 1.000 [1]", "[0, 1, 2] 1.000 [0, 2]", "[1, 2] 1.000 [1]"]
}

test "a shaft that gears hold at both ends isn't named" {
  text = "mass a 1\nmass b 1\nmass c 1\nmesh a 9 b 9 internal\nshaft held a b 1\nshaft s b c 1e9"
  expect summary(text) == ["[1] 1.000 []"]
}

// Stiffening a shaft by a small fraction raises omega^2 by that fraction times the shaft's share of
// the strain energy. This measures that, so it doesn't depend on the shapes.
test "the named shaft is the one that the frequency depends on most" (seed: Int, reference: u8) {
  sample = samples.sample(seed, decades: each(0.0, 2.0, 28.0), gear_loops: each(0, 1))
  name = "m{Int(reference) % sample.masses.size}"
  equivalent = referred_to(name, sample.text)
  before = modes.solve(equivalent)
  after = List.filled_by(sample.shafts.size, shaft => {
    var stiffer = copy equivalent
    stiffer.springs[shaft].stiffness *= 1.0 + 1e-9
    modes.solve(stiffer)
  })

  for i, found in most_strained(before, equivalent.springs) {
    near = modes_near(before, i, 1e-4)

    // Modes that nearly share a frequency trade energy too quickly to be measured this way. Those
    // that share it exactly can be measured together.
    if near.size > 1 and near != modes_near(before, i, 1e-14) { continue }

    shares = after.map(changed => math.sum_of(near, mode => {
      ((changed[mode].frequency / before[mode].frequency).powi(2) - 1.0) / 1e-9
    }))

    expect found.twins == near.filter(mode => mode != i)
    expect not found.shafts.is_empty()
    for shaft in found.shafts { expect shares[shaft].is_near(found.share, 1e-4) }
    expect shares.all(share => share <= found.share + 1e-4)
  }
}

fn modes_near(found: [Mode], index: Size, within: F64) -> List<Size> {
  List<Size>
    .filled_by(found.size, other => other)
    .filter(other => (found[other].frequency / found[index].frequency).is_near(1.0, within))
}
