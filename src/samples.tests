// Random trains for tests. Each comes with its speeds and bodies, which are chosen here and not
// worked out by the program.
import random

// Mass i is named "m{i}". It makes `turns` turns in the time that each other mass makes its own.
pub data Mass { inertia: F64, turns: Int, body: Size }
pub data Shaft { from: Size, to: Size, stiffness: F64 }
pub data Sample { masses: List<Mass>, shafts: List<Shaft>, body_count: Size, text: Text }

// The train has branches, gears, loops and masses with no inertia. Its inertias and stiffnesses lie
// within `decades` powers of ten of 1, so with 0 many modes share a frequency. The text has no line
// for the speed. Shafts close some loops, and meshes close `gear_loops` more.
pub fn sample(seed: Int, decades: F64, gear_loops: Size) -> Sample {
  var rng = random.new(seed)
  var made = Sample { masses: [], shafts: [], body_count: 1, text: "" }
  made.add_mass(Mass { inertia: amount(edit rng, decades), turns: 1, body: 0 })
  for _ in 0..rng.between(1, 8) {
    index = made.masses.size
    parent = rng.below(index)
    inertia = if rng.chance(0.25) { 0.0 } else { amount(edit rng, decades) }
    if rng.chance(0.3) {
      turns = rng.between(1, 4) * if rng.chance(0.5) { 1 } else { -1 }
      made.add_mass(Mass { inertia, turns, body: made.masses[parent].body })
      made.add_mesh(parent, index)
    } else {
      made.add_mass(Mass { inertia, turns: made.masses[parent].turns, body: made.body_count })
      made.body_count += 1
      made.add_shaft(Shaft { from: parent, to: index, stiffness: amount(edit rng, decades) })
    }
  }

  for _ in 0..rng.below(6) {
    from = rng.below(made.masses.size)
    to = rng.below(made.masses.size)
    if from != to and made.masses[from].turns == made.masses[to].turns {
      made.add_shaft(Shaft { from, to, stiffness: amount(edit rng, decades) })
    }
  }

  for _ in 0..gear_loops {
    from = rng.below(made.masses.size)
    to = (from + rng.between(1, made.masses.size - 1)) % made.masses.size
    made.add_mesh(from, to)
    made.join_bodies(made.masses[from].body, made.masses[to].body)
  }

  made
}

fn amount(edit rng: random.Rng, decades: F64) -> F64 {
  F64(10).pow(decades * (2.0 * rng.float() - 1.0))
}

fn Sample.add_mass(edit self, mass: Mass) {
  @text.add("mass m{@masses.size} {mass.inertia}\n")
  @masses.push(mass)
}

fn Sample.add_shaft(edit self, shaft: Shaft) {
  @text.add("shaft s{@shafts.size} m{shaft.from} m{shaft.to} {shaft.stiffness}\n")
  @shafts.push(shaft)
}

fn Sample.add_mesh(edit self, from: Size, to: Size) {
  (a, b) = (@masses[from].turns, @masses[to].turns)
  kind = if a.sign() == b.sign() { "internal" } else { "" }
  @text.add("mesh m{from} {10 * b.abs()} m{to} {10 * a.abs()} {kind}\n")
}

// The bodies stay numbered in the order of their first masses.
fn Sample.join_bodies(edit self, a: Size, b: Size) {
  if a == b { return }
  for edit mass in @masses {
    if mass.body == max(a, b) {
      mass.body = min(a, b)
    } else if mass.body > max(a, b) {
      mass.body -= 1
    }
  }

  @body_count -= 1
}
