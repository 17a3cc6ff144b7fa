// Random trains for tests. Each comes with its speeds and bodies, which are chosen here and not
// worked out by the program.
import big { Integer }
import math { tau }
import random

// Mass i is named "m{i}". It makes `turns` turns in the time that each other mass makes its own.
pub data Mass { inertia: F64, turns: Int, body: Size }
pub data Shaft { from: Size, to: Size, stiffness: F64 }
pub data Sample { masses: List<Mass>, shafts: List<Shaft>, body_count: Size, text: Text }

// The train has branches, gears, loops and masses with no inertia. Its inertias and stiffnesses lie
// within `decades` powers of ten of 1, so with 0 many modes share a frequency. The text has no line
// for the speed. Shafts close some loops, and meshes close `gear_loops` more.
pub fn sample(seed: Int, decades: F64, gear_loops: Size) -> Sample {
  var rng = random.new(seed)
  var made = Sample { masses: [], shafts: [], body_count: 1, text: "" }
  made.add_mass(Mass { inertia: amount(edit rng, decades), turns: 1, body: 0 })
  for _ in 0..rng.between(1, 8) {
    index = made.masses.size
    parent = rng.below(index)
    inertia = if rng.chance(0.25) { 0.0 } else { amount(edit rng, decades) }
    if rng.chance(0.3) {
      turns = rng.between(1, 4) * if rng.chance(0.5) { 1 } else { -1 }
      made.add_mass(Mass { inertia, turns, body: made.masses[parent].body })
      made.add_mesh(parent, index)
    } else {
      made.add_mass(Mass { inertia, turns: made.masses[parent].turns, body: made.body_count })
      made.body_count += 1
      made.add_shaft(Shaft { from: parent, to: index, stiffness: amount(edit rng, decades) })
    }
  }

  for _ in 0..rng.below(6) {
    from = rng.below(made.masses.size)
    to = rng.below(made.masses.size)
    if from != to and made.masses[from].turns == made.masses[to].turns {
      made.add_shaft(Shaft { from, to, stiffness: amount(edit rng, decades) })
    }
  }

  for _ in 0..gear_loops {
    from = rng.below(made.masses.size)
    to = (from + rng.between(1, made.masses.size - 1)) % made.masses.size
    made.add_mesh(from, to)
    made.join_bodies(made.masses[from].body, made.masses[to].body)
  }

  made
}

// The train's parts come in three sizes, within `decades` powers of ten of 1. A shaft is mostly as
// stiff as its mass is heavy, so parts of very different sizes share frequencies.
pub fn tuned_sample(seed: Int, decades: F64) -> Sample {
  var rng = random.new(seed)
  sizes = List.filled_by(3, _ => amount(edit rng, decades))
  var made = Sample { masses: [], shafts: [], body_count: 1, text: "" }
  made.add_mass(Mass { inertia: sizes[0] * F64(rng.between(1, 3)), turns: 1, body: 0 })
  for index in 1..=rng.between(3, 8) {
    inertia = sizes[rng.below(3)]
    stiffness = if rng.chance(0.8) { inertia } else { sizes[rng.below(3)] }
    made.add_mass(Mass { inertia, turns: 1, body: index })
    made.add_shaft(Shaft { from: rng.below(min(index, 3)), to: index, stiffness })
    made.body_count += 1
  }

  made
}

fn amount(edit rng: random.Rng, decades: F64) -> F64 {
  F64(10).pow(decades * (2.0 * rng.float() - 1.0))
}

fn Sample.add_mass(edit self, mass: Mass) {
  @text.add("mass m{@masses.size} {mass.inertia}\n")
  @masses.push(mass)
}

fn Sample.add_shaft(edit self, shaft: Shaft) {
  @text.add("shaft s{@shafts.size} m{shaft.from} m{shaft.to} {shaft.stiffness}\n")
  @shafts.push(shaft)
}

fn Sample.add_mesh(edit self, from: Size, to: Size) {
  (a, b) = (@masses[from].turns, @masses[to].turns)
  kind = if a.sign() == b.sign() { "internal" } else { "" }
  @text.add("mesh m{from} {10 * b.abs()} m{to} {10 * a.abs()} {kind}\n")
}

// The bodies stay numbered in the order of their first masses.
fn Sample.join_bodies(edit self, a: Size, b: Size) {
  if a == b { return }
  for edit mass in @masses {
    if mass.body == max(a, b) {
      mass.body = min(a, b)
    } else if mass.body > max(a, b) {
      mass.body -= 1
    }
  }

  @body_count -= 1
}

// Counts the train's natural frequencies below this one, free rotation included, with no rounding
// and without solving for any. That's how often the leading minors of K - omega^2 M change sign.
pub fn Sample.count_below(self, frequency: F64) -> Int {
  size = @body_count
  var matrix = List.filled(size, List.filled(size, Integer.from_int(0)))
  for mass in @masses {
    term = exact((frequency * tau).powi(2)).mul(exact(mass.inertia)).mul_int(mass.turns.pow(2))
    matrix[mass.body][mass.body] = matrix[mass.body][mass.body].sub(term)
  }

  for shaft in @shafts {
    ends = [(@masses[shaft.from], 1), (@masses[shaft.to], -1)]
    for (a, a_sign) in ends {
      for (b, b_sign) in ends {
        term = exact(shaft.stiffness).mul(exact(1.0)).mul_int(a_sign * a.turns * b_sign * b.turns)
        matrix[a.body][b.body] = matrix[a.body][b.body].add(term)
      }
    }
  }

  // Bareiss's elimination leaves each leading minor on the diagonal.
  var previous = Integer.from_int(1), changes = 0
  for k in 0..size {
    minor = matrix[k][k]
    if minor.sign() != previous.sign() { changes += 1 }
    for i in k + 1..size {
      for j in k + 1..size {
        cross = matrix[i][j].mul(minor).sub(matrix[i][k].mul(matrix[k][j]))
        matrix[i][j] = (cross.div_rem_floor(previous) else panic("no minor is 0")).quotient
      }
    }

    previous = minor
  }

  changes
}

// Scales a float up until it's whole.
pub fn exact(value: F64) -> Integer {
  Integer.from_float(value.ldexp(300)) else panic("it's finite")
}
