// Solves a referred train for its natural frequencies and mode shapes.
//
// It takes the bodies out one at a time, and joins each one's neighbors by the shafts that would do
// the same job (the star-mesh transform). That factors the stiffness matrix, with two benefits:
// - The last body has nothing to twist against. That's the free rotation, and it's left out by
//   counting, so no threshold has to tell it from a slow mode.
// - Nothing is subtracted, so a soft coupling isn't rounded away beside a very stiff shaft.
// The natural frequencies are then the singular values of the factor, scaled by the inertias.
import math { tau }
import ./jacobi
import ./referred { Referred, Spring }

// In Hz. A fault in the solver has to stop the run: 0 would pass free rotation off as a mode, and a
// NaN is near no speed, so it would bar nothing.
pub type Frequency = F64 where 0.0 < it <= F64.max_value()

// There's an angle for each body, scaled so that the largest is 1, and a twist for each spring,
// which is the angle of its `from` end less that of its `to` end.
pub data Mode { frequency: Frequency, angles: List<F64>, twists: List<F64> }

// A neighbor, and its share of the stiffness that held a body when that was taken out.
data Neighbor { body: Size, share: F64 }

// A body that was taken out, and the total stiffness that held it to the bodies that were left.
data Removal { body: Size, stiffness: F64, neighbors: List<Neighbor> }

// Returns the modes, slowest first. There's one fewer than there are bodies with inertia.
pub fn solve(referred: Referred) -> List<Mode> {
  claim result.size == referred.heavy_body_count() - 1

  inertias = referred.body_inertias()
  removals = remove_bodies(referred, inertias)
  light_count = inertias.count(inertia => inertia == 0.0)
  heavy = removals[light_count..]
  columns = heavy.map(removal => factor_column(removal, inertias))
  jacobi.refine(columns, jacobi.singular_values(columns)).map(singular => {
    // A body with no inertia is always where its shafts balance.
    var offsets = List.filled(light_count, 0.0)
    for i, removal in heavy { offsets.push(singular.vector[i] / removal.stiffness.sqrt()) }
    shape(singular.value / tau, leads(removals, offsets), inertias, referred.springs)
  })
}

// Takes out all of the bodies but one.
fn remove_bodies(referred: Referred, inertias: [F64]) -> List<Removal> {
  require referred.body_count >= 1
  claim result.size == referred.body_count - 1

  var between = stiffness_between_bodies(referred)
  var left = List<Size>.filled_by(referred.body_count, body => body), removals = List<Removal>()
  while left.size > 1 {
    next =
      left.find_max_by(body => urgency(inertias[body], between[body])) else panic("some are left")
    removals.push(remove_body(edit between, left.remove(next)))
  }

  removals
}

// A body with no inertia adds no mode, so those go first. Then taking the one that would vibrate
// fastest by itself keeps the factor well conditioned, as the Jacobi rotations need.
fn urgency(inertia: F64, stiffnesses: [F64]) -> F64 {
  if inertia == 0.0 { F64.infinity() } else { math.sum(stiffnesses) / inertia }
}

fn stiffness_between_bodies(referred: Referred) -> List<List<F64>> {
  var between = List.filled(referred.body_count, List.filled(referred.body_count, 0.0))
  for spring in referred.springs {
    if spring.from == spring.to { continue }  // Gears hold both of its ends, so it never twists.
    between[spring.from][spring.to] += spring.stiffness
    between[spring.to][spring.from] += spring.stiffness
  }

  between
}

fn remove_body(edit between: [List<F64>], body: Size) -> Removal {
  stiffness = math.sum(between[body])
  var neighbors = List<Neighbor>()
  for other, part in between[body] {
    if part > 0.0 {
      neighbors.push(Neighbor { body: other, share: part / stiffness })
    }
  }

  for a in neighbors {
    between[a.body][body] = 0.0
    for b in neighbors {
      if a.body != b.body { between[a.body][b.body] += a.share * b.share * stiffness }
    }
  }

  Removal { body, stiffness, neighbors }
}

fn factor_column(removal: Removal, inertias: [F64]) -> List<F64> {
  var column = List.filled(inertias.size, 0.0)
  column[removal.body] = (removal.stiffness / inertias[removal.body]).sqrt()
  for neighbor in removal.neighbors {
    column[neighbor.body] = -neighbor.share * (removal.stiffness / inertias[neighbor.body]).sqrt()
  }

  column
}

// Puts the bodies back, last first, and returns how far each body turns ahead of each other one.
// `offsets` says how far each removed body is from where its shafts would balance.
//
// A very stiff shaft's twist would be lost in the difference of two angles, so this never works out
// an angle. It measures each body from the neighbor that holds it most tightly.
fn leads(removals: [Removal], offsets: [F64]) -> List<List<F64>> {
  count = removals.size + 1
  var lead = List.filled(count, List.filled(count, 0.0))
  for i, removal in reverse removals {
    tightest =
      removal.neighbors.max_by(neighbor => neighbor.share) else panic("the train is in one piece")
    ahead = offsets[i] + math.sum_of(
      removal.neighbors,
      neighbor => neighbor.share * lead[neighbor.body][tightest.body],
    )

    // What this writes for a body that isn't back yet is replaced when that body's turn comes.
    for other in 0..count {
      if other == removal.body { continue }
      lead[removal.body][other] = ahead + lead[tightest.body][other]
      lead[other][removal.body] = -lead[removal.body][other]
    }
  }

  lead
}

fn shape(frequency: Frequency, lead: [List<F64>], inertias: [F64], springs: [Spring]) -> Mode {
  // A mode has no angular momentum, so each angle is the body's lead over the train's mean.
  total = math.sum(inertias)
  angles = lead.map(row => math.dot(row, inertias) / total)

  // The first of the largest is made positive, so that rounding can't flip a symmetric shape.
  largest = angles.map(angle => angle.abs()).max() else panic("a train has a body")
  unit =
    angles.first_where(angle => angle.abs() >= largest * (1.0 - 1e-9)) else panic("one is largest")
  Mode {
    frequency,
    angles: angles.map(angle => angle / unit),
    twists: springs.map(spring => lead[spring.from][spring.to] / unit),
  }
}
