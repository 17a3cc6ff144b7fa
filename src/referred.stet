// Refers a train to one shaft, which leaves an equivalent train with no gears. A part that turns
// n times as fast as the reference counts n^2 times, so that it holds the same energy as before.
import ./bodies
import ./gearing
import ./ratio { Ratio }
import ./train { Quantity, Refusal, Train }

// Gears in mesh have the same `body`.
pub data Mass { body: Size, ratio: Ratio, speed: F64, inertia: F64 } where inertia >= 0.0

// A shaft between two bodies. They're the same body if gears tie the shaft's ends together.
pub data Spring { from: Size, to: Size, stiffness: F64 }

// `masses` and `springs` are in the order of the train's masses and shafts. A mass's `speed` is its
// `ratio` as a float.
pub data Referred { masses: List<Mass>, springs: List<Spring>, body_count: Size }

// Says that `referred` is this train, with the right speeds, bodies, inertias and stiffnesses.
pub spec fn is_equivalent(referred: Referred, train: Train) -> Bool {
  gearing.speeds_fit(train, referred.masses.map(mass => mass.ratio))
    and bodies.is_grouping(
      referred.masses.map(mass => mass.body),
      referred.body_count,
      train.meshes,
    )
    and (every index, mass in referred.masses { refers_mass(mass, train.masses[index]) })
    and referred.springs.size == train.shafts.size
    and every index, spring in referred.springs {
      refers_shaft(spring, train.shafts[index], referred.masses)
    }
}

// No inertia is rounded away, so it's 0 only if it was entered as 0.
spec fn refers_mass(mass: Mass, entered: train.Mass) -> Bool {
  mass.ratio.to_float() == mass.speed
    and if entered.inertia is some(own) {
      mass.inertia == own * mass.speed * mass.speed and mass.inertia > 0.0
    } else {
      mass.inertia == 0.0
    }
}

spec fn refers_shaft(spring: Spring, shaft: train.Shaft, masses: [Mass]) -> Bool {
  masses.get(shaft.from) is some(from)
    and masses.get(shaft.to) is some(to)
    and spring.from == from.body
    and spring.to == to.body
    and spring.stiffness == shaft.stiffness * from.speed * from.speed
}

// `ratios` has each mass's speed.
pub fn refer(train: Train, ratios: [Ratio]) -> Referred {
  proved require gearing.speeds_fit(train, ratios)
  claim if succeeds { is_equivalent(result, train) }

  grouped = bodies.group(train.masses.size, train.meshes)

  var masses = List<Mass>()
  for index, mass in train.masses {
    invariant masses.size == index
    invariant every at, done in masses {
      refers_mass(done, train.masses[at])
        and done.body == grouped.of_mass[at]
        and identical(done.ratio, ratios[at])
    }

    body = grouped.of_mass[index]
    speed = float_speed(ratios[index], mass.line)
    inertia: F64 = if mass.inertia is some(own) {
      scale(own, speed, "inertia", mass.line)
    } else {
      0.0
    }

    masses.push(Mass { body, ratio: ratios[index], speed, inertia })
  }

  var springs = List<Spring>()
  for index, shaft in train.shafts {
    invariant springs.size == index

    stiffness = scale(shaft.stiffness, masses[shaft.from].speed, "stiffness", shaft.line)
    springs.push(Spring { from: masses[shaft.from].body, to: masses[shaft.to].body, stiffness })
  }

  prove identical(masses.map(mass => mass.ratio), ratios)
  Referred { masses, springs, body_count: grouped.count }
}

// Counts the bodies that have a mass with some inertia.
pub spec fn Referred.heavy_body_count(self) -> Int {
  range_list(0, @body_count).count(body => has_inertia(@masses, body))
}

spec fn has_inertia(masses: [Mass], body: Int) -> Bool {
  any mass in masses { mass.body == body and mass.inertia > 0.0 }
}

pub fn Referred.body_inertias(self) -> List<F64> {
  claim result.size == @body_count
  claim every body, inertia in result { (inertia != 0.0) == has_inertia(@masses, body) }
  claim result.count(inertia => inertia == 0.0) == @body_count - @heavy_body_count()

  var inertias = List.filled(@body_count, 0.0)
  for at, mass in @masses {
    invariant every body, inertia in inertias {
      inertia >= 0.0 and (inertia > 0.0) == has_inertia(@masses[..at], body)
    }

    inertias[mass.body] += mass.inertia
  }

  inertias
}

fn float_speed(ratio: Ratio, line: Int) -> F64 {
  if ratio.to_float() is some(speed) and Quantity.of(speed.abs()) is not none { return speed }
  fail out_of_range("speed ratio", line)
}

fn scale(amount: Quantity, speed: F64, what: Str, line: Int) -> Quantity {
  Quantity.of(amount * speed * speed) else fail out_of_range("referred {what}", line)
}

fn out_of_range(what: Str, line: Int) -> Refusal {
  Refusal { line, reason: "with these gears, the {what} isn't {train.quantity_range}" }
}
