// Refers a train to one shaft, which leaves an equivalent train with no gears. A part that turns
// n times as fast as the reference counts n^2 times, so that it holds the same energy as before.
import ./bodies
import ./gearing
import ./ratio { Ratio }
import ./train { Quantity, Refusal, Train }

// Gears in mesh have the same `body`.
pub data Mass { body: Size, ratio: Ratio, speed: F64, inertia: F64 }

// A shaft between two bodies. They're the same body if gears tie the shaft's ends together.
pub data Spring { from: Size, to: Size, stiffness: F64 }

// `masses` and `springs` are in the order of the train's masses and shafts. A mass's `speed` is its
// `ratio` as a float.
pub data Referred { masses: List<Mass>, springs: List<Spring>, body_count: Size }

pub fn refer(train: Train) -> Referred {
  ratios = gearing.speeds(train)
  grouped = bodies.group(train.masses.size, train.meshes)

  var masses = List<Mass>()
  for index, mass in train.masses {
    body = grouped.of_mass[index]
    speed = float_speed(ratios[index], mass.line)
    inertia: F64 = if mass.inertia is some(own) {
      scale(own, speed, "inertia", mass.line)
    } else {
      0.0
    }

    masses.push(Mass { body, ratio: ratios[index], speed, inertia })
  }

  var springs = List<Spring>()
  for shaft in train.shafts {
    stiffness = scale(shaft.stiffness, masses[shaft.from].speed, "stiffness", shaft.line)
    springs.push(Spring { from: masses[shaft.from].body, to: masses[shaft.to].body, stiffness })
  }

  Referred { masses, springs, body_count: grouped.count }
}

pub fn Referred.body_inertias(self) -> List<F64> {
  var inertias = List.filled(@body_count, 0.0)
  for mass in @masses { inertias[mass.body] += mass.inertia }
  inertias
}

fn float_speed(ratio: Ratio, line: Int) -> F64 {
  if ratio.to_float() is some(speed) and Quantity.of(speed.abs()) is not none { return speed }
  fail out_of_range("speed ratio", line)
}

fn scale(amount: Quantity, speed: F64, what: Str, line: Int) -> Quantity {
  Quantity.of(amount * speed * speed) else fail out_of_range("referred {what}", line)
}

fn out_of_range(what: Str, line: Int) -> Refusal {
  Refusal { line, reason: "with these gears, the {what} isn't {train.quantity_range}" }
}
