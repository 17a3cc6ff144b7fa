// A slow model of a sample's steady vibration, in whole numbers. It takes the real masses, shafts
// and torques, has no reference, and rounds nothing until the twists are known.
import big { Integer }
import ./samples { Sample, exact }

// A real torque on a mass, as the parts that are in phase with 0 degrees and with 90.
pub data Push { mass: Size, re: F64, im: F64 }

data Whole { re: Integer, im: Integer = Integer.from_int(0) }

fn Whole.add(self, other: Whole) -> Whole { Whole { re: @re.add(other.re), im: @im.add(other.im) } }

fn Whole.mul_int(self, n: Int) -> Whole { Whole { re: @re.mul_int(n), im: @im.mul_int(n) } }

fn Whole.mul(self, other: Whole) -> Whole {
  Whole {
    re: @re.mul(other.re).sub(@im.mul(other.im)),
    im: @re.mul(other.im).add(@im.mul(other.re)),
  }
}

fn Whole.norm(self) -> Integer { @re.mul(@re).add(@im.mul(@im)) }

// It's only used where there's no remainder.
fn Whole.div(self, other: Whole) -> Whole {
  top = @mul(Whole { re: other.re, im: other.im.neg() })
  norm = other.norm()
  Whole { re: quotient(top.re, norm), im: quotient(top.im, norm) }
}

fn quotient(a: Integer, b: Integer) -> Integer {
  (a.div_rem_floor(b) else panic("no minor is 0")).quotient
}

// Returns k times the amplitude of each shaft's real twist, at `omega` rad/s. Each shaft's damping
// is in tenths of a percent.
pub fn shaft_torques(sample: Sample, dampings: [Int], pushes: [Push], omega: F64) -> List<F64> {
  // A mass's real angle is its `turns` times its body's unknown. The last column has the torques.
  size = sample.body_count
  one = exact(1.0)
  var matrix = List.filled(size, List.filled(size + 1, Whole { re: Integer.from_int(0) }))
  for mass in sample.masses {
    term = Whole { re: exact(omega * omega).mul(exact(mass.inertia)) }
    edit entry = matrix[mass.body][mass.body]
    entry = entry.add(term.mul_int(-1000 * mass.turns.pow(2)))
  }

  for index, shaft in sample.shafts {
    stiffness = exact(shaft.stiffness).mul(one)
    term = Whole { re: stiffness.mul_int(1000), im: stiffness.mul_int(2 * dampings[index]) }
    ends = [(sample.masses[shaft.from], 1), (sample.masses[shaft.to], -1)]
    for (a, a_sign) in ends {
      for (b, b_sign) in ends {
        edit entry = matrix[a.body][b.body]
        entry = entry.add(term.mul_int(a_sign * a.turns * b_sign * b.turns))
      }
    }
  }

  for push in pushes {
    mass = sample.masses[push.mass]
    term = Whole { re: exact(push.re).mul(one), im: exact(push.im).mul(one) }
    matrix[mass.body][size] = matrix[mass.body][size].add(term.mul_int(1000 * mass.turns))
  }

  // Bareiss's elimination, above and below each pivot, leaves each unknown times the determinant.
  var previous = Whole { re: Integer.from_int(1) }
  for k in 0..size {
    minor = matrix[k][k]
    for i in 0..size {
      if i == k { continue }
      for j in k + 1..=size {
        cross = matrix[i][j].mul(minor).add(matrix[i][k].mul(matrix[k][j]).mul_int(-1))
        matrix[i][j] = cross.div(previous)
      }
    }

    previous = minor
  }

  sample.shafts.map(shaft => {
    (from, to) = (sample.masses[shaft.from], sample.masses[shaft.to])
    twist =
      matrix[from.body][size].mul_int(from.turns).add(matrix[to.body][size].mul_int(-to.turns))
    square = twist.norm().divide_to_float(previous.norm()) else panic("it fits in a float")
    shaft.stiffness * square.sqrt()
  })
}
