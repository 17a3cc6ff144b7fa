// Singular values by one-sided Jacobi rotations. Faster methods find each value only to within a
// rounding error of the largest. This one finds each to nearly full precision, as long as the
// matrix is well conditioned once its columns are scaled to the same length.
import math

// The matrix times `vector`, which has length 1, has length `value`.
pub data Singular { value: F64, vector: List<F64> }

// `mix` says how much of each original column this one now holds.
type Column { entries: List<F64>, mix: List<F64> }

// Convergence is quadratic, and takes about 10 sweeps.
const max_sweeps = 200

// Returns one value for each column, smallest first.
pub fn singular_values(matrix_columns: [List<F64>]) -> List<Singular> {
  claim result.size == matrix_columns.size

  count = matrix_columns.size
  var columns = List.filled_by(count, index => Column {
    entries: matrix_columns[index],
    mix: List.filled_by(count, other => if other == index { 1.0 } else { 0.0 }),
  })

  var sweeps = 0
  while sweep(edit columns) {
    sweeps += 1
    if sweeps == max_sweeps { panic("Jacobi rotations converge") }
  }

  columns
    .map(column => Singular {
      value: math.dot(column.entries, column.entries).sqrt(),
      vector: column.mix,
    })
    .sorted_by(singular => singular.value)
}

// Returns false if all of the columns were already orthogonal.
fn sweep(edit columns: [Column]) -> Bool {
  var rotated = false
  for i in 0..columns.size {
    for j in i + 1..columns.size {
      columns.edit_two(i, j, (a, b) => {
        if orthogonalize(edit a, edit b) { rotated = true }
      })
    }
  }

  rotated
}

// Returns false if they were already orthogonal, as far as rounding can tell. It rotates them even
// then. That doesn't change their lengths, but it gives a vector's tiniest parts their values, such
// as the slight recoil of a very heavy mass from a very light one.
fn orthogonalize(edit a: Column, edit b: Column) -> Bool {
  aa = math.dot(a.entries, a.entries)
  bb = math.dot(b.entries, b.entries)
  ab = math.dot(a.entries, b.entries)
  if ab == 0.0 { return false }

  // Of the two angles that would do, this is the smaller, which is the one that converges.
  cotangent_of_double = (bb - aa) / (2.0 * ab)
  tangent =
    1.0 / (cotangent_of_double + cotangent_of_double.hypot(1.0).copysign(cotangent_of_double))
  cosine = 1.0 / tangent.hypot(1.0)
  rotate(edit a.entries, edit b.entries, cosine, tangent * cosine)
  rotate(edit a.mix, edit b.mix, cosine, tangent * cosine)
  ab.abs() > F64.epsilon() * F64(a.entries.size) * (aa * bb).sqrt()
}

fn rotate(edit xs: [F64], edit ys: [F64], cosine: F64, sine: F64) {
  require xs.size == ys.size

  for i in 0..xs.size {
    x = xs[i]
    xs[i] = cosine * x - sine * ys[i]
    ys[i] = sine * x + cosine * ys[i]
  }
}

// What's left of a sum is put down to rounding if it's less than this part of its terms.
const rounding = 1e-12

// Values that are this close for their size share their vectors, so neither corrects the other.
const min_gap = 1e-6

// Each step gains about 16 digits, and the parts of a vector can be 60 powers of ten apart.
const max_corrections = 4

// Corrects the tiniest parts of the vectors. Where two values are equal, the rotations blend their
// columns, and that can bury a tiny part of a third vector under the rounding of a large one.
pub fn refine(columns: [List<F64>], singulars: [Singular]) -> List<Singular> {
  claim result.size == singulars.size

  magnitudes = columns.map(column => column.map(entry => entry.abs()))
  singulars.map(singular => {
    var refined = copy singular
    for _ in 0..max_corrections {
      errors = residual(columns, magnitudes, refined)
      if errors.all(error => error == 0.0) { break }
      for other in singulars {
        if other.value.is_near(singular.value, min_gap * singular.value) { continue }
        excess = math.dot(other.vector, errors) / (other.value.powi(2) - singular.value.powi(2))
        add_scaled(edit refined.vector, other.vector, -excess)
      }
    }

    refined
  })
}

// Returns how far each part of the vector is from meeting its own equation, or 0 if rounding could
// explain that. Correcting a large part for mere rounding would bury the tiny ones again.
fn residual(columns: [List<F64>], magnitudes: [List<F64>], singular: Singular) -> List<F64> {
  stretched = times_gram(columns, singular.vector)
  terms = times_gram(magnitudes, singular.vector.map(part => part.abs()))
  List.filled_by(columns.size, i => {
    error = stretched[i] - singular.value.powi(2) * singular.vector[i]
    if error.abs() > rounding * terms[i] { error } else { 0.0 }
  })
}

// Multiplies a vector by the matrix, and then by its transpose.
fn times_gram(columns: [List<F64>], vector: [F64]) -> List<F64> {
  var image = List.filled(columns[0].size, 0.0)
  for i, column in columns { add_scaled(edit image, column, vector[i]) }
  columns.map(column => math.dot(column, image))
}

fn add_scaled(edit xs: [F64], ys: [F64], factor: F64) {
  require xs.size == ys.size

  for i in 0..xs.size { xs[i] += factor * ys[i] }
}
