import random

expect singular_values([]).is_empty()

expect singular_values([[0.0, 5.0], [2.0, 0.0]])
  == [Singular { value: 2.0, vector: [0.0, 1.0] }, Singular { value: 5.0, vector: [1.0, 0.0] }]

test "a tiny value keeps its digits beside a huge one" {
  // The two values multiply to the determinant, which is 1.
  found = singular_values([[1e20, 1e20], [0.0, 1e-20]])
  expect (found[1].value / 1e20).is_near(F64(2).sqrt(), 1e-14)
  expect (found[0].value * found[1].value).is_near(1.0, 1e-14)
}

type Count = Int where 1 <= it <= 8

test "the vectors are orthonormal, and the matrix stretches each by its value" (
  seed: Int,
  count: Count,
) {
  var rng = random.new(seed)
  columns = List.filled_by(count, _ => List.filled_by(count + 1, _ => rng.normal()))
  found = singular_values(columns)
  images = found.map(singular => List.filled_by(count + 1, row => {
    math.dot(columns.map(column => column[row]), singular.vector)
  }))

  for i, a in found {
    if i > 0 { expect found[i - 1].value <= a.value }
    for j, b in found {
      same = if i == j { 1.0 } else { 0.0 }
      expect math.dot(a.vector, b.vector).is_near(same, 1e-13)
      expect math.dot(images[i], images[j]).is_near(same * a.value * a.value, 1e-12)
    }
  }
}
