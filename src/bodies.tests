fn grouped(mass_count: Size, pairs: [(Size, Size)]) -> Bodies {
  group(mass_count, pairs.map(((from, to)) => {
    Mesh { line: 1, from, from_teeth: 1, to, to_teeth: 1, is_internal: true }
  }))
}

expect grouped(3, []) == Bodies { of_mass: [0, 1, 2], count: 3 }
expect grouped(5, [(4, 1), (2, 0)]) == Bodies { of_mass: [0, 1, 0, 2, 1], count: 3 }
expect grouped(4, [(1, 2), (2, 3), (3, 1), (2, 1)]) == Bodies { of_mass: [0, 1, 1, 1], count: 2 }

test "a long row of gears is one body, even if it's entered from its far end" {
  count = 1000
  pairs = List<(Size, Size)>.filled_by(count - 1, i => (count - 1 - i, count - 2 - i))
  expect grouped(count, pairs + [(count - 1, 0)])
    == Bodies { of_mass: List.filled(count, 0), count: 1 }
}
