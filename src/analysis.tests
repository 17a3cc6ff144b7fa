import ./every_speed

test "at a speed that isn't barred, no shaft is beyond 100.1% of its limit" (seed: Int) {
  input = every_speed.driven_sample(seed, decades: each(0.0, 1.0, 6.0))
  found = analyze(input)
  for tried in every_speed.try_all(input) {
    if found.barred.any(range => range.low <= tried.speed <= range.high) { continue }
    for share in tried.shares { expect share <= 1.001 }
  }
}
