import ./every_speed
import ./report
import ./trains

test "at a speed that isn't barred, no shaft is beyond 100.1% of its limit" (seed: Int) {
  input = every_speed.driven_sample(seed, decades: each(0.0, 1.0, 6.0))
  found = analyze(input)
  for tried in every_speed.try_all(input) {
    if found.barred.any(range => range.low <= tried.speed <= range.high) { continue }
    for share in tried.shares { expect share <= 1.001 }
  }
}

test "a damaged file is refused or reported on, and never crashes" (position: u16, new_byte: u8?) {
  var input = each(trains.pumpset, trains.loaded_pumpset).into_bytes()
  index = Int(position) % input.size
  if new_byte is some(byte) { input[index] = byte } else { input.truncate(index) }
  found = analyze(input) catch _ { return }
  expect found.modes.all(mode => mode.frequency > 0.0 and mode.frequency.is_finite())
  expect report.write(found, with_shapes: true).ends_with("\n")
}

test "loads don't overflow at any corner of the values that a file allows" {
  ends = ["1e-30", "1e30"]
  (inertia, stiffness, size, limit) = (each(ends), each(ends), each(ends), each(ends))

  // The gear has no inertia, and turns 9e18 times as fast as the rest, or as slowly.
  mesh = each("mesh c 1 gear 9000000000000000000", "mesh c 9000000000000000000 gear 1")
  input = "mass a {inertia}\nmass b {each(ends)}\nmass c 0\nmass gear 0\n{mesh}\n"
    + "shaft s a b {stiffness}\nshaft t b c {each(ends)}\ndamping 0.1 s t\nlimit {limit} s t\n"
    + "torque 1e-30 {size} gear\ntorque 1e30 {size} gear\ntorque 1e30 {size} a\ntorque 1 {size} a\n"
    + "margin 99.99999999999999\nspeed a 0 90000000000000000"
  found = analyze(input)
  text = report.write(found, with_shapes: false)
  expect found.peaks.size == 2 and not text.contains("inf") and not text.contains("NaN")
}
