import ./every_speed { Tried }
import ./parse
import ./setup
import ./train { Rpm }
import ./trains { sharply_tuned, weak_coupling }

fn stretches_of(input: Str, resonant: [SpeedRange] = []) -> List<Stretch> {
  (driven, found) = setup.solved(input)
  find(driven, found, resonant)
}

fn bands_of(input: Str, resonant: [SpeedRange] = []) -> List<(Rpm, Rpm)> {
  stretches_of(input, resonant).map(stretch => (stretch.band.low, stretch.band.high))
}

fn Tried.is_overload(self) -> Bool { @shares.any(share => share >= 0.999999) }

test "the stretches are those that trying every speed finds" (seed: Int) {
  input = every_speed.driven_sample(seed, decades: each(0.0, 1.0, 6.0))
  running = parse.parse(input).running
  stretches = stretches_of(input)

  // Each stretch is one run of overloaded speeds, or several with narrow gaps between them.
  var matched = 0, reached: Rpm? = none
  for run in every_speed.try_all(input).split_where(tried => not tried.is_overload()) {
    if run.is_empty() { continue }
    (first, last) = (run[0].speed, run[run.size - 1].speed)
    if reached is some(before_gap) {
      expect F64(first - before_gap) <= 0.001 * F64(before_gap)
    } else if stretches.get(matched)?.band.low != max(first - 0.01, running.low) {
      expect run.all(tried => tried.shares.all(share => share <= 1.0))
      continue
    }

    if stretches[matched].band.high == min(last + 0.01, running.high) {
      matched += 1
      reached = none
    } else {
      reached = last
    }
  }

  expect matched == stretches.size
}

test "a stretch names the first shaft that reaches its highest share, and that share" (seed: Int) {
  input = every_speed.driven_sample(seed, decades: each(0.0, 1.0, 6.0))
  tried = every_speed.try_all(input)
  for stretch in stretches_of(input) {
    inside = tried.filter(each => stretch.band.low <= each.speed <= stretch.band.high)
    peaks = List.filled_by(inside[0].shares.size, shaft => {
      inside.filter(each => each.is_overload()).map(each => each.shares[shaft]).max() else 0.0
    })

    highest = peaks.max() else 0.0
    expect stretch.shaft == peaks.find_where(peak => peak >= 0.999999 * highest)
    expect stretch.share >= 0.999998 and stretch.share.is_near(peaks[stretch.shaft], 1e-8 * highest)
  }
}

// Each mass is too light to move the hub, so its shaft peaks at its own speed, 955 or 1003 rpm.
test "shafts tie even if they peak at different speeds of a stretch" {
  (limit, shaft) = each((1000.0, 0), (999.9995, 0), (999.998, 1))
  input = "speed hub 900 1100\nmass hub 1e30\nmass a 1\nmass b 1\ntorque 1 100 a b\n"
    + "shaft s hub a 1e4\nshaft t hub b 11025\ndamping 4 s t\nlimit 1000 s\nlimit {limit} t"
  [stretch] = stretches_of(input) else panic("the peaks overlap")
  expect stretch.shaft == shaft
  expect stretch.share.is_near(1250.0 / if shaft == 0 { 1000.0 } else { limit }, 1e-8)
}

expect bands_of(weak_coupling("0 92233720368547758.07")) == [(781.10, 1101.67)]

expect bands_of(weak_coupling("0 92233720368547758.07", limit: 1e-30))
  == [(0, 92233720368547758.07)]

expect bands_of(weak_coupling("900 900")) == [(900, 900)]
expect bands_of(weak_coupling("0 781.11")) == [(781.10, 781.11)]
expect bands_of(weak_coupling("1101.66 2000")) == [(1101.66, 1101.67)]

// A stretch outside the running range bars nothing, even if it comes right up to it.
expect bands_of(weak_coupling("0 781.10")).is_empty()
expect bands_of(weak_coupling("1101.67 2000")).is_empty()

// Rest isn't judged.
expect bands_of(weak_coupling("0 0", limit: 40.0)).is_empty()
expect bands_of(weak_coupling("0 0.01", limit: 40.0)) == [(0, 0.01)]

test "a stretch is left out just if resonances bar all that it does, with no gap" {
  (ranges, is_listed): (List<(Rpm, Rpm)>, Bool) = each(
    ([(781.10, 1101.67)], false),
    ([(900, 1200), (700, 900)], false),
    ([(781.11, 1200)], true),
    ([(700, 1101.66)], true),
    ([(700, 900), (900.01, 1200)], true),
  )
  found = bands_of(weak_coupling("0 2000"), ranges.map(((low, high)) => SpeedRange { low, high }))
  expect found.size == if is_listed { 1 } else { 0 }
  expect found.all(band => band == (781.10, 1101.67))
}

test "a train with no modes can be overloaded at every speed, unless it has no shaft" {
  (joint, expected): (Str, List<(Rpm, Rpm)>) =
    each(("shaft s a b 1e4\ndamping 2 s\nlimit 99 s", [(0, 9000)]), ("mesh a 20 b 30", []))
  expect bands_of("speed a 0 9000\nmass a 2\nmass b 0\ntorque 1 100 b\n{joint}") == expected
}

test "a load that's level over many powers of ten is judged to one part in a million" {
  (share, is_overload) = each((0.9999991, true), (0.9999989, false))
  at_rest = 50.0 / F64(1).hypot(0.04)
  level =
    weak_coupling("0 1000000000", limit: at_rest / share).replace("torque 1 ", "torque 1e-20 ")
  expect bands_of(level).map(band => band.1) == if is_overload { [1000000000] } else { [] }
}

test "a clear gap is barred just if it's narrower than 0.1% of its speed" {
  (limit, expected): (Int, List<(Rpm, Rpm)>) =
    each((5, [(890, 920)]), (6, [(890, 905.34), (906.55, 920)]))
  expect bands_of(sharply_tuned(limit)) == expected
}

// By symmetry s2 carries nothing, but its limit is far below what rounding leaves.
test "the search ends even where rounding overloads speeds at random" {
  input = """
    speed m0 0 92233720368547758.07
    mass m0 5.423307164321717e-06
    mass m1 4302026129643.894
    mass m2 4302026129643.894
    shaft s0 m0 m1 97976.57777612966
    shaft s1 m0 m2 97976.57777612966
    shaft s2 m1 m2 8895676311021.467
    torque 1 486.4494419830456 m1 m2
    damping 25 s0 s1
    damping 0.1 s2
    limit 1e9 s0 s1
    limit 1e-30 s2
    """
  expect stretches_of(input).all(stretch => stretch.shaft == 2)
}
