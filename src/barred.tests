fn merged(ranges: [(Rpm, Rpm)]) -> List<(Rpm, Rpm)> {
  merge(ranges.map(((low, high)) => SpeedRange { low, high })).map(range => (range.low, range.high))
}

expect merged([]).is_empty()
expect merged([(50, 60), (10, 20)]) == [(10, 20), (50, 60)]
expect merged([(15, 30), (10, 20), (30, 40)]) == [(10, 40)]
expect merged([(10, 90), (20, 30), (40, 50), (10, 10)]) == [(10, 90)]
expect merged([(10, 20), (20.01, 30)]) == [(10, 20), (20.01, 30)]

fn stepped(ranges: [(Rpm, Rpm)], step: Step, top: Rpm = 2210) -> List<(Rpm, Rpm)> {
  running = SpeedRange { low: 462.5, high: top }
  in_steps(ranges.map(((low, high)) => SpeedRange { low, high }), step, running)
    .map(range => (range.low, range.high))
}

expect stepped([], 25).is_empty()

// Ends go outward, even where the multiple on the inside is nearer.
expect stepped([(1023.47, 1250.92)], 25) == [(1000, 1275)]
expect stepped([(1024.99, 1025.01)], 25) == [(1000, 1050)]
expect stepped([(1000, 1250), (1500, 1500)], 25) == [(1000, 1250), (1500, 1500)]
expect stepped([(1023.47, 1250.92)], 0.01) == [(1023.47, 1250.92)]

// Ranges that come to overlap or touch are joined, and a whole step between them stays clear.
expect stepped([(500, 601), (602, 700)], 25) == [(500, 700)]
expect stepped([(500, 601), (649, 700)], 25) == [(500, 700)]
expect stepped([(500, 601), (650, 700)], 25) == [(500, 625), (650, 700)]

// The running range cuts them off, even short of a multiple that's too large for a speed.
expect stepped([(470, 480), (2201, 2202)], 50) == [(462.5, 500), (2200, 2210)]
expect stepped([(1000, 1001)], 92233720368547758.07) == [(462.5, 2210)]

expect stepped([(92233720368547701, 92233720368547702)], 100, top: 92233720368547758.07)
  == [(92233720368547700, 92233720368547758.07)]
