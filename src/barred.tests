fn merged(ranges: [(Rpm, Rpm)]) -> List<(Rpm, Rpm)> {
  merge(ranges.map(((low, high)) => SpeedRange { low, high })).map(range => (range.low, range.high))
}

expect merged([]).is_empty()
expect merged([(50, 60), (10, 20)]) == [(10, 20), (50, 60)]
expect merged([(15, 30), (10, 20), (30, 40)]) == [(10, 40)]
expect merged([(10, 90), (20, 30), (40, 50), (10, 10)]) == [(10, 90)]
expect merged([(10, 20), (20.01, 30)]) == [(10, 20), (20.01, 30)]
