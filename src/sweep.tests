import ./every_speed
import ./setup

test "between two trials, each share keeps to its floor and its ceiling" (seed: Int) {
  input = every_speed.driven_sample(seed, decades: each(0.0, 1.0, 6.0))
  (driven, found) = setup.solved(input)
  if driven.train.shafts.is_empty() { return }
  tried = every_speed.try_all(input)
  var trials = survey(driven, found)
  expect trials[0].speed == tried[0].speed and trials.last()?.speed == driven.train.running.high

  // This goes on until every speed is a trial.
  loop {
    var at = 0
    for each in tried {
      if each.speed == trials[at].speed {
        expect each.shares == trials[at].shares
        at += 1
        continue
      }

      // A part that's rounded to 0 can move a share by a billionth.
      for shaft, share in each.shares {
        slack = 1e-8 * max(share, 1.0)
        expect share >= floor(trials[at - 1], trials[at], shaft) - slack
        expect share <= ceiling(trials[at - 1], trials[at], shaft) + slack
      }
    }

    if not look_closer(driven, edit trials, (_, _) => true) { break }
  }

  expect trials.size == tried.size
}

test "the widest running range takes under 2,000 trials, even with the least damping" {
  (driven, found) = setup.solved(
    "speed a 0 92233720368547758.07\nmass a 2\nmass b 2\nshaft s a b 1e4\n"
      + "torque 1 100 a\ndamping 0.1 s\nlimit 150 s"
  )
  trials = survey(driven, found)
  expect trials[0].speed == 0.01 and trials.last()?.speed == driven.train.running.high
  expect trials.size < 2000
}
