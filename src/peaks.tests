import ./loads { Verdict }
import ./train { SpeedRange }

test "a shaft's highest load is at the slowest of the resonances that tie, and never at pulses" {
  band_of_all = SpeedRange { low: 0, high: 9 }
  unknown = Resonance { speed: 1.0, mode: 0, source: 0, band: band_of_all, verdict: none }

  rows: List<(F64, List<Load>)> = [(2.0, [100.0, 100.0, 0.0]), (3.0, [100.00009, 100.00011, 0.0])]
  known = rows.map(((speed, carried)) => Resonance {
    ..unknown,
    speed,
    verdict: Verdict { loads: carried, worst: 0, own_part: 0.0, is_overload: false },
  })

  expect highest_loads([unknown], 3).is_empty()
  expect highest_loads([unknown, known[0], known[1]], 3) == [
    Peak { load: 100.0, speed: 2.0 },
    Peak { load: 100.00011, speed: 3.0 },
    Peak { load: 0.0, speed: 2.0 },
  ]
}
