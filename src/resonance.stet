// Finds the running speeds at which a machine's pulses meet a mode.
import ./modes { Mode }
import ./referred { Referred }
import ./train { Margin, Pulses, Rpm, SpeedRange, Train }

// `speed` is the reference's, in rpm, and `band` is the running speeds that are too near it.
pub data Resonance { speed: F64, mode: Size, pulses: Pulses, band: SpeedRange }

// Returns the resonances that bar some running speed, slowest first. One that's just outside the
// running range counts if its margin reaches in.
pub fn find(train: Train, referred: Referred, modes: [Mode]) -> List<Resonance> {
  claim every resonance in result {
    train.running.low <= resonance.band.low and resonance.band.high <= train.running.high
  }

  var found = List<Resonance>()
  for index, mode in modes {
    for pulses in train.pulses {
      per_reference_turn = pulses.per_turn * referred.masses[pulses.mass].speed.abs()
      speed = 60.0 * mode.frequency / per_reference_turn
      band = band_around(speed, train.margin, train.running) else continue
      found.push(Resonance { speed, mode: index, pulses, band })
    }
  }

  found.sorted_by(resonance => resonance.speed)
}

// Returns the running speeds within the margin, if there are any. The ends are rounded outward
// here, before any merging, so that ranges which are printed apart really are apart.
fn band_around(speed: F64, margin: Margin, running: SpeedRange) -> SpeedRange? {
  claim if result is some(band) { running.low <= band.low and band.high <= running.high }

  // An end that's too large for an Rpm is above every running speed.
  low = try Rpm.from_float(speed * (100.0 - margin) / 100.0, :floor)
  high = Rpm.from_float(speed * (100.0 + margin) / 100.0, :ceiling) else running.high
  if high < running.low or low > running.high { return none }
  SpeedRange { low: max(low, running.low), high: min(high, running.high) }
}
