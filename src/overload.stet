// Finds the running speeds at which the `torque` lines overload a shaft, near a resonance or not.
import ./barred
import ./loads { Driven }
import ./modes { Mode }
import ./sweep { Trial, hundredth }
import ./train { Rpm, SpeedRange }

// A clear gap is barred if it's narrower than one part in this of its speed.
const gap_parts = 1000

// No stretch is looked for between clear speeds that are within one part in this of each other.
// That's 100 times finer than the least damping, so a load could only rise by 0.1% of its limit
// between them if they were in a narrow gap, which is barred anyway.
const finest_parts = 100_000

// A stretch's highest share is found to within this part of it, which is far closer than a tie.
const peak_precision = 1e-9

// A run of overloaded speeds, which may span clear gaps that are too narrow to keep. `band` is the
// speeds that it bars, and `shaft` is the one that reaches the highest `share` of its limit in it.
pub data Stretch { band: SpeedRange, shaft: Size, share: F64 }

// It bars only running speeds, and at one of them a shaft really is overloaded.
pub spec fn is_real(stretch: Stretch, driven: Driven) -> Bool {
  driven.train.running.low <= stretch.band.low
    and stretch.band.high <= driven.train.running.high
    and any speed: Rpm {
      stretch.band.low <= speed <= stretch.band.high and sweep.is_overloaded(speed, driven)
    }
}

// Returns the stretches, slowest first. One is left out if the `resonant` bands cover all of its
// own band in one unbroken range.
pub fn find(driven: Driven, modes: [Mode], resonant: [SpeedRange]) -> List<Stretch> {
  claim every stretch in result { is_real(stretch, driven) }
  claim if not driven.train.has_torques() { result.is_empty() }

  train = driven.train
  if not train.has_torques() or train.shafts.is_empty() or train.running.high < hundredth {
    return []
  }

  var trials = sweep.survey(driven, modes)
  loop {
    invariant every trial in trials { sweep.is_sound(trial, driven) }

    trials = without_narrow_gaps(trials)
    if not sweep.look_closer(driven, edit trials, (low, high) => may_hide_an_edge(low, high)) {
      break
    }
  }

  already = barred.merge(resonant)
  var found = List<Stretch>()
  for run in trials.split_where(trial => not trial.is_overload) {
    if run.is_empty() { continue }
    prove sweep.is_overloaded(run[0].speed, driven)
    band = band_of(SpeedRange { low: run[0].speed, high: run[run.size - 1].speed }, train.running)
    if already.any(range => range.low <= band.low and band.high <= range.high) { continue }
    (shaft, share) = highest_share(driven, run)
    found.push(Stretch { band, shaft, share })
  }

  found
}

// Drops the clear trials between overloads that are close together. Where torques cancel and a
// limit is tiny, rounding alone can make speeds overloaded at random, and sorting them out would
// never end.
fn without_narrow_gaps(take trials: List<Trial>) -> List<Trial> {
  claim every trial in result { is_among(trial, old trials) }

  var kept = List<Trial>(), last_overload: Size? = none
  for trial in take trials {
    if trial.is_overload {
      if last_overload is some(at) and are_close(kept[at], trial, gap_parts) {
        dropped = kept.split_off(at + 1)
        kept[at].paces = sweep.widest_paces(kept[at], dropped)
      }

      last_overload = kept.size
    }

    kept.push(trial)
  }

  kept
}

spec fn is_among(trial: Trial, trials: [Trial]) -> Bool {
  any other in trials {
    other.speed == trial.speed and other.is_overload == trial.is_overload
  }
}

// Says that these are no more than one part in `parts` apart.
fn are_close(low: Trial, high: Trial, parts: Int) -> Bool {
  high.speed - low.speed <= low.speed.div(parts, :floor)
}

// Says that a stretch that matters may begin or end between these two.
fn may_hide_an_edge(low: Trial, high: Trial) -> Bool {
  if low.is_overload != high.is_overload { return true }
  if low.is_overload { may_hide_a_gap(low, high) } else { may_hide_a_stretch(low, high) }
}

fn may_hide_a_gap(low: Trial, high: Trial) -> Bool {
  if are_close(low, high, gap_parts) { return false }
  for shaft, _ in low.shares {
    if loads.reaches(sweep.floor(low, high, shaft), 1.0) { return false }
  }

  true
}

fn may_hide_a_stretch(low: Trial, high: Trial) -> Bool {
  if are_close(low, high, finest_parts) { return false }
  for shaft, _ in low.shares {
    if sweep.ceiling(low, high, shaft) > 1.0 { return true }
  }

  false
}

// Returns these speeds and one more on each side, as far as the running range goes.
fn band_of(speeds: SpeedRange, running: SpeedRange) -> SpeedRange {
  SpeedRange {
    low: if speeds.low > running.low { speeds.low - hundredth } else { running.low },
    high: if speeds.high < running.high { speeds.high + hundredth } else { running.high },
  }
}

// Returns the shaft that reaches the highest share of its limit in this run, and that share.
fn highest_share(driven: Driven, run: [Trial]) -> (Size, F64) {
  var trials = copy run
  loop {
    peaks = List.filled_by(run[0].shares.size, shaft => {
      trials.map(trial => trial.shares[shaft]).max() else panic("a run has a trial")
    })

    highest = peaks.max() else panic("there's a shaft")
    if not sweep.look_closer(
      driven,
      edit trials,
      (low, high) => may_hide_a_peak(low, high, peaks, highest),
    ) {
      shaft = loads.first_highest(peaks)
      return (shaft, peaks[shaft])
    }
  }
}

// Says that a shaft may pass its own peak between these two, and go high enough to win or to tie.
fn may_hide_a_peak(low: Trial, high: Trial, peaks: [F64], highest: F64) -> Bool {
  for shaft, peak in peaks {
    ceiling = sweep.ceiling(low, high, shaft)
    if ceiling > peak * (1.0 + peak_precision) and loads.reaches(ceiling, highest) { return true }
  }

  false
}
