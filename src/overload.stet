// Finds the running speeds at which the `torque` lines overload a shaft, near a resonance or not.
import ./barred
import ./loads
import ./modes { Mode }
import ./referred { Referred }
import ./sweep { Sweep, Trial, hundredth }
import ./train { SpeedRange, Train }

// A clear gap may go unseen, and so be barred, if it's narrower than one part in this of its speed.
const gap_parts = 1000

// A stretch's highest share is found to within this part of it, which is far closer than a tie.
const peak_precision = 1e-9

// An unbroken run of overloaded speeds. `band` is the speeds that it bars, and `shaft` is the one
// that reaches the highest `share` of its limit in it.
pub data Stretch { band: SpeedRange, shaft: Size, share: F64 }

// Returns the stretches that bar some speed which the `resonant` bands don't, slowest first.
pub fn find(
  train: Train,
  referred: Referred,
  modes: [Mode],
  resonant: [SpeedRange],
) -> List<Stretch> {
  if train.torques.is_empty() or train.shafts.is_empty() or train.running.high < hundredth {
    return []
  }

  driven = Sweep(train, referred)
  var trials = driven.survey(modes)
  while driven.look_closer(edit trials, (low, high) => may_hide_an_edge(low, high)) {}

  already = barred.merge(resonant)
  var found = List<Stretch>()
  for run in trials.split_where(trial => not trial.is_overload) {
    if run.is_empty() { continue }
    band = band_of(run, train.running)
    if already.any(range => range.low <= band.low and band.high <= range.high) { continue }
    (shaft, share) = highest_share(driven, run)
    found.push(Stretch { band, shaft, share })
  }

  found
}

// Says that a stretch that matters may begin or end between these two.
fn may_hide_an_edge(low: Trial, high: Trial) -> Bool {
  if low.is_overload != high.is_overload { return true }
  if low.is_overload { may_hide_a_gap(low, high) } else { may_hide_a_stretch(low, high) }
}

fn may_hide_a_gap(low: Trial, high: Trial) -> Bool {
  if high.speed - low.speed <= low.speed.div(gap_parts, :floor) { return false }
  for shaft, _ in low.shares {
    if loads.reaches(sweep.floor(low, high, shaft), 1.0) { return false }
  }

  true
}

// A clear speed's shares are a millionth or more below 1, so a close enough look settles this.
fn may_hide_a_stretch(low: Trial, high: Trial) -> Bool {
  for shaft, _ in low.shares {
    if sweep.ceiling(low, high, shaft) > 1.0 { return true }
  }

  false
}

// Returns the run's speeds and one more on each side, as far as the running range goes.
fn band_of(run: [Trial], running: SpeedRange) -> SpeedRange {
  (first, last) = (run[0].speed, run[run.size - 1].speed)
  SpeedRange {
    low: if first > running.low { first - hundredth } else { running.low },
    high: if last < running.high { last + hundredth } else { running.high },
  }
}

// Returns the shaft that reaches the highest share of its limit in this run, and that share.
fn highest_share(driven: Sweep, run: [Trial]) -> (Size, F64) {
  var trials = copy run
  loop {
    peaks = List.filled_by(run[0].shares.size, shaft => {
      trials.map(trial => trial.shares[shaft]).max() else panic("a run has a trial")
    })

    highest = peaks.max() else panic("there's a shaft")
    if not driven.look_closer(
      edit trials,
      (low, high) => may_hide_a_peak(low, high, peaks, highest),
    ) {
      shaft = loads.first_highest(peaks)
      return (shaft, peaks[shaft])
    }
  }
}

// Says that a shaft may pass its own peak between these two, and go high enough to win or to tie.
fn may_hide_a_peak(low: Trial, high: Trial, peaks: [F64], highest: F64) -> Bool {
  for shaft, peak in peaks {
    ceiling = sweep.ceiling(low, high, shaft)
    if ceiling > peak * (1.0 + peak_precision) and loads.reaches(ceiling, highest) { return true }
  }

  false
}
