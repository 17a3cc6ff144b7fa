// Finds the running speeds at which a machine's pulses meet a mode.
import ./loads { Driven, Verdict }
import ./modes { Mode }
import ./resonance_rules as rules
import ./train { Margin, Rpm, SpeedRange, Train }

// `speed` is the reference's, in rpm, and `band` is the running speeds that are too near it.
// `verdict` is none if the strength of the pulses isn't known.
pub data Resonance { speed: F64, mode: Size, source: Size, band: SpeedRange, verdict: Verdict? }

// A resonance bars its band unless it's known to be harmless.
pub fn Resonance.bars(self) -> Bool { @verdict?.is_overload else true }

// A resonance below the running range, which the train goes through on every start and stop.
pub data Passed { speed: F64, mode: Size, source: Size, verdict: Verdict? }

// Returns the resonances that are near some running speed, harmless or not, slowest first. One
// that's just outside the running range counts if its margin reaches in.
pub fn find(driven: Driven, modes: [Mode]) -> List<Resonance> {
  claim rules.misses_none(result, driven, modes)
  claim every resonance in result { rules.is_real(resonance, driven, modes) }
  claim every resonance in result { rules.is_judged(resonance, driven, modes) }
  claim every resonance in result {
    driven.train.running.low <= resonance.band.low
      and resonance.band.high <= driven.train.running.high
  }

  var found = List<Resonance>()
  for index, mode in modes {
    // Each earlier mode has been set against all of the pulses,
    invariant rules.misses_none(found, driven, modes[..index])
    invariant every resonance in found { rules.is_judged(resonance, driven, modes) }

    for source, _ in driven.train.sources {
      invariant rules.misses_none(found, driven, modes[..index])
      invariant every resonance in found { rules.is_judged(resonance, driven, modes) }

      // and this mode against the earlier ones.
      invariant every done in 0..source {
        every speed: Rpm {
          if rules.is_too_near(speed, mode, done, driven) {
            any resonance in found {
              resonance.mode == index
                and resonance.source == done
                and resonance.band.low <= speed <= resonance.band.high
            }
          }
        }
      }

      speed = resonant_speed(mode, source, driven)
      band = band_around(speed, driven.train.margin, driven.train.running) else continue
      verdict = verdict_at(speed, source, driven)
      found.push(Resonance { speed, mode: index, source, band, verdict })
    }
  }

  distinct = distinct_speeds(found.map(resonance => resonance.speed))
  found.sorted_by(resonance => distinct.partition_point(speed => speed <= resonance.speed))
}

// Returns the resonances below the running range, slowest first.
pub fn find_passed(driven: Driven, modes: [Mode]) -> List<Passed> {
  claim rules.misses_none_passed(result, driven, modes)
  claim rules.are_really_passed(result, driven, modes)
  claim rules.has_no_repeats(result)

  var found = List<Passed>()
  for index, mode in modes {
    // Each earlier mode has been set against all of the pulses.
    invariant rules.misses_none_passed(found, driven, modes[..index])

    for source, _ in driven.train.sources {
      invariant rules.are_really_passed(found, driven, modes)
      invariant rules.has_no_repeats(found)

      // All that's listed comes from an earlier pair, so this pair can't be a repeat.
      invariant every passed in found {
        passed.mode < index or (passed.mode == index and passed.source < source)
      }

      invariant every done in 0..source {
        if rules.meeting_speed(mode, done, driven) is some(met)
            and rules.is_passed(met, driven.train) {
          rules.is_listed(found, index, done)
        }
      }

      speed = resonant_speed(mode, source, driven)
      if is_below_range(speed, driven.train) {
        verdict = verdict_at(speed, source, driven)
        found.push(Passed { speed, mode: index, source, verdict })
      }
    }
  }

  distinct = distinct_speeds(found.map(passed => passed.speed))
  found.sorted_by(passed => distinct.partition_point(speed => speed <= passed.speed))
}

// Returns the slowest of each run of speeds that tie, in order. Rounding can part two that are
// really equal, as with gears of 25 and 7 teeth.
fn distinct_speeds(speeds: [F64]) -> List<F64> {
  rounding = 1e-12
  var distinct = List<F64>()
  for speed in speeds.sorted() {
    if distinct.last() is some(last) and speed.is_near(last, rounding * last) { continue }
    distinct.push(speed)
  }

  distinct
}

// Returns the reference's speed, in rpm, at which these pulses have the mode's frequency.
pub fn resonant_speed(mode: Mode, source: Size, driven: Driven) -> F64 {
  60.0 * mode.frequency / driven.per_reference_turn(source)
}

pub fn verdict_at(speed: F64, source: Size, driven: Driven) -> Verdict? {
  if driven.train.sources[source].torque is none { return none }
  driven.judge(speed, source)
}

fn is_below_range(speed: F64, train: Train) -> Bool {
  if speed < F64(train.running.low) { return true }

  // Above 7e13 rpm and with next to no margin, rounding can put the whole margin below the range
  // though the speed is at its low end. That resonance bars nothing, so it has to count as passed.
  top_of_margin(speed, train.margin) is some(top) and top < train.running.low
}

fn top_of_margin(speed: F64, margin: Margin) -> Rpm? {
  Rpm.from_float(speed * (100.0 + margin) / 100.0, :ceiling)
}

// Returns the running speeds within the margin, if there are any. The ends are rounded outward
// here, before any merging, so that ranges which are printed apart really are apart.
fn band_around(speed: F64, margin: Margin, running: SpeedRange) -> SpeedRange? {
  claim if result is some(band) { running.low <= band.low and band.high <= running.high }

  // An end that's too large for an Rpm is above every running speed.
  low = try Rpm.from_float(speed * (100.0 - margin) / 100.0, :floor)
  high = top_of_margin(speed, margin) else running.high
  if high < running.low or low > running.high { return none }
  SpeedRange { low: max(low, running.low), high: min(high, running.high) }
}
