// Finds the running speeds at which a machine's pulses meet a mode.
import ./barred
import ./loads { Driven, Load, Verdict }
import ./modes { Mode }
import ./train { Margin, Rpm, SpeedRange, Train }

// `speed` is the reference's, in rpm, and `band` is the running speeds that are too near it.
// `verdict` is none if the strength of the pulses isn't known.
pub data Resonance { speed: F64, mode: Size, source: Size, band: SpeedRange, verdict: Verdict? }

// A resonance bars its band unless it's known to be harmless.
pub fn Resonance.bars(self) -> Bool { @verdict?.is_overload else true }

// A resonance below the running range, which the train goes through on every start and stop.
pub data Passed { speed: F64, mode: Size, source: Size, verdict: Verdict? }

// A shaft's highest load, and the speed of the resonance at which it has it.
pub data Peak { load: Load, speed: F64 }

// The reference's speed at which these pulses have the mode's frequency.
pub spec fn meeting_speed(mode: Mode, source: Size, driven: Driven) -> F64? {
  pulsing = try driven.train.sources.get(source)
  machine = try driven.referred.masses.get(try pulsing.masses.first())
  60.0 * mode.frequency / (pulsing.per_turn * machine.speed.abs())
}

// The ends of the margin are rounded outward.
pub spec fn is_within_margin(speed: Rpm, resonant: F64, margin: Margin) -> Bool {
  lowest = Rpm.from_float(resonant * (100.0 - margin) / 100.0, :floor)
  highest = Rpm.from_float(resonant * (100.0 + margin) / 100.0, :ceiling)
  lowest is some(low) and low <= speed <= (highest else speed)
}

// Says that the train can run at this speed, and that it's within the margin of the one at which
// these pulses have the mode's frequency.
pub spec fn is_too_near(speed: Rpm, mode: Mode, source: Size, driven: Driven) -> Bool {
  driven.train.running.low <= speed <= driven.train.running.high
    and meeting_speed(mode, source, driven) is some(resonant)
    and is_within_margin(speed, resonant, driven.train.margin)
}

// The verdict at the very speed where these pulses meet the mode, if their strength is known.
pub spec fn meeting_verdict(mode: Mode, source: Size, driven: Driven) -> Verdict? {
  verdict_at(try meeting_speed(mode, source, driven), source, driven)
}

// Says that these pulses come from a `torque` line, and overload no shaft where they meet the mode.
pub spec fn is_harmless(mode: Mode, source: Size, driven: Driven) -> Bool {
  driven.train.sources.get(source)?.torque is not none
    and meeting_verdict(mode, source, driven) is some(verdict)
    and not loads.overloads(verdict.loads, driven.train.shafts)
}

// It has the loads at its own speed, and bars just if it isn't harmless.
pub spec fn is_judged(resonance: Resonance, driven: Driven, modes: [Mode]) -> Bool {
  modes.get(resonance.mode) is some(mode)
    and identical(resonance.verdict, meeting_verdict(mode, resonance.source, driven))
    and resonance.bars() == not is_harmless(mode, resonance.source, driven)
}

// Every mode is set against every pulse rate. Each speed that's too near is in a band that names
// that mode and those pulses.
pub spec fn misses_none(found: [Resonance], driven: Driven, modes: [Mode]) -> Bool {
  every index, mode in modes {
    every source, _ in driven.train.sources {
      every speed: Rpm {
        if is_too_near(speed, mode, source, driven) {
          any resonance in found {
            resonance.mode == index
              and resonance.source == source
              and resonance.band.low <= speed <= resonance.band.high
          }
        }
      }
    }
  }
}

// It names one of the modes and one of the pulse rates, and its band is just the speeds too near
// them.
pub spec fn is_real(resonance: Resonance, driven: Driven, modes: [Mode]) -> Bool {
  resonance.mode < modes.size
    and resonance.source < driven.train.sources.size
    and every speed: Rpm {
      (resonance.band.low <= speed <= resonance.band.high)
        == is_too_near(speed, modes[resonance.mode], resonance.source, driven)
    }
}

// Says that this resonant speed is below the running range, or else that all of its margin is.
pub spec fn is_passed(resonant: F64, train: Train) -> Bool {
  highest = Rpm.from_float(resonant * (100.0 + train.margin) / 100.0, :ceiling)
  resonant < F64(train.running.low) or (highest is some(high) and high < train.running.low)
}

pub spec fn is_listed(found: [Passed], mode: Int, source: Size) -> Bool {
  any passed in found { passed.mode == mode and passed.source == source }
}

pub spec fn misses_none_passed(found: [Passed], driven: Driven, modes: [Mode]) -> Bool {
  every index, mode in modes {
    every source, _ in driven.train.sources {
      if meeting_speed(mode, source, driven) is some(speed) and is_passed(speed, driven.train) {
        is_listed(found, index, source)
      }
    }
  }
}

// Each names one of the modes and one of the pulse rates, and has the speed and loads where they
// meet.
pub spec fn are_really_passed(found: [Passed], driven: Driven, modes: [Mode]) -> Bool {
  every passed in found {
    passed.mode < modes.size
      and passed.source < driven.train.sources.size
      and meeting_speed(modes[passed.mode], passed.source, driven) is some(speed)
      and identical(passed.speed, speed)
      and identical(passed.verdict, meeting_verdict(modes[passed.mode], passed.source, driven))
      and is_passed(speed, driven.train)
  }
}

pub spec fn has_no_repeats(found: [Passed]) -> Bool {
  found.all_distinct(passed => (passed.mode, passed.source))
}

// Between rest and top speed, the train comes near no resonance that's in neither list.
pub spec fn shows_all_met(
  passed: [Passed],
  barring: [Resonance],
  driven: Driven,
  modes: [Mode],
) -> Bool {
  every index, mode in modes {
    every source, _ in driven.train.sources {
      every speed: Rpm {
        if speed <= driven.train.running.high
            and meeting_speed(mode, source, driven) is some(resonant)
            and is_within_margin(speed, resonant, driven.train.margin) {
          is_listed(passed, index, source)
            or any resonance in barring { resonance.mode == index and resonance.source == source }
        }
      }
    }
  }
}

pub proof fn lists_leave_no_gap(
  passed: [Passed],
  barring: [Resonance],
  driven: Driven,
  modes: [Mode],
) {
  require misses_none_passed(passed, driven, modes)
  require misses_none(barring, driven, modes)
  claim shows_all_met(passed, barring, driven, modes)

  // The margin of a resonance that isn't passed reaches at least as high as the low speed.
  prove every mode in modes {
    every source, _ in driven.train.sources {
      every speed: Rpm {
        if speed <= driven.train.running.high
            and meeting_speed(mode, source, driven) is some(resonant)
            and is_within_margin(speed, resonant, driven.train.margin) {
          is_passed(resonant, driven.train)
            or is_too_near(max(speed, driven.train.running.low), mode, source, driven)
        }
      }
    }
  }
}

pub proof fn bands_bar_just_the_harmful(
  bands: [SpeedRange],
  found: [Resonance],
  driven: Driven,
  modes: [Mode],
) {
  require bands == found.filter(each => each.bars()).map(each => each.band)
  require misses_none(found, driven, modes)
  require every each in found {
    is_real(each, driven, modes) and is_judged(each, driven, modes)
  }

  claim every speed: Rpm {
    barred.covers(bands, speed) == any mode in modes {
      any source, _ in driven.train.sources {
        is_too_near(speed, mode, source, driven) and not is_harmless(mode, source, driven)
      }
    }
  }

  prove every speed: Rpm {
    barred.covers(bands, speed)
      == any each in found { each.bars() and each.band.low <= speed <= each.band.high }
  }
}

// Returns the resonances that are near some running speed, harmless or not, slowest first. One
// that's just outside the running range counts if its margin reaches in.
pub fn find(driven: Driven, modes: [Mode]) -> List<Resonance> {
  claim misses_none(result, driven, modes)
  claim every resonance in result { is_real(resonance, driven, modes) }
  claim every resonance in result { is_judged(resonance, driven, modes) }
  claim every resonance in result {
    driven.train.running.low <= resonance.band.low
      and resonance.band.high <= driven.train.running.high
  }

  var found = List<Resonance>()
  for index, mode in modes {
    // Each earlier mode has been set against all of the pulses,
    invariant misses_none(found, driven, modes[..index])
    invariant every resonance in found { is_judged(resonance, driven, modes) }

    for source, _ in driven.train.sources {
      invariant misses_none(found, driven, modes[..index])
      invariant every resonance in found { is_judged(resonance, driven, modes) }

      // and this mode against the earlier ones.
      invariant every done in 0..source {
        every speed: Rpm {
          if is_too_near(speed, mode, done, driven) {
            any resonance in found {
              resonance.mode == index
                and resonance.source == done
                and resonance.band.low <= speed <= resonance.band.high
            }
          }
        }
      }

      speed = resonant_speed(mode, source, driven)
      band = band_around(speed, driven.train.margin, driven.train.running) else continue
      verdict = verdict_at(speed, source, driven)
      found.push(Resonance { speed, mode: index, source, band, verdict })
    }
  }

  distinct = distinct_speeds(found.map(resonance => resonance.speed))
  found.sorted_by(resonance => distinct.partition_point(speed => speed <= resonance.speed))
}

// Returns the resonances below the running range, slowest first.
pub fn find_passed(driven: Driven, modes: [Mode]) -> List<Passed> {
  claim misses_none_passed(result, driven, modes)
  claim are_really_passed(result, driven, modes)
  claim has_no_repeats(result)

  var found = List<Passed>()
  for index, mode in modes {
    // Each earlier mode has been set against all of the pulses.
    invariant misses_none_passed(found, driven, modes[..index])

    for source, _ in driven.train.sources {
      invariant are_really_passed(found, driven, modes)
      invariant has_no_repeats(found)

      // All that's listed comes from an earlier pair, so this pair can't be a repeat.
      invariant every passed in found {
        passed.mode < index or (passed.mode == index and passed.source < source)
      }

      invariant every done in 0..source {
        if meeting_speed(mode, done, driven) is some(met) and is_passed(met, driven.train) {
          is_listed(found, index, done)
        }
      }

      speed = resonant_speed(mode, source, driven)
      if is_below_range(speed, driven.train) {
        verdict = verdict_at(speed, source, driven)
        found.push(Passed { speed, mode: index, source, verdict })
      }
    }
  }

  distinct = distinct_speeds(found.map(passed => passed.speed))
  found.sorted_by(passed => distinct.partition_point(speed => speed <= passed.speed))
}

// Returns the slowest of each run of speeds that tie, in order. Rounding can part two that are
// really equal, as with gears of 25 and 7 teeth.
fn distinct_speeds(speeds: [F64]) -> List<F64> {
  rounding = 1e-12
  var distinct = List<F64>()
  for speed in speeds.sorted() {
    if distinct.last() is some(last) and speed.is_near(last, rounding * last) { continue }
    distinct.push(speed)
  }

  distinct
}

// Returns the modes that bar some speed in this range, in order and each once.
pub fn modes_barring(range: SpeedRange, resonances: [Resonance]) -> List<Size> {
  claim every i in 1..result.size { result[i - 1] < result[i] }
  claim every mode: Size {
    result.has(mode) == any resonance in resonances {
      resonance.mode == mode and resonance.bars() and any speed: Rpm {
        range.low <= speed <= range.high and resonance.band.low <= speed <= resonance.band.high
      }
    }
  }

  // If two ranges share any speed, they share the higher of their low ends.
  prove every resonance in resonances {
    shared = max(range.low, resonance.band.low)
    resonance.band.overlaps(range) == (shared <= range.high and shared <= resonance.band.high)
  }

  var causes = resonances
    .filter(resonance => resonance.bars() and resonance.band.overlaps(range))
    .map(resonance => resonance.mode)
  causes.sort()
  causes.dedup()
  causes
}

// Returns a Peak for each shaft, or none at all if no resonance has loads. The resonances come
// slowest first, so the slowest wins a tie.
pub fn highest_loads(resonances: [Resonance], shaft_count: Size) -> List<Peak> {
  if resonances.all(resonance => resonance.verdict is none) { return [] }
  List.filled_by(shaft_count, shaft => {
    candidates = resonances.filter_map(resonance => {
      verdict = try resonance.verdict
      Peak { load: verdict.loads[shaft], speed: resonance.speed }
    })

    candidates[loads.first_highest(candidates.map(peak => F64(peak.load)))]
  })
}

// Returns the reference's speed, in rpm, at which these pulses have the mode's frequency.
pub fn resonant_speed(mode: Mode, source: Size, driven: Driven) -> F64 {
  60.0 * mode.frequency / driven.per_reference_turn(source)
}

fn verdict_at(speed: F64, source: Size, driven: Driven) -> Verdict? {
  if driven.train.sources[source].torque is none { return none }
  driven.judge(speed, source)
}

fn is_below_range(speed: F64, train: Train) -> Bool {
  if speed < F64(train.running.low) { return true }

  // Above 7e13 rpm and with next to no margin, rounding can put the whole margin below the range
  // though the speed is at its low end. That resonance bars nothing, so it has to count as passed.
  top_of_margin(speed, train.margin) is some(top) and top < train.running.low
}

fn top_of_margin(speed: F64, margin: Margin) -> Rpm? {
  Rpm.from_float(speed * (100.0 + margin) / 100.0, :ceiling)
}

// Returns the running speeds within the margin, if there are any. The ends are rounded outward
// here, before any merging, so that ranges which are printed apart really are apart.
fn band_around(speed: F64, margin: Margin, running: SpeedRange) -> SpeedRange? {
  claim if result is some(band) { running.low <= band.low and band.high <= running.high }

  // An end that's too large for an Rpm is above every running speed.
  low = try Rpm.from_float(speed * (100.0 - margin) / 100.0, :floor)
  high = top_of_margin(speed, margin) else running.high
  if high < running.low or low > running.high { return none }
  SpeedRange { low: max(low, running.low), high: min(high, running.high) }
}
