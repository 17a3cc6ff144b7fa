// Finds the running speeds at which a machine's pulses meet a mode.
import ./barred
import ./loads { Load, Loading }
import ./modes { Mode }
import ./referred { Referred }
import ./train { Margin, Pulses, Rpm, SpeedRange, Train }
import ./vibration { Network }

// `speed` is the reference's, in rpm, and `band` is the running speeds that are too near it.
// `loading` is none if the strength of the pulses isn't known.
pub data Resonance { speed: F64, mode: Size, pulses: Pulses, band: SpeedRange, loading: Loading? }

// A resonance bars its band unless it's known to be harmless.
pub fn Resonance.bars(self) -> Bool { @loading?.is_overload else true }

// A resonance below the running range, which the train goes through on every start and stop.
pub data Passed { speed: F64, mode: Size, pulses: Pulses, loading: Loading? }

// A shaft's highest load, and the speed of the resonance at which it has it.
pub data Peak { load: Load, speed: F64 }

// The reference's speed at which these pulses have the mode's frequency.
pub spec fn meeting_speed(mode: Mode, pulses: Pulses, referred: Referred) -> F64? {
  machine = try referred.masses.get(pulses.mass)
  60.0 * mode.frequency / (pulses.per_turn * machine.speed.abs())
}

// The ends of the margin are rounded outward.
pub spec fn is_within_margin(speed: Rpm, resonant: F64, margin: Margin) -> Bool {
  lowest = Rpm.from_float(resonant * (100.0 - margin) / 100.0, :floor)
  highest = Rpm.from_float(resonant * (100.0 + margin) / 100.0, :ceiling)
  lowest is some(low) and low <= speed <= (highest else speed)
}

// Says that the train can run at this speed, and that it's within the margin of the one at which
// these pulses have the mode's frequency.
pub spec fn is_too_near(
  speed: Rpm,
  mode: Mode,
  pulses: Pulses,
  train: Train,
  referred: Referred,
) -> Bool {
  train.running.low <= speed <= train.running.high
    and meeting_speed(mode, pulses, referred) is some(resonant)
    and is_within_margin(speed, resonant, train.margin)
}

// The loads at the very speed where these pulses meet the mode, if their strength is known.
pub spec fn meeting_loads(
  mode: Mode,
  pulses: Pulses,
  train: Train,
  referred: Referred,
) -> Loading? {
  fresh_loading(try meeting_speed(mode, pulses, referred), pulses, train, referred)
}

// This is only for claims. It's too slow for the program, which shares the networks among its rows.
fn fresh_loading(speed: F64, pulses: Pulses, train: Train, referred: Referred) -> Loading? {
  loading_at(speed, pulses, train, referred, loads.networks(train, referred))
}

// Says that these pulses come from a `torque` line, and overload no shaft where they meet the mode.
pub spec fn is_harmless(mode: Mode, pulses: Pulses, train: Train, referred: Referred) -> Bool {
  pulses.torque is not none
    and meeting_loads(mode, pulses, train, referred) is some(loading)
    and not loads.overloads(loading.loads, train.shafts)
}

// It has the loads at its own speed, and bars just if it isn't harmless.
pub spec fn is_judged(
  resonance: Resonance,
  train: Train,
  referred: Referred,
  modes: [Mode],
) -> Bool {
  modes.get(resonance.mode) is some(mode)
    and identical(resonance.loading, meeting_loads(mode, resonance.pulses, train, referred))
    and resonance.bars() == not is_harmless(mode, resonance.pulses, train, referred)
}

// Every mode is set against every pulse rate. Each speed that's too near is in a band that names
// that mode and those pulses.
pub spec fn misses_none(
  found: [Resonance],
  train: Train,
  referred: Referred,
  modes: [Mode],
) -> Bool {
  every index, mode in modes {
    every pulses in train.pulses {
      every speed: Rpm {
        if is_too_near(speed, mode, pulses, train, referred) {
          any resonance in found {
            resonance.mode == index
              and resonance.pulses == pulses
              and resonance.band.low <= speed <= resonance.band.high
          }
        }
      }
    }
  }
}

// It names one of the modes and one of the pulse rates, and its band is just the speeds too near
// them.
pub spec fn is_real(resonance: Resonance, train: Train, referred: Referred, modes: [Mode]) -> Bool {
  resonance.mode < modes.size and train.pulses.has(resonance.pulses) and every speed: Rpm {
    (resonance.band.low <= speed <= resonance.band.high)
      == is_too_near(speed, modes[resonance.mode], resonance.pulses, train, referred)
  }
}

// Says that this resonant speed is below the running range, or else that all of its margin is.
pub spec fn is_passed(resonant: F64, train: Train) -> Bool {
  highest = Rpm.from_float(resonant * (100.0 + train.margin) / 100.0, :ceiling)
  resonant < F64(train.running.low) or (highest is some(high) and high < train.running.low)
}

pub spec fn is_listed(found: [Passed], mode: Int, pulses: Pulses) -> Bool {
  any passed in found { passed.mode == mode and passed.pulses == pulses }
}

pub spec fn misses_none_passed(
  found: [Passed],
  train: Train,
  referred: Referred,
  modes: [Mode],
) -> Bool {
  every index, mode in modes {
    every pulses in train.pulses {
      if meeting_speed(mode, pulses, referred) is some(speed) and is_passed(speed, train) {
        is_listed(found, index, pulses)
      }
    }
  }
}

// Each names one of the modes and one of the pulse rates, and has the speed and loads where they
// meet.
pub spec fn are_really_passed(
  found: [Passed],
  train: Train,
  referred: Referred,
  modes: [Mode],
) -> Bool {
  every passed in found {
    passed.mode < modes.size
      and train.pulses.has(passed.pulses)
      and meeting_speed(modes[passed.mode], passed.pulses, referred) is some(speed)
      and identical(passed.speed, speed)
      and identical(
        passed.loading,
        meeting_loads(modes[passed.mode], passed.pulses, train, referred),
      )
      and is_passed(speed, train)
  }
}

pub spec fn has_no_repeats(found: [Passed]) -> Bool {
  found.all_distinct(passed => (passed.mode, passed.pulses))
}

// Between rest and top speed, the train comes near no resonance that's in neither list.
pub spec fn shows_all_met(
  passed: [Passed],
  barring: [Resonance],
  train: Train,
  referred: Referred,
  modes: [Mode],
) -> Bool {
  every index, mode in modes {
    every pulses in train.pulses {
      every speed: Rpm {
        if speed <= train.running.high
            and meeting_speed(mode, pulses, referred) is some(resonant)
            and is_within_margin(speed, resonant, train.margin) {
          is_listed(passed, index, pulses)
            or any resonance in barring { resonance.mode == index and resonance.pulses == pulses }
        }
      }
    }
  }
}

pub proof fn lists_leave_no_gap(
  passed: [Passed],
  barring: [Resonance],
  train: Train,
  referred: Referred,
  modes: [Mode],
) {
  require misses_none_passed(passed, train, referred, modes)
  require misses_none(barring, train, referred, modes)
  claim shows_all_met(passed, barring, train, referred, modes)

  // The margin of a resonance that isn't passed reaches at least as high as the low speed.
  prove every mode in modes {
    every pulses in train.pulses {
      every speed: Rpm {
        if speed <= train.running.high
            and meeting_speed(mode, pulses, referred) is some(resonant)
            and is_within_margin(speed, resonant, train.margin) {
          is_passed(resonant, train)
            or is_too_near(max(speed, train.running.low), mode, pulses, train, referred)
        }
      }
    }
  }
}

pub proof fn bands_bar_just_the_harmful(
  bands: [SpeedRange],
  found: [Resonance],
  train: Train,
  referred: Referred,
  modes: [Mode],
) {
  require bands == found.filter(each => each.bars()).map(each => each.band)
  require misses_none(found, train, referred, modes)
  require every each in found {
    is_real(each, train, referred, modes) and is_judged(each, train, referred, modes)
  }

  claim every speed: Rpm {
    barred.covers(bands, speed) == any mode in modes {
      any pulses in train.pulses {
        is_too_near(speed, mode, pulses, train, referred)
          and not is_harmless(mode, pulses, train, referred)
      }
    }
  }

  prove every speed: Rpm {
    barred.covers(bands, speed)
      == any each in found { each.bars() and each.band.low <= speed <= each.band.high }
  }
}

// Returns the resonances that are near some running speed, harmless or not, slowest first. One
// that's just outside the running range counts if its margin reaches in.
pub fn find(train: Train, referred: Referred, modes: [Mode]) -> List<Resonance> {
  claim misses_none(result, train, referred, modes)
  claim every resonance in result { is_real(resonance, train, referred, modes) }
  claim every resonance in result { is_judged(resonance, train, referred, modes) }
  claim every resonance in result {
    train.running.low <= resonance.band.low and resonance.band.high <= train.running.high
  }

  driven = loads.networks(train, referred)
  var found = List<Resonance>()
  for index, mode in modes {
    // Each earlier mode has been set against all of the pulses,
    invariant misses_none(found, train, referred, modes[..index])
    invariant every resonance in found { is_judged(resonance, train, referred, modes) }

    for at, pulses in train.pulses {
      invariant misses_none(found, train, referred, modes[..index])
      invariant every resonance in found { is_judged(resonance, train, referred, modes) }

      // and this mode against the earlier ones.
      invariant every done in train.pulses[..at] {
        every speed: Rpm {
          if is_too_near(speed, mode, done, train, referred) {
            any resonance in found {
              resonance.mode == index
                and resonance.pulses == done
                and resonance.band.low <= speed <= resonance.band.high
            }
          }
        }
      }

      speed = resonant_speed(mode, pulses, referred)
      band = band_around(speed, train.margin, train.running) else continue
      loading = loading_at(speed, pulses, train, referred, driven)
      found.push(Resonance { speed, mode: index, pulses, band, loading })
    }
  }

  distinct = distinct_speeds(found.map(resonance => resonance.speed))
  found.sorted_by(resonance => distinct.partition_point(speed => speed <= resonance.speed))
}

// Returns the resonances below the running range, slowest first.
pub fn find_passed(train: Train, referred: Referred, modes: [Mode]) -> List<Passed> {
  claim misses_none_passed(result, train, referred, modes)
  claim are_really_passed(result, train, referred, modes)
  claim if train.pulses.all_distinct(pulses => pulses) { has_no_repeats(result) }

  driven = loads.networks(train, referred)
  var found = List<Passed>()
  for index, mode in modes {
    // Each earlier mode has been set against all of the pulses.
    invariant misses_none_passed(found, train, referred, modes[..index])

    for at, pulses in train.pulses {
      invariant are_really_passed(found, train, referred, modes)
      invariant if train.pulses.all_distinct(each => each) { has_no_repeats(found) }

      // All that's listed comes from an earlier pair, so this pair can't be a repeat.
      invariant every passed in found {
        passed.mode < index or (passed.mode == index and train.pulses[..at].has(passed.pulses))
      }

      invariant every done in train.pulses[..at] {
        if meeting_speed(mode, done, referred) is some(met) and is_passed(met, train) {
          is_listed(found, index, done)
        }
      }

      speed = resonant_speed(mode, pulses, referred)
      if is_below_range(speed, train) {
        loading = loading_at(speed, pulses, train, referred, driven)
        found.push(Passed { speed, mode: index, pulses, loading })
      }
    }
  }

  distinct = distinct_speeds(found.map(passed => passed.speed))
  found.sorted_by(passed => distinct.partition_point(speed => speed <= passed.speed))
}

// Returns the slowest of each run of speeds that tie, in order. Rounding can part two that are
// really equal, as with gears of 25 and 7 teeth.
fn distinct_speeds(speeds: [F64]) -> List<F64> {
  rounding = 1e-12
  var distinct = List<F64>()
  for speed in speeds.sorted() {
    if distinct.last() is some(last) and speed.is_near(last, rounding * last) { continue }
    distinct.push(speed)
  }

  distinct
}

// Returns the modes that bar some speed in this range, in order and each once.
pub fn modes_barring(range: SpeedRange, resonances: [Resonance]) -> List<Size> {
  claim every i in 1..result.size { result[i - 1] < result[i] }
  claim every mode: Size {
    result.has(mode) == any resonance in resonances {
      resonance.mode == mode and resonance.bars() and any speed: Rpm {
        range.low <= speed <= range.high and resonance.band.low <= speed <= resonance.band.high
      }
    }
  }

  // If two ranges share any speed, they share the higher of their low ends.
  prove every resonance in resonances {
    shared = max(range.low, resonance.band.low)
    resonance.band.overlaps(range) == (shared <= range.high and shared <= resonance.band.high)
  }

  var causes = resonances
    .filter(resonance => resonance.bars() and resonance.band.overlaps(range))
    .map(resonance => resonance.mode)
  causes.sort()
  causes.dedup()
  causes
}

// Returns a Peak for each shaft, or none at all if no resonance has loads. The resonances come
// slowest first, so the slowest wins a tie.
pub fn highest_loads(resonances: [Resonance], shaft_count: Size) -> List<Peak> {
  if resonances.all(resonance => resonance.loading is none) { return [] }
  List.filled_by(shaft_count, shaft => {
    candidates = resonances.filter_map(resonance => {
      loading = try resonance.loading
      Peak { load: loading.loads[shaft], speed: resonance.speed }
    })

    candidates[loads.first_highest(candidates.map(peak => F64(peak.load)))]
  })
}

// Returns the reference's speed, in rpm, at which these pulses have the mode's frequency.
pub fn resonant_speed(mode: Mode, pulses: Pulses, referred: Referred) -> F64 {
  per_reference_turn = pulses.per_turn * referred.masses[pulses.mass].speed.abs()
  60.0 * mode.frequency / per_reference_turn
}

fn loading_at(
  speed: F64,
  pulses: Pulses,
  train: Train,
  referred: Referred,
  driven: [Network],
) -> Loading? {
  loads.at_speed(speed, try pulses.torque, train, referred, driven)
}

fn is_below_range(speed: F64, train: Train) -> Bool {
  if speed < F64(train.running.low) { return true }

  // Above 7e13 rpm and with next to no margin, rounding can put the whole margin below the range
  // though the speed is at its low end. That resonance bars nothing, so it has to count as passed.
  top_of_margin(speed, train.margin) is some(top) and top < train.running.low
}

fn top_of_margin(speed: F64, margin: Margin) -> Rpm? {
  Rpm.from_float(speed * (100.0 + margin) / 100.0, :ceiling)
}

// Returns the running speeds within the margin, if there are any. The ends are rounded outward
// here, before any merging, so that ranges which are printed apart really are apart.
fn band_around(speed: F64, margin: Margin, running: SpeedRange) -> SpeedRange? {
  claim if result is some(band) { running.low <= band.low and band.high <= running.high }

  // An end that's too large for an Rpm is above every running speed.
  low = try Rpm.from_float(speed * (100.0 - margin) / 100.0, :floor)
  high = top_of_margin(speed, margin) else running.high
  if high < running.low or low > running.high { return none }
  SpeedRange { low: max(low, running.low), high: min(high, running.high) }
}
