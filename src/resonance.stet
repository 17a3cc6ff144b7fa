// Finds where each source's pulses meet each mode, from rest to the top of the running range.
import ./loads { Driven, Verdict }
import ./modes { Mode }
import ./resonance_rules as rules
import ./train { Margin, Rpm, SpeedRange, Train }

// Speeds that are this close for their size tie. Rounding can part two that are really equal, as
// with gears of 25 and 7 teeth.
const tie = 1e-12

// `speed` is the reference's, in rpm, and `band` is the running speeds within its margin, if there
// are any. `verdict` is none if the strength of the source isn't known.
pub data Resonance { speed: F64, mode: Size, source: Size, band: SpeedRange?, verdict: Verdict? }

// A resonance bars its band unless it's known to be harmless.
pub fn Resonance.barred_band(self) -> SpeedRange? {
  if @verdict is some(verdict) and not verdict.is_overload { none } else { @band }
}

// `passed` has the resonances below the running range, which the train goes through on every start
// and stop. `near` has those with a band, harmless or not. One may be in both.
pub data Tables { passed: List<Resonance>, near: List<Resonance> }

// Sets every mode against every source. Each table comes slowest first.
pub fn find(driven: Driven, modes: [Mode]) -> Tables {
  claim rules.misses_none(result, driven, modes)
  claim rules.lists_only_real_ones(result, driven, modes)
  claim rules.has_no_repeats(result.passed)

  train = driven.train
  var found = Tables { passed: [], near: [] }
  for index, mode in modes {
    invariant rules.misses_none(found, driven, modes[..index])
    invariant rules.lists_only_real_ones(found, driven, modes)

    for source, _ in train.sources {
      invariant rules.lists_only_real_ones(found, driven, modes)
      invariant rules.has_no_repeats(found.passed)
      invariant every done in 0..source { rules.places(found, index, mode, done, driven) }

      // All that's listed comes from an earlier pair, so this pair can't be a repeat.
      invariant every each in found.passed {
        each.mode < index or (each.mode == index and each.source < source)
      }

      speed = resonant_speed(mode, source, driven)
      band = band_around(speed, train.margin, train.running)
      is_passed = is_below_range(speed, train)
      if band is none and not is_passed { continue }

      verdict = verdict_at(speed, source, driven)
      met = Resonance { speed, mode: index, source, band, verdict }
      if is_passed { found.passed.push(met) }
      if band is not none { found.near.push(met) }
    }
  }

  sort_slowest_first(edit found.passed)
  sort_slowest_first(edit found.near)
  found
}

// Each run of speeds that tie with its slowest goes by mode, and then by source.
fn sort_slowest_first(edit resonances: [Resonance]) {
  claim is_permutation(resonances, old resonances)

  resonances.sort_by(each => each.speed)
  var start = 0
  while start < resonances.size {
    slowest = resonances[start].speed
    var end = start + 1
    while end < resonances.size and resonances[end].speed.is_near(slowest, tie * slowest) {
      end += 1
    }

    resonances[start..end].sort_by(each => (each.mode, each.source))
    start = end
  }
}

// Returns the reference's speed, in rpm, at which the source's pulses have the mode's frequency.
pub fn resonant_speed(mode: Mode, source: Size, driven: Driven) -> F64 {
  60.0 * mode.frequency / driven.per_reference_turn(source)
}

// Returns none for `pulses`, whose strength isn't known.
pub fn verdict_at(speed: F64, source: Size, driven: Driven) -> Verdict? {
  if driven.train.sources[source].torque is none { return none }
  driven.judge(speed, source)
}

fn is_below_range(speed: F64, train: Train) -> Bool {
  if speed < F64(train.running.low) { return true }

  // Above 7e13 rpm and with next to no margin, rounding can put the whole margin below the range
  // though the speed is at its low end. That resonance bars nothing, so it has to count as passed.
  top_of_margin(speed, train.margin) is some(top) and top < train.running.low
}

fn top_of_margin(speed: F64, margin: Margin) -> Rpm? {
  Rpm.from_float(speed * (100.0 + margin) / 100.0, :ceiling)
}

// Returns the running speeds within the margin, if there are any. The ends are rounded outward
// here, before any merging, so that ranges which are printed apart really are apart.
fn band_around(speed: F64, margin: Margin, running: SpeedRange) -> SpeedRange? {
  claim if result is some(band) { running.low <= band.low and band.high <= running.high }

  // An end that's too large for an Rpm is above every running speed.
  low = try Rpm.from_float(speed * (100.0 - margin) / 100.0, :floor)
  high = top_of_margin(speed, margin) else running.high
  if high < running.low or low > running.high { return none }
  SpeedRange { low: max(low, running.low), high: min(high, running.high) }
}
