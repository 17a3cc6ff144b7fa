// Rounds and merges the barred ranges of speeds, and says which modes bar in each.
import ./resonance { Resonance }
import ./train { Rpm, SpeedRange, Step }

pub spec fn covers(ranges: [SpeedRange], speed: Rpm) -> Bool {
  any range in ranges { range.low <= speed <= range.high }
}

// Says that the speeds between this one and the next, which are too fine for an Rpm, are covered.
pub spec fn covers_just_above(ranges: [SpeedRange], speed: Rpm) -> Bool {
  any range in ranges { range.low <= speed < range.high }
}

// Each range ends before every later one begins.
pub spec fn is_sorted_and_apart(ranges: [SpeedRange]) -> Bool {
  every j in 0..ranges.size {
    every i in 0..j { ranges[i].high < ranges[j].low }
  }
}

// Whatever `inner` covers, `outer` covers too.
pub spec fn covers_all(outer: [SpeedRange], inner: [SpeedRange]) -> Bool {
  every speed: Rpm {
    (covers(outer, speed) or not covers(inner, speed))
      and (covers_just_above(outer, speed) or not covers_just_above(inner, speed))
  }
}

spec fn is_round(end: Rpm, step: Step, running: SpeedRange) -> Bool {
  end.units % step.units == 0 or end == running.low or end == running.high
}

pub spec fn has_round_ends(ranges: [SpeedRange], step: Step, running: SpeedRange) -> Bool {
  every range in ranges {
    is_round(range.low, step, running) and is_round(range.high, step, running)
  }
}

// These are in hundredths of an rpm, since a multiple needn't fit in an Rpm.
spec fn rounded_low(range: SpeedRange, step: Step, running: SpeedRange) -> Int {
  max(range.low.units.floor_div(step.units) * step.units, running.low.units)
}

spec fn rounded_high(range: SpeedRange, step: Step, running: SpeedRange) -> Int {
  min(range.high.units.ceil_div(step.units) * step.units, running.high.units)
}

// `rounded` covers just what the ranges do once they're rounded outward and cut off.
pub spec fn is_rounding_of(
  rounded: [SpeedRange],
  ranges: [SpeedRange],
  step: Step,
  running: SpeedRange,
) -> Bool {
  every speed: Rpm {
    covers(rounded, speed) == (any range in ranges {
      rounded_low(range, step, running) <= speed.units <= rounded_high(range, step, running)
    })
      and covers_just_above(rounded, speed) == (any range in ranges {
        rounded_low(range, step, running) <= speed.units < rounded_high(range, step, running)
      })
  }
}

// Sorts the ranges, and joins those that overlap or touch.
pub fn merge(ranges: [SpeedRange]) -> List<SpeedRange> {
  claim is_sorted_and_apart(result)
  claim every speed: Rpm { covers(result, speed) == covers(ranges, speed) }
  claim every speed: Rpm {
    covers_just_above(result, speed) == covers_just_above(ranges, speed)
  }

  claim every joined in result {
    ranges.any(range => range.low == joined.low) and ranges.any(range => range.high == joined.high)
  }

  sorted = ranges.sorted_by(range => range.low)
  var merged = List<SpeedRange>()
  for at, range in sorted {
    invariant every done in merged {
      every later in sorted[at..] { done.low <= later.low }
    }

    invariant every speed: Rpm { covers(merged, speed) == covers(sorted[..at], speed) }
    invariant every speed: Rpm {
      covers_just_above(merged, speed) == covers_just_above(sorted[..at], speed)
    }

    if merged.last() is some(last) and range.low <= last.high {
      merged[merged.size - 1] = SpeedRange { low: last.low, high: max(last.high, range.high) }
    } else {
      merged.push(range)
    }
  }

  merged
}

// Gives the ranges in round figures. They're rounded outward, so that no barred speed becomes
// clear, and that can make them meet.
pub fn in_steps(ranges: [SpeedRange], step: Step, running: SpeedRange) -> List<SpeedRange> {
  require every range in ranges { running.low <= range.low and range.high <= running.high }
  claim is_sorted_and_apart(result)
  claim is_rounding_of(result, ranges, step, running)
  claim has_round_ends(result, step, running)
  claim covers_all(result, ranges)

  merge(ranges.map(range => round_outward(range, step, running)))
}

// Each end moves out to a multiple of the step, or to the running range's end if that's nearer.
fn round_outward(range: SpeedRange, step: Step, running: SpeedRange) -> SpeedRange {
  require running.low <= range.low and range.high <= running.high
  claim result.low.units == rounded_low(range, step, running)
  claim result.high.units == rounded_high(range, step, running)
  claim is_round(result.low, step, running) and is_round(result.high, step, running)
  claim result.low <= range.low and range.high <= result.high

  // This goes by distances, since the next multiple may be too large for an Rpm.
  down = Rpm.units(range.low.units.floor_mod(step.units))
  up = Rpm.units((-range.high.units).floor_mod(step.units))
  SpeedRange {
    low: range.low - min(down, range.low - running.low),
    high: range.high + min(up, running.high - range.high),
  }
}

// Returns the modes that bar some speed in this range, in order and each once.
pub fn modes_barring(range: SpeedRange, resonances: [Resonance]) -> List<Size> {
  claim every i in 1..result.size { result[i - 1] < result[i] }
  claim every mode: Size {
    result.has(mode) == any resonance in resonances {
      resonance.mode == mode and resonance.barred_band() is some(band) and any speed: Rpm {
        range.low <= speed <= range.high and band.low <= speed <= band.high
      }
    }
  }

  // If two ranges share any speed, they share the higher of their low ends.
  prove every resonance in resonances {
    if resonance.barred_band() is some(band) {
      shared = max(range.low, band.low)
      band.overlaps(range) == (shared <= range.high and shared <= band.high)
    }
  }

  var causes = resonances
    .filter(resonance => resonance.barred_band() is some(band) and band.overlaps(range))
    .map(resonance => resonance.mode)
  causes.sort()
  causes.dedup()
  causes
}
