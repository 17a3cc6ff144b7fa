// Merges ranges of speeds.
import ./train { Rpm, SpeedRange }

pub spec fn covers(ranges: [SpeedRange], speed: Rpm) -> Bool {
  any range in ranges { range.low <= speed <= range.high }
}

// Says that the speeds between this one and the next, which are too fine for an Rpm, are covered.
pub spec fn covers_just_above(ranges: [SpeedRange], speed: Rpm) -> Bool {
  any range in ranges { range.low <= speed < range.high }
}

// Each range ends before every later one begins.
pub spec fn is_sorted_and_apart(ranges: [SpeedRange]) -> Bool {
  every j in 0..ranges.size {
    every i in 0..j { ranges[i].high < ranges[j].low }
  }
}

// Sorts the ranges, and joins those that overlap or touch.
pub fn merge(ranges: [SpeedRange]) -> List<SpeedRange> {
  claim is_sorted_and_apart(result)
  claim every speed: Rpm { covers(result, speed) == covers(ranges, speed) }
  claim every speed: Rpm {
    covers_just_above(result, speed) == covers_just_above(ranges, speed)
  }

  sorted = ranges.sorted_by(range => range.low)
  var merged = List<SpeedRange>()
  for at, range in sorted {
    invariant every done in merged {
      every later in sorted[at..] { done.low <= later.low }
    }

    invariant every speed: Rpm { covers(merged, speed) == covers(sorted[..at], speed) }
    invariant every speed: Rpm {
      covers_just_above(merged, speed) == covers_just_above(sorted[..at], speed)
    }

    if merged.last() is some(last) and range.low <= last.high {
      merged[merged.size - 1] = SpeedRange { low: last.low, high: max(last.high, range.high) }
    } else {
      merged.push(range)
    }
  }

  merged
}
