// Which speeds an analysis has to bar, and which it has to leave clear. These are only for claims.
import ./analysis { Analysis }
import ./barred { covers, covers_all }
import ./loads { Driven }
import ./modes { Mode }
import ./resonance { Tables }
import ./resonance_rules { holds, is_harmless, is_too_near }
import ./train { Rpm, SpeedRange }

// Some source is too near some mode at this speed, and isn't harmless where they meet.
spec fn is_harmful(speed: Rpm, driven: Driven, modes: [Mode]) -> Bool {
  any mode in modes {
    any source, _ in driven.train.sources {
      is_too_near(speed, mode, source, driven) and not is_harmless(mode, source, driven)
    }
  }
}

// Whatever resonances are listed, a speed is barred if it's harmful, or if a stretch bars it. Only
// a step bars any other.
pub spec fn bars_harmful_speeds(found: Analysis) -> Bool {
  every speed: Rpm {
    has_cause = is_harmful(speed, found.driven, found.modes)
      or covers(found.stretches.map(each => each.band), speed)
    if has_cause or found.driven.train.step is none { covers(found.barred, speed) == has_cause }
  }
}

// No speed is left clear beside a resonance that takes a shaft to its limit, or one of unknown
// strength. This is the harm itself, so it doesn't go by `is_harmless`.
pub spec fn leaves_no_unsafe_margin_clear(found: Analysis) -> Bool {
  train = found.driven.train
  every each in found.resonances.near {
    is_unsafe = train.sources.get(each.source)?.torque is none or any index, shaft in train.shafts {
      each.verdict is some(verdict)
        and verdict.loads.get(index) is some(load)
        and shaft.limit is some(limit)
        and load >= limit
    }

    every speed: Rpm {
      if is_unsafe and holds(each.band, speed) { covers(found.barred, speed) }
    }
  }
}

// The last table covers just what the `bars` columns do. With a step, it covers just those rounded
// outward, and its ends are round.
pub spec fn merges_just_the_bands(found: Analysis) -> Bool {
  train = found.driven.train
  bands = found.resonances.near.filter_map(each => each.barred_band())
    + found.stretches.map(each => each.band)
  covers_all(found.barred, bands)
    and if train.step is some(step) {
      barred.is_rounding_of(found.barred, bands, step, train.running)
        and barred.has_round_ends(found.barred, step, train.running)
    } else {
      covers_all(bands, found.barred)
    }
}

pub spec fn bars_only_running_speeds(found: Analysis) -> Bool {
  running = found.driven.train.running
  every speed: Rpm {
    if covers(found.barred, speed) { running.low <= speed <= running.high }
  }
}

pub proof fn bands_bar_just_the_harmful(
  bands: [SpeedRange],
  found: Tables,
  driven: Driven,
  modes: [Mode],
) {
  require bands == found.near.filter_map(each => each.barred_band())
  require resonance_rules.misses_none(found, driven, modes)
  require resonance_rules.lists_only_real_ones(found, driven, modes)
  claim every speed: Rpm { covers(bands, speed) == is_harmful(speed, driven, modes) }

  prove every speed: Rpm {
    covers(bands, speed) == any each in found.near { holds(each.barred_band(), speed) }
  }
}
