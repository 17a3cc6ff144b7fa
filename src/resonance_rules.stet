// What the tables of resonances have to hold. These are only for claims.
import ./loads { Driven, Verdict }
import ./modes { Mode }
import ./resonance { Resonance, Tables, verdict_at }
import ./train { Margin, Rpm, SpeedRange, Train }

// The reference's speed at which the source's pulses have the mode's frequency.
spec fn meeting_speed(mode: Mode, source: Size, driven: Driven) -> F64? {
  pulsing = try driven.train.sources.get(source)
  machine = try driven.referred.masses.get(try pulsing.masses.first())
  60.0 * mode.frequency / (pulsing.per_turn * machine.speed.abs())
}

// The ends of the margin are rounded outward.
spec fn is_within_margin(speed: Rpm, resonant: F64, margin: Margin) -> Bool {
  lowest = Rpm.from_float(resonant * (100.0 - margin) / 100.0, :floor)
  highest = Rpm.from_float(resonant * (100.0 + margin) / 100.0, :ceiling)
  lowest is some(low) and low <= speed <= (highest else speed)
}

// Says that the train can run at this speed, and that it's within the margin of the one at which
// the source's pulses have the mode's frequency.
pub spec fn is_too_near(speed: Rpm, mode: Mode, source: Size, driven: Driven) -> Bool {
  driven.train.running.low <= speed <= driven.train.running.high
    and meeting_speed(mode, source, driven) is some(resonant)
    and is_within_margin(speed, resonant, driven.train.margin)
}

// Says that this resonant speed is below the running range, or else that all of its margin is.
spec fn is_passed(resonant: F64, train: Train) -> Bool {
  highest = Rpm.from_float(resonant * (100.0 + train.margin) / 100.0, :ceiling)
  resonant < F64(train.running.low) or (highest is some(high) and high < train.running.low)
}

// The verdict at the very speed where the source meets the mode, if its strength is known.
spec fn meeting_verdict(mode: Mode, source: Size, driven: Driven) -> Verdict? {
  verdict_at(try meeting_speed(mode, source, driven), source, driven)
}

// Says that the source is a `torque` line, and overloads no shaft where it meets the mode.
pub spec fn is_harmless(mode: Mode, source: Size, driven: Driven) -> Bool {
  driven.train.sources.get(source)?.torque is not none
    and meeting_verdict(mode, source, driven) is some(verdict)
    and not loads.overloads(verdict.loads, driven.train.shafts)
}

pub spec fn holds(band: SpeedRange?, speed: Rpm) -> Bool {
  band is some(range) and range.low <= speed <= range.high
}

// It names a mode and a source, has the speed at which they meet, and its band is just the speeds
// that are too near that.
spec fn is_real(resonance: Resonance, driven: Driven, modes: [Mode]) -> Bool {
  modes.get(resonance.mode) is some(mode)
    and meeting_speed(mode, resonance.source, driven) is some(speed)
    and identical(resonance.speed, speed)
    and every running: Rpm {
      holds(resonance.band, running) == is_too_near(running, mode, resonance.source, driven)
    }
}

// It has the loads at its own speed, and bars its band just if it isn't harmless.
spec fn is_judged(resonance: Resonance, driven: Driven, modes: [Mode]) -> Bool {
  modes.get(resonance.mode) is some(mode)
    and identical(resonance.verdict, meeting_verdict(mode, resonance.source, driven))
    and resonance.barred_band()
      == if is_harmless(mode, resonance.source, driven) { none } else { resonance.band }
}

// Every row is real, is rightly judged, and belongs in its table.
pub spec fn lists_only_real_ones(found: Tables, driven: Driven, modes: [Mode]) -> Bool {
  (every each in found.passed {
    is_real(each, driven, modes)
      and is_judged(each, driven, modes)
      and is_passed(each.speed, driven.train)
  })
    and every each in found.near {
      is_real(each, driven, modes)
        and is_judged(each, driven, modes)
        and each.band is some(band)
        and driven.train.running.low <= band.low
        and band.high <= driven.train.running.high
    }
}

spec fn lists(rows: [Resonance], mode: Int, source: Size) -> Bool {
  any each in rows { each.mode == mode and each.source == source }
}

// Each table lists this mode and source if they belong in it. `index` is the mode's position.
pub spec fn places(found: Tables, index: Int, mode: Mode, source: Size, driven: Driven) -> Bool {
  is_below = meeting_speed(mode, source, driven) is some(speed) and is_passed(speed, driven.train)
  (if is_below { lists(found.passed, index, source) }) and every speed: Rpm {
    if is_too_near(speed, mode, source, driven) { lists(found.near, index, source) }
  }
}

// Every mode is set against every source.
pub spec fn misses_none(found: Tables, driven: Driven, modes: [Mode]) -> Bool {
  every index, mode in modes {
    every source, _ in driven.train.sources { places(found, index, mode, source, driven) }
  }
}

pub spec fn has_no_repeats(rows: [Resonance]) -> Bool {
  rows.all_distinct(each => (each.mode, each.source))
}

// Between rest and top speed, the train comes near no resonance that's in neither table.
pub spec fn shows_all_met(found: Tables, driven: Driven, modes: [Mode]) -> Bool {
  every index, mode in modes {
    every source, _ in driven.train.sources {
      every speed: Rpm {
        if is_met(speed, mode, source, driven) {
          lists(found.passed, index, source) or lists(found.near, index, source)
        }
      }
    }
  }
}

// The speed is within the resonance's margin, and isn't above the running range.
spec fn is_met(speed: Rpm, mode: Mode, source: Size, driven: Driven) -> Bool {
  speed <= driven.train.running.high
    and meeting_speed(mode, source, driven) is some(resonant)
    and is_within_margin(speed, resonant, driven.train.margin)
}

pub proof fn tables_leave_no_gap(found: Tables, driven: Driven, modes: [Mode]) {
  require misses_none(found, driven, modes)
  claim shows_all_met(found, driven, modes)

  // The margin of a resonance that isn't passed reaches at least as high as the low speed.
  prove every mode in modes {
    every source, _ in driven.train.sources {
      every speed: Rpm {
        if is_met(speed, mode, source, driven)
            and meeting_speed(mode, source, driven) is some(resonant) {
          is_passed(resonant, driven.train)
            or is_too_near(max(speed, driven.train.running.low), mode, source, driven)
        }
      }
    }
  }
}
