// What the tables of resonances have to hold. These are only for claims.
import ./loads { Driven, Verdict }
import ./modes { Mode }
import ./resonance { Passed, Resonance, verdict_at }
import ./train { Margin, Rpm, Train }

// The reference's speed at which these pulses have the mode's frequency.
pub spec fn meeting_speed(mode: Mode, source: Size, driven: Driven) -> F64? {
  pulsing = try driven.train.sources.get(source)
  machine = try driven.referred.masses.get(try pulsing.masses.first())
  60.0 * mode.frequency / (pulsing.per_turn * machine.speed.abs())
}

// The ends of the margin are rounded outward.
pub spec fn is_within_margin(speed: Rpm, resonant: F64, margin: Margin) -> Bool {
  lowest = Rpm.from_float(resonant * (100.0 - margin) / 100.0, :floor)
  highest = Rpm.from_float(resonant * (100.0 + margin) / 100.0, :ceiling)
  lowest is some(low) and low <= speed <= (highest else speed)
}

// Says that the train can run at this speed, and that it's within the margin of the one at which
// these pulses have the mode's frequency.
pub spec fn is_too_near(speed: Rpm, mode: Mode, source: Size, driven: Driven) -> Bool {
  driven.train.running.low <= speed <= driven.train.running.high
    and meeting_speed(mode, source, driven) is some(resonant)
    and is_within_margin(speed, resonant, driven.train.margin)
}

// The verdict at the very speed where these pulses meet the mode, if their strength is known.
pub spec fn meeting_verdict(mode: Mode, source: Size, driven: Driven) -> Verdict? {
  verdict_at(try meeting_speed(mode, source, driven), source, driven)
}

// Says that these pulses come from a `torque` line, and overload no shaft where they meet the mode.
pub spec fn is_harmless(mode: Mode, source: Size, driven: Driven) -> Bool {
  driven.train.sources.get(source)?.torque is not none
    and meeting_verdict(mode, source, driven) is some(verdict)
    and not loads.overloads(verdict.loads, driven.train.shafts)
}

// It has the loads at its own speed, and bars just if it isn't harmless.
pub spec fn is_judged(resonance: Resonance, driven: Driven, modes: [Mode]) -> Bool {
  modes.get(resonance.mode) is some(mode)
    and identical(resonance.verdict, meeting_verdict(mode, resonance.source, driven))
    and resonance.bars() == not is_harmless(mode, resonance.source, driven)
}

// Every mode is set against every pulse rate. Each speed that's too near is in a band that names
// that mode and those pulses.
pub spec fn misses_none(found: [Resonance], driven: Driven, modes: [Mode]) -> Bool {
  every index, mode in modes {
    every source, _ in driven.train.sources {
      every speed: Rpm {
        if is_too_near(speed, mode, source, driven) {
          any resonance in found {
            resonance.mode == index
              and resonance.source == source
              and resonance.band.low <= speed <= resonance.band.high
          }
        }
      }
    }
  }
}

// It names one of the modes and one of the pulse rates, and its band is just the speeds too near
// them.
pub spec fn is_real(resonance: Resonance, driven: Driven, modes: [Mode]) -> Bool {
  resonance.mode < modes.size
    and resonance.source < driven.train.sources.size
    and every speed: Rpm {
      (resonance.band.low <= speed <= resonance.band.high)
        == is_too_near(speed, modes[resonance.mode], resonance.source, driven)
    }
}

// Says that this resonant speed is below the running range, or else that all of its margin is.
pub spec fn is_passed(resonant: F64, train: Train) -> Bool {
  highest = Rpm.from_float(resonant * (100.0 + train.margin) / 100.0, :ceiling)
  resonant < F64(train.running.low) or (highest is some(high) and high < train.running.low)
}

pub spec fn is_listed(found: [Passed], mode: Int, source: Size) -> Bool {
  any passed in found { passed.mode == mode and passed.source == source }
}

pub spec fn misses_none_passed(found: [Passed], driven: Driven, modes: [Mode]) -> Bool {
  every index, mode in modes {
    every source, _ in driven.train.sources {
      if meeting_speed(mode, source, driven) is some(speed) and is_passed(speed, driven.train) {
        is_listed(found, index, source)
      }
    }
  }
}

// Each names one of the modes and one of the pulse rates, and has the speed and loads where they
// meet.
pub spec fn are_really_passed(found: [Passed], driven: Driven, modes: [Mode]) -> Bool {
  every passed in found {
    passed.mode < modes.size
      and passed.source < driven.train.sources.size
      and meeting_speed(modes[passed.mode], passed.source, driven) is some(speed)
      and identical(passed.speed, speed)
      and identical(passed.verdict, meeting_verdict(modes[passed.mode], passed.source, driven))
      and is_passed(speed, driven.train)
  }
}

pub spec fn has_no_repeats(found: [Passed]) -> Bool {
  found.all_distinct(passed => (passed.mode, passed.source))
}

// Between rest and top speed, the train comes near no resonance that's in neither list.
pub spec fn shows_all_met(
  passed: [Passed],
  barring: [Resonance],
  driven: Driven,
  modes: [Mode],
) -> Bool {
  every index, mode in modes {
    every source, _ in driven.train.sources {
      every speed: Rpm {
        if speed <= driven.train.running.high
            and meeting_speed(mode, source, driven) is some(resonant)
            and is_within_margin(speed, resonant, driven.train.margin) {
          is_listed(passed, index, source)
            or any resonance in barring { resonance.mode == index and resonance.source == source }
        }
      }
    }
  }
}

pub proof fn lists_leave_no_gap(
  passed: [Passed],
  barring: [Resonance],
  driven: Driven,
  modes: [Mode],
) {
  require misses_none_passed(passed, driven, modes)
  require misses_none(barring, driven, modes)
  claim shows_all_met(passed, barring, driven, modes)

  // The margin of a resonance that isn't passed reaches at least as high as the low speed.
  prove every mode in modes {
    every source, _ in driven.train.sources {
      every speed: Rpm {
        if speed <= driven.train.running.high
            and meeting_speed(mode, source, driven) is some(resonant)
            and is_within_margin(speed, resonant, driven.train.margin) {
          is_passed(resonant, driven.train)
            or is_too_near(max(speed, driven.train.running.low), mode, source, driven)
        }
      }
    }
  }
}
