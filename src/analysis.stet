// Takes a train's file through every step. It either refuses the train or has all of the results.
import ./barred
import ./checks
import ./loads { Driven }
import ./modes { Mode }
import ./overload { Stretch }
import ./parse
import ./peaks { Peak }
import ./referred { Referred }
import ./resonance { Passed, Resonance }
import ./resonance_rules
import ./strain { Strain }
import ./train { Rpm, SpeedRange, Train }

// There's a Strain for each mode, and a Peak for each shaft if any of `resonances` has loads.
pub data Analysis {
  driven: Driven,
  modes: List<Mode>,
  strains: List<Strain>,
  passed: List<Passed>,
  resonances: List<Resonance>,
  peaks: List<Peak>,
  stretches: List<Stretch>,
  barred: List<SpeedRange>,
}

pub fn Analysis.train(self) -> read Train { @driven.train }

pub fn Analysis.referred(self) -> read Referred { @driven.referred }

pub fn analyze(input: [u8]) -> Analysis {
  claim if succeeds { barred.is_sorted_and_apart(result.barred) }
  claim if succeeds {
    barring = result.resonances.filter(each => each.bars()).map(each => each.band)
      + result.stretches.map(each => each.band)
    barred.covers_all(result.barred, barring)
      and if result.driven.train.step is some(step) {
        barred.is_rounding_of(result.barred, barring, step, result.driven.train.running)
          and barred.has_round_ends(result.barred, step, result.driven.train.running)
      } else {
        barred.covers_all(barring, result.barred)
      }
  }

  claim if succeeds {
    every speed: Rpm {
      if barred.covers(result.barred, speed) {
        result.driven.train.running.low <= speed <= result.driven.train.running.high
      }
    }
  }

  // The results are about the train in the file, with all of its pulses.
  claim if succeeds {
    parse.parse(input) returns train and identical(result.driven.train, train)
  }

  claim if succeeds { checks.uses_all_firing_angles(result.driven.train) }

  claim if succeeds {
    referred.is_equivalent(result.driven.referred, result.driven.train)
  }

  claim if succeeds {
    result.modes.size == result.driven.referred.heavy_body_count() - 1
  }

  claim if succeeds { strain.names_all_twins(result.strains, result.modes) }

  claim if succeeds {
    resonance_rules.misses_none(result.resonances, result.driven, result.modes)
  }

  claim if succeeds {
    every each in result.resonances {
      resonance_rules.is_real(each, result.driven, result.modes)
        and resonance_rules.is_judged(each, result.driven, result.modes)
    }
  }

  // Whatever resonances are listed, a speed is barred when some pulses are near some mode, and
  // aren't harmless there, or when a stretch bars it. Only a step bars any other.
  claim if succeeds {
    every speed: Rpm {
      is_harmful = any mode in result.modes {
        any source, _ in result.driven.train.sources {
          resonance_rules.is_too_near(speed, mode, source, result.driven)
            and not resonance_rules.is_harmless(mode, source, result.driven)
        }
      }

      is_in_stretch = barred.covers(result.stretches.map(each => each.band), speed)
      if is_harmful or is_in_stretch or result.driven.train.step is none {
        barred.covers(result.barred, speed) == (is_harmful or is_in_stretch)
      }
    }
  }

  claim if succeeds {
    every stretch in result.stretches { overload.is_real(stretch, result.driven) }
  }

  claim if succeeds and not result.driven.train.has_torques() { result.stretches.is_empty() }

  // No speed is left clear beside a resonance that takes a shaft to its limit, or one of unknown
  // strength.
  claim if succeeds {
    every each in result.resonances {
      is_unsafe = result.driven.train.sources.get(each.source)?.torque is none
        or any index, shaft in result.driven.train.shafts {
          each.verdict is some(verdict)
            and verdict.loads.get(index) is some(load)
            and shaft.limit is some(limit)
            and load >= limit
        }

      every speed: Rpm {
        if is_unsafe and each.band.low <= speed <= each.band.high {
          barred.covers(result.barred, speed)
        }
      }
    }
  }

  claim if succeeds {
    resonance_rules.misses_none_passed(result.passed, result.driven, result.modes)
      and resonance_rules.are_really_passed(result.passed, result.driven, result.modes)
      and resonance_rules.has_no_repeats(result.passed)
      and parse.repeats_no_pulses(result.driven.train.sources)
  }

  claim if succeeds {
    resonance_rules.shows_all_met(result.passed, result.resonances, result.driven, result.modes)
  }

  driven = checks.accept(input)
  found = modes.solve(driven.referred)
  resonances = resonance.find(driven, found)
  passed = resonance.find_passed(driven, found)
  proof resonance_rules.lists_leave_no_gap(passed, resonances, driven, found)
  bands = resonances.filter(each => each.bars()).map(each => each.band)
  proof resonance_rules.bands_bar_just_the_harmful(bands, resonances, driven, found)
  stretches = overload.find(driven, found, bands)
  barring = bands + stretches.map(stretch => stretch.band)
  Analysis {
    modes: found,
    strains: strain.most_strained(found, driven.referred.springs),
    passed,
    peaks: peaks.highest_loads(resonances, driven.train.shafts.size),
    stretches,
    barred: if driven.train.step is some(step) {
      barred.in_steps(barring, step, driven.train.running)
    } else {
      barred.merge(barring)
    },
    resonances,
    driven,
  }
}
