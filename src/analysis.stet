// Takes a train's file through every step. It either refuses the train or has all of the results.
import ./barred
import ./barring_rules
import ./checks
import ./loads { Driven }
import ./modes { Mode }
import ./overload { Stretch }
import ./parse
import ./peaks { Peak }
import ./referred { Referred }
import ./resonance { Tables }
import ./resonance_rules
import ./strain { Strain }
import ./train { SpeedRange, Train }

// There's a Strain for each mode, and a Peak for each shaft if any near resonance has loads.
pub data Analysis {
  driven: Driven,
  modes: List<Mode>,
  strains: List<Strain>,
  resonances: Tables,
  peaks: List<Peak>,
  stretches: List<Stretch>,
  barred: List<SpeedRange>,
}

pub fn Analysis.train(self) -> read Train { @driven.train }

pub fn Analysis.referred(self) -> read Referred { @driven.referred }

// Each group of claims is headed by the rule in NOTES.md that it keeps.
pub fn analyze(input: [u8]) -> Analysis {
  // Ratios, and the real train: the results are about the train in the file, rightly referred.
  claim if succeeds {
    parse.parse(input) returns train and identical(result.driven.train, train)
  }

  claim if succeeds {
    referred.is_equivalent(result.driven.referred, result.driven.train)
  }

  // Free rotation: just one mode is left out.
  claim if succeeds {
    result.modes.size == result.driven.referred.heavy_body_count() - 1
  }

  // Strain: each mode is judged with all of those that it blends with.
  claim if succeeds { strain.names_all_twins(result.strains, result.modes) }

  // Resonances: both tables are complete and true, none falls between, and none is passed twice.
  claim if succeeds {
    resonance_rules.misses_none(result.resonances, result.driven, result.modes)
  }

  claim if succeeds {
    resonance_rules.lists_only_real_ones(result.resonances, result.driven, result.modes)
  }

  claim if succeeds {
    resonance_rules.shows_all_met(result.resonances, result.driven, result.modes)
  }

  claim if succeeds { resonance_rules.has_no_repeats(result.resonances.passed) }
  claim if succeeds { parse.repeats_no_pulses(result.driven.train.sources) }

  // Margins: a resonance bars its margin unless it's harmless.
  claim if succeeds { barring_rules.bars_harmful_speeds(result) }
  claim if succeeds { barring_rules.leaves_no_unsafe_margin_clear(result) }

  // Overloads: every stretch holds a real one, and only `torque` lines give any.
  claim if succeeds {
    every each in result.stretches { overload.is_real(each, result.driven) }
  }

  claim if succeeds and not result.driven.train.has_torques() { result.stretches.is_empty() }

  // Ranges: the last table sorts, merges and rounds what the tables above it bar.
  claim if succeeds { barred.is_sorted_and_apart(result.barred) }
  claim if succeeds { barring_rules.merges_just_the_bands(result) }
  claim if succeeds { barring_rules.bars_only_running_speeds(result) }

  // Refusals: firing angles are never silently ignored.
  claim if succeeds { checks.uses_all_firing_angles(result.driven.train) }

  driven = checks.accept(input)
  found = modes.solve(driven.referred)
  resonances = resonance.find(driven, found)
  proof resonance_rules.tables_leave_no_gap(resonances, driven, found)
  bands = resonances.near.filter_map(each => each.barred_band())
  proof barring_rules.bands_bar_just_the_harmful(bands, resonances, driven, found)
  stretches = overload.find(driven, found, bands)
  barring = bands + stretches.map(stretch => stretch.band)
  Analysis {
    modes: found,
    strains: strain.most_strained(found, driven.referred.springs),
    peaks: peaks.highest_loads(resonances.near, driven.train.shafts.size),
    stretches,
    barred: if driven.train.step is some(step) {
      barred.in_steps(barring, step, driven.train.running)
    } else {
      barred.merge(barring)
    },
    resonances,
    driven,
  }
}
