// Finds the shaft that strains most in each mode, by its share of the mode's strain energy. Unlike
// a twist or a torque, that can be compared across gears.
import math
import ./modes { Mode }
import ./referred { Spring }

// Frequencies, or shares, that are this close for their size count as equal.
const tolerance = 1e-6

// `shafts` has more than one if they tie, and `share` is the share of each, from 0 to 1. `twins`
// are the other modes with the same frequency.
pub data Strain { shafts: List<Size>, share: F64, twins: List<Size> }

// Each mode's twins are just the other modes whose frequencies agree with its own to one part in a
// million.
pub spec fn names_all_twins(strains: [Strain], modes: [Mode]) -> Bool {
  strains.size == modes.size and every index, strain in strains {
    every other: Size {
      strain.twins.has(other)
        == (other != index and other < modes.size and {
          (own, its) = (modes[index].frequency, modes[other].frequency)
          own.is_near(its, 1e-6 * max(own, its))
        })
    }
  }
}

// Returns each shaft's share of the mode's strain energy.
pub fn energy_shares(mode: Mode, springs: [Spring]) -> List<F64> {
  energies = List.filled_by(springs.size, i => springs[i].stiffness * mode.twists[i].powi(2))
  total = math.sum(energies)
  energies.map(energy => energy / total)
}

// Returns a Strain for each mode. The modes have to be in order of frequency.
//
// Where modes have the same frequency, as identical branches give, any blend of them is a mode too,
// and the solver's choice among those means nothing. So each shaft is judged by the blend that's
// worst for it. Its share in that blend is the sum of its shares in the solver's modes.
pub fn most_strained(modes: [Mode], springs: [Spring]) -> List<Strain> {
  claim names_all_twins(result, modes)

  var strains = List<Strain>()
  for group in same_frequency_groups(modes) {
    var worst = List.filled(springs.size, 0.0)
    for index in group {
      for shaft, share in energy_shares(modes[index], springs) { worst[shaft] += share }
    }

    share = worst.max() else panic("a mode twists some shaft")
    shafts = List<Size>
      .filled_by(springs.size, shaft => shaft)
      .filter(shaft => is_equal(worst[shaft], share))
    for index in group {
      strains.push(Strain { shafts, share, twins: group.filter(other => other != index) })
    }
  }

  strains
}

fn same_frequency_groups(modes: [Mode]) -> List<List<Size>> {
  claim result.sum(group => group.size) == modes.size

  var groups = List<List<Size>>()
  for index, mode in modes {
    if edit groups.last() is some(group) and is_equal(modes[group[0]].frequency, mode.frequency) {
      group.push(index)
    } else {
      groups.push([index])
    }
  }

  groups
}

fn is_equal(a: F64, b: F64) -> Bool { a.is_near(b, tolerance * max(a, b)) }
