// Finds the shaft that strains most in each mode, by its share of the mode's strain energy. Unlike
// a twist or a torque, that can be compared across gears.
import math
import ./modes { Mode }
import ./referred { Spring }

// Frequencies, or shares, that are this close for their size count as equal.
const tolerance = 1e-6

// `shafts` has more than one if they tie, and `share` is the share of each, from 0 to 1. `twins`
// are the other modes with the same frequency.
pub data Strain { shafts: List<Size>, share: F64, twins: List<Size> }

// They're different modes, and their frequencies agree to one part in a million.
spec fn are_twins(modes: [Mode], a: Size, b: Size) -> Bool {
  modes.get(a) is some(first)
    and modes.get(b) is some(second)
    and a != b
    and first.frequency.is_near(second.frequency, 1e-6 * max(first.frequency, second.frequency))
}

// There's a Strain for each mode, which lists all of that mode's twins and no other modes.
pub spec fn names_all_twins(strains: [Strain], modes: [Mode]) -> Bool {
  strains.size == modes.size and every index, strain in strains {
    every other: Size { strain.twins.has(other) == are_twins(modes, index, other) }
  }
}

// Returns each shaft's share of the mode's strain energy.
pub fn energy_shares(mode: Mode, springs: [Spring]) -> List<F64> {
  energies = List.filled_by(springs.size, i => springs[i].stiffness * mode.twists[i].powi(2))
  total = math.sum(energies)
  energies.map(energy => energy / total)
}

// Returns a Strain for each mode.
//
// Where modes have the same frequency, as identical branches give, any blend of them is a mode too,
// and the solver's choice among those means nothing. So each shaft is judged by the blend that's
// worst for it. Its share in that blend is the sum of its shares in the solver's modes.
pub fn most_strained(modes: [Mode], springs: [Spring]) -> List<Strain> {
  claim names_all_twins(result, modes)

  shares = modes.map(mode => energy_shares(mode, springs))
  List.filled_by(modes.size, index => {
    twins = twins_of(index, modes)
    var worst = copy shares[index]
    for twin in twins {
      for shaft, share in shares[twin] { worst[shaft] += share }
    }

    share = worst.max() else panic("a mode twists some shaft")
    shafts = List<Size>
      .filled_by(springs.size, shaft => shaft)
      .filter(shaft => is_equal(worst[shaft], share))
    Strain { shafts, share, twins }
  })
}

// Each mode has its own twins, since two that agree with it needn't agree with each other.
fn twins_of(index: Size, modes: [Mode]) -> List<Size> {
  require index < modes.size
  claim every other: Size { result.has(other) == are_twins(modes, index, other) }

  List<Size>
    .filled_by(modes.size, other => other)
    .filter(other => other != index and is_equal(modes[index].frequency, modes[other].frequency))
}

fn is_equal(a: F64, b: F64) -> Bool { a.is_near(b, tolerance * max(a, b)) }
