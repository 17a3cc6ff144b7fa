// Finds each shaft's highest load among the resonances.
import ./loads { Load }
import ./resonance { Resonance }

// A shaft's highest load, and the speed of the resonance at which it has it.
pub data Peak { load: Load, speed: F64 }

// Returns a Peak for each shaft, or none at all if no resonance has loads. The resonances come
// slowest first, so the slowest wins a tie.
pub fn highest_loads(resonances: [Resonance], shaft_count: Size) -> List<Peak> {
  if resonances.all(resonance => resonance.verdict is none) { return [] }
  List.filled_by(shaft_count, shaft => {
    candidates = resonances.filter_map(resonance => {
      verdict = try resonance.verdict
      Peak { load: verdict.loads[shaft], speed: resonance.speed }
    })

    candidates[loads.first_highest(candidates.map(peak => F64(peak.load)))]
  })
}
