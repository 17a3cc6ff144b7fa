// Decides whether a file is accepted, and which of its mistakes it's refused for.
import ./gearing
import ./loads { Driven }
import ./parse
import ./ratio { Ratio }
import ./referred
import ./train { Refusal, Shaft, Train }

// Returns the file's train. Each step may refuse it, so a file with several mistakes is refused for
// the one that comes first here.
pub fn accept(input: [u8]) -> Driven {
  entered = parse.parse(input)  // a wrong line, no speed, or no inertia
  check_dampings_and_limits(entered)
  ratios = gearing.speeds(entered)  // a train in pieces, or a loop that conflicts
  check_torque_speeds(entered, ratios)
  equivalent = referred.refer(entered, ratios)  // gears that take a number out of range
  check_firing(entered)
  Driven(entered, equivalent)
}

// With a `torque` line, every shaft needs both.
fn check_dampings_and_limits(train: Train) {
  if not train.has_torques() { return }
  for shaft in train.shafts {
    if shaft.damping is none { fail shaft_needs(shaft, "damping") }
    if shaft.limit is none { fail shaft_needs(shaft, "limit") }
  }
}

fn shaft_needs(shaft: Shaft, what: Str) -> Refusal {
  Refusal {
    line: shaft.line,
    reason: "'{shaft.name}' needs a {what}, since the file has a torque line",
  }
}

// A torque has just one frequency, so this refuses one whose masses don't all turn alike.
fn check_torque_speeds(train: Train, ratios: [Ratio]) {
  for source in train.sources {
    torque = source.torque else continue
    first = source.masses[0]
    for mass in source.masses {
      if not ratio.are_in_proportion(ratios[mass], 1, ratios[first], 1) {
        fail Refusal {
          line: torque.line,
          reason: "the masses of a torque need the same speed ratio, "
            + "but '{train.masses[mass].name}' has {ratios[mass].text()} "
            + "and '{train.masses[first].name}' has {ratios[first].text()}",
        }
      }
    }
  }
}

// If there's a `torque` line, every `fires` line is on a mass that one of them drives.
pub spec fn uses_all_firing_angles(train: Train) -> Bool {
  not train.has_torques() or every index, mass in train.masses {
    mass.firing is none
      or any source in train.sources { source.torque is not none and source.masses.has(index) }
  }
}

// Refuses the first `fires` line that no `torque` line would use. It's likely to be on the wrong
// mass, which would leave the right one with a single cylinder.
fn check_firing(train: Train) {
  claim succeeds == uses_all_firing_angles(train)

  torques = train.sources.filter(source => source.torque is not none)
  if torques.is_empty() { return }
  var unused = List<(Int, Text)>()
  for index, mass in train.masses {
    firing = mass.firing else continue
    if torques.any(source => source.masses.has(index)) { continue }
    unused.push((firing.line, mass.name))
  }

  (line, name) = unused.min_by(each => each.0) else return
  fail Refusal { line, reason: "'{name}' has firing angles, but no torque line names it" }
}
