// Takes a file through the program's earlier steps, for the tests of a later one.
import ./analysis
import ./gearing
import ./loads { Driven }
import ./modes { Mode }
import ./parse
import ./referred { Referred }

// Returns the message that the file is refused with, or "accepted".
pub fn refusal_of(input: [u8]) -> Text {
  _ = analysis.analyze(input) catch refusal { return refusal.message() }
  "accepted"
}

// This skips the checks on `torque` lines, so that a test may give firing angles to every mass.
pub fn driven_train(input: Str) -> Driven {
  entered = parse.parse(input)
  Driven(entered, referred.refer(entered, gearing.speeds(entered)))
}

pub fn solved(input: Str) -> (Driven, List<Mode>) {
  driven = driven_train(input)
  found = modes.solve(driven.referred)
  (driven, found)
}

// `parts` is a file with no `speed` line.
pub fn referred_to(reference: Str, parts: Str) -> Referred {
  driven_train("{parts}\nspeed {reference} 0 1").referred
}

pub fn modes_of(parts: Str, reference: Str = "a") -> List<Mode> {
  modes.solve(referred_to(reference, parts))
}

pub fn frequencies_of(input: Str) -> List<F64> { solved(input).1.map(mode => mode.frequency) }
