// Takes a file through the program's earlier steps, for the tests of a later one.
import ./analysis
import ./modes { Mode }
import ./parse
import ./referred { Referred }

// Returns the message that the file is refused with, or "accepted".
pub fn refusal_of(input: [u8]) -> Text {
  _ = analysis.analyze(input) catch refusal { return refusal.message() }
  "accepted"
}

// `parts` is a file with no `speed` line.
pub fn referred_to(reference: Str, parts: Str) -> Referred {
  referred.refer(parse.parse("{parts}\nspeed {reference} 0 1"))
}

pub fn modes_of(parts: Str, reference: Str = "a") -> List<Mode> {
  modes.solve(referred_to(reference, parts))
}
