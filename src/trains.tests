// The fixed trains that several test files use. The random ones are in samples.tests.

const pumpset_file: [u8] = embed "../examples/pumpset.txt"
const loaded_pumpset_file: [u8] = embed "../examples/loaded_pumpset.txt"
const tuned_damper_file: [u8] = embed "../examples/tuned_damper.txt"

pub const pumpset: Text = pumpset_file.utf8_lossy()
pub const loaded_pumpset: Text = loaded_pumpset_file.utf8_lossy()
pub const tuned_damper: Text = tuned_damper_file.utf8_lossy()

pub const two_discs = "mass a 2\nmass b 3\nshaft s a b 120000\nspeed a 0 4000\n"

// Returns the pump set's masses, shafts and gears, and then these lines.
pub fn pumpset_with(lines: Str) -> Text {
  parts = pumpset.lines().filter(line => line.cut(' ').0 is "mass" | "shaft" | "mesh")
  "{parts.join("\n")}\n{lines}"
}

// One pulse a turn meets its mode at 954.9297 rpm, and two at 477.46. `lines` begin on line 5.
pub fn motor_and_pump(speeds: Str, lines: Str) -> Text {
  "speed motor {speeds}\nmass motor 2\nmass pump 2\nshaft coupling motor pump 10000\n{lines}"
}

// The same, ready for `torque` lines. The coupling carries half of a torque near rest, and 12.5
// times it at its resonance.
pub fn damped_motor_and_pump(speeds: Str, lines: Str, limit: F64 = 1000.0) -> Text {
  motor_and_pump(speeds, "damping 2 coupling\nlimit {limit} coupling\n{lines}")
}

pub const turbine = """
  # Two paths of gears lead from the turbine to one ring gear.
  speed turbine 3000 6000
  mass turbine 0.8
  mass pinion 0.02
  mass left 0.3
  mass right 0.5
  mass left_pinion 0
  mass right_pinion 0
  mass ring 40
  shaft input turbine pinion 90000
  shaft left_quill left left_pinion 200000
  shaft right_quill right right_pinion 300000
  mesh pinion 20 left 40
  mesh pinion 20 right 60
  mesh left_pinion 20 ring 90 internal
  mesh right_pinion 30 ring 90 internal
  pulses turbine 1
  pulses ring 7
  """

// The coupling carries 50 N m near rest, and 1250 at its resonance. With a limit of 150, the speeds
// from 781.11 to 1101.66 rpm are overloaded.
pub fn weak_coupling(speeds: Str, limit: F64 = 150.0) -> Text {
  damped_motor_and_pump(speeds, "torque 1 100 motor\n", limit)
}

// The ring all but cancels the coupling's load at 905.94 rpm. A limit of 5 leaves 905.88 to 906.00
// below it, and one of 6 leaves 905.34 to 906.55.
pub fn sharply_tuned(limit: Int) -> Text {
  """
    speed engine 890 920
    margin 0
    mass engine 2
    mass pump 2
    mass ring 0.1
    shaft coupling engine pump 10000
    shaft spring engine ring 900
    torque 1 100 engine
    damping 1 coupling
    damping 0.1 spring
    limit {limit} coupling
    limit 1e9 spring
    """
}
