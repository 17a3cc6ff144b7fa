// A drivetrain as the designer entered it. Each part keeps its line in the file, for messages, and
// refers to a mass by its position in `Train.masses`.

// The solver squares ratios of these and multiplies the squares. This range keeps all of that far
// from overflow and underflow, and is much wider than any machine needs.
pub type Quantity = F64 where 1e-30 <= it <= 1e30
pub const quantity_range = "from 1e-30 to 1e30"

pub type Teeth = Int where it >= 1
pub type Rpm = Decimal(2)

// The barred speeds are given in multiples of this.
pub type Step = Rpm where it > 0

// How far to keep from a resonant speed, as a percentage of it.
pub type Margin = F64 where 0.0 <= it < 100.0

// When a cylinder fires, in degrees of its own mass's turning.
pub type FiringAngle = F64 where 0.0 <= it <= 720.0

// As a percentage of critical damping.
pub type Damping = F64 where 0.1 <= it <= 25.0

// Both ends are included.
pub data SpeedRange { low: Rpm, high: Rpm } where low <= high

pub fn SpeedRange.overlaps(self, other: SpeedRange) -> Bool {
  @low <= other.high and other.low <= @high
}

// A `fires` line, which has an angle for each cylinder.
pub data Firing { line: Int, angles: List<FiringAngle> }

// `inertia` is in kg m^2, and is none for a gear or a joint that's too light to count.
pub data Mass { line: Int, name: Text, inertia: Quantity?, firing: Firing? = none }

pub fn Mass.cylinders(self) -> List<FiringAngle> {
  if @firing is some(firing) { firing.angles } else { [0.0] }
}

// `stiffness` is in N m/rad. `limit` is the vibratory torque that it may carry, in N m.
pub data Shaft {
  line: Int,
  name: Text,
  from: Size,
  to: Size,
  stiffness: Quantity,
  damping: Damping? = none,
  limit: Quantity? = none,
}

// Two gears whose teeth don't give. They turn opposite ways, unless the mesh is internal.
pub data Mesh {
  line: Int,
  from: Size,
  from_teeth: Teeth,
  to: Size,
  to_teeth: Teeth,
  is_internal: Bool,
}

// What only a `torque` line gives: the amplitude of each cylinder's sinusoidal torque, in N m.
pub data Torque { line: Int, size: Quantity }

// A source of pulses, which come `per_turn` times in one of its masses' own turns. It's either a
// `torque` line, or one count of a `pulses` line, which has one mass and no known strength.
pub data Source { per_turn: Quantity, masses: List<Size>, torque: Torque? = none }
  where not masses.is_empty()

pub data Train {
  masses: List<Mass>,
  shafts: List<Shaft>,
  meshes: List<Mesh>,
  sources: List<Source>,  // These are in the file's order.
  margin: Margin,
  step: Step? = none,
  reference: Size,      // Everything is referred to the shaft that this mass is on.
  running: SpeedRange,  // The speeds at which the reference runs.
}

pub fn Train.reference_name(self) -> Str { @masses[@reference].name }

pub fn Train.has_torques(self) -> Bool { @sources.any(source => source.torque is not none) }

// Why a train is refused. `line` is none if no one line is at fault.
pub data Refusal { line: Int? = none, reason: Text }

pub fn Refusal.message(self) -> Text {
  if @line is some(line) { "line {line}: {@reason}" } else { @reason }
}
