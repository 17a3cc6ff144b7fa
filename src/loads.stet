// Works out the vibratory torque in each real shaft at any speed, from the `torque` lines.
import big { Integer }
import math { tau }
import ./complex { Complex }
import ./referred { Referred }
import ./train { FiringAngle, Quantity, Shaft, Source, Train }
import ./vibration { Network }

// Loads, limits or shares that are this close for their size count as equal.
const tolerance = 1e-6

// A part of a load counts as 0 if it's below this share of its shaft's limit.
const least_share = 1e-9

// In N m. A fault in the solver has to stop the run: a NaN reaches no limit, so it would bar
// nothing.
pub type Load = F64 where 0.0 <= it <= F64.max_value()

// One line's referred twist in each shaft.
pub type Twists = List<Complex>

// The train as one `torque` line alone drives it. `source` is its position in `Train.sources`.
data Drive { source: Size, network: Network }

// A train, ready to give its loads at any speed. There's a Drive for each `torque` line.
pub type Driven { pub readonly train: Train, pub readonly referred: Referred, drives: List<Drive> }
  claim identical(@drives, drives_of(@train, @referred))

// Each shaft's load at one speed, and that as a share of its limit. `parts` has what each `torque`
// line adds to each load.
pub data Loading { parts: List<List<F64>>, loads: List<Load>, shares: List<F64>, is_overload: Bool }

// What a resonance keeps of the Loading at its speed, since there can be many thousands of them.
// `worst` is the shaft with the highest share of its limit, and `own_part` is the part of that
// shaft's load that comes from the resonance's own line.
pub data Verdict { loads: List<Load>, worst: Size, own_part: Load, is_overload: Bool }

// Some shaft's load is at or above its limit, or agrees with it to one part in a million.
pub spec fn overloads(loads: [Load], shafts: [Shaft]) -> Bool {
  any index, shaft in shafts {
    loads.get(index) is some(load)
      and shaft.limit is some(limit)
      and (load >= limit or load.is_near(limit, 1e-6 * limit))
  }
}

pub fn Driven.new(take train: Train, take referred: Referred) -> Driven {
  claim identical(result.train, old train) and identical(result.referred, old referred)

  Driven { drives: drives_of(train, referred), train, referred }
}

fn drives_of(train: Train, referred: Referred) -> List<Drive> {
  var drives = List<Drive>()
  for index, source in train.sources {
    torque = source.torque else continue
    dampings = train.shafts.map(shaft => shaft.damping else panic("a driven train is damped"))
    on_body = referred_torques(source, torque.size, train, referred)
    drives.push(Drive { source: index, network: Network(referred, dampings, on_body) })
  }

  drives
}

// Returns the torque on each body. One that turns n times as fast does n times the work.
fn referred_torques(
  source: Source,
  size: Quantity,
  train: Train,
  referred: Referred,
) -> List<Complex> {
  var on_body = List.filled(referred.body_count, complex.zero)
  for index in source.masses {
    mass = referred.masses[index]
    for angle in train.masses[index].cylinders() {
      phase = -tau * lag(source.per_turn, angle)
      pulse = Complex { re: phase.cos(), im: phase.sin() }.scaled(size * mass.speed)
      on_body[mass.body] = on_body[mass.body].plus(pulse)
    }
  }

  on_body
}

// Returns how much of a cycle this cylinder lags by, leaving out whole cycles. It multiplies the
// numbers as they were written, since with a high count of pulses a float would round that away.
fn lag(per_turn: Quantity, angle: FiringAngle) -> F64 {
  (count_digits, count_exponent) = per_turn.decimal_digits() else panic("a count is finite")
  (angle_digits, angle_exponent) = angle.decimal_digits() else panic("an angle is finite")
  (ten, exponent) = (Integer.from_int(10), count_exponent + angle_exponent)
  whole_lag = ten.pow(max(exponent, 0)).mul_int(count_digits).mul_int(angle_digits)
  cycle = ten.pow(max(-exponent, 0)).mul_int(360)
  division = whole_lag.div_rem_floor(cycle) else panic("a cycle isn't 0")
  division.remainder.divide_to_float(cycle) else panic("it's less than 1")
}

// Returns how often a source pulses in one of the reference's turns.
pub fn Driven.per_reference_turn(self, source: Size) -> F64 {
  pulsing = @train.sources[source]
  pulsing.per_turn * @referred.masses[pulsing.masses[0]].speed.abs()
}

// Judges a resonance at `speed` rpm, whose `source` has to be a `torque` line.
pub fn Driven.judge(self, speed: F64, source: Size) -> Verdict {
  claim identical(result.loads, @loading_at(speed).loads)
  claim result.is_overload == overloads(result.loads, @train.shafts)

  Loading { parts, loads, shares, is_overload } = @loading_at(speed)
  own = @drives.find_where(drive => drive.source == source) else panic("it's a torque line")
  worst = first_highest(shares)
  Verdict { loads, worst, own_part: parts[own][worst], is_overload }
}

// Returns the loads when the reference runs at `speed` rpm.
pub fn Driven.loading_at(self, speed: F64) -> Loading {
  claim result.loads.size == @train.shafts.size
  claim result.is_overload == overloads(result.loads, @train.shafts)

  @loading_from(@twists_at(speed))
}

// Returns the twists that each `torque` line gives at that speed.
pub fn Driven.twists_at(self, speed: F64) -> List<Twists> {
  @drives.map(drive => {
    drive.network.twists(speed * @per_reference_turn(drive.source) * tau / 60.0)
  })
}

pub fn Driven.loading_from(self, by_line: [Twists]) -> Loading {
  claim result.loads.size == @train.shafts.size
  claim result.is_overload == overloads(result.loads, @train.shafts)

  shafts = @train.shafts
  parts = by_line.map(twists => @parts_from(twists))
  loads = List<Load>.filled_by(shafts.size, shaft => math.sum_of(parts, part => part[shaft]))
  shares = List.filled_by(shafts.size, shaft => share(loads[shaft], shafts[shaft]))
  Loading { is_overload: is_overload(loads, shafts), parts, loads, shares }
}

// Returns one line's part of each shaft's load.
fn Driven.parts_from(self, twists: [Complex]) -> List<F64> {
  List.filled_by(twists.size, index => {
    shaft = @train.shafts[index]
    part = @real_torque(twists[index].amplitude(), shaft)
    if reaches(part, least_share * limit_of(shaft)) { part } else { 0.0 }
  })
}

// Returns the torque in the real shaft, given the amplitude of its referred twist.
pub fn Driven.real_torque(self, twist: F64, shaft: Shaft) -> Load {
  shaft.stiffness * @referred.masses[shaft.from].speed.abs() * twist
}

fn is_overload(loads: [Load], shafts: [Shaft]) -> Bool {
  claim result == overloads(loads, shafts)

  for index, shaft in shafts {
    if reaches(loads[index], limit_of(shaft)) { return true }
  }

  false
}

// Returns the load as a share of the shaft's limit.
pub fn share(load: Load, shaft: Shaft) -> F64 { load / limit_of(shaft) }

fn limit_of(shaft: Shaft) -> Quantity { shaft.limit else panic("a driven train has limits") }

// Returns the position of the first value that's equal to the highest.
pub fn first_highest(values: [F64]) -> Size {
  highest = values.max() else panic("there's a value")
  values.find_where(value => reaches(value, highest)) else panic("one is highest")
}

// Says that the value is at or above the mark, or counts as equal to it.
pub fn reaches(value: F64, mark: F64) -> Bool {
  value >= mark or value.is_near(mark, tolerance * mark)
}
