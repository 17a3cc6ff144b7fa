// Tries some of the running speeds, and bounds each shaft's load at the speeds between them.
//
// A load has a corner wherever one line's twist passes through 0, but the twists themselves are
// smooth. Away from the resonances they change slowly, and even near one they have no detail that's
// much finer than the least damping, as a share of the speed. So a survey that's finer than that
// can measure how sharply they bend, and that limits how far a load can stray between two trials.
import ./loads { Loading, Twists }
import ./modes { Mode }
import ./referred { Referred }
import ./resonance
import ./train { Rpm, Train }
import ./vibration { Network }

// The survey goes up in strides, and solves the train at each third of one. A stride is at most
// this share of its speed,
const longest_stride = 0.03

// and near a resonance it's at most this many times the least damping.
const stride_per_damping = 1.5

// A speed is near a resonance if it's within this share of it. Where dampings differ, a sharp peak
// can lie between resonances, but never more than 14% from the nearest.
const nearby = 0.3

// A twist can bend more sharply than its four points in a stride show, though seldom by much.
const safety = 4.0

pub const hundredth: Rpm = 0.01

// The most that a shaft's share can change per rpm, and the most that its slope can fall per rpm.
pub data Pace { slope: F64, bend: F64 }

// Each shaft has its load as a share of its limit, and a Pace that holds as far as the next trial.
// There are no Paces if there's no speed before that.
pub data Trial { speed: Rpm, shares: List<F64>, is_overload: Bool, paces: List<Pace> }

pub type Sweep {
  pub readonly train: read Train,
  pub readonly referred: read Referred,
  driven: List<Network>,
}
  claim identical(@driven, loads.networks(@train, @referred))

// Says that the train can run at this speed, and that some shaft's load reaches its limit there.
pub spec fn is_overloaded(speed: Rpm, train: Train, referred: Referred) -> Bool {
  max(train.running.low, hundredth) <= speed <= train.running.high
    and loads.overloads(fresh_loading(speed, train, referred).loads, train.shafts)
}

// This is only for claims. The program shares the networks among its trials.
fn fresh_loading(speed: Rpm, train: Train, referred: Referred) -> Loading {
  twists = loads.twists_at(F64(speed), train, referred, loads.networks(train, referred))
  loads.from_twists(twists, own: 0, train, referred)
}

// It's at a running speed, and says rightly whether that's overloaded.
pub spec fn is_sound(trial: Trial, train: Train, referred: Referred) -> Bool {
  max(train.running.low, hundredth) <= trial.speed <= train.running.high
    and trial.is_overload == is_overloaded(trial.speed, train, referred)
}

pub fn Sweep.new(train: Train, referred: Referred) -> Sweep {
  claim identical(result.train, train) and identical(result.referred, referred)

  Sweep { train, referred, driven: loads.networks(train, referred) }
}

// Returns trials from 0.01 rpm or the low speed to the high speed, slowest first.
pub fn Sweep.survey(self, modes: [Mode]) -> List<Trial> {
  require @train.running.high >= hundredth
  claim every trial in result { is_sound(trial, @train, @referred) }

  resonant = @train.pulses
    .filter(pulses => pulses.torque is not none)
    .flat_map(pulses => modes.map(mode => resonance.resonant_speed(mode, pulses, @referred)))
  damping = @train.shafts.filter_map(shaft => shaft.damping).min() else panic("a shaft is damped")

  var trials = List<Trial>(), speed = max(@train.running.low, hundredth)
  var twists = @twists_at(F64(speed))
  while speed < @train.running.high {
    invariant identical(twists, @twists_at(F64(speed)))
    invariant every trial in trials { is_sound(trial, @train, @referred) }

    next = speed + min(stride(F64(speed), resonant, damping), @train.running.high - speed)
    ahead = @twists_at(F64(next))
    paces = if next - speed > hundredth { @paces(speed, twists, next, ahead) } else { [] }
    trials.push(@trial(speed, twists, paces))
    speed = next
    twists = ahead
  }

  trials.push(@trial(speed, twists, []))
  trials
}

fn stride(speed: F64, resonant: [F64], least_damping: F64) -> Rpm {
  var share = longest_stride
  if resonant.any(each => speed.is_near(each, nearby * each)) {
    share = min(share, stride_per_damping * least_damping / 100.0)
  }

  max(Rpm.from_float(share * speed, :floor) else panic("it's less than the speed"), hundredth)
}

// Measures each shaft's Pace over a stride, given the twists at its ends.
fn Sweep.paces(self, low: Rpm, first: [Twists], high: Rpm, last: [Twists]) -> List<Pace> {
  third = F64(high - low) / 3.0
  (early, late) = (@twists_at(F64(low) + third), @twists_at(F64(high) - third))
  List.filled_by(@train.shafts.size, index => {
    var moved = 0.0, turned = 0.0
    for line in 0..first.size {
      a = early[line][index].minus(first[line][index])
      b = late[line][index].minus(early[line][index])
      c = last[line][index].minus(late[line][index])
      moved += max(a.rough_size(), max(b.rough_size(), c.rough_size()))
      turned += safety * max(b.minus(a).rough_size(), c.minus(b).rough_size())
    }

    shaft = @train.shafts[index]
    per_twist = loads.share(loads.real_torque(1.0, shaft, @referred), shaft)
    Pace {
      slope: per_twist * (moved + turned / 2.0) / third,
      bend: per_twist * turned / (third * third),
    }
  })
}

// Adds a trial halfway between each two that leave a doubt, and returns whether there were any.
pub fn Sweep.look_closer(
  self,
  edit trials: List<Trial>,
  leave_doubt: fn(Trial, Trial) -> Bool,
) -> Bool {
  claim if every trial in old trials { is_sound(trial, @train, @referred) } {
    every trial in trials { is_sound(trial, @train, @referred) }
  }

  count = trials.size
  var closer = List<Trial>()
  for high in replace(edit trials, []) {
    if closer.last() is some(low)
        and high.speed - low.speed > hundredth
        and leave_doubt(low, high) {
      middle = low.speed + (high.speed - low.speed).div(2, :floor)
      closer.push(@trial(middle, @twists_at(F64(middle)), low.paces))
    }

    closer.push(high)
  }

  trials = closer
  trials.size > count
}

fn Sweep.twists_at(self, speed: F64) -> List<Twists> {
  loads.twists_at(speed, @train, @referred, @driven)
}

fn Sweep.trial(self, speed: Rpm, twists: [Twists], take paces: List<Pace>) -> Trial {
  loading = loads.from_twists(twists, own: 0, @train, @referred)
  shares = List.filled_by(loading.loads.size, i => loads.share(loading.loads[i], @train.shafts[i]))
  Trial { speed, shares, is_overload: loading.is_overload, paces }
}

// Returns Paces for the first trial that still hold if the later ones are dropped.
pub fn widest_paces(first: Trial, later: [Trial]) -> List<Pace> {
  var paces = copy first.paces
  for trial in later {
    for shaft, pace in trial.paces {
      edit widest = paces[shaft]
      widest = Pace { slope: max(widest.slope, pace.slope), bend: max(widest.bend, pace.bend) }
    }
  }

  paces
}

// Returns the highest share that a shaft can have between two trials that are next to each other.
// That's the top of the parabola through them that bends as sharply as its Pace allows.
pub fn ceiling(low: Trial, high: Trial, shaft: Size) -> F64 {
  arch = low.paces[shaft].bend * F64(high.speed - low.speed).powi(2) / 2.0
  higher = max(low.shares[shaft], high.shares[shaft])
  spare = arch - (high.shares[shaft] - low.shares[shaft]).abs()
  if spare > 0.0 { higher + spare / arch * spare / 4.0 } else { higher }
}

// Returns the lowest share that it can have there.
pub fn floor(low: Trial, high: Trial, shaft: Size) -> F64 {
  fall = low.paces[shaft].slope * F64(high.speed - low.speed)
  (low.shares[shaft] + high.shares[shaft] - fall) / 2.0
}
