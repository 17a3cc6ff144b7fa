// Tries some of the running speeds, and bounds each shaft's load at the speeds between them.
//
// A load has a corner wherever one line's twist passes through 0, but the twists themselves are
// smooth. Away from the resonances they change slowly, and even near one they have no detail that's
// much finer than the least damping, as a share of the speed. So a survey that's finer than that
// can measure how sharply they bend, and that limits how far a load can stray between two trials.
import ./loads { Driven, Twists }
import ./modes { Mode }
import ./resonance
import ./train { Rpm }

// The survey goes up in strides, and solves the train at each third of one. A stride is at most
// this share of its speed,
const longest_stride = 0.03

// and near a resonance it's at most this many times the least damping.
const stride_per_damping = 1.5

// A speed is near a resonance if it's within this share of it. Where dampings differ, a sharp peak
// can lie between resonances, but never more than 14% from the nearest.
const nearby = 0.3

// A twist can bend more sharply than its four points in a stride show, though seldom by much.
const safety = 4.0

pub const hundredth: Rpm = 0.01

// The most that a shaft's share can change per rpm, and the most that its slope can fall per rpm.
pub data Pace { slope: F64, bend: F64 }

// Each shaft has its load as a share of its limit, and a Pace that holds as far as the next trial.
// There are no Paces if there's no speed before that.
pub data Trial { speed: Rpm, shares: List<F64>, is_overload: Bool, paces: List<Pace> }

// Says that the train can run at this speed, and that some shaft's load reaches its limit there.
pub spec fn is_overloaded(speed: Rpm, driven: Driven) -> Bool {
  twists = driven.twists_at(F64(speed))
  max(driven.train.running.low, hundredth) <= speed <= driven.train.running.high
    and loads.overloads(driven.loading_from(twists).loads, driven.train.shafts)
}

// It's at a running speed, and says rightly whether that's overloaded.
pub spec fn is_sound(trial: Trial, driven: Driven) -> Bool {
  max(driven.train.running.low, hundredth) <= trial.speed <= driven.train.running.high
    and trial.is_overload == is_overloaded(trial.speed, driven)
}

// Returns trials from 0.01 rpm or the low speed to the high speed, slowest first.
pub fn survey(driven: Driven, modes: [Mode]) -> List<Trial> {
  require driven.train.running.high >= hundredth
  claim every trial in result { is_sound(trial, driven) }

  train = driven.train
  var resonant = List<F64>()
  for index, source in train.sources {
    if source.torque is none { continue }
    for mode in modes { resonant.push(resonance.resonant_speed(mode, index, driven)) }
  }

  damping = train.shafts.filter_map(shaft => shaft.damping).min() else panic("a shaft is damped")

  var trials = List<Trial>(), speed = max(train.running.low, hundredth)
  var twists = driven.twists_at(F64(speed))
  while speed < train.running.high {
    invariant identical(twists, driven.twists_at(F64(speed)))
    invariant every trial in trials { is_sound(trial, driven) }

    next = speed + min(stride(F64(speed), resonant, damping), train.running.high - speed)
    ahead = driven.twists_at(F64(next))
    paces = if next - speed > hundredth {
      paces_over(driven, speed, twists, next, ahead)
    } else {
      []
    }

    trials.push(trial_at(driven, speed, twists, paces))
    speed = next
    twists = ahead
  }

  trials.push(trial_at(driven, speed, twists, []))
  trials
}

fn stride(speed: F64, resonant: [F64], least_damping: F64) -> Rpm {
  var share = longest_stride
  if resonant.any(each => speed.is_near(each, nearby * each)) {
    share = min(share, stride_per_damping * least_damping / 100.0)
  }

  max(Rpm.from_float(share * speed, :floor) else panic("it's less than the speed"), hundredth)
}

// Measures each shaft's Pace over a stride, given the twists at its ends.
fn paces_over(driven: Driven, low: Rpm, first: [Twists], high: Rpm, last: [Twists]) -> List<Pace> {
  third = F64(high - low) / 3.0
  (early, late) = (driven.twists_at(F64(low) + third), driven.twists_at(F64(high) - third))
  List.filled_by(driven.train.shafts.size, index => {
    var moved = 0.0, turned = 0.0
    for line in 0..first.size {
      a = early[line][index].minus(first[line][index])
      b = late[line][index].minus(early[line][index])
      c = last[line][index].minus(late[line][index])
      moved += max(a.rough_size(), max(b.rough_size(), c.rough_size()))
      turned += safety * max(b.minus(a).rough_size(), c.minus(b).rough_size())
    }

    shaft = driven.train.shafts[index]
    per_twist = loads.share(driven.real_torque(1.0, shaft), shaft)
    Pace {
      slope: per_twist * (moved + turned / 2.0) / third,
      bend: per_twist * turned / (third * third),
    }
  })
}

// Adds a trial halfway between each two that leave a doubt, and returns whether there were any.
pub fn look_closer(
  driven: Driven,
  edit trials: List<Trial>,
  leave_doubt: fn(Trial, Trial) -> Bool,
) -> Bool {
  claim if every trial in old trials { is_sound(trial, driven) } {
    every trial in trials { is_sound(trial, driven) }
  }

  count = trials.size
  var closer = List<Trial>()
  for high in replace(edit trials, []) {
    if closer.last() is some(low)
        and high.speed - low.speed > hundredth
        and leave_doubt(low, high) {
      middle = low.speed + (high.speed - low.speed).div(2, :floor)
      closer.push(trial_at(driven, middle, driven.twists_at(F64(middle)), low.paces))
    }

    closer.push(high)
  }

  trials = closer
  trials.size > count
}

fn trial_at(driven: Driven, speed: Rpm, twists: [Twists], take paces: List<Pace>) -> Trial {
  loading = driven.loading_from(twists)
  Trial { speed, is_overload: loading.is_overload, shares: take loading.shares, paces }
}

// Returns Paces for the first trial that still hold if the later ones are dropped.
pub fn widest_paces(first: Trial, later: [Trial]) -> List<Pace> {
  var paces = copy first.paces
  for trial in later {
    for shaft, pace in trial.paces {
      edit widest = paces[shaft]
      widest = Pace { slope: max(widest.slope, pace.slope), bend: max(widest.bend, pace.bend) }
    }
  }

  paces
}

// Returns the highest share that a shaft can have between two trials that are next to each other.
// That's the top of the parabola through them that bends as sharply as its Pace allows.
pub fn ceiling(low: Trial, high: Trial, shaft: Size) -> F64 {
  arch = low.paces[shaft].bend * F64(high.speed - low.speed).powi(2) / 2.0
  higher = max(low.shares[shaft], high.shares[shaft])
  spare = arch - (high.shares[shaft] - low.shares[shaft]).abs()
  if spare > 0.0 { higher + spare / arch * spare / 4.0 } else { higher }
}

// Returns the lowest share that it can have there.
pub fn floor(low: Trial, high: Trial, shaft: Size) -> F64 {
  fall = low.paces[shaft].slope * F64(high.speed - low.speed)
  (low.shares[shaft] + high.shares[shaft] - fall) / 2.0
}
