// Random trains with `torque` lines, and a slow model that tries each of their running speeds.
import random
import ./loads
import ./samples
import ./setup
import ./train { Rpm }

// `shares` has each shaft's load as a share of its limit.
pub data Tried { speed: Rpm, shares: List<F64> }

// Tries every running speed from 0.01 rpm up, if there's a shaft to load.
pub fn try_all(input: Str) -> List<Tried> {
  driven = setup.driven_train(input)
  (shafts, running) = (driven.train.shafts, driven.train.running)
  if shafts.is_empty() { return [] }
  var tried = List<Tried>()
  for hundredths in max(running.low.units, 1)..=running.high.units {
    speed = Rpm.units(hundredths)
    carried = driven.loading_at(F64(speed)).loads
    shares = List.filled_by(carried.size, i => loads.share(carried[i], shafts[i]))
    tried.push(Tried { speed, shares })
  }

  tried
}

// The train runs over 20 rpm, which is all of a wide peak at a low speed, and the fine detail of a
// sharp one at a high speed. Each line meets a mode in or near that range. Most limits are just
// below a peak or just above a dip, where a stretch or a gap is easiest to miss.
pub fn driven_sample(seed: Int, decades: F64) -> Text {
  sample = samples.sample(seed, decades, gear_loops: 0)
  var rng = random.stream(seed, 1)
  reference = rng.below(sample.masses.size)
  low = [0, 10, 100, 1000][rng.below(4)]
  var text = "{sample.text}speed m{reference} {low} {low + 20}\nmargin {[0, 1, 10][rng.below(3)]}\n"
  for i, _ in sample.shafts {
    text.add("damping {[0.1, 0.1, 2.0, 25.0][rng.below(4)]} s{i}\n")
  }

  frequencies = setup.frequencies_of(text)
  for _ in 0..rng.between(1, 3) {
    mass = rng.below(sample.masses.size)
    gearing = (F64(sample.masses[mass].turns) / F64(sample.masses[reference].turns)).abs()
    resonant = F64(low) + 0.1 + 22.0 * rng.float()
    per_turn = 60.0 * (rng.choice(frequencies) else 1.0) / (resonant * gearing)
    text.add("torque {per_turn} {0.1 + rng.float()} m{mass}\n")
  }

  // With limits of 1 N m, the shares are the loads.
  tried = try_all(text + List.filled_by(sample.shafts.size, i => "limit 1 s{i}\n").join(""))
  for i, _ in sample.shafts {
    text.add("limit {awkward_limit(edit rng, tried.map(each => each.shares[i]))} s{i}\n")
  }

  text
}

fn awkward_limit(edit rng: random.Rng, carried: [F64]) -> F64 {
  var peaks = List<F64>(), dips = List<F64>()
  for at in 1..carried.size - 1 {
    (before, here, after) = (carried[at - 1], carried[at], carried[at + 1])
    if before < here and here > after { peaks.push(here) }
    if before > here and here < after { dips.push(here) }
  }

  anywhere = carried[rng.below(carried.size)]
  limit = match rng.below(4) {
    0 => (rng.choice(peaks) else anywhere) / 1.0011
    1 => (rng.choice(dips) else anywhere) * (1.0 + 0.2 * rng.float())
    2 => anywhere
    else => 2.0 * (carried.max() else 0.0)
  }

  if limit == 0.0 { 1.0 } else { limit }
}
