import math { tau }
import random
import ./exact_vibration { Push }
import ./modes
import ./samples
import ./setup { referred_to }

test "two discs have the textbook twist, from the slowest torque that a file allows to the fastest" {
  discs = referred_to("a", "mass a 1\nmass b 3\nshaft s a b 7500")
  omega = each(1e-170, 1e-3, 50.0, 100.0, 200.0, 1e92)
  expected = 0.75 * 80.0 / (7500.0 - 0.75 * omega * omega).hypot(7500.0 * 0.04)
  [twist] =
    Network(discs, [2.0], [Complex { re: 80.0 }, zero]).twists(omega) else panic("one shaft")
  expect twist.amplitude().is_near(expected, 1e-13 * expected)

  // Its phase is that of the same formula, apart from which way it's measured.
  stiffness = Complex { re: 7500.0 - 0.75 * omega * omega, im: 7500.0 * 0.04 }
  expect twist.times(stiffness).im.is_near(0.0, 1e-11)
}

test "a shaft that leads to no inertia, or that gears hold at both ends, doesn't twist" {
  text = "mass a 1\nmass b 0\nmass c 0\nshaft loose a b 5\nshaft held a c 5\nmesh a 9 c 9 internal"
  network = Network(referred_to("a", text), [2.0, 2.0], [Complex { re: 1e30 }, zero])
  expect network.twists(3.0) == [zero, zero]
}

test "a tree has no more links than shafts, wherever one torque acts" {
  var text = "mass m0 0\n"
  for i in 1..40 { text.add("mass m{i} 1\nshaft s{i} m{(i - 1) / 5} m{i} 1\n") }
  var torques = List.filled(40, zero)
  torques[each(0, 3, 39)] = Complex { re: 1.0 }
  expect Network(referred_to("m0", text), List<Damping>.filled(39, 2.0), torques).links.size == 39
}

test "a hub with many driven branches stays quick, and its twists exact" {
  var text = "mass hub 0\n", torques = List.filled(101, Complex { re: 1.0 })
  torques[0] = zero

  // The heavy branch holds the others all but still, so it takes nearly all of their torque.
  text.add("mass heavy 1e30\nshaft anchor hub heavy 1\n")
  for i in 0..99 { text.add("mass m{i} 1e-30\nshaft s{i} hub m{i} 1\n") }
  network = Network(referred_to("hub", text), List<Damping>.filled(100, 25.0), torques)
  expect network.links.size < 200
  for index, twist in network.twists(1.0) {
    expect (twist.amplitude() * F64(1).hypot(0.5)).is_near(
      if index == 0 { 99.0 } else { 1.0 },
      1e-10,
    )
  }
}

// c barely moves against a, so b twists as far against one as against the other.
test "twists add up around a loop, even where they're 1e36 times less than the next shaft's" {
  text = """
    mass a 1468952.9740429798
    mass b 0
    mass c 0
    mass d 0
    shaft s0 a b 1.2626034071967532e+23
    shaft s1 b c 3964483.0142464093
    shaft s2 a d 5.998849708508799e-8
    shaft s3 a c 1127043908713263700
    shaft s4 a d 1494110320286258.8
    shaft s5 c b 0.000010190854512236309
    shaft s6 a b 5278290.444053828
    shaft s7 d b 1.9915785791880185e-14
    """
  dampings: List<Damping> = [25.0, 25.0, 2.0, 0.1, 0.1, 25.0, 0.1, 25.0]
  torque = Complex { re: 0.13204384527386293, im: 0.4636770266220025 }.plus(Complex {
    re: 0.836729179070772,
    im: 0.05276122051059329,
  })

  twists = Network(referred_to("a", text), dampings, [zero, zero, zero, torque]).twists(0.0001)
  expect twists[1].amplitude().is_near(twists[0].amplitude(), 1e-10 * twists[0].amplitude())
}

test "each shaft's twist is the exact one, however small it is beside the rest" (seed: Int) {
  sample = samples.sample(seed, decades: each(1.0, 28.0), gear_loops: each(0, 1))
  equivalent = referred_to("m0", sample.text)
  var rng = random.stream(seed, 1)
  dampings = sample.shafts.map(_ => [1, 20, 250][rng.below(3)])
  pushes = List.filled_by(rng.between(1, 3), _ => {
    Push { mass: rng.below(sample.masses.size), re: rng.float(), im: rng.float() }
  })

  var torques = List.filled(sample.body_count, zero)
  for push in pushes {
    mass = sample.masses[push.mass]
    torque = Complex { re: push.re, im: push.im }.scaled(F64(mass.turns))
    torques[mass.body] = torques[mass.body].plus(torque)
  }

  resonant = rng.choice(modes.solve(equivalent).map(mode => mode.frequency * tau)) else 1.0
  omega = resonant * [1.0, 1.0, 0.3, 2.0, 1e-4][rng.below(5)]
  twists = Network(equivalent, dampings.map(tenths => F64(tenths) / 10.0), torques).twists(omega)
  for index, expected in exact_vibration.shaft_torques(sample, dampings, pushes, omega) {
    shaft = sample.shafts[index]
    twist = twists[index].amplitude()
    torque = shaft.stiffness * twist * F64(sample.masses[shaft.from].turns.abs())
    expect torque.is_near(expected, 1e-8 * expected + 1e-80)
  }
}
