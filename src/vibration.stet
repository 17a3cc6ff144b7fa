// Solves a damped, referred train for its steady vibration under sinusoidal torques.
//
// Like the solver for modes, it takes the bodies out one at a time, and joins each one's neighbors
// by the shafts that would do the same job. It doesn't add up modes, so it's no different for modes
// that blend, or for a torque on a body with no inertia. Three things keep a small twist accurate
// beside a large one:
// - It solves for the twists themselves, and never takes the difference of two angles.
// - The driven bodies come out last, so a shaft's torque is built up from what lies beyond it, and
//   isn't what's left when two large torques cancel.
// - That can still happen within a loop, so the answer is corrected until it obeys Newton's law.
import ./complex { Complex, zero }
import ./referred { Referred }
import ./train { Damping }

// Joins two bodies, of which `from` comes out first. `stiffness` is that of the shafts between
// them, with their damping, and is 0 if they only become neighbors when another body comes out.
data Link { from: Size, to: Size, stiffness: Complex }

// A train and its torques, ready to be solved at any frequency. Here the bodies are numbered in the
// order in which they come out, and the links are sorted by their ends.
pub type Network {
  inertias: List<F64>,
  torques: List<Complex>,
  links: List<Link>,
  first_links: List<Size>,    // The links from a body end where the next body's begin.
  spring_links: List<Size?>,  // A spring has none if gears hold both of its ends.
}

// An acceleration for each body, and for each link the angle of `from` less that of `to`. At a very
// low frequency, the angles themselves would overflow.
data Motion { accelerations: List<Complex>, twists: List<Complex> }

// There's a damping for each spring, and a referred torque for each body.
pub fn Network.new(referred: Referred, dampings: [Damping], torques: [Complex]) -> Network {
  (order, neighbors) = removal_order(referred, torques)
  var place = List<Size>.filled(order.size, 0)
  for at, body in order { place[body] = at }

  var links = List<Link>(), first_links = List<Size>()
  for from, body in order {
    first_links.push(links.size)
    for to in neighbors[body].map(neighbor => place[neighbor]).sorted() {
      links.push(Link { from, to, stiffness: zero })
    }
  }

  var spring_links = List<Size?>()
  for index, spring in referred.springs {
    (a, b) = (place[spring.from], place[spring.to])
    found = if a == b { none } else { find_link(links, first_links[min(a, b)], max(a, b)) }
    if found is some(link) {
      damped = Complex { re: 1.0, im: 2.0 * dampings[index] / 100.0 }.scaled(spring.stiffness)
      links[link].stiffness = links[link].stiffness.plus(damped)
    }

    spring_links.push(found)
  }

  inertias = referred.body_inertias()
  Network {
    inertias: order.map(body => inertias[body]),
    torques: order.map(body => torques[body]),
    links,
    first_links,
    spring_links,
  }
}

// A driven body only waits for those that have up to this many more neighbors. Otherwise a hub
// would come out before hundreds of driven branches, and leave a link between every two of them.
const max_extra_neighbors = 12

// Returns the bodies in order, and the neighbors that each has when it comes out. Taking the one
// with the fewest keeps the work in proportion to the size of a chain or a tree.
fn removal_order(referred: Referred, torques: [Complex]) -> (List<Size>, List<Set<Size>>) {
  var neighbors = List.filled(referred.body_count, Set<Size>())
  for spring in referred.springs {
    if spring.from == spring.to { continue }
    _ = neighbors[spring.from].add(spring.to)
    _ = neighbors[spring.to].add(spring.from)
  }

  var left = List<Size>.filled_by(referred.body_count, body => body), order = List<Size>()
  waits = torques.map(torque => if torque == zero { 0 } else { max_extra_neighbors })
  while left.find_min_by(body => neighbors[body].size + waits[body]) is some(next) {
    body = left.remove(next)
    around = neighbors[body].keys()
    for neighbor in around {
      neighbors[neighbor].extend(around.filter(other => other != neighbor))
      _ = neighbors[neighbor].swap_remove(body)
    }

    order.push(body)
  }

  (order, neighbors)
}

// Returns the first link from `start` on that leads to this body.
fn find_link(links: [Link], start: Size, to: Size) -> Size {
  var link = start
  while links[link].to != to { link += 1 }
  link
}

// Each step gains 12 digits or more, and the torques that matter can be 130 powers of ten apart.
const max_corrections = 12

// Returns each spring's referred twist, at a frequency of `omega` rad/s. Which way it's measured
// depends on the network, and not on the frequency.
pub fn Network.twists(self, omega: F64) -> List<Complex> {
  var motion = @respond(omega, @torques)
  for _ in 0..max_corrections {
    errors = @imbalances(motion)
    if errors.all(error => error == zero) { break }
    correction = @respond(omega, errors)
    add_each(edit motion.accelerations, correction.accelerations)
    add_each(edit motion.twists, correction.twists)
    @close_loops(edit motion.twists)
  }

  @spring_links.map(found => if found is some(link) { motion.twists[link] } else { zero })
}

fn add_each(edit xs: [Complex], ys: [Complex]) {
  for i, y in ys { xs[i] = xs[i].plus(y) }
}

// The twists around a loop add up to 0. A correction that all but cancels them can spoil that by
// its rounding, and Newton's law wouldn't show it. So this measures each body's twists from its
// least.
fn Network.close_loops(self, edit twists: [Complex]) {
  for body in reverse 0..@inertias.size - 1 {
    (start, end) = (@first_links[body], @first_links[body + 1])
    least = start
      + (twists[start..end].find_min_by(twist => twist.rough_size())
        else panic("the train is in one piece"))
    @for_each_triangle(body, (a, b, across) => {
      if a == least { twists[b] = twists[a].plus(twists[across]) }
      if b == least { twists[a] = twists[b].minus(twists[across]) }
    })
  }
}

// Damping keeps every divisor here away from 0, even right at a resonance.
fn Network.respond(self, omega: F64, applied: [Complex]) -> Motion {
  last = @inertias.size - 1
  var torques = copy applied, inertias = @inertias.map(inertia => Complex { re: inertia })
  var stiffnesses = @links.map(link => link.stiffness)

  // A body's compliance is how far a unit torque turns it while its neighbors are held. Each of its
  // links hands a share of its inertia and its torque on to a neighbor.
  var compliances = List.filled(last, zero), shares = List.filled(@links.size, zero)
  for body in 0..last {
    var total = inertias[body].scaled(-omega * omega)
    for link in @first_links[body]..@first_links[body + 1] { total = total.plus(stiffnesses[link]) }
    compliances[body] = total.inverse()
    for link in @first_links[body]..@first_links[body + 1] {
      to = @links[link].to
      shares[link] = stiffnesses[link].times(compliances[body])
      inertias[to] = inertias[to].plus(shares[link].times(inertias[body]))
      torques[to] = torques[to].plus(shares[link].times(torques[body]))
    }

    @for_each_triangle(body, (a, b, across) => {
      stiffnesses[across] = stiffnesses[across].plus(shares[a].times(stiffnesses[b]))
    })
  }

  // The last body turns freely. Then the others go back, last first.
  var accelerations = List.filled(last + 1, zero), twists = List.filled(@links.size, zero)
  accelerations[last] = torques[last].times(inertias[last].inverse())
  for body in reverse 0..last {
    pushed = torques[body].times(compliances[body])
    lag = inertias[body].times(compliances[body])
    accelerations[body] = pushed.scaled(-omega * omega)
    for link in @first_links[body]..@first_links[body + 1] {
      neighbor = accelerations[@links[link].to]
      accelerations[body] = accelerations[body].plus(shares[link].times(neighbor))
      twists[link] = pushed.minus(lag.times(neighbor))
    }

    @for_each_triangle(body, (a, b, across) => {
      twists[a] = twists[a].minus(shares[b].times(twists[across]))
      twists[b] = twists[b].plus(shares[a].times(twists[across]))
    })
  }

  Motion { accelerations, twists }
}

// Visits each pair of links from this body, with the link from the first's far end to the second's.
fn Network.for_each_triangle(self, body: Size, visit: fn(Size, Size, Size)) {
  end = @first_links[body + 1]
  for a in @first_links[body]..end {
    var across = @first_links[@links[a].to]
    for b in a + 1..end {
      across = find_link(@links, across, @links[b].to)
      visit(a, b, across)
    }
  }
}

// What's left of a sum is put down to rounding if it's less than this part of its terms.
const rounding = 1e-12

// A referred torque this small is far below a billionth of the least limit, whatever the gears.
const negligible = 1e-90

// Returns how far the torques on each body are from giving it its acceleration, or 0 if rounding
// could explain that. Correcting a large torque for mere rounding would bury the small ones again.
fn Network.imbalances(self, motion: Motion) -> List<Complex> {
  var errors = copy @torques, terms = @torques.map(torque => torque.rough_size())
  for body, inertia in @inertias {
    needed = motion.accelerations[body].scaled(inertia)
    errors[body] = errors[body].minus(needed)
    terms[body] += needed.rough_size()
  }

  for index, link in @links {
    carried = link.stiffness.times(motion.twists[index])
    errors[link.from] = errors[link.from].minus(carried)
    errors[link.to] = errors[link.to].plus(carried)
    terms[link.from] += carried.rough_size()
    terms[link.to] += carried.rough_size()
  }

  for body, size in terms {
    if errors[body].rough_size() <= rounding * size + negligible { errors[body] = zero }
  }

  errors
}
