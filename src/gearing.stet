// Works out how fast each mass turns, as an exact multiple of the reference's speed.
import ./ratio { Ratio, in_proportion, is_one }
import ./train { Mesh, Refusal, Shaft, Teeth, Train }

// A shaft or a mesh. For speeds, a shaft is like two equal gears that turn the same way.
data Link { line: Int, from: Size, from_teeth: Teeth, to: Size, to_teeth: Teeth, reverses: Bool }

// How the walk from the reference first reached a mass.
data Visit { speed: Ratio, came_by: Link? }

// Both ends of a shaft have the same speed.
spec fn turns_as_one(shaft: Shaft, speeds: [Ratio]) -> Bool {
  shaft.from < speeds.size
    and shaft.to < speeds.size
    and in_proportion(speeds[shaft.from], 1, speeds[shaft.to], 1)
}

// Both gears pass the same number of teeth a minute, and external ones turn opposite ways.
spec fn meshes_exactly(mesh: Mesh, speeds: [Ratio]) -> Bool {
  direction = if mesh.is_internal { 1 } else { -1 }
  mesh.from < speeds.size
    and mesh.to < speeds.size
    and in_proportion(
      speeds[mesh.from],
      direction * mesh.from_teeth,
      speeds[mesh.to],
      mesh.to_teeth,
    )
}

// There's a speed for each mass. The reference's is 1, and they agree with every shaft and mesh.
pub spec fn speeds_fit(train: Train, speeds: [Ratio]) -> Bool {
  speeds.size == train.masses.size
    and train.reference < speeds.size
    and is_one(speeds[train.reference])
    and (every shaft in train.shafts { turns_as_one(shaft, speeds) })
    and every mesh in train.meshes { meshes_exactly(mesh, speeds) }
}

// Returns each mass's speed. It refuses a train that's in pieces, or that would jam.
pub fn speeds(train: Train) -> List<Ratio> {
  claim if succeeds { speeds_fit(train, result) }

  links = links_of(train)
  visits = walk(train, links)
  found = visits.map(visit => visit.speed)
  if links.first_where(link => not link.agrees(found)) is some(link) {
    fail conflict(train, visits, link)
  }

  // Every shaft has a link that was just checked,
  prove every i, _ in train.shafts { links[i].agrees(found) }

  // and so has every mesh.
  prove every i, _ in train.meshes { links[train.shafts.size + i].agrees(found) }
  found
}

fn links_of(train: Train) -> List<Link> {
  shafts = train.shafts.map(shaft => Link {
    line: shaft.line,
    from: shaft.from,
    from_teeth: 1,
    to: shaft.to,
    to_teeth: 1,
    reverses: false,
  })

  meshes = train.meshes.map(mesh => Link {
    line: mesh.line,
    from: mesh.from,
    from_teeth: mesh.from_teeth,
    to: mesh.to,
    to_teeth: mesh.to_teeth,
    reverses: not mesh.is_internal,
  })

  shafts + meshes
}

fn Link.flipped(self) -> Link {
  Link { ..self, from: @to, from_teeth: @to_teeth, to: @from, to_teeth: @from_teeth }
}

fn Link.signed_teeth(self) -> Int {
  if @reverses { -@from_teeth } else { @from_teeth }
}

// Returns the speed that this link gives its `to` end.
fn Link.drive(self, from_speed: Ratio) -> Ratio { from_speed.scaled(@signed_teeth(), @to_teeth) }

fn Link.agrees(self, speeds: [Ratio]) -> Bool {
  ratio.are_in_proportion(speeds[@from], @signed_teeth(), speeds[@to], @to_teeth)
}

// Gives each mass the speed that it gets by the shortest route from the reference.
fn walk(train: Train, links: [Link]) -> List<Visit> {
  claim if succeeds {
    result.size == train.masses.size and train.reference < result.size
  }

  claim if succeeds { is_one(result[train.reference].speed) }

  var leaving = List.filled(train.masses.size, List<Link>())
  for link in links {
    leaving[link.from].push(link)
    leaving[link.to].push(link.flipped())
  }

  var visits = List<Visit?>.filled(train.masses.size, none), waiting = Deque<(Size, Visit)>()
  waiting.push_back((train.reference, Visit { speed: Ratio.one(), came_by: none }))
  while waiting.pop_front() is some((mass, visit)) {
    // The reference is the first to be visited, and no mass is visited twice.
    invariant if visits.get(train.reference) is some(some(first)) {
      is_one(first.speed)
    } else {
      waiting.first() is some((next, start)) and next == train.reference and is_one(start.speed)
    }

    if visits[mass] is not none { continue }
    for link in leaving[mass] {
      waiting.push_back((link.to, Visit { speed: link.drive(visit.speed), came_by: link }))
    }

    visits[mass] = visit
  }

  if visits.find_where(visit => visit is none) is some(index) {
    stray = train.masses[index]
    fail Refusal {
      line: stray.line,
      reason: "no shafts or gears join '{stray.name}' to '{train.reference_name()}'",
    }
  }

  visits.map(visit => visit else panic("every mass was reached"))
}

// Any link of the loop may be the mistaken one, so this lists them all.
fn conflict(train: Train, visits: [Visit], link: Link) -> Refusal {
  one_way = lines_to_reference(visits, link.from)
  other_way = lines_to_reference(visits, link.to)
  lines = one_way.difference(other_way).keys() + other_way.difference(one_way).keys() + [link.line]
  listed = lines.sorted().map(line => "{line}").join(", ")
  name = train.masses[link.to].name
  Refusal {
    reason: "the loop on lines {listed} has conflicting ratios: '{name}' would turn at both "
      + "{visits[link.to].speed.text()} and {link.drive(visits[link.from].speed).text()} "
      + "times the speed of '{train.reference_name()}'",
  }
}

fn lines_to_reference(visits: [Visit], start: Size) -> Set<Int> {
  var lines = Set<Int>(), mass = start
  while visits[mass].came_by is some(link) {
    lines.add(link.line)
    mass = link.from
  }

  lines
}
