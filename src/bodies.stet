// Groups the masses into bodies. Gears in mesh move as one, so they make one body, and any other
// mass is a body of its own.
import ./train { Mesh }

// `of_mass` has each mass's body. They're numbered from 0, in the order of their first masses.
pub data Bodies { of_mass: List<Size>, count: Size }

// Says that both gears of every mesh have the same label.
pub spec fn keeps_meshes_together(labels: [Size], meshes: [Mesh]) -> Bool {
  every mesh in meshes {
    mesh.from < labels.size and mesh.to < labels.size and labels[mesh.from] == labels[mesh.to]
  }
}

// Two masses share a body just when a chain of meshes joins them. That is, no mesh is split, and no
// body could be split without splitting a mesh. The bodies are 0..count, and none is empty.
pub spec fn is_grouping(of_mass: [Size], count: Size, meshes: [Mesh]) -> Bool {
  cannot_be_split = every labels: List<Size> {
    if labels.size == of_mass.size and keeps_meshes_together(labels, meshes) {
      every a in 0..of_mass.size {
        every b in 0..of_mass.size {
          if of_mass[a] == of_mass[b] { labels[a] == labels[b] }
        }
      }
    }
  }

  keeps_meshes_together(of_mass, meshes)
    and cannot_be_split
    and (every body in of_mass { body < count })
    and every body in 0..count { of_mass.has(body) }
}

// Each mass's parent is an earlier mass of its body, or itself if it's the first.
spec fn is_forest(parents: [Size]) -> Bool {
  every mass, parent in parents { parent <= mass }
}

// Says that every mass has the same label as its parent.
spec fn keeps_trees_together(labels: [Size], parents: [Size]) -> Bool {
  labels.size == parents.size
    and every mass, parent in parents { parent < labels.size and labels[mass] == labels[parent] }
}

pub fn group(mass_count: Size, meshes: [Mesh]) -> Bodies {
  claim result.of_mass.size == mass_count
  claim is_grouping(result.of_mass, result.count, meshes)

  var parents = List<Size>.filled_by(mass_count, mass => mass)
  for at, mesh in meshes {
    // The trees tie together just the masses that the meshes so far do.
    invariant every labels: List<Size> {
      keeps_trees_together(labels, parents)
        == (labels.size == mass_count and keeps_meshes_together(labels, meshes[..at]))
    }

    join(edit parents, mesh.from, mesh.to)
  }

  number_trees(parents)
}

// Makes one tree of the two that these masses are in.
fn join(edit parents: [Size], a: Size, b: Size) {
  proved require is_forest(parents)
  require a < parents.size, b < parents.size
  claim is_forest(parents)
  claim every labels: List<Size> {
    keeps_trees_together(labels, parents)
      == (keeps_trees_together(labels, old parents) and labels[a] == labels[b])
  }

  first = root(edit parents, a)
  second = root(edit parents, b)
  parents[max(first, second)] = min(first, second)
}

// Returns the first mass of this one's tree. It halves the path on the way, to keep trees shallow.
fn root(edit parents: [Size], mass: Size) -> Size {
  proved require is_forest(parents)
  require mass < parents.size
  claim is_forest(parents)
  claim result < parents.size and parents[result] == result
  claim every other in 0..parents.size {
    if (old parents)[other] == other { parents[other] == other }
  }

  claim every labels: List<Size> {
    keeps_trees_together(labels, parents) == keeps_trees_together(labels, old parents)
  }

  claim every labels: List<Size> {
    if keeps_trees_together(labels, parents) { labels[result] == labels[mass] }
  }

  var at = mass
  while parents[at] != at {
    parents[at] = parents[parents[at]]
    at = parents[at]
  }

  at
}

// Makes a body of each tree.
fn number_trees(parents: [Size]) -> Bodies {
  proved require is_forest(parents)
  claim keeps_trees_together(result.of_mass, parents)
  claim every body in result.of_mass { body < result.count }
  claim every body in 0..result.count { result.of_mass.has(body) }
  claim every labels: List<Size> {
    if keeps_trees_together(labels, parents) {
      every a in 0..parents.size {
        every b in 0..parents.size {
          if result.of_mass[a] == result.of_mass[b] { labels[a] == labels[b] }
        }
      }
    }
  }

  var of_mass = List<Size>(), roots = List<Size>()
  for mass, parent in parents {
    // Each mass is tied to the root that its body began with.
    invariant every labels: List<Size> {
      if keeps_trees_together(labels, parents) {
        every done in 0..mass { labels[done] == labels[roots[of_mass[done]]] }
      }
    }

    if parent == mass {
      of_mass.push(roots.size)
      roots.push(mass)
    } else {
      of_mass.push(of_mass[parent])
    }
  }

  Bodies { of_mass, count: roots.size }
}
