// The arrows that are part of a loop. A task that's done again after one of them is rework.
import ./graph { distances_to_any }
import ./net { Move, Net }

// Whether each arrow is part of a loop, and whether each step has such an arrow out.
pub type Rework { pub readonly net: Net, arrows: List<Bool>, steps: List<Bool> }
  claim @arrows.size == @net.links.size and @steps.size == @net.kinds.size
  claim every arrow, link in @net.links { @arrows[arrow] == has_path(@net, link.to, link.from) }
  claim every step, is_in_loop in @steps {
    is_in_loop == any arrow, link in @net.links { link.from == step and @arrows[arrow] }
  }

pub fn Rework.new(net: Net) -> Rework {
  claim result.net == net

  var sources = List.filled(net.kinds.size, List<Size>())
  for link in net.links { sources[link.to].push(link.from) }

  var arrows = List<Bool>(), steps = List.filled(net.kinds.size, false)
  for link in net.links {
    is_in_loop = can_get_to(net, sources, link.to, link.from)
    arrows.push(is_in_loop)
    if is_in_loop { steps[link.from] = true }
  }

  Rework { net, arrows, steps }
}

pub fn Rework.has(self, move: Move) -> Bool {
  claim result == goes_round(@net, move)

  match move {
    :finish(_) => false
    :choose(_, onward) => @arrows.get(onward) == true
    else => @net.step_of(move) is some(step) and @steps.get(step) == true
  }
}

fn can_get_to(net: Net, sources: [List<Size>], from: Size, to: Size) -> Bool {
  proved require are_steps_before(net, sources) and from < sources.size and to < sources.size
  claim result == has_path(net, from, to)

  distances = distances_to_any(sources, [to])
  prove every far: Size {
    every step, distance in distances {
      if distance == far { has_path_of(net, step, to, far) }
    }
  }

  prove every count: Size {
    if has_path_of(net, from, to, count) { distances[from] is not none }
  } by {
    each_path_is_found(net, distances, from, to, count)
  }

  distances[from] is not none
}

// Whether the move sends a counter along an arrow that's part of a loop.
pub spec fn goes_round(net: Net, move: Move) -> Bool {
  any arrow, link in net.links {
    net.puts_on(move, arrow) and has_path(net, link.to, link.from)
  }
}

spec fn has_path(net: Net, from: Size, to: Size) -> Bool {
  any count: Size { has_path_of(net, from, to, count) }
}

// Whether this many arrows lead from one step to the other.
spec fn has_path_of(net: Net, from: Size, to: Size, count: Int) -> Bool {
  if count <= 0 { return from == to }

  any link in net.links {
    link.from == from and has_path_of(net, link.to, to, count - 1)
  }
}

spec fn are_steps_before(net: Net, sources: [List<Size>]) -> Bool {
  sources.size == net.kinds.size and every to, froms in sources {
    every from: Size {
      froms.has(from) == any link in net.links { link.from == from and link.to == to }
    }
  }
}

proof fn each_path_is_found(net: Net, distances: [Size?], from: Size, to: Size, count: Size) {
  require distances.size == net.kinds.size and to < distances.size and distances[to] is not none
  require every link in net.links {
    distances[link.to] is none or distances[link.from] is not none
  }

  require has_path_of(net, from, to, count)
  claim from < distances.size and distances[from] is not none
  decreases count

  if count == 0 { return }
  prove every link in net.links {
    if has_path_of(net, link.to, to, count - 1) { distances[link.to] is not none }
  } by {
    each_path_is_found(net, distances, link.to, to, count - 1)
  }
}
