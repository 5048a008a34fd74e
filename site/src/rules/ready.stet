// The states in which each step can move.
import ./space { Edge, Space }

pub fn ready_states(space: Space) -> List<List<Size>> {
  claim result.size == space.net.kinds.size
  claim every step, ready in result { are_ready(space, step, ready) }

  var ready = List.filled(space.net.kinds.size, List<Size>())
  for from, edges in space.exits {
    invariant every step, states in ready {
      every state in states { is_ready(space, step, state) }
    }

    invariant every earlier in 0..from {
      every edge in space.exits[earlier] { is_noted(space, ready, earlier, edge) }
    }

    for at, edge in edges {
      invariant every done in 0..at { is_noted(space, ready, from, edges[done]) }

      ready[space.net.step_of(edge.move) else continue].push(from)
    }
  }

  ready
}

pub spec fn is_ready(space: Space, step: Size, state: Size) -> Bool {
  state < space.exits.size
    and any edge in space.exits[state] { space.net.step_of(edge.move) == step }
}

pub spec fn are_ready(space: Space, step: Size, ready: [Size]) -> Bool {
  every state: Size { ready.has(state) == is_ready(space, step, state) }
}

spec fn is_noted(space: Space, ready: [List<Size>], from: Size, edge: Edge) -> Bool {
  if space.net.step_of(edge.move) is some(step) { step < ready.size and ready[step].has(from) }
}
