// Finds the steps that never happen.
import ./net { Move, Net, State }
import ./reach { comes_after, each_state_comes, no_other_state_comes }
import ./ready { ready_states }
import ./space { Space }

pub spec fn can_happen(net: Net, step: Size) -> Bool {
  any count: Size {
    any state: State {
      comes_after(net, count, state) and allows_step(net, state, step)
    }
  }
}

spec fn allows_step(net: Net, state: State, step: Size) -> Bool {
  any move: Move { net.allows(state, move) and net.step_of(move) == step }
}

pub fn idle_steps_of(space: Space) -> List<Size> {
  proved require space.is_complete()
  claim every step: Size {
    result.has(step) == (step < space.net.kinds.size and not can_happen(space.net, step))
  }

  ready = ready_states(space)
  prove every step, states in ready { states.is_empty() == not can_happen(space.net, step) } by {
    the_search_sees_what_can_happen(space, step)
  }

  List.filled_by(space.net.kinds.size, step => Size(step)).filter(step => ready[step].is_empty())
}

spec fn was_seen(space: Space, step: Size) -> Bool {
  any edges in space.exits {
    any edge in edges { space.net.step_of(edge.move) == step }
  }
}

proof fn the_search_sees_what_can_happen(space: Space, step: Size) {
  require space.is_complete()
  claim was_seen(space, step) == can_happen(space.net, step)

  net = space.net
  prove every from, edges in space.exits {
    every edge in edges {
      if net.step_of(edge.move) == step { can_happen(net, step) }
    }
  } by {
    each_state_comes(space, from)
  }

  prove every count: Size {
    every state: State {
      if comes_after(net, count, state) { space.states.has(state) }
    }
  } by {
    no_other_state_comes(space, count, state)
  }
}
