// What the count of states means. Without this, a checker could give up at once and call any map
// undecided.
import ./net { Net, State }
import ./reach { comes_after, each_state_comes, no_other_state_comes }
import ./space { Space }

// The map has at least this many different states, and if `is_all`, no more.
pub spec fn has_states(net: Net, count: Size, is_all: Bool) -> Bool {
  any states: List<State> { states.size == count and are_states_of(net, states, is_all) }
}

spec fn are_states_of(net: Net, states: [State], is_all: Bool) -> Bool {
  (every i, a in states {
    every j, b in states { i == j or a != b }
  })
    and (every state in states { can_come(net, state) })
    and (not is_all or every state: State { not can_come(net, state) or states.has(state) })
}

spec fn can_come(net: Net, state: State) -> Bool {
  any moves: Size { comes_after(net, moves, state) }
}

pub proof fn the_count_is_right(space: Space) {
  claim has_states(space.net, space.states.size, space.is_complete())

  prove every number, state in space.states { can_come(space.net, state) } by {
    each_state_comes(space, number)
  }

  prove every moves: Size {
    every state: State {
      if space.is_complete() and comes_after(space.net, moves, state) { space.states.has(state) }
    }
  } by {
    no_other_state_comes(space, moves, state)
  }
}
