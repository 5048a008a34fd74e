// What it means for a map to reach a state, and why those are just the states that the search sees.
import ./net { Move, Net, State }
import ./space { Space, every_move_is_followed }

// Whether this many legal moves can lead to the state, from the very beginning.
pub spec fn comes_after(net: Net, count: Int, state: State) -> Bool {
  if count <= 0 { return net.is_first(state) }

  any move: Move {
    any earlier: State {
      comes_after(net, count - 1, earlier) and net.leads(earlier, move, state)
    }
  }
}

pub proof fn each_state_comes(space: Space, number: Size) {
  require number < space.states.size
  claim comes_after(space.net, space.depth_of(number), space.states[number])
  decreases number

  if number > 0 { each_state_comes(space, space.arrivals[number - 1].state) }
}

pub proof fn no_other_state_comes(space: Space, count: Size, state: State) {
  require space.is_complete() and comes_after(space.net, count, state)
  claim space.states.has(state)

  if count == 0 { return }
  prove every move: Move {
    every earlier: State {
      if comes_after(space.net, count - 1, earlier) and space.net.leads(earlier, move, state) {
        space.states.has(state)
      }
    }
  } by {
    no_other_state_comes(space, count - 1, earlier)
    if space.states.find(earlier) is some(from) { every_move_is_followed(space, from, move, state) }
  }
}
