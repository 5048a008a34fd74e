// Looks for a loop that work can enter and never leave.
import ./graph { distances_to_any }
import ./net { Move, Net, Scope, State }
import ./run { Run }
import ./space { Space }
import ./traps { a_trap_has_no_way_out, always_comes_back, find_trap, is_closed, is_doomed }

// Returns a run that goes once round such a loop, and the step where that lap begins.
pub fn find_endless_loop(space: Space, scope: Scope) -> (Run, Size)? {
  claim if result is some((run, step)) {
    run.net == space.net and repeats_forever(run, scope, step)
  }

  claim if result is none and space.is_complete() {
    every state in space.states { can_stop(space.net, scope, state) }
  }

  counts = moves_to_stop(space, scope)
  doomed = try counts.find_where(count => count is none)
  spec to_stop = counts
  trap = find_trap(space, scope, counts, doomed)
  proof a_trap_has_no_way_out(space, trap)
  prove every count: Size {
    not stops_within(space.net, scope, space.states[trap.home], count)
  } by {
    never_stops(space, scope, to_stop, trap.home, count)
  }

  trap.lap(space)
}

// For each state, a number of moves that's enough to bring it to a stop, or none if it can't stop.
fn moves_to_stop(space: Space, scope: Scope) -> List<Size?> {
  claim result.size == space.states.size
  claim if space.is_complete() { are_enough(space, scope, result) }
  claim is_closed(space, scope, result)

  sources = space.sources(move => space.net.is_within(scope, move))
  counts = distances_to_any(sources, stops_in(space, scope))
  prove every number, state in space.states {
    if space.is_complete() and counts[number] is some(count) {
      stops_within(space.net, scope, state, count)
    }
  } by {
    if counts[number] is some(count) { each_count_is_enough(space, scope, counts, number, count) }
  }

  counts
}

// A state that wasn't explored gets the benefit of the doubt.
fn stops_in(space: Space, scope: Scope) -> List<Size> {
  claim every number: Size {
    result.has(number) == (number < space.states.size and not space.can_move(scope, number))
  }

  List
    .filled_by(space.states.size, number => Size(number))
    .filter(number => not space.can_move(scope, number))
}

// The run ends with a lap that begins at this step, of a loop that it can never stop in or leave.
pub spec fn repeats_forever(run: Run, scope: Scope, step: Size) -> Bool {
  not can_stop(run.net, scope, run.last())
    and always_comes_back(run.net, scope, run.last())
    and any at, move in run.moves {
      run.states[at] == run.last() and run.net.step_of(move) == step
    }
}

// No work is in an endless loop: it can all come to a stop, and needs no ending to cut it short.
pub spec fn can_finish(net: Net, state: State) -> Bool {
  can_stop(net, :whole_case, state) and can_stop(net, :while_open, state)
}

pub spec fn can_stop(net: Net, scope: Scope, state: State) -> Bool {
  any count: Size { stops_within(net, scope, state, count) }
}

spec fn stops_within(net: Net, scope: Scope, state: State, count: Int) -> Bool {
  if count <= 0 {
    return every move: Move { not (net.allows(state, move) and net.is_within(scope, move)) }
  }

  any move: Move {
    any next: State {
      net.leads(state, move, next)
        and net.is_within(scope, move)
        and stops_within(net, scope, next, count - 1)
    }
  }
}

spec fn are_enough(space: Space, scope: Scope, counts: [Size?]) -> Bool {
  every number, state in space.states {
    if number < counts.size and counts[number] is some(count) {
      stops_within(space.net, scope, state, count)
    }
  }
}

// A state that has a count is a stop, or has a move to one that's nearer.
spec fn count_down(space: Space, scope: Scope, counts: [Size?]) -> Bool {
  counts.size == space.states.size and every number, count in counts {
    match count {
      none => true
      some(0) => not space.can_move(scope, number)
      some(far) => number < space.exits.size and any edge in space.exits[number] {
        space.net.is_within(scope, edge.move) and counts[edge.state] == far - 1
      }
    }
  }
}

proof fn each_count_is_enough(
  space: Space,
  scope: Scope,
  counts: [Size?],
  from: Size,
  count: Size,
) {
  require space.is_complete()
    and count_down(space, scope, counts)
    and from < counts.size
    and counts[from] == count
  claim stops_within(space.net, scope, space.states[from], count)
  decreases count

  if count == 0 { return }
  if space.exits[from].first_where(
    it => space.net.is_within(scope, it.move) and counts[it.state] == count - 1
  ) is some(edge) {
    each_count_is_enough(space, scope, counts, edge.state, count - 1)
    prove space.net.leads(space.states[from], edge.move, space.states[edge.state])
  }
}

// Each legal move is one of the search's own, and so leads to another doomed state.
proof fn never_stops(space: Space, scope: Scope, counts: [Size?], from: Size, count: Int) {
  require is_closed(space, scope, counts) and is_doomed(counts, from)
  claim not stops_within(space.net, scope, space.states[from], count)
  decreases max(count, 0)

  if count <= 0 { return }
  prove every move: Move {
    every next: State {
      if space.net.leads(space.states[from], move, next) and space.net.is_within(scope, move) {
        not stops_within(space.net, scope, next, count - 1)
      }
    }
  } by {
    if space.exits[from].first_where(edge => edge.move == move) is some(edge) {
      prove next == space.states[edge.state]
      never_stops(space, scope, counts, edge.state, count - 1)
    }
  }
}
