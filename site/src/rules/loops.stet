// Looks for a loop that work can enter and never leave.
import ./net { Move, Net, Scope, State }
import ./run { Run }
import ./space { Space }
import ./traps { a_trap_has_no_way_out, always_comes_back, find_trap, is_closed }

// Returns a run that goes once round such a loop, and the step where that lap begins.
pub fn find_endless_loop(space: Space) -> (Run, Size)? {
  claim if result is some((run, step)) { run.net == space.net and repeats_forever(run, step) }
  claim if result is none and space.is_complete() {
    every state in space.states { can_stop(space.net, :whole_case, state) }
  }

  doomed = uncounted(moves_to_stop(space))
  if doomed.is_empty() { return none }
  trap = find_trap(space, doomed)
  proof a_trap_has_no_way_out(space, trap)
  prove every count: Size {
    not stops_within(space.net, :whole_case, space.states[trap.home], count)
  } by {
    never_stops(space, doomed, trap.home, count)
  }

  step = space.net.step_of(space.exits[trap.home][0].move) else panic("a legal move has a step")
  (trap.lap(space), step)
}

// For each state, a number of moves that's enough to bring it to a stop, or none if it can't stop.
// A state that wasn't explored gets the benefit of the doubt.
fn moves_to_stop(space: Space) -> List<Size?> {
  claim result.size == space.states.size
  claim if space.is_complete() { are_enough(space, result) }
  claim is_settled_from(space, result, 0)

  var counts = List<Size?>.filled(space.states.size, none)
  var has_changed = true
  while has_changed {
    // A round that changes nothing has seen every state with its final neighbors.
    invariant has_changed or is_settled_from(space, counts, 0)

    has_changed = false

    // Most moves lead to a later state, so going backward settles them in a few rounds.
    for number in reverse 0..space.states.size {
      invariant has_changed or is_settled_from(space, counts, number)

      if counts[number] is none and count_for(space, counts, number) is some(count) {
        counts[number] = count
        has_changed = true
      }
    }
  }

  counts
}

fn count_for(space: Space, counts: [Size?], number: Size) -> Size? {
  proved require counts.size == space.states.size and number < counts.size
  proved require if space.is_complete() { are_enough(space, counts) }
  claim if space.is_complete() and result is some(count) {
    stops_within(space.net, :whole_case, space.states[number], count)
  }

  edges = space.exits.get(number) else return 0
  if edges.is_empty() { return 0 }
  for edge in edges {
    if counts[edge.state] is some(count) { return count + 1 }
  }

  none
}

fn uncounted(counts: [Size?]) -> Set<Size> {
  claim every number: Size {
    result.has(number) == (number < counts.size and counts[number] is none)
  }

  var numbers = Set<Size>()
  for at, count in counts {
    if count is none { numbers.add(at) }
  }

  numbers
}

// The run ends with a lap that begins at this step, of a loop that it can never stop in or leave.
pub spec fn repeats_forever(run: Run, step: Size) -> Bool {
  not can_stop(run.net, :whole_case, run.last())
    and always_comes_back(run.net, run.last())
    and any at, move in run.moves {
      run.states[at] == run.last() and run.net.step_of(move) == step
    }
}

// No work is in an endless loop: it can all come to a stop, and needs no ending to cut it short.
pub spec fn can_finish(net: Net, state: State) -> Bool {
  can_stop(net, :whole_case, state) and can_stop(net, :while_open, state)
}

spec fn can_stop(net: Net, scope: Scope, state: State) -> Bool {
  any count: Size { stops_within(net, scope, state, count) }
}

spec fn stops_within(net: Net, scope: Scope, state: State, count: Int) -> Bool {
  if count <= 0 {
    return every move: Move { not (net.allows(state, move) and net.is_within(scope, move)) }
  }

  any move: Move {
    any next: State {
      net.leads(state, move, next)
        and net.is_within(scope, move)
        and stops_within(net, scope, next, count - 1)
    }
  }
}

spec fn are_enough(space: Space, counts: [Size?]) -> Bool {
  every number, state in space.states {
    if number < counts.size and counts[number] is some(count) {
      stops_within(space.net, :whole_case, state, count)
    }
  }
}

// A state is left without a count only if it has moves, and they all lead to others like it.
spec fn is_settled_from(space: Space, counts: [Size?], first: Int) -> Bool {
  every number, count in counts {
    if number >= first and count is none {
      number < space.exits.size
        and not space.exits[number].is_empty()
        and every edge in space.exits[number] {
          edge.state < counts.size and counts[edge.state] is none
        }
    }
  }
}

// Each legal move is one of the search's own, and so leads to another doomed state.
proof fn never_stops(space: Space, doomed: Set<Size>, from: Size, count: Int) {
  require is_closed(space, doomed) and doomed.has(from)
  claim not stops_within(space.net, :whole_case, space.states[from], count)
  decreases max(count, 0)

  if count <= 0 { return }
  prove every move: Move {
    every next: State {
      if space.net.leads(space.states[from], move, next) {
        not stops_within(space.net, :whole_case, next, count - 1)
      }
    }
  } by {
    if space.exits[from].first_where(edge => edge.move == move) is some(edge) {
      prove next == space.states[edge.state]
      never_stops(space, doomed, edge.state, count - 1)
    }
  }
}
