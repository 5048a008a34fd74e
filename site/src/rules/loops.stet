// Looks for a loop that work can enter and never leave.
import ./net { Move, Net, State }
import ./run { Run }
import ./space { Space }
import ./traps { find_trap }

// Returns a run that goes once round such a loop, and the step where that lap begins.
pub fn find_endless_loop(space: Space) -> (Run, Size)? {
  claim if result is some((run, _)) { run.net == space.net }
  claim if result is none and space.is_complete() {
    every state in space.states { can_stop(space.net, state) }
  }

  var doomed = Set<Size>()
  for number, count in moves_to_stop(space) {
    if count is none { doomed.add(number) }
  }

  if doomed.is_empty() { return none }
  trap = find_trap(space, doomed)
  step = space.net.step_of(space.exits[trap.home][0].move) else panic("a legal move has a step")
  (trap.lap(space), step)
}

// For each state, a number of moves that's enough to bring it to a stop, or none if it can't stop.
// A state that wasn't explored gets the benefit of the doubt.
fn moves_to_stop(space: Space) -> List<Size?> {
  claim result.size == space.states.size
  claim if space.is_complete() { are_enough(space, result) }

  var counts = List<Size?>.filled(space.states.size, none)
  var has_changed = true
  while has_changed {
    has_changed = false

    // Most moves lead to a later state, so going backward settles them in a few rounds.
    for number in reverse 0..space.states.size {
      if counts[number] is none and count_for(space, counts, number) is some(count) {
        counts[number] = count
        has_changed = true
      }
    }
  }

  counts
}

fn count_for(space: Space, counts: [Size?], number: Size) -> Size? {
  proved require counts.size == space.states.size and number < counts.size
  proved require if space.is_complete() { are_enough(space, counts) }
  claim if space.is_complete() and result is some(count) {
    stops_within(space.net, space.states[number], count)
  }

  edges = space.exits.get(number) else return 0
  if edges.is_empty() { return 0 }
  for edge in edges {
    if counts[edge.state] is some(count) { return count + 1 }
  }

  none
}

pub spec fn can_stop(net: Net, state: State) -> Bool {
  any count: Size { stops_within(net, state, count) }
}

pub spec fn stops_within(net: Net, state: State, count: Int) -> Bool {
  if count <= 0 {
    return every move: Move { not net.allows(state, move) }
  }

  any move: Move {
    any next: State {
      net.leads(state, move, next) and stops_within(net, next, count - 1)
    }
  }
}

spec fn are_enough(space: Space, counts: [Size?]) -> Bool {
  every number, state in space.states {
    if number < counts.size and counts[number] is some(count) {
      stops_within(space.net, state, count)
    }
  }
}
