// Looks for a loop that work can enter and never leave.
import ./run { Run }
import ./space { Space }

// Returns a run that goes once round such a loop, and the step where that lap begins.
pub fn find_endless_loop(space: Space) -> (Run, Size)? {
  claim if result is some((run, _)) { run.net == space.net }

  var number = try may_stop(space).find(false)
  var run = space.run_to(number)
  var seen = Set<Size>()
  while not seen.has(number) {
    invariant run.net == space.net

    seen.add(number)

    // A state that can't stop has a move, and that leads to another such state.
    edge = space.exits[number][0]
    run.play(edge.move)
    number = edge.state
  }

  step = space.net.step_of(space.exits[number][0].move) else panic("a legal move has a step")
  (run, step)
}

// Whether each state can lead to one where nothing moves. A state that wasn't explored gets the
// benefit of the doubt.
fn may_stop(space: Space) -> List<Bool> {
  var stops =
    List.filled_by(space.states.size, number => space.exits.get(number)?.is_empty() else true)
  var has_changed = true
  while has_changed {
    has_changed = false

    // Most moves lead to a later state, so going backward settles them in a few rounds.
    for number, edges in reverse space.exits {
      if not stops[number] and edges.any(edge => stops[edge.state]) {
        stops[number] = true
        has_changed = true
      }
    }
  }

  stops
}
