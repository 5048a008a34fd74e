// Looks for a task that's done twice, one time after the other, and not as rework.
import ./graph { distances_to_any }
import ./net { Net, a_move_has_one_result }
import ./ready { are_ready, is_ready, ready_states }
import ./rework { Rework, goes_round }
import ./run { Run }
import ./space { Edge, Space, nothing_is_missed }

// Returns each such task, apart from the `known` ones, with a run that ends with the second time.
pub fn find_repeats(space: Space, known: [Size]) -> List<(Size, Run)> {
  claim every found in result {
    found.1.net == space.net and ends_with_repeat(found.1, found.0)
  }

  claim every found in result { not known.has(found.0) and space.states.has(found.1.last()) }
  claim if space.is_complete() {
    every task: Size {
      known.has(task) or never_repeats(space.net, task) or any found in result { found.0 == task }
    }
  }

  rework = Rework(space.net)
  sources = space.sources(move => not rework.has(move))
  depths = space.depths()
  var found = List<(Size, Run)>()
  for task, ready in ready_states(space) {
    if not space.net.is_kind(task, :task) or known.has(task) { continue }

    // How many moves it takes from each state, with no loop, until the task can be done.
    distances = distances_to_any(sources, ready)
    if first_time(space, task, ready, distances, depths) is some((from, edge)) {
      found.push((task, run_through(space, rework, task, distances, from, edge)))
    } else {
      proof no_run_repeats(space, task, distances)
    }
  }

  found
}

// The move that does the task for the first time in a shortest run, and the state before it.
fn first_time(
  space: Space,
  task: Size,
  ready: [Size],
  distances: [Size?],
  depths: [Size],
) -> (Size, Edge)? {
  proved require are_ready(space, task, ready)
  proved require distances.size == space.states.size and depths.size == space.states.size
  claim if result is some((from, edge)) { can_be_first(space, task, distances, from, edge) }
  claim if result is none { has_no_first_time(space, task, distances) }

  var best: (Size, Edge)? = none, fewest = 0
  for at, from in ready {
    invariant if best is some((state, edge)) { can_be_first(space, task, distances, state, edge) }
    invariant best is not none or every done in 0..at {
      every edge in space.exits[ready[done]] { not is_first_time(space, task, distances, edge) }
    }

    for edge in space.exits[from] {
      if space.net.step_of(edge.move) != task { continue }
      moves = Int(depths[from]) + (distances[edge.state] else continue)
      if best is none or moves < fewest {
        best = (from, edge)
        fewest = moves
      }
    }
  }

  best
}

spec fn is_first_time(space: Space, task: Size, distances: [Size?], edge: Edge) -> Bool {
  edge.state < distances.size
    and distances[edge.state] is not none
    and space.net.step_of(edge.move) == task
}

spec fn can_be_first(space: Space, task: Size, distances: [Size?], from: Size, edge: Edge) -> Bool {
  from < space.exits.size
    and space.exits[from].has(edge)
    and is_first_time(space, task, distances, edge)
}

// A run to the first time, and from there to the second.
fn run_through(
  space: Space,
  rework: Rework,
  task: Size,
  distances: [Size?],
  from: Size,
  first: Edge,
) -> Run {
  proved require rework.net == space.net
    and space.net.is_kind(task, :task)
    and lead_to_task(space, task, distances)
  proved require can_be_first(space, task, distances, from, first)
  claim result.net == space.net and ends_with_repeat(result, task)
  claim space.states.has(result.last())

  var run = space.run_to(from), state = first.state
  spec start = run.moves.size
  space.follow(edit run, first)
  while distances[state] is some(distance) and distance > 0 {
    invariant state < distances.size and distances[state] is not none

    // The run has come to this state, with no loop since it did the task.
    invariant run.last() == space.states[state] and is_done_at(run, start, run.moves.size, task)

    edge = space.exits[state].first_where(
      it => not rework.has(it.move) and distances[it.state] == distance - 1
    ) else panic("one move comes nearer")
    space.follow(edit run, edge)
    state = edge.state
  }

  second = space.exits[state].first_where(it => space.net.step_of(it.move) == task)
    else panic("the task is ready")
  space.follow(edit run, second)
  prove is_done_at(run, start, run.moves.size - 1, task)
  run
}

// The task that the last of the run's first `count` moves does for the second time, if there's one.
pub fn repeated_task(run: Run, count: Size) -> Size? {
  require count <= run.moves.size
  claim every task: Size { (result == task) == repeats(run, count, task) }

  if count == 0 { return none }
  task = try run.net.step_of(run.moves[count - 1])
  if not run.net.is_kind(task, :task) { return none }
  rework = Rework(run.net)
  for at in reverse 0..count - 1 {
    if run.net.step_of(run.moves[at]) == task { return task }
    if rework.has(run.moves[at]) { return none }
  }

  none
}

pub spec fn ends_with_repeat(run: Run, task: Size) -> Bool { repeats(run, run.moves.size, task) }

pub spec fn never_repeats(net: Net, task: Size) -> Bool {
  every run: Run { run.net != net or not ends_with_repeat(run, task) }
}

// Whether the last of the run's first `count` moves does the task a second time, with no counter
// sent round a loop in between.
pub spec fn repeats(run: Run, count: Int, task: Size) -> Bool {
  1 <= count <= run.moves.size
    and run.net.is_kind(task, :task)
    and run.net.step_of(run.moves[count - 1]) == task
    and any first in 0..count - 1 { is_done_at(run, first, count - 1, task) }
}

// The move at `first` does the task, and none after it goes round a loop, up to `end`.
spec fn is_done_at(run: Run, first: Int, end: Int, task: Size) -> Bool {
  0 <= first < end <= run.moves.size
    and run.net.step_of(run.moves[first]) == task
    and every at, move in run.moves {
      if first < at < end { not goes_round(run.net, move) }
    }
}

// From a state that has a distance, the task can be done, or a move comes nearer with no loop.
spec fn lead_to_task(space: Space, task: Size, distances: [Size?]) -> Bool {
  distances.size == space.states.size and every state, distance in distances {
    match distance {
      none => true
      some(0) => is_ready(space, task, state)
      some(far) => state < space.exits.size and any edge in space.exits[state] {
        not goes_round(space.net, edge.move) and distances[edge.state] == far - 1
      }
    }
  }
}

// Each state from which the task can be done with no loop has a distance.
spec fn misses_no_state(space: Space, task: Size, distances: [Size?]) -> Bool {
  distances.size == space.states.size and every state, edges in space.exits {
    every edge in edges {
      comes_nearer = not goes_round(space.net, edge.move) and distances[edge.state] is not none
      if comes_nearer or space.net.step_of(edge.move) == task { distances[state] is not none }
    }
  }
}

spec fn has_no_first_time(space: Space, task: Size, distances: [Size?]) -> Bool {
  every edges in space.exits {
    every edge in edges { not is_first_time(space, task, distances, edge) }
  }
}

proof fn no_run_repeats(space: Space, task: Size, distances: [Size?]) {
  require misses_no_state(space, task, distances) and has_no_first_time(space, task, distances)
  claim if space.is_complete() { never_repeats(space.net, task) }

  prove every run: Run {
    every first: Size {
      if space.is_complete()
          and run.net == space.net
          and is_done_at(run, first, run.moves.size - 1, task) {
        run.net.step_of(run.moves[run.moves.size - 1]) != task
      }
    }
  } by {
    stays_out_of_reach(space, task, distances, run, first, run.moves.size - 1)
    nothing_is_missed(space, run, run.moves.size - 1)
  }
}

// Once the task is done, no state has a distance until a loop has been taken.
proof fn stays_out_of_reach(
  space: Space,
  task: Size,
  distances: [Size?],
  run: Run,
  first: Size,
  at: Size,
) {
  require misses_no_state(space, task, distances) and has_no_first_time(space, task, distances)
  require space.is_complete() and run.net == space.net and is_done_at(run, first, at, task)
  claim every number, state in space.states { state != run.states[at] or distances[number] is none }
  decreases at

  if at > first + 1 {
    stays_out_of_reach(space, task, distances, run, first, at - 1)
  }

  nothing_is_missed(space, run, at - 1)
  if space.states.find(run.states[at - 1]) is some(from)
      and space.exits[from].first_where(edge => edge.move == run.moves[at - 1]) is some(edge) {
    a_move_has_one_result(
      space.net,
      space.states[from],
      edge.move,
      run.states[at],
      space.states[edge.state],
    )
  }
}
