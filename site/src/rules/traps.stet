// A state that can never stop may still be in a loop that has a way out, such as rework that comes
// before the real trouble. This finds a loop that has none.
import ./net { Move, Net, State }
import ./run { Run }
import ./space { Space }

// No move leaves the states in `distances`, which says how many moves each one is from `home`.
pub data Trap { home: Size, distances: Map<Size, Size> }

// `doomed` has the numbers of the states that can never stop. Each round sets aside those that it
// has looked at, so all the rounds together look at each move about once.
pub fn find_trap(space: Space, doomed: Set<Size>) -> Trap {
  proved require not doomed.is_empty() and is_closed(space, doomed)
  claim is_trap(space, result) and doomed.has(result.home)

  sources = sources_in(space)
  var home = doomed.key_at(0), left = copy doomed
  loop {
    invariant doomed.has(home) and every number in left { doomed.has(number) }

    distances = distances_to(space, home, sources, left)
    home = way_out(space, distances) else return Trap { home, distances }
    for number, _ in distances { left.swap_remove(number) }
  }
}

// A run to the trap's home, and then once round to there again.
pub fn Trap.lap(self, space: Space) -> Run {
  proved require is_trap(space, self)
  claim result.net == space.net and result.last() == space.states[@home]
  claim any at, move in result.moves {
    result.states[at] == result.last() and move == space.exits[@home][0].move
  }

  var run = space.run_to(@home)
  var edge = space.exits[@home][0]
  spec start = run.moves.size
  loop {
    invariant run.net == space.net and @distances.has(edge.state)
    invariant space.net.leads(run.last(), edge.move, space.states[edge.state])
    invariant start <= run.moves.size and run.states[start] == space.states[@home]
    invariant (run.moves.get(start) else edge.move) == space.exits[@home][0].move

    run.play(edge.move)
    if edge.state == @home { return run }
    prove every exit in space.exits[edge.state] { @distances.has(exit.state) }
    edge = space.exits[edge.state].min_by(exit => @distances[exit.state])
      else panic("a trapped state has a move")
  }
}

// For each state, the states that have a move to it.
fn sources_in(space: Space) -> List<List<Size>> {
  claim are_sources(space, result)

  var sources = List.filled(space.states.size, List<Size>())
  for from, edges in space.exits {
    for edge in edges { sources[edge.state].push(from) }
  }

  sources
}

// Searches backward from `home`, through the states in `among`.
fn distances_to(
  space: Space,
  home: Size,
  sources: [List<Size>],
  among: Set<Size>,
) -> Map<Size, Size> {
  proved require home < space.states.size and are_sources(space, sources)
  claim result.has(home) and are_distances(space, home, result)
  claim every number, _ in result { number == home or among.has(number) }

  var distances = Map<Size, Size>(), done = 0
  distances[home] = 0
  while done < distances.size {
    invariant every number, distance in distances {
      number < sources.size and distance < distances.size
    }

    (number, distance) = (distances.key_at(done), distances.value_at(done))
    for source in sources[number] {
      if among.has(source) and not distances.has(source) { distances[source] = distance + 1 }
    }

    done += 1
  }

  distances
}

// A state that's one move beyond these, if there is one.
fn way_out(space: Space, inside: Map<Size, Size>) -> Size? {
  proved require every number, _ in inside { number < space.exits.size }
  claim if result is some(beyond) {
    any number, _ in inside {
      any edge in space.exits[number] { edge.state == beyond }
    }
  }

  claim if result is none {
    every number, _ in inside {
      every edge in space.exits[number] { inside.has(edge.state) }
    }
  }

  for number, _ in inside {
    for edge in space.exits[number] {
      if not inside.has(edge.state) { return edge.state }
    }
  }

  none
}

// Whether exactly `count` legal moves can lead from one state to the other.
pub spec fn reaches_in(net: Net, from: State, to: State, count: Int) -> Bool {
  if count <= 0 { return from == to }

  any move: Move {
    any next: State {
      net.leads(from, move, next) and reaches_in(net, next, to, count - 1)
    }
  }
}

// Unlike a plain Int, this has no upper limit.
spec data Moves { count: Int }

pub spec fn reaches(net: Net, from: State, to: State) -> Bool {
  any moves: Moves { reaches_in(net, from, to, moves.count) }
}

// There's no way out: whatever is done from here, the counters can come back to where they are.
pub spec fn always_comes_back(net: Net, state: State) -> Bool {
  every later: State {
    if reaches(net, state, later) { reaches(net, later, state) }
  }
}

// Each of these states has been explored and has a move, and no move leaves them.
pub spec fn is_closed(space: Space, numbers: Set<Size>) -> Bool {
  every number in numbers {
    number < space.exits.size
      and not space.exits[number].is_empty()
      and every edge in space.exits[number] { numbers.has(edge.state) }
  }
}

pub spec fn is_trap(space: Space, trap: Trap) -> Bool {
  trap.distances.has(trap.home)
    and are_distances(space, trap.home, trap.distances)
    and every number, _ in trap.distances {
      number < space.exits.size
        and not space.exits[number].is_empty()
        and every edge in space.exits[number] { trap.distances.has(edge.state) }
    }
}

spec fn are_distances(space: Space, home: Size, distances: Map<Size, Size>) -> Bool {
  home < space.states.size and every number, distance in distances {
    number < space.states.size
      and reaches_in(space.net, space.states[number], space.states[home], distance)
  }
}

spec fn are_sources(space: Space, sources: [List<Size>]) -> Bool {
  sources.size == space.states.size and every to, froms in sources {
    every from in froms {
      from < space.exits.size and any edge in space.exits[from] { edge.state == to }
    }
  }
}

pub proof fn a_trap_has_no_way_out(space: Space, trap: Trap) {
  require is_trap(space, trap)
  claim always_comes_back(space.net, space.states[trap.home])

  home = space.states[trap.home]
  prove every later: State {
    every moves: Moves {
      if reaches_in(space.net, home, later, moves.count) { reaches(space.net, later, home) }
    }
  } by {
    leads_home(space, trap, trap.home, later, moves.count)
  }
}

// Each legal move stays in the trap, where every state has a known way home.
proof fn leads_home(space: Space, trap: Trap, from: Size, later: State, count: Int) {
  require is_trap(space, trap) and trap.distances.has(from)
  require reaches_in(space.net, space.states[from], later, count)
  claim reaches(space.net, later, space.states[trap.home])
  decreases max(count, 0)

  (net, home) = (space.net, space.states[trap.home])
  if count <= 0 { return }

  prove every move: Move {
    every next: State {
      if net.leads(space.states[from], move, next) and reaches_in(net, next, later, count - 1) {
        reaches(net, later, home)
      }
    }
  } by {
    if space.exits[from].first_where(edge => edge.move == move) is some(edge) {
      leads_home(space, trap, edge.state, later, count - 1)
    }
  }
}
