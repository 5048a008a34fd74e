// A state that can never stop may still be in a loop that has a way out, such as rework that comes
// before the real trouble. This finds a loop that has none.
import ./net { Move, Net, Scope, State }
import ./run { Run }
import ./space { Edge, Space }

// No move within the scope leaves the states in `distances`, which says how many moves each one is
// from `home`.
pub data Trap { scope: Scope, home: Size, distances: Map<Size, Size> }

// `doomed` has the numbers of the states that can never stop. Each round sets aside those that it
// has looked at, so all the rounds together look at each move about once.
pub fn find_trap(space: Space, scope: Scope, doomed: Set<Size>) -> Trap {
  proved require not doomed.is_empty() and is_closed(space, scope, doomed)
  claim is_trap(space, result) and doomed.has(result.home) and result.scope == scope

  sources = space.sources(move => space.net.is_within(scope, move))
  var home = doomed.key_at(0), left = copy doomed
  loop {
    invariant doomed.has(home) and every number in left { doomed.has(number) }

    distances = distances_to(space, scope, home, sources, left)
    home = way_out(space, scope, distances) else return Trap { scope, home, distances }
    for number, _ in distances { left.swap_remove(number) }
  }
}

// A run to the trap's home, and then once round to there again, with the step where that begins.
pub fn Trap.lap(self, space: Space) -> (Run, Size) {
  proved require is_trap(space, self)
  claim result.0.net == space.net and result.0.last() == space.states[@home]
  claim any at, move in result.0.moves {
    result.0.states[at] == result.0.last() and space.net.step_of(move) == result.1
  }

  first = space.exits[@home].first_where(exit => space.net.is_within(@scope, exit.move))
    else panic("a trapped state has a move")
  step = space.net.step_of(first.move) else panic("a legal move has a step")
  var run = space.run_to(@home), edge = first
  spec start = run.moves.size
  loop {
    invariant run.net == space.net and @distances.has(edge.state)
    invariant space.net.leads(run.last(), edge.move, space.states[edge.state])
    invariant start <= run.moves.size and run.states[start] == space.states[@home]
    invariant (run.moves.get(start) else edge.move) == first.move

    space.follow(edit run, edge)
    if edge.state == @home { return (run, step) }
    edge = @way_home(space, edge.state)
  }
}

fn Trap.way_home(self, space: Space, from: Size) -> Edge {
  proved require is_trap(space, self) and @distances.has(from)
  claim @distances.has(result.state)
  claim space.net.leads(space.states[from], result.move, space.states[result.state])

  exits = space.exits[from].filter(exit => space.net.is_within(@scope, exit.move))
  exits.min_by(exit => @distances[exit.state]) else panic("a trapped state has a move")
}

// Searches backward from `home`, through the states in `among`.
fn distances_to(
  space: Space,
  scope: Scope,
  home: Size,
  sources: [List<Size>],
  among: Set<Size>,
) -> Map<Size, Size> {
  proved require home < space.states.size and are_sources(space, scope, sources)
  claim result.has(home) and are_distances(space, scope, home, result)
  claim every number, _ in result { number == home or among.has(number) }

  var distances = Map<Size, Size>(), done = 0
  distances[home] = 0
  while done < distances.size {
    invariant every number, distance in distances {
      number < sources.size and distance < distances.size
    }

    (number, distance) = (distances.key_at(done), distances.value_at(done))
    for source in sources[number] {
      if among.has(source) and not distances.has(source) { distances[source] = distance + 1 }
    }

    done += 1
  }

  distances
}

// A state that's one move beyond these, if there is one.
fn way_out(space: Space, scope: Scope, inside: Map<Size, Size>) -> Size? {
  proved require every number, _ in inside { number < space.exits.size }
  claim if result is some(beyond) {
    any number, _ in inside {
      any edge in space.exits[number] {
        edge.state == beyond and space.net.is_within(scope, edge.move)
      }
    }
  }

  claim if result is none {
    every number, _ in inside {
      every edge in space.exits[number] {
        inside.has(edge.state) or not space.net.is_within(scope, edge.move)
      }
    }
  }

  for number, _ in inside {
    for edge in space.exits[number] {
      if space.net.is_within(scope, edge.move) and not inside.has(edge.state) { return edge.state }
    }
  }

  none
}

// Whether exactly `count` legal moves within the scope can lead from one state to the other.
pub spec fn reaches_in(net: Net, scope: Scope, from: State, to: State, count: Int) -> Bool {
  if count <= 0 { return from == to }

  any move: Move {
    any next: State {
      net.leads(from, move, next)
        and net.is_within(scope, move)
        and reaches_in(net, scope, next, to, count - 1)
    }
  }
}

// Unlike a plain Int, this has no upper limit.
spec data Moves { count: Int }

pub spec fn reaches(net: Net, scope: Scope, from: State, to: State) -> Bool {
  any moves: Moves { reaches_in(net, scope, from, to, moves.count) }
}

// There's no way out: whatever is done from here, the counters can come back to where they are.
pub spec fn always_comes_back(net: Net, scope: Scope, state: State) -> Bool {
  every later: State {
    if reaches(net, scope, state, later) { reaches(net, scope, later, state) }
  }
}

// Each of these states has been explored and has a move, and no move leaves them.
pub spec fn is_closed(space: Space, scope: Scope, numbers: Set<Size>) -> Bool {
  every number in numbers {
    space.can_move(scope, number) and every edge in space.exits[number] {
      numbers.has(edge.state) or not space.net.is_within(scope, edge.move)
    }
  }
}

pub spec fn is_trap(space: Space, trap: Trap) -> Bool {
  trap.distances.has(trap.home)
    and are_distances(space, trap.scope, trap.home, trap.distances)
    and every number, _ in trap.distances {
      space.can_move(trap.scope, number) and every edge in space.exits[number] {
        trap.distances.has(edge.state) or not space.net.is_within(trap.scope, edge.move)
      }
    }
}

spec fn are_distances(space: Space, scope: Scope, home: Size, distances: Map<Size, Size>) -> Bool {
  home < space.states.size and every number, distance in distances {
    number < space.states.size
      and reaches_in(space.net, scope, space.states[number], space.states[home], distance)
  }
}

spec fn are_sources(space: Space, scope: Scope, sources: [List<Size>]) -> Bool {
  sources.size == space.states.size and every to, froms in sources {
    every from in froms {
      from < space.exits.size and any edge in space.exits[from] {
        edge.state == to and space.net.is_within(scope, edge.move)
      }
    }
  }
}

pub proof fn a_trap_has_no_way_out(space: Space, trap: Trap) {
  require is_trap(space, trap)
  claim always_comes_back(space.net, trap.scope, space.states[trap.home])

  home = space.states[trap.home]
  prove every later: State {
    every moves: Moves {
      if reaches_in(space.net, trap.scope, home, later, moves.count) {
        reaches(space.net, trap.scope, later, home)
      }
    }
  } by {
    leads_home(space, trap, trap.home, later, moves.count)
  }
}

// Each legal move stays in the trap, where every state has a known way home.
proof fn leads_home(space: Space, trap: Trap, from: Size, later: State, count: Int) {
  require is_trap(space, trap) and trap.distances.has(from)
  require reaches_in(space.net, trap.scope, space.states[from], later, count)
  claim reaches(space.net, trap.scope, later, space.states[trap.home])
  decreases max(count, 0)

  (net, scope, home) = (space.net, trap.scope, space.states[trap.home])
  if count <= 0 { return }

  prove every move: Move {
    every next: State {
      if net.leads(space.states[from], move, next)
          and net.is_within(scope, move)
          and reaches_in(net, scope, next, later, count - 1) {
        reaches(net, scope, later, home)
      }
    }
  } by {
    if space.exits[from].first_where(edge => edge.move == move) is some(edge) {
      leads_home(space, trap, edge.state, later, count - 1)
    }
  }
}
