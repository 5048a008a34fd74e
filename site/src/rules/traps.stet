// A state that can never stop may still be in a loop that has a way out, such as rework that comes
// before the real trouble. This finds a loop that has none.
import ./graph { search_back }
import ./net { Move, Net, Scope, State }
import ./run { Run }
import ./space { Edge, Space }

// No move within the scope leaves `states`. For those, `distances` says how many moves each one is
// from `home`.
pub data Trap { scope: Scope, home: Size, states: List<Size>, distances: List<Size?> }

// The doomed states, which can never stop, are those that have no distance yet, and `first` is one.
// Each round gives one to those that can get to its home. If a move leads out of them, the next
// round begins there. So all the rounds together look at each move about once.
pub fn find_trap(space: Space, scope: Scope, take distances: List<Size?>, first: Size) -> Trap {
  proved require is_closed(space, scope, distances) and is_doomed(distances, first)
  claim is_trap(space, result) and is_doomed(old distances, result.home) and result.scope == scope

  sources = space.sources(move => space.net.is_within(scope, move))
  var home = first
  loop {
    invariant is_closed(space, scope, distances) and is_doomed(distances, home)
    invariant every number, distance in distances {
      distance is not none or is_doomed(old distances, number)
    }

    states = search_back(sources, [home], edit distances)
    home = way_out(space, scope, states, distances)
      else return Trap { scope, home, states, distances }
  }
}

// A run to the trap's home, and then once round to there again, with the step where that begins.
pub fn Trap.lap(self, space: Space) -> (Run, Size) {
  proved require is_trap(space, self)
  claim result.0.net == space.net and result.0.last() == space.states[@home]
  claim any at, move in result.0.moves {
    result.0.states[at] == result.0.last() and space.net.step_of(move) == result.1
  }

  first = space.exits[@home].first_where(exit => space.net.is_within(@scope, exit.move))
    else panic("a trapped state has a move")
  step = space.net.step_of(first.move) else panic("a legal move has a step")
  var run = space.run_to(@home), edge = first
  spec start = run.moves.size
  loop {
    invariant start <= run.moves.size and run.states[start] == space.states[@home]
    invariant (run.moves.get(start) else edge.move) == first.move

    space.follow(edit run, edge)
    if edge.state == @home { return (run, step) }
    edge = @way_home(space, edge.state)
  }
}

fn Trap.way_home(self, space: Space, from: Size) -> Edge {
  proved require is_trap(space, self) and @states.has(from)
  claim @states.has(result.state)
  claim space.net.leads(space.states[from], result.move, space.states[result.state])

  exits = space.exits[from].filter(exit => space.net.is_within(@scope, exit.move))
  exits.min_by(exit => @distances[exit.state] else panic("no move leaves the trap"))
    else panic("a trapped state has a move")
}

// A state that's still doomed, one move beyond these, if there is one.
fn way_out(space: Space, scope: Scope, inside: [Size], distances: [Size?]) -> Size? {
  proved require distances.size == space.states.size
  proved require every number in inside { number < space.exits.size }
  claim if result is some(beyond) {
    is_doomed(distances, beyond) and any number in inside {
      any edge in space.exits[number] {
        edge.state == beyond and space.net.is_within(scope, edge.move)
      }
    }
  }

  claim if result is none {
    every number in inside {
      every edge in space.exits[number] {
        not is_doomed(distances, edge.state) or not space.net.is_within(scope, edge.move)
      }
    }
  }

  for number in inside {
    for edge in space.exits[number] {
      if space.net.is_within(scope, edge.move) and distances[edge.state] is none {
        return edge.state
      }
    }
  }

  none
}

// Whether exactly `count` legal moves within the scope can lead from one state to the other.
pub spec fn reaches_in(net: Net, scope: Scope, from: State, to: State, count: Int) -> Bool {
  if count <= 0 { return from == to }

  any move: Move {
    any next: State {
      net.leads(from, move, next)
        and net.is_within(scope, move)
        and reaches_in(net, scope, next, to, count - 1)
    }
  }
}

// Unlike a plain Int, this has no upper limit.
spec data Moves { count: Int }

pub spec fn reaches(net: Net, scope: Scope, from: State, to: State) -> Bool {
  any moves: Moves { reaches_in(net, scope, from, to, moves.count) }
}

// There's no way out: whatever is done from here, the counters can come back to where they are.
pub spec fn always_comes_back(net: Net, scope: Scope, state: State) -> Bool {
  every later: State {
    if reaches(net, scope, state, later) { reaches(net, scope, later, state) }
  }
}

pub spec fn is_doomed(distances: [Size?], number: Size) -> Bool {
  number < distances.size and distances[number] is none
}

// Each doomed state has been explored and has a move, and its moves all lead to others like it.
pub spec fn is_closed(space: Space, scope: Scope, distances: [Size?]) -> Bool {
  distances.size == space.states.size and every number, distance in distances {
    if distance is none {
      space.can_move(scope, number) and every edge in space.exits[number] {
        is_doomed(distances, edge.state) or not space.net.is_within(scope, edge.move)
      }
    }
  }
}

pub spec fn is_trap(space: Space, trap: Trap) -> Bool {
  trap.states.has(trap.home)
    and trap.distances.size == space.states.size
    and every number in trap.states {
      space.can_move(trap.scope, number)
        and is_home_or_leads_nearer(space, trap, number)
        and every edge in space.exits[number] {
          trap.states.has(edge.state) or not space.net.is_within(trap.scope, edge.move)
        }
    }
}

spec fn is_home_or_leads_nearer(space: Space, trap: Trap, number: Size) -> Bool {
  number < trap.distances.size and number < space.exits.size and match trap.distances[number] {
    none => false
    some(0) => number == trap.home
    some(far) => any edge in space.exits[number] {
      space.net.is_within(trap.scope, edge.move)
        and edge.state < trap.distances.size
        and trap.distances[edge.state] == far - 1
    }
  }
}

pub proof fn a_trap_has_no_way_out(space: Space, trap: Trap) {
  require is_trap(space, trap)
  claim always_comes_back(space.net, trap.scope, space.states[trap.home])

  home = space.states[trap.home]
  prove every later: State {
    every moves: Moves {
      if reaches_in(space.net, trap.scope, home, later, moves.count) {
        reaches(space.net, trap.scope, later, home)
      }
    }
  } by {
    leads_home(space, trap, trap.home, later, moves.count)
  }
}

// Each legal move stays in the trap, where every state has a known way home.
proof fn leads_home(space: Space, trap: Trap, from: Size, later: State, count: Int) {
  require is_trap(space, trap) and trap.states.has(from)
  require reaches_in(space.net, trap.scope, space.states[from], later, count)
  claim reaches(space.net, trap.scope, later, space.states[trap.home])
  decreases max(count, 0)

  (net, scope, home) = (space.net, trap.scope, space.states[trap.home])
  if count <= 0 {
    if trap.distances[from] is some(far) { each_distance_is_real(space, trap, from, far) }
    return
  }

  prove every move: Move {
    every next: State {
      if net.leads(space.states[from], move, next)
          and net.is_within(scope, move)
          and reaches_in(net, scope, next, later, count - 1) {
        reaches(net, scope, later, home)
      }
    }
  } by {
    if space.exits[from].first_where(edge => edge.move == move) is some(edge) {
      leads_home(space, trap, edge.state, later, count - 1)
    }
  }
}

proof fn each_distance_is_real(space: Space, trap: Trap, from: Size, far: Size) {
  require is_trap(space, trap) and trap.states.has(from) and trap.distances[from] == far
  claim reaches_in(space.net, trap.scope, space.states[from], space.states[trap.home], far)
  decreases far

  if far == 0 { return }
  if space.exits[from].first_where(
    it => space.net.is_within(trap.scope, it.move) and trap.distances[it.state] == far - 1
  ) is some(edge) {
    each_distance_is_real(space, trap, edge.state, far - 1)
    prove space.net.leads(space.states[from], edge.move, space.states[edge.state])
  }
}
