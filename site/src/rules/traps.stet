// A state that can never stop may still be in a loop that has a way out, such as rework that comes
// before the real trouble. This finds a loop that has none.
import ./run { Run }
import ./space { Space }

// No move leaves the states in `distances`, which says how many moves each one is from `home`.
pub data Trap { home: Size, distances: Map<Size, Size> }

// `doomed` has the numbers of the states that can never stop. Each round sets aside those that it
// has looked at, so all the rounds together look at each move about once.
pub fn find_trap(space: Space, take doomed: Set<Size>) -> Trap {
  require not doomed.is_empty()

  sources = sources_in(space)
  var home = doomed.key_at(0)
  loop {
    distances = distances_to(home, sources, doomed)
    home = way_out(space, distances) else return Trap { home, distances }
    for number, _ in distances { doomed.swap_remove(number) }
  }
}

// A run to the trap's home, and then once round to there again.
pub fn Trap.lap(self, space: Space) -> Run {
  var run = space.run_to(@home)
  var edge = space.exits[@home][0]
  loop {
    run.play(edge.move)
    if edge.state == @home { return run }
    edge = space.exits[edge.state].min_by(exit => @distances[exit.state])
      else panic("a trapped state has a move")
  }
}

// For each state, the states that have a move to it.
fn sources_in(space: Space) -> List<List<Size>> {
  var sources = List.filled(space.states.size, List<Size>())
  for from, edges in space.exits {
    for edge in edges { sources[edge.state].push(from) }
  }

  sources
}

// Searches backward from `home`, through the states in `among`.
fn distances_to(home: Size, sources: [List<Size>], among: Set<Size>) -> Map<Size, Size> {
  var distances = Map<Size, Size>(), done = 0
  distances[home] = 0
  while done < distances.size {
    (number, distance) = (distances.key_at(done), distances.value_at(done))
    for source in sources[number] {
      if among.has(source) and not distances.has(source) { distances[source] = distance + 1 }
    }

    done += 1
  }

  distances
}

// A state that's one move beyond these, if there is one.
fn way_out(space: Space, inside: Map<Size, Size>) -> Size? {
  for number, _ in inside {
    for edge in space.exits[number] {
      if not inside.has(edge.state) { return edge.state }
    }
  }

  none
}
