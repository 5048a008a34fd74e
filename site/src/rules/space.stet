// Explores the states that a map can reach, nearest first, up to a limit.
import ./faults { is_stuck }
import ./net { Move, Net, Scope, State, a_move_has_one_result }
import ./run { Run }

// The most states to look at.
pub type Limit = Size where it >= 1

// A move, and the number of the state at its other end.
pub data Edge { move: Move, state: Size }

// `arrivals[n]` is how state `n + 1` was first reached. `exits` has the moves out of each state
// that has been explored, so it's shorter than `states` if the search was cut off.
pub type Space {
  pub readonly net: Net,
  pub readonly states: List<State>,
  pub readonly exits: List<List<Edge>>,
  pub readonly arrivals: List<Edge>,
  numbers: Map<State, Size>,
}
  claim @states.size == @arrivals.size + 1 and @exits.size <= @states.size
  claim @net.is_first(@states[0])
  claim every state, number in @numbers { number < @states.size and @states[number] == state }
  claim every number, state in @states { @numbers.get(state) == number }
  claim every at, edge in @arrivals {
    edge.state <= at and @net.leads(@states[edge.state], edge.move, @states[at + 1])
  }
  claim every from, edges in @exits { are_legal(@net, @states, @states[from], edges) }
  claim every from, edges in @exits { are_all_moves(@net, @states[from], edges) }
  // Nearest first: all that one state leads to comes before anything that's found from a later one.
  claim every arrival in @arrivals { arrival.state <= @exits.size }
  claim every at, arrival in @arrivals {
    every from, edges in @exits {
      from >= arrival.state or every edge in edges { edge.state <= at }
    }
  }

spec fn are_legal(net: Net, states: [State], from: State, edges: [Edge]) -> Bool {
  every edge in edges {
    edge.state < states.size and net.leads(from, edge.move, states[edge.state])
  }
}

spec fn are_all_moves(net: Net, from: State, edges: [Edge]) -> Bool {
  every move: Move {
    if net.allows(from, move) {
      any edge in edges { edge.move == move }
    }
  }
}

pub fn explore(net: Net, limit: Limit) -> Space {
  claim result.net == net and result.states.size <= limit
  claim result.is_complete() == (result.states.size < limit)

  var numbers = Map<State, Size>()
  first = net.first_state()
  numbers[first] = 0

  var space = Space { net, states: [first], exits: [], arrivals: [], numbers }
  while not space.is_complete() and space.states.size < limit { space.explore_next(limit) }

  space
}

pub fn Space.is_complete(self) -> Bool { @exits.size == @states.size }

// Whether the search found that nothing can move in this state, though the case hasn't ended.
pub fn Space.is_jammed(self, number: Size) -> Bool {
  claim result == (number < @exits.size and is_stuck(@net, @states[number]))

  edges = @exits.get(number) else return false
  prove if edges.size > 0 { @net.allows(@states[number], edges[0].move) }
  edges.is_empty() and @states[number].phase == :running
}

// Whether the search found a move that counts, out of this state.
pub fn Space.can_move(self, scope: Scope, number: Size) -> Bool {
  number < @exits.size and @exits[number].any(edge => @net.is_within(scope, edge.move))
}

// Tries each move from the first state that's unexplored, unless the limit is hit on the way.
fn Space.explore_next(edit self, limit: Limit) {
  proved require not @is_complete() and @states.size < limit
  claim @net == old @net and @states.size <= limit
  claim if @is_complete() { @states.size < limit }

  from = @exits.size
  moves = @net.moves_from(@states[from])
  var edges = List<Edge>()
  for at, move in moves {
    invariant @states[from] == old @states[@exits.size]
    invariant edges.size == at and every done in 0..at { edges[done].move == moves[done] }
    invariant are_legal(@net, @states, @states[from], edges)

    edges.push(Edge { move, state: @number_after(from, move) })
    if @states.size == limit { return }
  }

  @exits.push(edges)
}

// Returns the number of the state that a move leads to, and adds that state if it's new.
fn Space.number_after(edit self, from: Size, move: Move) -> Size {
  proved require from == @exits.size and from < @states.size and @net.allows(@states[from], move)
  claim @net == old @net and @exits == old @exits
  claim old @states.size <= @states.size <= old @states.size + 1
  claim every number, state in old @states { @states[number] == state }
  claim result < @states.size and @net.leads(@states[from], move, @states[result])

  next = @net.state_after(@states[from], move)
  if @numbers.get(next) is some(known) { return known }

  number = @states.size
  @numbers[next] = number
  @states.push(next)
  @arrivals.push(Edge { move, state: from })
  number
}

// For each state, the states that have a wanted move to it.
pub fn Space.sources(self, is_wanted: fn(Move) -> Bool) -> List<List<Size>> {
  claim result.size == @states.size
  claim every to, froms in result {
    every from in froms {
      from < @exits.size and any edge in @exits[from] { edge.state == to and is_wanted(edge.move) }
    }
  }

  claim every from, edges in @exits {
    every edge in edges { not is_wanted(edge.move) or result[edge.state].has(from) }
  }

  var sources = List.filled(@states.size, List<Size>())
  for from, edges in @exits {
    for edge in edges {
      if is_wanted(edge.move) { sources[edge.state].push(from) }
    }
  }

  sources
}

// Plays one of the search's edges onto a run that has come to the state that it leaves.
pub fn Space.follow(self, edit run: Run, edge: Edge) {
  proved require run.net == @net and edge.state < @states.size
  proved require @net.leads(run.last(), edge.move, @states[edge.state])
  claim run.net == @net and run.moves == old run.moves + [edge.move]
  claim run.last() == @states[edge.state]
  claim every at, state in old run.states { run.states[at] == state }

  spec before = run.last()
  run.play(edge.move)
  proof a_move_has_one_result(@net, before, edge.move, run.last(), @states[edge.state])
}

// A shortest run to the state with this number.
pub fn Space.run_to(self, number: Size) -> Run {
  require number < @states.size
  claim result.net == @net and result.last() == @states[number]
  claim result.moves.size == @depth_of(number)

  // The states on the way, from the last back to the first.
  var way: List<Size> = [number], earliest = number
  while earliest > 0 {
    invariant way.size > 0 and way[0] == number and way[way.size - 1] == earliest
    invariant every state in way { state < @states.size }
    invariant every at in 1..way.size {
      way[at - 1] > 0 and way[at] == @arrivals[way[at - 1] - 1].state
    }

    earliest = @arrivals[earliest - 1].state
    way.push(earliest)
  }

  var run = Run(@net)
  for at in reverse 0..way.size - 1 {
    invariant run.net == @net and run.last() == @states[way[at]]
    invariant run.moves.size == @depth_of(way[at])

    @follow(edit run, Edge { move: @arrivals[way[at] - 1].move, state: way[at] })
  }

  run
}

// The fewest moves that lead to each state.
pub fn Space.depths(self) -> List<Size> {
  claim result.size == @states.size and every number, depth in result { depth == @depth_of(number) }

  var depths: List<Size> = [0]
  for arrival in @arrivals { depths.push(depths[arrival.state] + 1) }
  depths
}

// How many moves the search took to come to this state.
pub spec fn Space.depth_of(self, number: Size) -> Size {
  require number < @states.size
  claim result <= number
  decreases number

  if number == 0 { 0 } else { @depth_of(@arrivals[number - 1].state) + 1 }
}

// A search that's complete has seen every state of every run, however long.
pub proof fn nothing_is_missed(space: Space, run: Run, at: Size) {
  require space.is_complete() and run.net == space.net and at < run.states.size
  claim space.states.has(run.states[at])

  // The search begins with the first state, and each later one follows from one that it has seen.
  if at > 0 {
    nothing_is_missed(space, run, at - 1)
    if space.states.find(run.states[at - 1]) is some(from) {
      every_move_is_followed(space, from, run.moves[at - 1], run.states[at])
    }
  }
}

pub proof fn every_move_is_followed(space: Space, from: Size, move: Move, to: State) {
  require from < space.exits.size and space.net.leads(space.states[from], move, to)
  claim space.states.has(to)
}

// A run that's shorter than the search's way to a state ends in an earlier state.
pub proof fn shorter_runs_end_earlier(space: Space, number: Size, run: Run, at: Size) {
  require number < space.states.size and run.net == space.net
  require at < run.states.size and at < space.depth_of(number)
  claim any earlier in 0..number { space.states[earlier] == run.states[at] }
  decreases at

  if at == 0 { return }

  parent = space.arrivals[number - 1].state
  shorter_runs_end_earlier(space, parent, run, at - 1)
  prove every from in 0..parent {
    if space.states[from] == run.states[at - 1] {
      any earlier in 0..number { space.states[earlier] == run.states[at] }
    }
  } by {
    if space.exits[from].first_where(edge => edge.move == run.moves[at - 1]) is some(edge) {
      prove edge.state < number and space.states[edge.state] == run.states[at]
    }
  }
}
