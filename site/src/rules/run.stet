import ./net { Move, Net, State }

// A sequence of moves from the very beginning, with the state before and after each. Only this
// file can make one, so every Run in the page is legal.
pub type Run {
  pub readonly net: Net,
  pub readonly moves: List<Move>,
  pub readonly states: List<State>,
}
  claim @states.size == @moves.size + 1 and @net.is_first(@states[0])
  claim every at, move in @moves { @net.leads(@states[at], move, @states[at + 1]) }

pub fn Run.new(net: Net) -> Run {
  claim result.net == net and result.moves.is_empty()

  Run { net, moves: [], states: [net.first_state()] }
}

pub fn Run.last(self) -> read State { @states[@moves.size] }

// Returns false, and does nothing, if the move isn't allowed.
pub fn Run.play(edit self, move: Move) -> ignorable Bool {
  claim result == old @net.allows(@last(), move)
  claim @net == old @net
  claim every at, state in old @states { @states[at] == state }
  claim if result {
    @moves == old @moves + [move] and @net.leads(old @last(), move, @last())
  }

  claim if not result { self == old self }

  if not @net.allows(@last(), move) { return false }
  next = @net.state_after(@last(), move)
  @states.push(next)
  @moves.push(move)
  true
}

// Takes back all but the first `count` moves.
pub fn Run.rewind(edit self, count: Size) {
  if count >= @moves.size { return }
  @moves.truncate(count)
  @states.truncate(count + 1)
}

// The step that made each move.
pub fn Run.steps(self) -> List<Size> { @moves.filter_map(move => @net.step_of(move)) }

// The arrows that lose counters to a call-off in the move at this position.
pub fn Run.arrows_called_off(self, at: Size) -> List<Size> {
  require at < @moves.size

  var arrows = List<Size>()
  if @moves[at] is not :choose(..) { return arrows }
  for arrow in 0..@net.links.size {
    if @net.calls_off(@states[at], @moves[at], arrow) > 0 { arrows.push(arrow) }
  }

  arrows
}
