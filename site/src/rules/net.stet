// How counters move through a map. A Net is a map with its names and places left out, and knows
// each step and arrow by its position in a list.
import json { Json }

pub type Kind = start | task | choice | parallel | end | branch_end
pub Kind is Json

pub fn Kind.is_ending(self) -> Bool { self is :end | :branch_end }

// The work that stops when a choice sends its counter down an arrow.
pub type CallOff = everything | steps(List<Size>)
pub CallOff is Json

pub fn covers(call_off: CallOff?, step: Size) -> Bool {
  match call_off {
    none => false
    some(:everything) => true
    some(:steps(picks)) => picks.has(step)
  }
}

pub data Link { from: Size, to: Size, call_off: CallOff? = none }

pub data Net { kinds: List<Kind>, links: List<Link> }
  where every link in links { link.from < kinds.size and link.to < kinds.size }

// An ending closes the whole case, and so does a branch ending that takes the last counter. Nothing
// moves after that.
pub type Phase = unstarted | running | ended(step: Size)

// One moment of a run. `counters` says how many lie on each arrow.
pub data State { phase: Phase, counters: List<Size> }

// One thing that a step can do.
pub type Move =
  | begin(step: Size)
  | work(arrow: Size)
  | choose(arrow: Size, onward: Size)
  | join(step: Size)
  | finish(arrow: Size)

pub fn Net.first_state(self) -> State {
  claim @is_first(result)

  State { phase: :unstarted, counters: List.filled(@links.size, Size(0)) }
}

pub spec fn Net.is_first(self, state: State) -> Bool {
  state.phase == :unstarted
    and state.counters.size == @links.size
    and every count in state.counters { count == 0 }
}

pub fn State.count_on(self, arrow: Size) -> Size {
  if arrow < @counters.size { @counters[arrow] } else { 0 }
}

pub fn State.holds(self, arrow: Size) -> Bool { @count_on(arrow) > 0 }

pub fn Net.is_kind(self, step: Size, kind: Kind) -> Bool { @kinds.get(step) == kind }

pub fn Net.has_way_in(self, step: Size) -> Bool { @links.any(link => link.to == step) }

pub fn Net.has_way_out(self, step: Size) -> Bool { @links.any(link => link.from == step) }

// Whether a counter on this arrow is waiting at a step of this kind.
fn Net.is_waiting(self, state: State, arrow: Size, kind: Kind) -> Bool {
  arrow < @links.size and state.holds(arrow) and @is_kind(@links[arrow].to, kind)
}

fn Net.has_every_counter(self, state: State, step: Size) -> Bool {
  every arrow, link in @links { link.to != step or state.holds(arrow) }
}

// Each kind of step but the two endings sends a counter on, even a choice that calls others off. So
// it needs a way out before it can move.
pub fn Net.allows(self, state: State, move: Move) -> Bool {
  if state.phase != (if move is :begin(_) { Phase.unstarted } else { Phase.running }) {
    return false
  }

  match move {
    :begin(step) => @is_kind(step, :start) and @has_way_out(step)
    :work(arrow) => @is_waiting(state, arrow, :task) and @has_way_out(@links[arrow].to)
    :choose(arrow, onward) => @is_waiting(state, arrow, :choice)
      and onward < @links.size
      and @links[onward].from == @links[arrow].to
    :join(step) => @is_kind(step, :parallel)
      and @has_every_counter(state, step)
      and @has_way_in(step)
      and @has_way_out(step)
    :finish(arrow) => @is_waiting(state, arrow, :end) or @is_waiting(state, arrow, :branch_end)
  }
}

// The step that makes this move, or none if the move is for an arrow that isn't there.
pub fn Net.step_of(self, move: Move) -> Size? {
  match move {
    :begin(step) | :join(step) => step
    :work(arrow) | :choose(arrow, _) | :finish(arrow) => @links.get(arrow)?.to
  }
}

// The moves that count. `while_open` leaves out those in which an ending closes the case, and so
// shows what the work would do if it weren't cut short.
pub type Scope = whole_case | while_open

pub fn Net.is_within(self, scope: Scope, move: Move) -> Bool {
  scope == :whole_case or not (@step_of(move) is some(step) and @is_kind(step, :end))
}

pub fn Net.takes_from(self, move: Move, arrow: Size) -> Bool {
  match move {
    :begin(_) => false
    :join(step) => arrow < @links.size and @links[arrow].to == step
    :work(taken) | :choose(taken, _) | :finish(taken) => arrow == taken
  }
}

pub fn Net.puts_on(self, move: Move, arrow: Size) -> Bool {
  match move {
    :finish(_) => false
    :choose(_, onward) => arrow == onward
    else => arrow < @links.size and @step_of(move) == @links[arrow].from
  }
}

// How many counters the move calls off from this arrow. The one that the choice takes isn't among
// them, and nor is the one that it sends on.
pub fn Net.calls_off(self, state: State, move: Move, arrow: Size) -> Size {
  :choose(taken, onward) = move else return 0
  if not state.holds(arrow) or arrow >= @links.size or onward >= @links.size { return 0 }
  if not covers(@links[onward].call_off, @links[arrow].to) { return 0 }
  state.count_on(arrow) - Int(arrow == taken)
}

// `counters` are those that the move leaves.
fn Net.phase_after(self, move: Move, counters: [Size]) -> Phase {
  :finish(_) = move else return :running
  step = @step_of(move) else return :running
  if @is_kind(step, :end) or counters.all(count => count == 0) { :ended(step) } else { :running }
}

// What it means for one state to follow legally from another.
pub spec fn Net.leads(self, from: State, move: Move, to: State) -> Bool {
  @allows(from, move)
    and to.phase == @phase_after(move, to.counters)
    and to.counters.size == @links.size
    and every arrow, count in to.counters {
      removed = Int(@takes_from(move, arrow)) + @calls_off(from, move, arrow)
      count == from.count_on(arrow) - removed + Int(@puts_on(move, arrow))
    }
}

pub fn Net.state_after(self, state: State, move: Move) -> State {
  proved require @allows(state, move)
  claim @leads(state, move, result)

  var counters = List<Size>()
  for arrow in 0..@links.size {
    var count = state.count_on(arrow)
    if @takes_from(move, arrow) { count -= 1 }
    if count > 0 { count -= @calls_off(state, move, arrow) }
    if @puts_on(move, arrow) { count += 1 }
    counters.push(count)
  }

  State { phase: @phase_after(move, counters), counters }
}

pub fn Net.moves_from(self, state: State) -> List<Move> {
  claim every move: Move { result.has(move) == @allows(state, move) }

  var moves = List<Move>()
  for step in 0..@kinds.size { moves.push(@own_move(step)) }

  for arrow in 0..@links.size {
    invariant every step in 0..@kinds.size { moves.has(@own_move(step)) }
    invariant every done in 0..arrow {
      if state.holds(done) { @lists_moves_of(moves, done) }
    }

    if state.holds(arrow) { moves.append(@moves_of(arrow)) }
  }

  moves.filter(move => @allows(state, move))
}

// A start and a parallel diamond move by themselves, and not by one counter.
fn Net.own_move(self, step: Size) -> Move {
  if @is_kind(step, :start) { :begin(step) } else { :join(step) }
}

// The moves that a counter on this arrow might make.
fn Net.moves_of(self, arrow: Size) -> List<Move> {
  require arrow < @links.size
  claim @lists_moves_of(result, arrow)

  var moves: List<Move> = [:work(arrow), :finish(arrow)]
  for onward, link in @links {
    if link.from == @links[arrow].to { moves.push(:choose(arrow, onward)) }
  }

  moves
}

spec fn Net.lists_moves_of(self, moves: [Move], arrow: Size) -> Bool {
  require arrow < @links.size

  moves.has(:work(arrow)) and moves.has(:finish(arrow)) and every onward, link in @links {
    link.from != @links[arrow].to or moves.has(:choose(arrow, onward))
  }
}

// Whatever the move, a parallel diamond fires only when each incoming arrow holds a counter. It
// takes one from each, and puts one on each outgoing arrow.
pub proof fn a_join_waits_for_every_arrow(
  net: Net,
  from: State,
  move: Move,
  to: State,
  step: Size,
) {
  require net.leads(from, move, to) and net.step_of(move) == step
  require net.kinds.get(step) == Kind.parallel

  claim every arrow, link in net.links {
    if link.to == step { arrow < from.counters.size and from.counters[arrow] >= 1 }
  }

  claim every arrow, link in net.links {
    to.counters[arrow] == from.count_on(arrow) - Int(link.to == step) + Int(link.from == step)
  }
}

// Work never vanishes: until an ending is reached, there's a counter somewhere.
pub proof fn work_never_vanishes(net: Net, from: State, move: Move, to: State) {
  require net.leads(from, move, to)

  claim to.phase is :ended(_) or any count in to.counters { count > 0 }
}

pub proof fn a_move_has_one_result(net: Net, from: State, move: Move, a: State, b: State) {
  require net.leads(from, move, a) and net.leads(from, move, b)
  claim a == b
}
