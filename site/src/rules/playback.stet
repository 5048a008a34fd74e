import ./faults { Fault, faults_in, shows }
import ./net { Move, State }
import ./repeats { repeated_task, repeats }
import ./run { Run }

// A place in a run. `position` counts the moves that have been made.
pub type Playback { pub readonly run: Run, pub readonly position: Size }
  claim @position <= @run.moves.size

pub fn Playback.new(run: Run) -> Playback { Playback { run, position: 0 } }

pub fn Playback.state(self) -> read State { @run.states[@position] }

pub fn Playback.is_at_end(self) -> Bool { @position == @run.moves.size }

pub fn Playback.last_move(self) -> Move? { @run.moves[..@position].last() }

pub fn Playback.last_step(self) -> Size? { @run.net.step_of(try @last_move()) }

pub fn Playback.has_used(self, arrow: Size) -> Bool {
  @run.moves[..@position].any(move => @run.net.puts_on(move, arrow))
}

// The arrows whose counters the last move called off.
pub fn Playback.arrows_called_off(self) -> List<Size> {
  if @position == 0 { [] } else { @run.arrows_called_off(@position - 1) }
}

pub fn Playback.next_moves(self) -> List<Move> { @run.net.moves_from(@state()) }

// What has gone wrong at this moment. No one moment shows that a loop is endless.
pub fn Playback.faults(self) -> List<Fault> {
  claim every fault: Fault {
    is_second_time = fault.symptom == :twice_in_turn and repeats(@run, @position, fault.step)
    result.has(fault) == (shows(@run.net, @state(), fault) or is_second_time)
  }

  var faults = @faults_of_counters()
  if repeated_task(@run, @position) is some(step) {
    faults.push(Fault { symptom: :twice_in_turn, step })
  }

  faults
}

// The faults that can be seen in where the counters lie, and so are marked on them.
pub fn Playback.faults_of_counters(self) -> List<Fault> {
  claim every fault: Fault { result.has(fault) == shows(@run.net, @state(), fault) }

  is_jammed = @state().phase == :running and @next_moves().is_empty()
  faults_in(@run.net, @state(), is_jammed)
}

// The empty arrows that a jammed join will wait on forever.
pub fn Playback.awaited_arrows(self) -> List<Size> {
  (net, faults) = (@run.net, @faults_of_counters())
  var arrows = List<Size>()
  for arrow, link in net.links {
    is_join = net.is_kind(link.to, :parallel) and net.has_way_out(link.to)
    if is_join
        and faults.has(Fault { symptom: :jam, step: link.to })
        and not @state().holds(arrow) {
      arrows.push(arrow)
    }
  }

  arrows
}

pub fn Playback.seek(edit self, position: Int) { @position = position.clamp(0, @run.moves.size) }

// Makes a move from here in place of the rest of the run, unless it isn't allowed.
pub fn Playback.branch(edit self, move: Move) -> ignorable Bool {
  if not @run.net.allows(@state(), move) { return false }
  @run.rewind(@position)
  @run.play(move)
  @position = @run.moves.size
  true
}

// What each step can do now. If counters wait on several of its arrows, it takes the first.
pub fn Playback.offers(self) -> Map<Size, List<Move>> {
  var offers = Map<Size, List<Move>>()
  for move in @next_moves() {
    step = @run.net.step_of(move) else continue
    is_wanted = match offers.get(step)?.first() {
      none => true
      some(:choose(arrow, _)) => @run.net.takes_from(move, arrow)
      else => false
    }

    if is_wanted { offers.get_or_insert(step, []).push(move) }
  }

  offers
}
