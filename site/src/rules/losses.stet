// What each arrow that's set to call work off really calls off.
import ./idle { comes_after }
import ./net { Move, Net, State }
import ./run { Run }
import ./shapes { stops_work_at }
import ./space { Space }

// `steps` are where some run loses a counter to the arrow, and `run` is a shortest one that ends
// that way.
pub data Loss { key arrow: Size, steps: List<Size>, run: Run? }

pub fn losses_in(space: Space) -> List<Loss> {
  claim every loss in result { is_real(space.net, loss) }
  claim if space.is_complete() {
    every loss in result { is_whole(space.net, loss) }
  }

  claim lists_each_call_off(space.net, result)

  var losses = List<Loss>()
  for arrow, link in space.net.links {
    if link.call_off is none { continue }
    losses.push(Loss {
      arrow,
      steps: steps_lost_to(space, arrow),
      run: first_loss_to(space, arrow),
    })
  }

  losses
}

fn steps_lost_to(space: Space, arrow: Size) -> List<Size> {
  var steps = List<Size>()
  for from, edges in space.exits {
    for edge in edges {
      if not sends_down(edge.move, arrow) { continue }
      for step in steps_lost(space.net, space.states[from], edge.move) {
        if not steps.has(step) { steps.push(step) }
      }
    }
  }

  steps
}

// The states are in order of distance, so the first one gives a shortest run.
fn first_loss_to(space: Space, arrow: Size) -> Run? {
  for from, edges in space.exits {
    for edge in edges {
      if not sends_down(edge.move, arrow) { continue }
      if steps_lost(space.net, space.states[from], edge.move).is_empty() { continue }
      var run = space.run_to(from)
      run.play(edge.move)
      return run
    }
  }

  none
}

fn sends_down(move: Move, arrow: Size) -> Bool { move is :choose(_, onward) and onward == arrow }

fn steps_lost(net: Net, state: State, move: Move) -> List<Size> {
  var steps = List<Size>()
  for arrow, link in net.links {
    if net.calls_off(state, move, arrow) > 0 { steps.push(link.to) }
  }

  steps
}

// The move is legal, takes the arrow, and calls off a counter that waits at the step. The counter
// that the choice takes doesn't count.
spec fn loses(net: Net, state: State, move: Move, arrow: Size, step: Size) -> Bool {
  :choose(taken, onward) = move else return false
  onward == arrow
    and net.allows(state, move)
    and stops_work_at(net, arrow, step)
    and any other, link in net.links {
      link.to == step and state.count_on(other) > Int(other == taken)
    }
}

spec fn can_lose(net: Net, arrow: Size, step: Size) -> Bool {
  any count: Size {
    any state: State {
      any move: Move {
        comes_after(net, count, state) and loses(net, state, move, arrow, step)
      }
    }
  }
}

spec fn ends_with_loss(run: Run, arrow: Size) -> Bool {
  last = run.moves.size - 1
  last >= 0 and any step: Size {
    loses(run.net, run.states[last], run.moves[last], arrow, step)
  }
}

spec fn is_shortest(run: Run, arrow: Size) -> Bool {
  every other: Run {
    if other.net == run.net and ends_with_loss(other, arrow) { other.moves.size >= run.moves.size }
  }
}

// A step is listed only if a legal run shows it, and there's a replay just if one is listed.
pub spec fn is_real(net: Net, loss: Loss) -> Bool {
  (every step in loss.steps { can_lose(net, loss.arrow, step) })
    and (loss.run is none) == loss.steps.is_empty()
    and if loss.run is some(run) {
      run.net == net and ends_with_loss(run, loss.arrow) and is_shortest(run, loss.arrow)
    }
}

pub spec fn is_whole(net: Net, loss: Loss) -> Bool {
  every step: Size { not can_lose(net, loss.arrow, step) or loss.steps.has(step) }
}

pub spec fn lists_each_call_off(net: Net, losses: [Loss]) -> Bool {
  every arrow: Size {
    (any loss in losses { loss.arrow == arrow }) == (net.links.get(arrow)?.call_off is not none)
  }
}
