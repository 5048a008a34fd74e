// What each arrow that's set to call work off really calls off.
import ./net { Move, Net, State }
import ./reach { comes_after, each_state_comes, no_other_state_comes }
import ./run { Run }
import ./shapes { stops_work_at }
import ./space { Space, shorter_runs_end_earlier }

// `steps` are where some run loses a counter to the arrow, and `run` is a shortest one that ends
// that way.
pub data Loss { key arrow: Size, steps: List<Size>, run: Run? }

pub fn losses_in(space: Space) -> List<Loss> {
  claim every loss in result { is_real(space.net, loss) }
  claim if space.is_complete() {
    every loss in result { is_whole(space.net, loss) }
  }

  claim lists_each_call_off(space.net, result)

  var losses = List<Loss>()
  for arrow, link in space.net.links {
    if link.call_off is none { continue }
    proof the_search_sees_the_losses(space, arrow)
    losses.push(Loss {
      arrow,
      steps: steps_lost_to(space, arrow),
      run: first_loss_to(space, arrow),
    })
  }

  losses
}

fn steps_lost_to(space: Space, arrow: Size) -> List<Size> {
  claim every step: Size { result.has(step) == was_lost(space, arrow, step) }

  var steps = List<Size>()
  for from, edges in space.exits {
    invariant every earlier in 0..from {
      lists_losses(space, earlier, space.exits[earlier].size, arrow, steps)
    }

    for at, edge in edges {
      invariant every step in steps { was_lost(space, arrow, step) }
      invariant lists_losses(space, from, at, arrow, steps)

      if sends_down(edge.move, arrow) {
        add_new(edit steps, steps_lost(space.net, space.states[from], edge.move))
      }
    }
  }

  steps
}

fn add_new(edit steps: List<Size>, more: [Size]) {
  claim every step: Size { steps.has(step) == (old steps.has(step) or more.has(step)) }

  for step in more {
    if not steps.has(step) { steps.push(step) }
  }
}

// The states are in order of distance, so the first one gives a shortest run.
fn first_loss_to(space: Space, arrow: Size) -> Run? {
  claim (result is none) == every step: Size { not was_lost(space, arrow, step) }
  claim if result is some(run) {
    run.net == space.net and ends_with_loss(run, arrow) and is_shortest(run, arrow)
  }

  for from, edges in space.exits {
    for edge in edges {
      if not sends_down(edge.move, arrow) { continue }
      if steps_lost(space.net, space.states[from], edge.move).is_empty() { continue }
      proof the_first_loss_is_nearest(space, from, arrow)
      var run = space.run_to(from)
      space.follow(edit run, edge)
      return run
    }
  }

  none
}

fn sends_down(move: Move, arrow: Size) -> Bool { move is :choose(_, onward) and onward == arrow }

fn steps_lost(net: Net, state: State, move: Move) -> List<Size> {
  proved require net.allows(state, move)
  claim if move is :choose(_, onward) {
    every step: Size { result.has(step) == loses(net, state, move, onward, step) }
  }

  var steps = List<Size>()
  for arrow, link in net.links {
    if net.calls_off(state, move, arrow) > 0 { steps.push(link.to) }
  }

  steps
}

// The move is legal, takes the arrow, and calls off a counter that waits at the step. The counter
// that the choice takes doesn't count.
spec fn loses(net: Net, state: State, move: Move, arrow: Size, step: Size) -> Bool {
  :choose(taken, onward) = move else return false
  onward == arrow
    and net.allows(state, move)
    and stops_work_at(net, arrow, step)
    and any other, link in net.links {
      link.to == step and state.count_on(other) > Int(other == taken)
    }
}

spec fn can_lose(net: Net, arrow: Size, step: Size) -> Bool {
  any count: Size {
    any state: State {
      any move: Move {
        comes_after(net, count, state) and loses(net, state, move, arrow, step)
      }
    }
  }
}

spec fn ends_with_loss(run: Run, arrow: Size) -> Bool {
  last = run.moves.size - 1
  last >= 0 and any step: Size {
    loses(run.net, run.states[last], run.moves[last], arrow, step)
  }
}

spec fn is_shortest(run: Run, arrow: Size) -> Bool {
  every other: Run {
    if other.net == run.net and ends_with_loss(other, arrow) { other.moves.size >= run.moves.size }
  }
}

// A step is listed only if a legal run shows it, and there's a replay just if one is listed.
pub spec fn is_real(net: Net, loss: Loss) -> Bool {
  (every step in loss.steps { can_lose(net, loss.arrow, step) })
    and (loss.run is none) == loss.steps.is_empty()
    and if loss.run is some(run) {
      run.net == net and ends_with_loss(run, loss.arrow) and is_shortest(run, loss.arrow)
    }
}

pub spec fn is_whole(net: Net, loss: Loss) -> Bool {
  every step: Size { not can_lose(net, loss.arrow, step) or loss.steps.has(step) }
}

pub spec fn lists_each_call_off(net: Net, losses: [Loss]) -> Bool {
  every arrow: Size {
    (any loss in losses { loss.arrow == arrow }) == (net.links.get(arrow)?.call_off is not none)
  }
}

spec fn was_lost(space: Space, arrow: Size, step: Size) -> Bool {
  any from, edges in space.exits {
    any edge in edges { loses(space.net, space.states[from], edge.move, arrow, step) }
  }
}

// `steps` has all that lose work to the arrow in the first `count` moves out of a state.
spec fn lists_losses(space: Space, from: Size, count: Size, arrow: Size, steps: [Size]) -> Bool {
  from < space.exits.size and every at, edge in space.exits[from] {
    every step: Size {
      if at < count and loses(space.net, space.states[from], edge.move, arrow, step) {
        steps.has(step)
      }
    }
  }
}

spec fn loses_nothing(space: Space, from: Size, arrow: Size) -> Bool {
  from < space.exits.size and every edge in space.exits[from] {
    every step: Size {
      not loses(space.net, space.states[from], edge.move, arrow, step)
    }
  }
}

proof fn the_search_sees_the_losses(space: Space, arrow: Size) {
  claim every step: Size {
    not was_lost(space, arrow, step) or can_lose(space.net, arrow, step)
  }

  claim if space.is_complete() {
    every step: Size {
      not can_lose(space.net, arrow, step) or was_lost(space, arrow, step)
    }
  }

  prove every from, state in space.states {
    comes_after(space.net, space.depth_of(from), state)
  } by {
    each_state_comes(space, from)
  }

  prove every count: Size {
    every state: State {
      if space.is_complete() and comes_after(space.net, count, state) { space.states.has(state) }
    }
  } by {
    no_other_state_comes(space, count, state)
  }
}

proof fn the_first_loss_is_nearest(space: Space, from: Size, arrow: Size) {
  require from < space.exits.size
  require every earlier in 0..from { loses_nothing(space, earlier, arrow) }
  claim every run: Run {
    if run.net == space.net and ends_with_loss(run, arrow) { run.moves.size > space.depth_of(from) }
  }

  prove every run: Run {
    if run.net == space.net and 0 < run.moves.size <= space.depth_of(from) {
      not ends_with_loss(run, arrow)
    }
  } by {
    shorter_runs_end_earlier(space, from, run, run.moves.size - 1)
  }
}
