// What each shape does to the counters, as README.md says it. Every proof of a legal run rests on
// `Net.leads`, so these say just when that holds, in words that the code doesn't share.
import ./net { Kind, Move, Net, Phase, State }

// A start begins the case, and puts a counter on every arrow out.
pub proof fn what_a_start_does(net: Net, step: Size, from: State, move: Move, to: State) {
  require net.kinds.get(step) == Kind.start and fits(net, from) and fits(net, to)

  claim happens(net, step, from, move, to)
    == (move == :begin(step)
      and from.phase == :unstarted
      and to.phase == :running
      and has_arrow_out(net, step)
      and every arrow, link in net.links {
        to.counters[arrow] == from.counters[arrow] + Int(link.from == step)
      })
}

// A task takes one counter, without waiting for others, and puts one on every arrow out.
pub proof fn what_a_task_does(net: Net, step: Size, from: State, move: Move, to: State) {
  require net.kinds.get(step) == Kind.task and fits(net, from) and fits(net, to)

  claim happens(net, step, from, move, to)
    == (move is :work(taken)
      and brings_counter(net, from, taken, step)
      and to.phase == :running
      and has_arrow_out(net, step)
      and every arrow, link in net.links {
        to.counters[arrow] == from.counters[arrow] - Int(arrow == taken) + Int(link.from == step)
      })
}

// A choice takes one counter, removes all that wait at the steps that it calls off, and then puts
// one on the arrow out that it chose.
pub proof fn what_a_choice_does(net: Net, step: Size, from: State, move: Move, to: State) {
  require net.kinds.get(step) == Kind.choice and fits(net, from) and fits(net, to)

  claim happens(net, step, from, move, to)
    == (move is :choose(taken, onward)
      and brings_counter(net, from, taken, step)
      and to.phase == :running
      and net.links.get(onward)?.from == step
      and every arrow, link in net.links {
        left = from.counters[arrow] - Int(arrow == taken)
        to.counters[arrow]
          == (if stops_work_at(net, onward, link.to) { 0 } else { left }) + Int(arrow == onward)
      })
}

// A parallel diamond takes a counter from every arrow in, and puts one on every arrow out.
pub proof fn what_a_parallel_does(net: Net, step: Size, from: State, move: Move, to: State) {
  require net.kinds.get(step) == Kind.parallel and fits(net, from) and fits(net, to)

  claim happens(net, step, from, move, to)
    == (move == :join(step)
      and (any link in net.links { link.to == step })
      and to.phase == :running
      and has_arrow_out(net, step)
      and every arrow, link in net.links {
        (link.to != step or brings_counter(net, from, arrow, step))
          and to.counters[arrow]
            == from.counters[arrow] - Int(link.to == step) + Int(link.from == step)
      })
}

// An ending takes one counter and closes the case. Any others stay where they are.
pub proof fn what_an_ending_does(net: Net, step: Size, from: State, move: Move, to: State) {
  require net.kinds.get(step) == Kind.end and fits(net, from) and fits(net, to)

  claim happens(net, step, from, move, to)
    == (move is :finish(taken)
      and brings_counter(net, from, taken, step)
      and to.phase == :ended(step)
      and every arrow in 0..net.links.size {
        to.counters[arrow] == from.counters[arrow] - Int(arrow == taken)
      })
}

// A branch ending takes one counter, and the rest carry on. If it was the last, the case ends.
pub proof fn what_a_branch_ending_does(net: Net, step: Size, from: State, move: Move, to: State) {
  require net.kinds.get(step) == Kind.branch_end and fits(net, from) and fits(net, to)

  spec has_more = any count in to.counters { count > 0 }

  claim happens(net, step, from, move, to)
    == (move is :finish(taken)
      and brings_counter(net, from, taken, step)
      and to.phase == (if has_more { Phase.running } else { Phase.ended(step) })
      and every arrow in 0..net.links.size {
        to.counters[arrow] == from.counters[arrow] - Int(arrow == taken)
      })
}

// So the six above cover every move, and there's none once the case has ended.
pub proof fn only_steps_move(net: Net, from: State, move: Move, to: State) {
  require net.leads(from, move, to)

  claim net.step_of(move) is some(step) and step < net.kinds.size
  claim fits(net, to) and from.phase is not :ended(_)
}

// Work never just vanishes: a counter goes only when its own step takes it, or an arrow that's
// taken calls it off.
pub proof fn no_counter_just_goes(net: Net, from: State, move: Move, to: State, arrow: Size) {
  require net.leads(from, move, to) and fits(net, from) and arrow < net.links.size

  spec step = net.links[arrow].to
  spec is_called_off = move is :choose(_, onward) and stops_work_at(net, onward, step)

  claim is_called_off or to.counters[arrow] >= from.counters[arrow] - Int(net.step_of(move) == step)
}

// The proofs about endless loops rest on this: all that's ever left out is an ending's move, which
// closes the case.
pub proof fn what_a_scope_leaves_out(net: Net, from: State, move: Move, to: State) {
  require net.leads(from, move, to)

  spec is_closed = to.phase is :ended(step) and net.kinds.get(step) == Kind.end

  claim net.is_within(:whole_case, move)
  claim net.is_within(:while_open, move) == not is_closed
}

// Whether this arrow is set to call off the step.
pub spec fn stops_work_at(net: Net, arrow: Size, step: Size) -> Bool {
  link = net.links.get(arrow) else return false
  link.call_off is some(:everything) or (link.call_off is some(:steps(picks)) and picks.has(step))
}

spec fn happens(net: Net, step: Size, from: State, move: Move, to: State) -> Bool {
  net.leads(from, move, to) and net.step_of(move) == step
}

spec fn fits(net: Net, state: State) -> Bool { state.counters.size == net.links.size }

spec fn has_arrow_out(net: Net, step: Size) -> Bool {
  any link in net.links { link.from == step }
}

// Whether the case is under way, and this arrow leads to the step and has a counter on it.
spec fn brings_counter(net: Net, state: State, arrow: Size, step: Size) -> Bool {
  state.phase == :running
    and net.links.get(arrow)?.to == step
    and arrow < state.counters.size
    and state.counters[arrow] >= 1
}
