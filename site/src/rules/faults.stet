// What it means for something to go wrong.
import json { Json }
import ./net { Kind, Move, Net, Scope, State }

// The kinds of fault, as a saved acceptance names them.
pub type Trouble = jam | twice | left_behind | endless
pub Trouble is Json

// The faults that someone may choose to live with.
pub table can_accept(kind: Kind, trouble: Trouble) -> Bool {
  :task | :twice       => true
  :end  | :left_behind => true
  _     | _            => false
}

// Just how something goes wrong. A task is set off by two counters that wait at it together, or is
// done one time after the other. An endless loop whose scope is `while_open` can be stopped, but
// only by an ending that closes the case.
pub type Symptom = jam | twice_together | twice_in_turn | left_behind | endless(Scope)

pub data Fault { symptom: Symptom, step: Size }

pub fn Fault.trouble(self) -> Trouble {
  match @symptom {
    :jam => :jam
    :twice_together | :twice_in_turn => :twice
    :left_behind => :left_behind
    :endless(_) => :endless
  }
}

// A report lists only one of the faults that are alike.
pub fn Fault.is_like(self, other: Fault) -> Bool {
  @step == other.step and @trouble() == other.trouble()
}

pub spec fn is_stuck(net: Net, state: State) -> Bool {
  state.phase == :running and every move: Move { not net.allows(state, move) }
}

// Whether a counter waits at this step.
pub fn has_counter(net: Net, state: State, step: Size) -> Bool {
  any arrow, link in net.links { link.to == step and state.holds(arrow) }
}

// They may be on one arrow, or on two.
spec fn has_two_counters(net: Net, state: State, step: Size) -> Bool {
  any first, a in net.links {
    any second, b in net.links {
      a.to == step
        and b.to == step
        and state.count_on(first) >= 1
        and state.count_on(second) >= (if second == first { 2 } else { 1 })
    }
  }
}

// Whether another counter waits at the same step as one that's on this arrow.
fn has_company(net: Net, state: State, arrow: Size, step: Size) -> Bool {
  state.count_on(arrow) > 1
    or any other, link in net.links { other != arrow and link.to == step and state.holds(other) }
}

// No one state shows an endless loop, or a task that's done one time after the other, so loops.stet
// and repeats.stet look for those.
pub spec fn shows(net: Net, state: State, fault: Fault) -> Bool {
  step = fault.step
  match fault.symptom {
    :jam => is_stuck(net, state) and has_counter(net, state, step)
    :twice_together =>
      state.phase == :running and net.is_kind(step, :task) and has_two_counters(net, state, step)
    :left_behind => state.phase == :ended(step) and any count in state.counters { count > 0 }
    :twice_in_turn | :endless(_) => false
  }
}

// A fault may be listed more than once.
pub fn faults_in(net: Net, state: State, is_jammed: Bool) -> List<Fault> {
  proved require if is_jammed { is_stuck(net, state) }
  claim every fault in result {
    shows(net, state, fault) and (is_jammed or fault.symptom != :jam)
  }

  claim every fault: Fault {
    if shows(net, state, fault) and (is_jammed or fault.symptom != :jam) { result.has(fault) }
  }

  match state.phase {
    :ended(step) if state.counters.any(count => count > 0) => [
      Fault { symptom: :left_behind, step },
    ]
    :running => faults_under_way(net, state, is_jammed)
    else => []
  }
}

fn faults_under_way(net: Net, state: State, is_jammed: Bool) -> List<Fault> {
  var faults = List<Fault>()
  for arrow, link in net.links {
    invariant every done in 0..arrow { lists_faults_of(net, state, is_jammed, faults, done) }

    if not state.holds(arrow) { continue }
    step = link.to
    if is_jammed { faults.push(Fault { symptom: :jam, step }) }
    if net.is_kind(step, :task) and has_company(net, state, arrow, step) {
      faults.push(Fault { symptom: :twice_together, step })
    }
  }

  faults
}

spec fn lists_faults_of(
  net: Net,
  state: State,
  is_jammed: Bool,
  faults: [Fault],
  arrow: Size,
) -> Bool {
  if arrow >= net.links.size or not state.holds(arrow) { return true }

  step = net.links[arrow].to
  is_doubled = net.is_kind(step, :task) and has_company(net, state, arrow, step)
  (not is_jammed or faults.has(Fault { symptom: :jam, step }))
    and (not is_doubled or faults.has(Fault { symptom: :twice_together, step }))
}
