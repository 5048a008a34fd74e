// The checker's answer: the faults that it found, each with a run that reaches it, and a verdict.
import ./count { has_states, the_count_is_right }
import ./faults { Fault, faults_in, is_stuck, shows }
import ./idle { can_happen, idle_steps_of }
import ./loops { can_finish, find_endless_loop, repeats_forever }
import ./losses { Loss, is_real, is_whole, lists_each_call_off, losses_in }
import ./net { Net, Scope }
import ./repeats { ends_with_repeat, find_repeats, never_repeats }
import ./run { Run }
import ./space { Limit, Space, explore, nothing_is_missed, shorter_runs_end_earlier }

// A fault, and a run that leads to it.
pub type Finding { pub readonly fault: Fault, pub readonly run: Run }
  // Every reported jam comes with a legal sequence of steps that reaches it.
  claim if @fault.symptom == :jam { is_stuck(@run.net, @run.last()) }
  claim match @fault.symptom {
    :endless(scope) => repeats_forever(@run, scope, @fault.step)
    else => ends_with(@run, @fault)
  }
  claim not shows(@run.net, @run.last(), @fault)
    or takes_at_least(@run.net, @fault, @run.moves.size)
  claim if @fault.symptom == :twice_in_turn {
    not shows(@run.net, @run.last(), Fault { symptom: :twice_together, step: @fault.step })
  }

// A map is `unfinished` if no run goes wrong, but it has no start or has steps that never happen.
pub type Verdict = sound | faulty | undecided | unfinished

// `idle_steps` never happen in any run. That's only known if the search was complete.
pub type Report {
  pub readonly net: Net,
  pub readonly verdict: Verdict,
  pub readonly findings: List<Finding>,
  pub readonly idle_steps: List<Size>,
  pub readonly losses: List<Loss>,
  pub readonly state_count: Size,
  pub readonly limit: Limit,
}
  claim every finding in @findings { finding.run.net == @net }
  claim (@verdict == :faulty) == not @findings.is_empty()
  claim @state_count <= @limit
  // If exploration hits its limit, the map is never declared sound.
  claim if @verdict == :sound { @state_count < @limit }

pub fn Report.hit_limit(self) -> Bool { @state_count == @limit }

pub fn check(net: Net, limit: Limit) -> Report {
  claim result.net == net and result.limit == limit

  // Nobody is told that a map is sound if any run of it, however long, comes to a fault, or
  // gets to where it can never stop.
  claim if result.verdict == :sound { never_goes_wrong(net) }

  // Nor is a good map blamed, and a search that finishes leaves no doubt either way.
  claim if result.verdict == :faulty { not never_goes_wrong(net) }
  claim if not result.hit_limit() { lists_every_fault(net, result.findings) }
  claim if not result.hit_limit() {
    (result.verdict == :sound) == (never_goes_wrong(net) and is_finished(net))
  }

  // A step is said never to happen just if the search finished, and no run can get through it.
  claim every step: Size {
    result.idle_steps.has(step)
      == (not result.hit_limit() and step < net.kinds.size and not can_happen(net, step))
  }

  // A step is listed as really called off only if a legal run shows it, and a search that finishes
  // lists them all.
  claim lists_each_call_off(net, result.losses)
  claim every loss in result.losses { is_real(net, loss) }
  claim every loss in result.losses { result.hit_limit() or is_whole(net, loss) }

  // The limit is only hit by a map that really has that many states.
  claim has_states(net, result.state_count, result.state_count < limit)
  claim result.hit_limit() == (result.state_count >= limit)
  claim (result.verdict == :undecided) == (result.hit_limit() and result.findings.is_empty())

  // No map makes it crash, however long its runs. This one adds one to a count, which isn't proved
  // to stay below 2^56.
  claim never panics except [Net.state_after]

  space = explore(net, limit)
  proof the_count_is_right(space)
  var findings = findings_in(space)
  add_repeats(space, edit findings)
  if endless_loop_in(space) is some(finding) { findings.push(finding) }

  prove every run: Run {
    if space.is_complete() and run.net == net { space.states.has(run.last()) }
  } by {
    nothing_is_missed(space, run, run.moves.size)
  }

  idle_steps = if space.is_complete() { idle_steps_of(space) } else { [] }
  verdict = judge(not findings.is_empty(), space.is_complete(), is_fully_drawn(net, idle_steps))
  losses = losses_in(space)
  Report { net, verdict, findings, idle_steps, losses, state_count: space.states.size, limit }
}

pub fn is_fully_drawn(net: Net, idle_steps: [Size]) -> Bool {
  net.kinds.has(:start) and idle_steps.is_empty()
}

pub table judge(has_faults: Bool, is_complete: Bool, is_drawn: Bool) -> Verdict {
  true  | _     | _     => :faulty
  false | false | _     => :undecided
  false | true  | false => :unfinished
  false | true  | true  => :sound
}

// The states are in order of distance, so each fault gets its shortest run.
fn findings_in(space: Space) -> List<Finding> {
  claim every finding in result { finding.run.net == space.net }
  claim lists_faults_up_to(space, result, space.states.size)

  var findings = List<Finding>()
  for number, state in space.states {
    invariant every finding in findings { finding.run.net == space.net }

    faults = faults_in(space.net, state, space.is_jammed(number))
    for at, fault in faults {
      invariant lists_faults_up_to(space, findings, number)
      invariant every done in 0..at { is_listed(findings, faults[done]) }

      if findings.all(finding => finding.fault != fault) {
        proof the_first_is_nearest(space, fault, number)
        findings.push(Finding { fault, run: space.run_to(number) })
      }
    }
  }

  findings
}

// A task where two counters can wait together is listed already, and keeps the run that shows that.
fn add_repeats(space: Space, edit findings: List<Finding>) {
  proved require every finding in findings { finding.run.net == space.net }
  proved require lists_faults_up_to(space, findings, space.states.size)
  claim every finding in findings { finding.run.net == space.net }
  claim every fault: Fault {
    not is_listed(old findings, fault) or is_listed(findings, fault)
  }

  claim if space.is_complete() {
    every task: Size {
      never_repeats(space.net, task) or is_listed_as_twice(findings, task)
    }
  }

  doubled = findings.filter(it => it.fault.symptom == :twice_together).map(it => it.fault.step)
  for (step, run) in find_repeats(space, doubled) {
    findings.push(Finding { fault: Fault { symptom: :twice_in_turn, step }, run })
  }
}

// A loop that nothing can stop comes before one that only an ending can.
fn endless_loop_in(space: Space) -> Finding? {
  claim if result is some(finding) {
    finding.run.net == space.net and finding.fault.symptom is :endless(_)
  }

  claim if result is none and space.is_complete() {
    every state in space.states { can_finish(space.net, state) }
  }

  for scope in [Scope.whole_case, Scope.while_open] {
    (run, step) = find_endless_loop(space, scope) else continue
    return Finding { fault: Fault { symptom: :endless(scope), step }, run }
  }

  none
}

// The run's last state shows the fault, or its last move does a task for the second time.
pub spec fn ends_with(run: Run, fault: Fault) -> Bool {
  shows(run.net, run.last(), fault)
    or (fault.symptom == :twice_in_turn and ends_with_repeat(run, fault.step))
}

pub spec fn never_goes_wrong(net: Net) -> Bool {
  every run: Run {
    if run.net == net {
      can_finish(net, run.last()) and every fault: Fault { not ends_with(run, fault) }
    }
  }
}

pub spec fn is_finished(net: Net) -> Bool {
  net.kinds.has(:start) and every step in 0..net.kinds.size { can_happen(net, step) }
}

// One endless loop stands for them all, and a task that happens twice in both ways is listed once.
spec fn lists_every_fault(net: Net, findings: [Finding]) -> Bool {
  every run: Run {
    if run.net == net {
      (can_finish(net, run.last()) or findings.any(finding => finding.fault.symptom is :endless(_)))
        and every fault: Fault {
          not ends_with(run, fault)
            or is_listed(findings, fault)
            or (fault.symptom == :twice_in_turn and is_listed_as_twice(findings, fault.step))
        }
    }
  }
}

spec fn is_listed(findings: [Finding], fault: Fault) -> Bool {
  any finding in findings { finding.fault == fault }
}

spec fn is_listed_as_twice(findings: [Finding], step: Size) -> Bool {
  is_listed(findings, Fault { symptom: :twice_together, step })
    or is_listed(findings, Fault { symptom: :twice_in_turn, step })
}

// A jam is only seen in a state that has been explored.
spec fn lists_faults_up_to(space: Space, findings: [Finding], count: Size) -> Bool {
  every number, state in space.states {
    every fault: Fault {
      is_seen = number < count and (fault.symptom != :jam or number < space.exits.size)
      if is_seen and shows(space.net, state, fault) { is_listed(findings, fault) }
    }
  }
}

spec fn takes_at_least(net: Net, fault: Fault, moves: Size) -> Bool {
  every run: Run {
    if run.net == net and shows(net, run.last(), fault) { run.moves.size >= moves }
  }
}

proof fn the_first_is_nearest(space: Space, fault: Fault, number: Size) {
  require number < space.states.size
  require every earlier in 0..number { not shows(space.net, space.states[earlier], fault) }
  claim takes_at_least(space.net, fault, space.depth_of(number))

  prove every run: Run {
    if run.net == space.net and run.moves.size < space.depth_of(number) {
      not shows(space.net, run.last(), fault)
    }
  } by {
    shorter_runs_end_earlier(space, number, run, run.moves.size)
  }
}
