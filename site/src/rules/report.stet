// The checker's answer: the faults that it found, each with a run that reaches it, and a verdict.
import ./faults { Fault, faults_in, is_stuck, shows }
import ./idle { can_happen, idle_steps_of }
import ./loops { can_stop, find_endless_loop, repeats_forever }
import ./net { Net }
import ./run { Run }
import ./space { Limit, Space, explore, nothing_is_missed }

pub type Finding { pub readonly fault: Fault, pub readonly run: Run }
  // Every reported jam comes with a legal sequence of steps that reaches it.
  claim if @fault.trouble == :jam { is_stuck(@run.net, @run.last()) }
  claim @fault.trouble == :endless or shows(@run.net, @run.last(), @fault)
  claim if @fault.trouble == :endless { repeats_forever(@run, @fault.step) }

// A map is `unfinished` if no run goes wrong, but it has no start or has steps that never happen.
pub type Verdict = sound | faulty | undecided | unfinished

// `idle_steps` never happen in any run. That's only known if the search was complete.
pub type Report {
  pub readonly net: Net,
  pub readonly verdict: Verdict,
  pub readonly findings: List<Finding>,
  pub readonly idle_steps: List<Size>,
  pub readonly state_count: Size,
  pub readonly limit: Limit,
}
  claim every finding in @findings { finding.run.net == @net }
  claim (@verdict == :faulty) == not @findings.is_empty()
  claim @state_count <= @limit
  // If exploration hits its limit, the map is never declared sound.
  claim if @verdict == :sound { @state_count < @limit }

pub fn Report.hit_limit(self) -> Bool { @state_count == @limit }

pub fn check(net: Net, limit: Limit) -> Report {
  claim result.net == net and result.limit == limit

  // Nobody is told that a map is sound if any run of it, however long, comes to a fault, or
  // gets to where it can never stop.
  claim if result.verdict == :sound { never_goes_wrong(net) }

  // A step is said never to happen just if the search finished, and no run can get through it.
  claim every step: Size {
    result.idle_steps.has(step)
      == (not result.hit_limit() and step < net.kinds.size and not can_happen(net, step))
  }

  space = explore(net, limit)
  var findings = findings_in(space)
  if find_endless_loop(space) is some((run, step)) {
    findings.push(Finding { fault: Fault { trouble: :endless, step }, run })
  }

  proof if findings.is_empty() and space.is_complete() { no_run_goes_wrong(space) }
  idle_steps = if space.is_complete() { idle_steps_of(space) } else { [] }
  is_drawn = idle_steps.is_empty() and net.kinds.has(:start)
  verdict = judge(not findings.is_empty(), space.is_complete(), is_drawn)
  Report { net, verdict, findings, idle_steps, state_count: space.states.size, limit }
}

table judge(has_faults: Bool, is_complete: Bool, is_drawn: Bool) -> Verdict {
  true  | _     | _     => :faulty
  false | false | _     => :undecided
  false | true  | false => :unfinished
  false | true  | true  => :sound
}

// The states are in order of distance, so each fault gets its shortest run.
fn findings_in(space: Space) -> List<Finding> {
  claim every finding in result { finding.run.net == space.net }
  claim if result.is_empty() and space.is_complete() { is_clean_up_to(space, space.states.size) }

  var findings = List<Finding>()
  for number, state in space.states {
    invariant every finding in findings { finding.run.net == space.net }
    invariant if findings.is_empty() and space.is_complete() { is_clean_up_to(space, number) }

    faults = faults_in(space.net, state, space.is_jammed(number))
    for at, fault in faults {
      invariant if findings.is_empty() and space.is_complete() {
        at == 0 and is_clean_up_to(space, number)
      }

      if findings.all(finding => finding.fault != fault) {
        findings.push(Finding { fault, run: space.run_to(number) })
      }
    }
  }

  findings
}

pub spec fn never_goes_wrong(net: Net) -> Bool {
  every run: Run {
    if run.net == net {
      can_stop(net, run.last()) and every fault: Fault { not shows(net, run.last(), fault) }
    }
  }
}

spec fn is_clean_up_to(space: Space, count: Size) -> Bool {
  every number, state in space.states {
    every fault: Fault {
      if number < count { not shows(space.net, state, fault) }
    }
  }
}

proof fn no_run_goes_wrong(space: Space) {
  require space.is_complete() and is_clean_up_to(space, space.states.size)
  require every state in space.states { can_stop(space.net, state) }
  claim never_goes_wrong(space.net)

  prove every run: Run {
    if run.net == space.net { space.states.has(run.last()) }
  } by {
    nothing_is_missed(space, run, run.moves.size)
  }
}
