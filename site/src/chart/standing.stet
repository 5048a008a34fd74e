// How a map stands once its accepted faults are set apart. The checker never hears of them.
import ../rules/faults { Fault, Trouble }
import ../rules/loops { can_finish }
import ../rules/net { Net }
import ../rules/report { Report, Verdict, check, ends_with, is_finished, is_fully_drawn, judge }
import ../rules/run { Run }
import ../rules/space { Limit }
import ./chart { Chart }

// The verdict counts only the open faults. An open fault's number is its place in that list.
pub data Standing { verdict: Verdict, open: List<Fault>, accepted: List<Fault> }

pub fn standing_of(chart: Chart, report: Report) -> Standing {
  // Each fault that was found is in one list, by whether its own step accepts it.
  claim every fault: Fault {
    is_found = any finding in report.findings { finding.fault == fault }
    result.accepted.has(fault) == (is_found and is_lived_with(chart, fault))
      and result.open.has(fault) == (is_found and not is_lived_with(chart, fault))
  }

  claim result.open.size + result.accepted.size == report.findings.size
  claim if result.accepted.is_empty() { result.open == report.findings.map(it => it.fault) }

  claim (result.verdict == :faulty) == not result.open.is_empty()
  claim (result.verdict == :undecided) == (result.open.is_empty() and report.hit_limit())
  claim if result.open.is_empty() and not report.hit_limit() {
    (result.verdict == :sound) == (report.idle_steps.is_empty() and report.net.kinds.has(:start))
  }

  // If exploration hits its limit, the map is never declared sound, whatever is accepted.
  claim if result.verdict == :sound { report.state_count < report.limit }

  var open = List<Fault>(), accepted = List<Fault>()
  for finding in report.findings {
    fault = finding.fault
    is_accepted = chart.steps.get(fault.step)?.accepted == fault.trouble()
    if is_accepted { accepted.push(fault) } else { open.push(fault) }
  }

  is_drawn = is_fully_drawn(report.net, report.idle_steps)
  Standing { verdict: judge(not open.is_empty(), not report.hit_limit(), is_drawn), open, accepted }
}

spec fn is_lived_with(chart: Chart, fault: Fault) -> Bool {
  any at, step in chart.steps {
    at == fault.step and match fault.symptom {
      :twice_together | :twice_in_turn => step.accepted == Trouble.twice
      :left_behind => step.accepted == Trouble.left_behind
      :jam | :endless(_) => false
    }
  }
}

// No run has an endless loop or a jam, since neither of those faults is ever lived with.
spec fn has_only_accepted_faults(chart: Chart, net: Net) -> Bool {
  every run: Run {
    if run.net == net {
      can_finish(net, run.last())
        and every fault: Fault { not ends_with(run, fault) or is_lived_with(chart, fault) }
    }
  }
}

// An acceptance never hides another fault behind a green verdict, nor a step that never happens.
pub proof fn green_hides_nothing(chart: Chart, limit: Limit) {
  claim if check(chart.net(), limit) returns report {
    deserves_it = has_only_accepted_faults(chart, report.net) and is_finished(report.net)
    (standing_of(chart, report).verdict == :sound) == (deserves_it and not report.hit_limit())
  }

  if check(chart.net(), limit) returns report {
    prove if has_only_accepted_faults(chart, report.net) {
      every finding in report.findings { is_lived_with(chart, finding.fault) }
    }

    standing = standing_of(chart, report)
    prove if standing.open.is_empty() {
      every finding in report.findings { is_lived_with(chart, finding.fault) }
    }

    prove if standing.open.first() is some(fault) { standing.open.has(fault) }
    prove if report.idle_steps.first() is some(step) { report.idle_steps.has(step) }
  }
}

pub proof fn nothing_accepted_changes_nothing(chart: Chart, limit: Limit) {
  require every step in chart.steps { step.accepted is none }
  claim if check(chart.net(), limit) returns report {
    standing = standing_of(chart, report)
    standing.verdict == report.verdict
      and standing.open == report.findings.map(finding => finding.fault)
      and standing.accepted.is_empty()
  }
}
