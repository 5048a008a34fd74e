// How a map stands once its accepted faults are set apart. The checker never hears of them.
import ../rules/faults { Fault }
import ../rules/report { Report, Verdict, judge }
import ./chart { Chart }

// The verdict counts only the open faults. An open fault's number is its place in that list.
pub data Standing { verdict: Verdict, open: List<Fault>, accepted: List<Fault> }

pub fn standing_of(chart: Chart, report: Report) -> Standing {
  found = report.findings.map(finding => finding.fault)
  open = found.filter(fault => not is_accepted(chart, fault))
  is_drawn = report.idle_steps.is_empty() and report.net.kinds.has(:start)
  Standing {
    verdict: judge(not open.is_empty(), not report.hit_limit(), is_drawn),
    open,
    accepted: found.filter(fault => is_accepted(chart, fault)),
  }
}

fn is_accepted(chart: Chart, fault: Fault) -> Bool {
  chart.steps.get(fault.step)?.accepted == fault.trouble
}
