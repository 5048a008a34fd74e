// Puts the checker's answers into an analyst's words.
import ../chart/chart { Chart }
import ../chart/repairs { Change }
import ../chart/standing { Standing }
import ../rules/losses { Loss }
import ../rules/net { Kind, State }
import ../rules/report { Finding, Report }
import ./names { listed, quoted }

pub data Explanation { headline: Text, detail: Text }

pub fn explain_verdict(report: Report, standing: Standing) -> Explanation {
  states = "{report.state_count.with_commas()} states"
  faults = standing.open.size.with_noun("fault", "faults")
  has_accepted = not standing.accepted.is_empty()
  accepted = standing.accepted.size.with_noun("accepted fault", "accepted faults")
  more: Text = if has_accepted {
    " {standing.accepted.size.with_noun("other fault is", "other faults are")} accepted."
  } else {
    ""
  }

  (headline, detail) = match standing.verdict {
    :sound if has_accepted =>
      ("Sound, apart from {accepted}", "All {states} were explored, and nothing else goes wrong.")
    :sound => ("Sound", "All {states} were explored, and no run goes wrong.")
    :faulty if report.hit_limit() => (
      "At least {faults}",
      "The search stopped at its limit of {states}, so there may be more.{more}",
    )
    :faulty => (faults, "All {states} were explored.{more}")
    :undecided if has_accepted => (
      "Undecided",
      "The search stopped at its limit of {states}. It found only {accepted}, but another may lie "
        + "further on.",
    )
    :undecided => (
      "Undecided",
      "The search stopped at its limit of {states}. It found no fault, but one may lie further on.",
    )
    :unfinished if has_accepted =>
      ("Unfinished", "Apart from {accepted}, no run goes wrong, but some steps never happen.")
    :unfinished if report.net.kinds.has(:start) =>
      ("Unfinished", "No run goes wrong, but some steps never happen.")
    :unfinished => ("Unfinished", "Nothing happens until the map has a start.")
  }

  Explanation { headline, detail }
}

pub fn explain_finding(chart: Chart, finding: Finding) -> Explanation {
  (step, state) = (finding.fault.step, finding.run.last())
  name = quoted(chart, step)
  (headline, detail) = match finding.fault.symptom {
    :jam if not finding.run.net.has_way_out(step) =>
      ("{name} is a dead end", "Work gets here, and no arrow leads on.")
    :jam => (
      "{name} waits forever",
      "It needs a counter on every arrow, and in this run none can come from "
        + "{listed(chart, awaited_steps(chart, state, step), "or")}.",
    )
    :twice_together =>
      ("{name} happens twice", "Two counters reach this task, and each one sets it off.")
    :twice_in_turn =>
      ("{name} happens twice", "It's done, and then done again, with no loop in between.")
    :left_behind => (
      "{name} leaves work behind",
      "The case ends while work still waits at {listed(chart, waiting_steps(chart, state))}.",
    )
    :endless(:while_open) => (
      "{name} repeats forever",
      "Work in this loop can't get out, and isn't called off. It stops only when another branch closes the case.",
    )
    :endless(:whole_case) =>
      ("{name} repeats forever", "Once work is in this loop, it has no way out.")
  }

  Explanation { headline, detail }
}

// This comes before the list of the steps.
pub fn explain_loss(loss: Loss, hit_limit: Bool) -> Str {
  match (loss.steps.is_empty(), hit_limit) {
    (true, false) => "This arrow never calls anything off."
    (true, true) =>
      "The search found nothing that it calls off, but hit its limit, so there may be more to find."
    (false, false) => "It really calls off work at:"
    (false, true) =>
      "The search hit its limit, so there may be more, but it really calls off work at:"
  }
}

pub fn explain_change(chart: Chart, change: Change) -> Text {
  match change {
    :set_kind(step, kind) => "Make {quoted(chart, step)} a {diamond_name(kind)}."
    :add_ending(step) => "Add an ending after {quoted(chart, step)}."
    :gather(arrows, kind) => {
      sources = listed(chart, arrows.map(arrow => chart.arrows[arrow].from))
      target = quoted(chart, chart.arrows[arrows[0]].to)
      "Bring {sources} together at a new {diamond_name(kind)}, before {target}."
    }
    :call_off(arrows) => explain_call_off(chart, arrows)
    :end_branches([ending]) => "Make {quoted(chart, ending)} a branch ending."
    :end_branches(endings) => "Make {listed(chart, endings)} branch endings."
  }
}

fn explain_call_off(chart: Chart, numbers: [Size]) -> Text {
  arrows = numbers.map(number => chart.arrows[number])
  label = arrows[0].label
  is_one_label = not label.is_blank() and arrows.all(arrow => arrow.label == label)
  noun = if arrows.size == 1 { "arrow" } else { "arrows" }
  which: Text = if is_one_label { "“{label}” {noun}" } else { noun }
  sources = listed(chart, arrows.map(arrow => arrow.from))
  has_picks = arrows.any(arrow => arrow.call_off is not none)
  "Have the {which} from {sources} to {quoted(chart, arrows[0].to)} call off everything else"
    + if has_picks { ", and not just the steps that you picked." } else { "." }
}

fn diamond_name(kind: Kind) -> Str {
  if kind == :choice { "choice" } else { "parallel diamond" }
}

// The steps that a counter is waiting at.
pub fn waiting_steps(chart: Chart, state: State) -> List<Size> {
  var steps = List<Size>()
  for at, arrow in chart.arrows {
    if state.holds(at) { steps.push(arrow.to) }
  }

  steps
}

// The steps that haven't sent this join a counter.
pub fn awaited_steps(chart: Chart, state: State, join: Size) -> List<Size> {
  var steps = List<Size>()
  for at, arrow in chart.arrows {
    if arrow.to == join and not state.holds(at) { steps.push(arrow.from) }
  }

  steps
}
