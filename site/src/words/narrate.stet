// Tells the story of a run, a move at a time.
import ../chart/chart { Chart }
import ../rules/net { Move }
import ../rules/playback { Playback }
import ./explain { waiting_steps }
import ./names { listed, quoted, step_name }

pub fn narrate_move(chart: Chart, move: Move) -> Text {
  match move {
    :begin(step) => step_name(chart, step)
    :work(arrow) | :finish(arrow) => step_name(chart, chart.arrows[arrow].to)
    :choose(_, onward) => narrate_choice(chart, onward)
    :join(step) => narrate_parallel(chart, step)
  }
}

fn narrate_choice(chart: Chart, onward: Size) -> Text {
  arrow = chart.arrows[onward]
  name = step_name(chart, arrow.from)
  if chart.arrows.count(other => other.from == arrow.from) == 1 {
    return "{name} (lets one through)"
  }

  "{name} → {if arrow.label.is_blank() { step_name(chart, arrow.to) } else { arrow.label }}"
}

fn narrate_parallel(chart: Chart, step: Size) -> Text {
  name = step_name(chart, step)
  match (chart.arrows.count(it => it.to == step), chart.arrows.count(it => it.from == step)) {
    (1, 1) => name
    (1, out) => "{name} (starts {out} branches)"
    (into, 1) => "{name} (joins {into} branches)"
    (into, out) => "{name} (joins {into} branches, and starts {out})"
  }
}

// How things stand, if there's more to say than the last move.
pub fn narrate_state(chart: Chart, playback: Playback) -> Text? {
  waiting = listed(chart, waiting_steps(chart, playback.state()))
  faults = playback.faults()
  match playback.state().phase {
    :unstarted => "Nothing has started yet."
    :ended(_) if faults.is_empty() => "The case has ended cleanly."
    :ended(_) => "The case has ended, and work is left at {waiting}."
    :running if faults.any(it => it.trouble == :jam) =>
      "Nothing can move. Work is stuck at {waiting}."
    :running => "{quoted(chart, try faults.first()?.step)} now has to be done twice."
  }
}
