// Tells the story of a run, a move at a time.
import ../chart/chart { Chart }
import ../rules/net { Move, Scope }
import ../rules/playback { Playback }
import ./explain { awaited_steps, waiting_steps }
import ./names { listed, quoted, step_name }

pub fn narrate_move(chart: Chart, move: Move) -> Text {
  match move {
    :begin(step) => step_name(chart, step)
    :work(arrow) | :finish(arrow) => step_name(chart, chart.arrows[arrow].to)
    :choose(_, onward) => narrate_choice(chart, onward)
    :join(step) => narrate_parallel(chart, step)
  }
}

// Where the counters were waiting, if a move called any off from these arrows.
pub fn narrate_call_off(chart: Chart, arrows: [Size]) -> Text? {
  if arrows.is_empty() { return none }
  "Work waiting at {listed(chart, arrows.map(arrow => chart.arrows[arrow].to))} is called off."
}

fn narrate_choice(chart: Chart, onward: Size) -> Text {
  arrow = chart.arrows[onward]
  name = step_name(chart, arrow.from)
  if chart.arrows.count(other => other.from == arrow.from) == 1 {
    return "{name} (lets one through)"
  }

  "{name} → {if arrow.label.is_blank() { step_name(chart, arrow.to) } else { arrow.label }}"
}

fn narrate_parallel(chart: Chart, step: Size) -> Text {
  name = step_name(chart, step)
  match (chart.arrows.count(it => it.to == step), chart.arrows.count(it => it.from == step)) {
    (1, 1) => name
    (1, out) => "{name} (starts {out} branches)"
    (into, 1) => "{name} (joins {into} branches)"
    (into, out) => "{name} (joins {into} branches, and starts {out})"
  }
}

// How things stand before the first move, and after a clean end.
pub fn narrate_phase(playback: Playback) -> Str? {
  match playback.state().phase {
    :unstarted if playback.next_moves().is_empty() => "A run needs a start with an arrow out of it."
    :unstarted => "Click a glowing step to make it happen."
    :ended(_) if playback.faults().is_empty() => "The case has ended cleanly."
    :running | :ended(_) => none
  }
}

// The worst of what has gone wrong, or none if nothing has.
pub fn narrate_faults(chart: Chart, playback: Playback) -> Text? {
  faults = playback.faults()
  waiting = listed(chart, waiting_steps(chart, playback.state()))
  doubled = faults.filter(it => it.symptom == :twice_together).map(it => it.step)
  if faults.any(it => it.symptom == :left_behind) {
    "The case has ended, and work is left at {waiting}."
  } else if faults.any(it => it.symptom == :jam) {
    "Nothing can move. Work is stuck at {waiting}."
  } else if not doubled.is_empty() {
    narrate_doubled(chart, doubled)
  } else if faults.first_where(it => it.symptom == :twice_in_turn) is some(repeat) {
    "{quoted(chart, repeat.step)} has now been done twice."
  } else {
    none
  }
}

fn narrate_doubled(chart: Chart, tasks: [Size]) -> Text {
  verb = if Set.of(tasks).size == 1 { "has" } else { "have" }
  "{listed(chart, tasks)} now {verb} to be done twice."
}

// How things stand after a lap of an endless loop.
pub table narrate_lap(scope: Scope) -> Str {
  :whole_case => "The counters have been here before, and can never reach an ending."
  :while_open => "The counters have been here before, and only closing the case can stop them."
}

// Why a step that has no move can't happen now.
pub fn narrate_wait(chart: Chart, playback: Playback, step: Size) -> Text {
  (name, state) = (quoted(chart, step), playback.state())
  awaited = awaited_steps(chart, state, step)
  match chart.steps[step].kind {
    _ if state.phase is :ended(_) => "The case has ended."
    :start if state.phase == :running => "The case has already started."
    kind if not kind.is_ending() and not playback.run.net.has_way_out(step) =>
      "No arrow leads on from {name}."
    :parallel if not awaited.is_empty() =>
      "{name} still needs a counter from {listed(chart, awaited)}."
    else => "No counter is waiting at {name}."
  }
}
