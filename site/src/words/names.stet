// The words for the parts of a map.
import ../chart/chart { Chart }
import ../rules/net { CallOff, Kind }

pub table kind_name(kind: Kind) -> Str {
  :start      => "Start"
  :task       => "Task"
  :choice     => "Choice"
  :parallel   => "Parallel"
  :end        => "End"
  :branch_end => "Branch end"
}

pub table kind_meaning(kind: Kind) -> Str {
  :start      => "Where a case begins."
  :task       => "Work that one department does, once for each counter that arrives."
  :choice     => "Sends each counter down one path. It never waits."
  :parallel   => "Waits for a counter on every arrow in, and then starts every path out."
  :end        => "Closes the whole case."
  :branch_end => "Takes one counter, and the rest carry on. The case ends if that was the last."
}

pub fn chart_name(chart: Chart) -> Text {
  if chart.title.is_blank() { "Untitled" } else { chart.title }
}

pub fn step_name(chart: Chart, step: Size) -> Text {
  found = chart.steps[step]
  if not found.name.is_blank() { return found.name }
  "{kind_name(found.kind)} {chart.steps[..step].count(other => other.kind == found.kind) + 1}"
}

pub fn lane_name(chart: Chart, lane: Size) -> Text {
  name = chart.lanes[lane].name
  if name.is_blank() { "Lane {lane + 1}" } else { name }
}

pub fn arrow_name(chart: Chart, arrow: Size) -> Text {
  found = chart.arrows[arrow]
  "{step_name(chart, found.from)} → {step_name(chart, found.to)}"
}

// What an arrow is set to call off.
pub fn call_off_name(chart: Chart, call_off: CallOff?) -> Text {
  match call_off {
    none => "nothing"
    some(:everything) => "everything else"
    some(:steps(picks)) => listed(chart, picks)
  }
}

pub fn quoted(chart: Chart, step: Size) -> Text { "“{step_name(chart, step)}”" }

// Gives “A”, “B” and “C”, with each step only once.
pub fn listed(chart: Chart, steps: [Size], joiner: Str = "and") -> Text {
  var names = List<Text>()
  for step in Set.of(steps) { names.push(quoted(chart, step)) }
  last = names.pop() else return ""
  if names.is_empty() { last } else { "{names.join(", ")} {joiner} {last}" }
}
