// A short way to write a map in code, for the examples and the tests.
import ../rules/net { CallOff, Kind }
import ./chart { Chart, Column, Place, Row, Step }

pub fn step(kind: Kind, name: Str, lane: Size, row: Row, column: Column = 0) -> Step {
  Step { kind, name, place: Place { lane, column, row } }
}

// A path names steps in order, and may label an arrow, as in "Check > Good? > Yes: Send".
pub fn sketch(title: Str, lanes: [Str], steps: [Step], paths: List<Text>) -> Chart {
  var chart = Chart(title, lanes[0])
  {
    for lane in lanes[1..] { chart.add_lane(lane) }
    for next in steps { chart.add_step(next) }
    for path in paths { add_path(edit chart, path) }
  } catch refusal {
    panic("{refusal.reason}")
  }

  chart
}

fn add_path(edit chart: Chart, path: Str) {
  var previous: Size? = none
  for stop in path.split_text(" > ") {
    (label, name) = if stop.cut_text(": ") is (before, some(after)) {
      (before, after)
    } else {
      ("", stop)
    }

    to = step_named(chart, name)
    if previous is some(from) { chart.connect(from, to, label) }
    previous = to
  }
}

// Has the arrow between two steps call off the steps that are named, or with no names, everything
// else.
pub fn call_off(edit chart: Chart, from: Str, to: Str, names: [Str] = []) {
  ends = (step_named(chart, from), step_named(chart, to))
  arrow =
    chart.arrows.find_where(it => (it.from, it.to) == ends) else panic("there's no such arrow")
  picks = names.map(name => step_named(chart, name))
  chart.set_call_off(
    arrow,
    if picks.is_empty() { CallOff.everything } else { CallOff.steps(picks) },
  ) catch refusal {
    panic("{refusal.reason}")
  }
}

pub fn step_named(chart: Chart, name: Str) -> Size {
  chart.steps.find_where(it => it.name == name) else panic("there's no such step")
}
