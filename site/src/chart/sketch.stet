// A short way to write a map in code, for the examples and the tests.
import ../rules/net { Kind }
import ./chart { Chart, Column, Place, Row, Step }

pub fn step(kind: Kind, name: Str, lane: Size, row: Row, column: Column = 0) -> Step {
  Step { kind, name, place: Place { lane, column, row } }
}

// A path names steps in order, and may label an arrow, as in "Check > Good? > Yes: Send".
pub fn sketch(title: Str, lanes: [Str], steps: [Step], paths: List<Text>) -> Chart {
  var chart = Chart(title, lanes[0])
  {
    for lane in lanes[1..] { chart.add_lane(lane) }
    for next in steps { chart.add_step(next) }
    for path in paths { add_path(edit chart, path) }
  } catch refusal {
    panic("{refusal.reason}")
  }

  chart
}

fn add_path(edit chart: Chart, path: Str) {
  var previous: Size? = none
  for stop in path.split_text(" > ") {
    (label, name) = if stop.cut_text(": ") is (before, some(after)) {
      (before, after)
    } else {
      ("", stop)
    }

    to = chart.steps.find_where(other => other.name == name)
      else panic("a path names a missing step")
    if previous is some(from) { chart.connect(from, to, label) }
    previous = to
  }
}
