// Small maps for tests, and ways to read one back.
import ./chart { Chart, Row, Step }
import ./sketch { sketch, step }

pub fn letter() -> Chart {
  steps = [
    step(:start, "Begin", 0, 0),
    step(:task, "Write", 0, 1),
    step(:task, "Post", 2, 2),
    step(:end, "Sent", 2, 3),
  ]

  sketch("Letter", ["Sales", "Legal", "Mail"], steps, ["Begin > Write > urgent: Post > Sent"])
}

// Yes leaves the rework, and leads to a loop that has no way out.
pub fn chase(is_rework_drawn_first: Bool = true) -> Chart {
  steps = [
    step(:start, "Begin", 0, 0),
    step(:task, "Draft", 0, 1),
    step(:choice, "OK?", 0, 2),
    step(:task, "Chase", 0, 3),
    step(:task, "Wait", 0, 4),
  ]

  (no, yes) = ("OK? > No: Draft", "OK? > Yes: Chase > Wait > Chase")
  (first, second) = if is_rework_drawn_first { (no, yes) } else { (yes, no) }
  sketch("Chase", ["Sales"], steps, ["Begin > Draft > OK?", first, second])
}

pub fn arrows_of(chart: Chart) -> List<Text> {
  chart.arrows.map(
    arrow => "{chart.steps[arrow.from].name} {arrow.label}> {chart.steps[arrow.to].name}"
  )
}

// Each step's lane, column and row.
pub fn places_of(chart: Chart) -> List<Text> {
  chart.steps.map(it => "{chart.lanes[it.place.lane].name} {it.place.column} {it.place.row}")
}

// Twelve branches of eight tasks run at once, and each zigzags across the lanes.
pub fn largest() -> Chart {
  var steps: List<Step> = [
    step(:start, "Begin", 5, 0),
    step(:parallel, "Split", 5, 1),
    step(:parallel, "Join", 5, 18),
    step(:end, "End", 5, 19),
  ]
  var paths: List<Text> = ["Begin > Split", "Join > End"]
  for branch in 0..12 {
    names = List.filled_by(8, at => "Task {branch}.{at}")
    for at, name in names {
      steps.push(step(:task, name, (branch + at * 2) % 12, Row(at * 2 + 2)))
    }

    paths.push("Split > {names.join(" > ")} > Join")
  }

  sketch("Largest", ["A", "B", "C", "D", "E", "F", "G", "H", "I", "J", "K", "L"], steps, paths)
}
