// Small maps for tests, and ways to read one back.
import ./chart { Chart }
import ./sketch { sketch, step }

pub fn letter() -> Chart {
  steps = [
    step(:start, "Begin", 0, 0),
    step(:task, "Write", 0, 1),
    step(:task, "Post", 2, 2),
    step(:end, "Sent", 2, 3),
  ]

  sketch("Letter", ["Sales", "Legal", "Mail"], steps, ["Begin > Write > urgent: Post > Sent"])
}

pub fn arrows_of(chart: Chart) -> List<Text> {
  chart.arrows.map(
    arrow => "{chart.steps[arrow.from].name} {arrow.label}> {chart.steps[arrow.to].name}"
  )
}

// Each step's lane, column and row.
pub fn places_of(chart: Chart) -> List<Text> {
  chart.steps.map(it => "{chart.lanes[it.place.lane].name} {it.place.column} {it.place.row}")
}
