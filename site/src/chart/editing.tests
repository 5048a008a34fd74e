import ./charts { letter }
import ./large_charts { largest }
import ./readers { arrows_of, places_of }

test "deleting a step in a chain joins its neighbors, but not one where arrows meet" {
  var chart = letter()
  delete_step(edit chart, 2)
  expect arrows_of(chart) == ["Begin > Write", "Write urgent> Sent"]

  chart = letter()
  chart.connect(0, 2)
  delete_step(edit chart, 2)
  expect arrows_of(chart) == ["Begin > Write"]
}

test "the neighbors are joined even on a map that has all the arrows it can take" {
  var chart = largest()
  for step in 20..60 { chart.connect(step, 3) }
  expect chart.arrows.size == 150
  delete_step(edit chart, 5)
  expect arrows_of(chart).has("Task 0.0 > Task 0.2")
}

test "a step that changes lanes keeps its row, and goes beside one that's there" {
  var chart = letter()
  chart.move_step(2, Place { lane: 2, row: 1 })
  move_to_lane(edit chart, 1, 2)
  expect places_of(chart)[1..3] == ["Mail 1 1", "Mail 0 1"]
}
