import ./charts { letter }
import ./readers { arrows_of, places_of }

test "a step after a task goes on its arrow, and moves the rest down if it has to" {
  var chart = letter()
  chart.rename_step(add_step(edit chart, spot_after(chart, 0), :task), "Think")
  expect places_of(chart) == ["Sales 0 0", "Sales 0 2", "Mail 0 3", "Mail 0 4", "Sales 0 1"]
  expect arrows_of(chart) == ["Write urgent> Post", "Post > Sent", "Begin > Think", "Think > Write"]

  chart = letter()
  chart.rename_step(add_step(edit chart, spot_after(chart, 1), :task), "Sign")
  expect places_of(chart)[2..] == ["Mail 0 2", "Mail 0 3", "Sales 0 2"]
  expect arrows_of(chart)[2..] == ["Write urgent> Sign", "Sign > Post"]
}

test "steps after a diamond are branches, side by side" {
  var chart = Chart("", "Lane")
  add_step(edit chart, :anywhere, :choice)
  for _ in 0..2 { add_step(edit chart, spot_after(chart, 0), :task) }
  expect places_of(chart) == ["Lane 0 0", "Lane 0 1", "Lane 1 1"]
  expect chart.arrows.map(arrow => (arrow.from, arrow.to)) == [(0, 1), (0, 2)]
}

test "a step is refused if it would go, or push another, below the last row" {
  var chart = letter()
  chart.move_step(2, Place { lane: 2, row: 99 })
  expect add_step(edit chart, :on(each(0, 2)), :task) fails Refusal.no_room
}

test "a seventh branch doesn't fit in a lane" {
  var chart = Chart("", "Lane")
  add_step(edit chart, :anywhere, :choice)
  for _ in 0..6 { add_step(edit chart, :after(0), :task) }
  expect add_step(edit chart, :after(0), :task) fails Refusal.no_room
}
